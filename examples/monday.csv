flour,eggs,sugar
flour,eggs,sugar,milk
eggs,flour,sugar,eggs
flour,eggs,sugar,coffee
flour,yeast
flour,yeast,milk
