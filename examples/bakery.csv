flour,eggs,sugar
flour,eggs,sugar,milk
eggs,flour,sugar,eggs
flour,eggs,sugar,coffee
flour,yeast
flour,yeast,milk
flour,yeast,coffee
eggs,bacon
eggs,bacon,milk
eggs,bacon,coffee
coffee,milk
coffee,sugar
