flour,yeast,coffee
eggs,bacon
eggs,bacon,milk
eggs,bacon,coffee
coffee,milk
coffee,sugar
