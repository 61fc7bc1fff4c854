ingredient,amount,equals
Lamb rack,1 case,12 lb
Chicken,1 each,3.5 lb
Potatoes,1 sack,50 lb
Tomatoes,1 case,25 lb
Butter,2 tbsp,1 oz
Eggs,1 case,15 dozen
