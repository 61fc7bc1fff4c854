dish,ingredient,portion
Rack of lamb,Lamb rack,8 oz
Rack of lamb,Potatoes,6 oz
Rack of lamb,Olive oil,1 tbsp
Roast chicken,Chicken,1/2 each
Roast chicken,Butter,2 tbsp
Tomato soup,Tomatoes,10 oz
Tomato soup,Cream,1/4 cup
Fries,Potatoes,10 oz
Crab cakes,Crab meat,4 oz
Crab cakes,Eggs,1 each
Steak,Sirloin,10 oz
Steak,Demi-glace,2 fl oz
Demi-glace,Stock,2 gal
Demi-glace,Butter,1 lb
Stock,Bones,25 lb
