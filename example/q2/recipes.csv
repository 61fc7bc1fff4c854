dish,ingredient,portion
Rack of lamb,Lamb rack,9 oz
Rack of lamb,Potatoes,6 oz
Rack of lamb,Olive oil,1 tbsp
Rack of lamb,Mint,5 g
Roast chicken,Chicken,1/2 each
Roast chicken,Butter,2 tbsp
Tomato soup,Tomatoes,10 oz
Tomato soup,Cream,1/4 cup
Fries,Potatoes,10 oz
Omelette,Eggs,3 each
Omelette,Butter,1 tbsp
Steak,Sirloin,10 oz
Steak,Demi-glace,2 fl oz
Demi-glace,Stock,2 gal
Demi-glace,Butter,1 lb
Stock,Bones,25 lb
