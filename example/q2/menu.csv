dish,price
Rack of lamb,43.00
Roast chicken,27.50
Tomato soup,9.00
Fries,6.00
Omelette,14.00
Steak,34.00
