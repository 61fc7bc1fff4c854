dish,price,sold
Rack of lamb,43.00,120
Roast chicken,27.50,450
Tomato soup,9.00,300
Fries,6.00,
Omelette,14.00,210
Steak,34.00,900
