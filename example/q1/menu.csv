dish,price
Rack of lamb,42.00
Roast chicken,26.00
Tomato soup,9.00
Fries,6.00
Crab cakes,18.00
Steak,34.00
