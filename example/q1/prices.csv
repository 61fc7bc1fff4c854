ingredient,price,per,yield
Lamb rack,216.00,case,75%
Chicken,2.80,lb,
Crab meat,28.00,lb,
Potatoes,32.00,sack,80%
Tomatoes,38.00,case,90%
Olive oil,42.00,3 L,
Butter,144.00,36 x 1 lb,
Cream,5.20,qt,
Eggs,54.00,case,
Sirloin,14.00,lb,
Bones,2.00,lb,
