ingredient,price,per,yield
Lamb rack,246.00,case,70%
Chicken,2.95,lb,
Potatoes,32.00,sack,80%
Tomatoes,38.00,case,90%
Mint,12.00,lb,60%
Olive oil,42.00,2.5 L,
Butter,144.00,36 x 1 lb,
Cream,2.40,lb,
Eggs,57.00,case,
Sirloin,14.00,lb,
Bones,2.64,lb,
