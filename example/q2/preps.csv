prep,makes
Demi-glace,1.5 qt
Stock,4 gal
