prep,makes
Demi-glace,2 qt
Stock,4 gal
