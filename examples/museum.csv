collection,specimen,latitude,longitude,uncertainty_m
Harlow beetles,B-101,-3.333333,37.116667,
Harlow beetles,B-102,-3.416666,37.283333,30
Harlow beetles,B-103,-3.05,36.866667,5000
Harlow beetles,B-104,-2.983333,37.433333,
Harlow beetles,B-105,-3.271846,37.190352,
Harlow beetles,B-106,-3.000000,37.000000,
Coastal survey,C-1,50.718264,-3.531907,8
Coastal survey,C-2,50.702915,-3.488126,8
Coastal survey,C-3,50.683333,-3.466667,8
Coastal survey,C-4,50.655471,-3.440738,
