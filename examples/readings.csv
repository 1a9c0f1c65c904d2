reading,St Thomas,St Croix,32506,150,0.7%
reading,St Croix,St Thomas,39102,100,0.7%
