kind,name,amount
color,Navy,500
color,White,248
color,Red,132
size,S,1
size,M,3
size,L,5
size,XL,2
