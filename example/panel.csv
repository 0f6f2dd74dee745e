board,x,y,units,rotation
A,5,5,mm,0
B,90,35,mm,180
