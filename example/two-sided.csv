board,x,y,units,rotation,side
A,5,5,mm,0,top
B,90,5,mm,0,bottom
