position,x,y,units,rotation,side
R1,10,5,mm,0,top
R2,12,5,mm,0,top
R3,14,5,mm,0,top
R4,16,5,mm,0,top
C1,400,500,mil,90,top
C2,500,500,mil,-90,top
C3,600,500,mil,90,top
U1,1,0.75,in,45,top
J1,35,10,mm,180,bottom
