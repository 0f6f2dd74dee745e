Ref,Val,Package,PosX,PosY,Rot,Side
"C1","100n","C_0603",10.160000,12.700000,90.000000,top
"C2","100n","C_0603",12.700000,12.700000,-90.000000,top
"C3","100n","C_0603",15.240000,12.700000,90.000000,top
"J1","debug","Header_1x04",35.000000,10.000000,180.000000,bottom
"R1","10k","R_0603",10.000000,5.000000,0.000000,top
"R2","10k","R_0603",12.000000,5.000000,0.000000,top
"R3","10k","R_0603",14.000000,5.000000,0.000000,top
"R4","10k","R_0603",16.000000,5.000000,0.000000,top
"U1","NRF52832","QFN-48",25.400000,19.050000,45.000000,top
