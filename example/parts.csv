part,quantity,positions,description
RC0603-10K,4,R1-R4,10k resistor
GRM188-100N,3,"C1, C2",100 nF capacitor
NRF52832,1,U1,radio
DNP,1,J1,debug header
