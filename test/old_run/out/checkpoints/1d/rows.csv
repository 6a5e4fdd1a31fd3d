0,86400,sea,in,rain,0
0,86400,sea,out,volume,1000
0,86400,sky,out,rain,2400
0,86400,land,in,rain,1800
0,86400,land,out,soil,1850
0,86400,land,out,heat,1.5
