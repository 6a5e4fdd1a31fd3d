0,43200,ocean,in,runoff,0
0,43200,ocean,out,sea_temperature,29.019014661720437
0,43200,ocean,out,fresh_water,0
43200,86400,ocean,in,runoff,0
43200,86400,ocean,out,sea_temperature,29.035739529854112
43200,86400,ocean,out,fresh_water,0
0,43200,river,in,rain,0
0,43200,river,out,runoff,0
0,43200,river,out,storage,0
43200,86400,river,in,rain,0
43200,86400,river,out,runoff,0
43200,86400,river,out,storage,0
0,43200,atmosphere,in,sea_temperature,29
0,43200,atmosphere,out,rain,528142551
0,43200,atmosphere,out,vapor,45.30736666276389
43200,86400,atmosphere,in,sea_temperature,29
43200,86400,atmosphere,out,rain,786353668
43200,86400,atmosphere,out,vapor,45.457639518340194
