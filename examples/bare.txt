100 150 175
110 160
120
