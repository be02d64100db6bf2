Incremental,2021,2022,2023,2024
12,100,110,125,130
24,60,50,70,
36,15,30,,
48,5,,,
