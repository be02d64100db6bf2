Cumulative paid claims
Accident year    1    2    3
2021           100  150  175
2022           110  160
2023           120
