record,asks
8,Banner; Lantern
6,Guiding cross;Banner
4,Banner
10,Lantern
5,Lantern;Banner
2,Banner
7,Guiding cross ; Banner ; Lantern
3,Guiding cross;Banner
