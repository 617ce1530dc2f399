sea    period  from  height  wavelength
wind      5 s  160°   0.3 m      27.9 m
ferry     7 s  200°  0.15 m      41.4 m
gale      5 s  230°  0.25 m      27.9 m

Wave height in sea wind, today
  0         10
0 ###::::#####
1 #A····░░▒C▒#
2 #·····░░░▒▒#
3 #······░░░░#
4 #B·········#
5 #####░░····#
6 ▓▓▓▓▒▒░░░░░░
  · to 0.2 m   ░ to 0.4 m   ▒ to 0.6 m   ▓ to 1 m   █ higher

Wave height in sea gale, today
  0         10
0 ###::::#####
1 #A·····░░C▒#
2 #······░░▒▒#
3 #·······░░░#
4 #B········░#
5 #####░·····#
6 ░░▒▒▒░░░··░░
  · to 0.2 m   ░ to 0.4 m   ▒ to 0.6 m   ▓ to 1 m   █ higher

Wave height in sea ferry, today
  0         10
0 ###::::#####
1 #A░░····░C░#
2 #░░░·····░░#
3 #░░░·····░░#
4 #B░░·····░░#
5 #####····░░#
6 ░░░░░···░░░░
  · to 0.2 m   ░ to 0.4 m   ▒ to 0.6 m   ▓ to 1 m   █ higher

Calm berths today: 0 of 3, at a limit of 0.2 m
berth  highest wave  in sea
A           0.314 m  ferry   rough
B           0.306 m  ferry   rough
C           0.523 m  wind    rough

Candidates, best first: 1 solved, 0 ruled out

mole from 5,5 to 8,5 reflects 0.3: 2 of 3 calm
  helps  A  0.314 → 0.132 m  now calm
  helps  B  0.306 → 0.133 m  now calm
  helps  C  0.523 → 0.213 m

Wave height in sea wind, with mole (●)
  0         10
0 ###::::#####
1 #A·······C░#
2 #··········#
3 #··········#
4 #B·········#
5 #####●●●●··#
6 ▒▓▓▓▒▒░░░░░░
  · to 0.2 m   ░ to 0.4 m   ▒ to 0.6 m   ▓ to 1 m   █ higher

Wave height in sea gale, with mole (●)
  0         10
0 ###::::#####
1 #A·······C░#
2 #··········#
3 #··········#
4 #B·········#
5 #####●●●●··#
6 ░░░░░░░░░░░░
  · to 0.2 m   ░ to 0.4 m   ▒ to 0.6 m   ▓ to 1 m   █ higher

Wave height in sea ferry, with mole (●)
  0         10
0 ###::::#####
1 #A·······C·#
2 #··········#
3 #··········#
4 #B·········#
5 #####●●●●··#
6 ░░░░░░░░░···
  · to 0.2 m   ░ to 0.4 m   ▒ to 0.6 m   ▓ to 1 m   █ higher

Recommended: mole from 5,5 to 8,5 reflects 0.3
Calm berths: 2 of 3, up from 0
Still rough: C
