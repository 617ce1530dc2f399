sea   period  from  height  wavelength
wind     5 s  180°   0.3 m      27.9 m

Highest wave in any sea, today
  0         10
0 ############
1 #░A░····░░░#
2 #░░·······░#
3 #░·········#
4 #░·········#
5 ####·····BB#
6 ░░░░········
  · to 0.3 m   ░ to 0.6 m   ▒ to 0.9 m   ▓ to 1.5 m   █ higher

Calm berths today: 1 of 2, at a limit of 0.3 m
berth  highest wave  in sea
A           0.314 m  wind    rough
B           0.261 m  wind    calm, but close

Candidates, best first: 1 solved, 1 ruled out

stub from 4,5 to 6,5 reflects 0.4: 2 of 2 calm
  helps  A  0.314 → 0.187 m  now calm

mole from 4,5 to 8,5 reflects 0.4: ruled out, cuts off A

Highest wave in any sea, with mole (●), which is ruled out
  0         10
0 ############
1 #·A········#
2 #··········#
3 #··········#
4 #··········#
5 ####●●●●●BB#
6 ░░░░░░░░░░░░
  · to 0.3 m   ░ to 0.6 m   ▒ to 0.9 m   ▓ to 1.5 m   █ higher

Recommended: stub from 4,5 to 6,5 reflects 0.4
Calm berths: 2 of 2, up from 1
Close to the limit: B
