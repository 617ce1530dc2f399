sea   period  from  height  wavelength
wind     5 s  180°   0.3 m      27.9 m

Highest wave in any sea, today
  0         10
0 ############
1 #░A░░░░░░░░#
2 #░░░░░░░░░░#
3 #░░░░░░░░░░#
4 #░░░··░░░░░#
5 ####··░░░BB#
6 ░░░░░░░░░░░░
  · to 0.23 m   ░ to 0.46 m   ▒ to 0.69 m   ▓ to 1.15 m   █ higher

Calm berths today: 0 of 2, at a limit of 0.23 m
berth  highest wave  in sea
A           0.314 m  wind    rough
B           0.261 m  wind    rough

Candidates, best first: 1 solved, 2 ruled out

stub from 4,5 to 6,5 reflects 0.4: 1 of 2 calm
  helps  A  0.314 → 0.187 m  now calm

mole from 4,5 to 8,5 reflects 0.4: ruled out, cuts off A

longer from 4,5 to 7,5 reflects 0.4: ruled out, cuts off A

Highest wave in any sea, with stub (●)
  0         10
0 ############
1 #·A········#
2 #··········#
3 #··········#
4 #········░░#
5 ####●●●░░BB#
6 ░░░░░░░░░░░░
  · to 0.23 m   ░ to 0.46 m   ▒ to 0.69 m   ▓ to 1.15 m   █ higher

Recommended: stub from 4,5 to 6,5 reflects 0.4
Calm berths: 1 of 2, up from 0
Still rough: B
Close to the limit: A
