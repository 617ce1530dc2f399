sea   period  from  height  wavelength
wind     5 s  180°   0.3 m      27.9 m

Highest wave in any sea, today
  0         10
0 ###########
1 ##A########
2 ##B########
3 ##B########
4 #▒▒▒▒▒▒▓▓▓#
5 #▒▒▒▒▒▒▒▓▓#
6 ###▒▒▒▒▒###
7 ▓▓▓▓▓▓▓▓▓▓▓
  · to 0.1 m   ░ to 0.2 m   ▒ to 0.3 m   ▓ to 0.5 m   █ higher

Calm berths today: 0 of 2, at a limit of 0.1 m
berth  highest wave  in sea
A           0.187 m  wind    rough
B           0.191 m  wind    rough

Candidates, best first: 1 solved, 1 ruled out

stub from 3,6 to 6,6 reflects 0.4: 2 of 2 calm
  helps  A  0.187 → 0.047 m  now calm
  helps  B  0.191 → 0.048 m  now calm

plug from 2,4 to 2,4 reflects 0.4: ruled out, cuts off A B

Highest wave in any sea, with stub (●)
  0         10
0 ###########
1 ##A########
2 ##B########
3 ##B########
4 #·····░░░░#
5 #·····░░░░#
6 ###●●●●▒###
7 ▓▓▓▓▓▓▓▓▓▓▓
  · to 0.1 m   ░ to 0.2 m   ▒ to 0.3 m   ▓ to 0.5 m   █ higher

Recommended: stub from 3,6 to 6,6 reflects 0.4
Calm berths: 2 of 2, up from 0
