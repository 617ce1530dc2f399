sea   period  from  height  wavelength
wind     5 s  180°   0.3 m      27.9 m

Highest wave in any sea, today
  0         10
0 #############
1 #ABC░░░░░░░░#
2 #ABC░░░░░░░░#
3 #░░░░░░░░░░░#
4 #░░░░░░░░░░░#
5 #░░░░░░░░░░░#
6 ###···░░░DDD#
7 ░░░░░░░░░░░░░
  · to 0.2 m   ░ to 0.4 m   ▒ to 0.6 m   ▓ to 1 m   █ higher

Calm berths today: 0 of 4, at a limit of 0.2 m
berth  highest wave  in sea
A           0.338 m  wind    rough
B           0.334 m  wind    rough
C           0.329 m  wind    rough
D           0.229 m  wind    rough

Candidates, best first: 1 solved, 1 ruled out

stub from 3,6 to 5,6 reflects 0.4: 0 of 4 calm
  helps  A  0.338 → 0.242 m
  helps  B  0.334 → 0.234 m
  helps  C  0.329 → 0.222 m
  harms  D  0.229 → 0.264 m

mole from 3,6 to 8,6 reflects 0.4: ruled out, cuts off A B C

No breakwater is recommended: no candidate gives more calm berths and leaves all open.
