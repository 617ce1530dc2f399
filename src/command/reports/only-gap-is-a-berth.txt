sea   period  from  height  wavelength
wind     5 s  180°   0.3 m      27.9 m

Highest wave in any sea, today
  0         10
0 ############
1 #░A░░░░░░░░#
2 #░░░░░░░░░░#
3 #░░░░░░░░░░#
4 #░░░░░░░░░░#
5 ####░░░░░BB#
6 ░░░░░░░░░░░░
  · to 0.2 m   ░ to 0.4 m   ▒ to 0.6 m   ▓ to 1 m   █ higher

Calm berths today: 0 of 2, at a limit of 0.2 m
berth  highest wave  in sea
A           0.314 m  wind    rough
B           0.261 m  wind    rough

Candidates, best first: 0 solved, 1 ruled out

mole from 4,5 to 8,5 reflects 0.4: ruled out, cuts off A

No breakwater is recommended: no candidate gives more calm berths and leaves all open.
