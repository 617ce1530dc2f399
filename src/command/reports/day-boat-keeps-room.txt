sea  period  from  height  wavelength
s     4.5 s  180°   0.3 m      24.4 m

Highest wave in any sea, today
  0         10
0 ###########
1 #AA▓B▓▓▓CC#
2 #AA▒B▒▒#CC#
3 #AA░····CC#
4 #···░░░░░·#
5 #░▒▒▒▓▓▓▓##
6 #▒▒▓▓▓▓▓▓█#
7 #▒▓▓▓▓▓▓▓▓#
8 ▒▒▒▒▒▒▒▒▒▒░
  · to 0.15 m   ░ to 0.3 m   ▒ to 0.45 m   ▓ to 0.75 m   █ higher

Calm berths today: 0 of 2, at a limit of 0.15 m
berth  highest wave  in sea
B           0.512 m  s       rough
C           0.584 m  s       rough
Day berths, not counted: A

Candidates, best first: 2 solved, 1 ruled out

inner from 8,6 to 9,6 reflects 0.3: 0 of 2 calm
  helps  C  0.584 → 0.354 m

further from 1,7 to 2,7 reflects 0.3: 0 of 2 calm
  helps  B  0.512 → 0.365 m

stern from 1,6 to 2,6 reflects 0.3: ruled out, cuts off A

No breakwater is recommended: no candidate gives more calm berths and leaves all open.
