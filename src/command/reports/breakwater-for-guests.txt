sea   period  from  height  wavelength
wind   4.5 s  150°   0.3 m      24.4 m

Highest wave in any sea, today
  0         10
0 ###############
1 #▒A▒░▒▒B▒▒░░C░#
2 #▒░░░░▒▒░░░░··#
3 #░░░░░░░░░····#
4 #D··░░░░░░···E#
5 #··░░▒▒▒░░░░░░#
6 ###▒▒▒▒▒▒▒▒▒▒##
7 ▓▓▓▓▒▒▒▒▒▒▒▒▒▒▒
8 ▒▓▓▒▒▒▒▒▒▒▒▒▒▒▒
  · to 0.15 m   ░ to 0.3 m   ▒ to 0.45 m   ▓ to 0.75 m   █ higher

Calm berths today: 1 of 3, at a limit of 0.15 m
berth  highest wave  in sea
C           0.174 m  wind    rough
D           0.179 m  wind    rough
E           0.098 m  wind    calm
Day berths, not counted: A B

Candidates, best first: 3 solved, 0 ruled out

east from 12,6 to 10,4 reflects 0.4: 2 of 3 calm
  helps  C  0.174 → 0.104 m  now calm

west from 3,6 to 5,6 reflects 0.4: 2 of 3 calm
  helps  D  0.179 → 0.139 m  now calm
  helps  E  0.098 → 0.064 m
  harms  C  0.174 → 0.230 m

reef from 4,8 to 9,8 reflects 0.4: 1 of 3 calm
  helps  D  0.179 → 0.097 m  now calm
  harms  C  0.174 → 0.192 m
  harms  E  0.098 → 0.152 m  no longer calm

Highest wave in any sea, with east (●)
  0         10
0 ###############
1 #▒A░░░▒B░░░·C·#
2 #▒░░░░░░░░····#
3 #░░░░░░░░░····#
4 #D··░░░░░░●··E#
5 #··░░▒▒▒░░▒●··#
6 ###▒▒▒▒▒▒▒▒▒●##
7 ▒▓▓▒▒▒▒▒▒▒▒▒▒▒▒
8 ▒▒▒▒▒▒▒▒░░▒▒▒▒▒
  · to 0.15 m   ░ to 0.3 m   ▒ to 0.45 m   ▓ to 0.75 m   █ higher

Recommended: east from 12,6 to 10,4 reflects 0.4
Calm berths: 2 of 3, up from 1
Still rough: D
