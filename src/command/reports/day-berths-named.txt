sea   period  from  height  wavelength
wind   4.5 s  150°   0.3 m      24.4 m

Highest wave in any sea, today
  0         10
0 ###############
1 #▒A▒░▒▒B▒▒░░a░#
2 #▒░░░░▒▒░░░░··#
3 #░░░░░░░░░····#
4 #B··░░░░░░···E#
5 #··░░▒▒▒░░░░░░#
6 ###▒▒▒▒▒▒▒▒▒▒##
7 ▓▓▓▓▒▒▒▒▒▒▒▒▒▒▒
8 ▒▓▓▒▒▒▒▒▒▒▒▒▒▒▒
  · to 0.15 m   ░ to 0.3 m   ▒ to 0.45 m   ▓ to 0.75 m   █ higher

Calm berths today: 1 of 2, at a limit of 0.15 m
berth  highest wave  in sea
A           0.344 m  wind    rough
E           0.098 m  wind    calm
Day berths, not counted: B-1 B-2 a

Candidates, best first: 3 solved, 0 ruled out

west from 3,6 to 5,6 reflects 0.4: 1 of 2 calm
  helps  A  0.344 → 0.168 m
  helps  E  0.098 → 0.064 m

east from 12,6 to 10,4 reflects 0.4: 1 of 2 calm
  helps  A  0.344 → 0.319 m

reef from 4,8 to 9,8 reflects 0.4: 1 of 2 calm
  helps  A  0.344 → 0.150 m  now calm
  harms  E  0.098 → 0.152 m  no longer calm

Highest wave in any sea, with east (●)
  0         10
0 ###############
1 #▒A░░░▒B░░░·a·#
2 #▒░░░░░░░░····#
3 #░░░░░░░░░····#
4 #B··░░░░░░●··E#
5 #··░░▒▒▒░░▒●··#
6 ###▒▒▒▒▒▒▒▒▒●##
7 ▒▓▓▒▒▒▒▒▒▒▒▒▒▒▒
8 ▒▒▒▒▒▒▒▒░░▒▒▒▒▒
  · to 0.15 m   ░ to 0.3 m   ▒ to 0.45 m   ▓ to 0.75 m   █ higher

No breakwater is recommended: no candidate gives more calm berths and leaves all open.
