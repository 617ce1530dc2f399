sea   period  from  height  wavelength
wind   4.5 s  150°   0.3 m      24.4 m

Highest wave in any sea, today
  0         10
0 ###############
1 #▒A▒░▒▒B▒▒░░C░#
2 #▒░░░░▒▒░░░░··#
3 #░░░░░░░░░····#
4 #D··░░░░░░···E#
5 #··░░▒▒▒░░░░░░#
6 ###▒▒▒▒▒▒▒▒▒▒##
7 ▓▓▓▓▒▒▒▒▒▒▒▒▒▒▒
8 ▒▓▓▒▒▒▒▒▒▒▒▒▒▒▒
  · to 0.15 m   ░ to 0.3 m   ▒ to 0.45 m   ▓ to 0.75 m   █ higher

Calm berths today: 1 of 1, at a limit of 0.15 m
berth  highest wave  in sea
E           0.098 m  wind    calm
Day berths, not counted: A B C D

Candidates, best first: 3 solved, 0 ruled out

west from 3,6 to 5,6 reflects 0.4: 1 of 1 calm
  helps  E  0.098 → 0.064 m

east from 12,6 to 10,4 reflects 0.4: 1 of 1 calm
  no berth changes much

reef from 4,8 to 9,8 reflects 0.4: 0 of 1 calm
  harms  E  0.098 → 0.152 m  no longer calm

No breakwater is needed: every berth is calm today.
