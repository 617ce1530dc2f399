sea   period  from  height  wavelength
wind   4.5 s  150°   0.3 m      24.4 m

Highest wave in any sea, today
  0         10
0 ###############
1 #▒A▒░▒▒B▒▒░░C░#
2 #▒░░░░▒▒░░░░··#
3 #░░░░░░░░░····#
4 #D··░░░░░░···E#
5 #··░░▒▒▒░░░░░░#
6 ###▒▒▒▒▒▒▒▒▒▒##
7 ▓▓▓▓▒▒▒▒▒▒▒▒▒▒▒
8 ▒▓▓▒▒▒▒▒▒▒▒▒▒▒▒
  · to 0.15 m   ░ to 0.3 m   ▒ to 0.45 m   ▓ to 0.75 m   █ higher

Calm berths today: 1 of 4, at a limit of 0.15 m
berth  highest wave  in sea
B           0.355 m  wind    rough
C           0.174 m  wind    rough
D           0.179 m  wind    rough
E           0.098 m  wind    calm
Day berths, not counted: A

Candidates, best first: 3 solved, 0 ruled out

east from 12,6 to 10,4 reflects 0.4, 8.5 m: 2 of 4 calm
  helps  C  0.174 → 0.104 m  now calm
  helps  B  0.355 → 0.299 m

west from 3,6 to 5,6 reflects 0.4, 6.0 m: 2 of 4 calm
  helps  D  0.179 → 0.139 m  now calm
  helps  B  0.355 → 0.324 m
  helps  E  0.098 → 0.064 m
  harms  C  0.174 → 0.230 m

reef from 4,8 to 9,8 reflects 0.4, 12.0 m: 2 of 4 calm
  helps  B  0.355 → 0.119 m  now calm
  helps  D  0.179 → 0.097 m  now calm
  harms  C  0.174 → 0.192 m
  harms  E  0.098 → 0.152 m  no longer calm

Plans within 26.5 m, best first

east + reef, 20.5 m: 4 of 4 calm
  helps  B  0.355 → 0.061 m  now calm
  helps  C  0.174 → 0.014 m  now calm
  helps  D  0.179 → 0.101 m  now calm
  helps  E  0.098 → 0.011 m

west + east, 14.5 m: 3 of 4 calm
  helps  C  0.174 → 0.107 m  now calm
  helps  D  0.179 → 0.138 m  now calm
  helps  B  0.355 → 0.273 m

west, 6.0 m: 2 of 4 calm
  helps  D  0.179 → 0.139 m  now calm
  helps  B  0.355 → 0.324 m
  helps  E  0.098 → 0.064 m
  harms  C  0.174 → 0.230 m

Highest wave in any sea, with east + reef (●)
  0         10
0 ###############
1 #░A····B····C·#
2 #░············#
3 #·············#
4 #D········●··E#
5 #···░░···░░●··#
6 ###░░░░··░░▒●##
7 ▒▒▒░░░░··░▒▒▒▒▒
8 ▒▒░░●●●●●●▒▒▒▒▒
  · to 0.15 m   ░ to 0.3 m   ▒ to 0.45 m   ▓ to 0.75 m   █ higher

Recommended: east from 12,6 to 10,4 reflects 0.4, 8.5 m
Recommended: reef from 4,8 to 9,8 reflects 0.4, 12.0 m
Length: 20.5 m of 26.5 m
Calm berths: 4 of 4, up from 1
