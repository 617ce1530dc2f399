sea   period  from  height  wavelength
wind   4.5 s  150°   0.3 m      24.4 m

Highest wave in any sea, today
  0         10
0 ###############
1 #▒A▒░▒▒B▒▒░░C░#
2 #▒░░░░▒▒░░░░··#
3 #░░░░░░░░░····#
4 #D··░░░░░░···E#
5 #··░░▒▒▒░░░░░░#
6 ###▒▒▒▒▒▒▒▒▒▒##
7 ▓▓▓▓▒▒▒▒▒▒▒▒▒▒▒
8 ▒▓▓▒▒▒▒▒▒▒▒▒▒▒▒
  · to 0.15 m   ░ to 0.3 m   ▒ to 0.45 m   ▓ to 0.75 m   █ higher

Calm berths today: 0 of 4, at a limit of 0.15 m
berth  highest wave  in sea
A           0.344 m  wind    rough
B           0.355 m  wind    rough
C           0.174 m  wind    rough
D           0.179 m  wind    rough
Day berths, not counted: E

Candidates, best first: 3 solved, 0 ruled out

reef from 4,8 to 9,8 reflects 0.4: 3 of 4 calm
  helps  A  0.344 → 0.150 m  now calm
  helps  B  0.355 → 0.119 m  now calm
  helps  D  0.179 → 0.097 m  now calm
  harms  C  0.174 → 0.192 m

east from 12,6 to 10,4 reflects 0.4: 1 of 4 calm
  helps  C  0.174 → 0.104 m  now calm
  helps  A  0.344 → 0.319 m
  helps  B  0.355 → 0.299 m

west from 3,6 to 5,6 reflects 0.4: 1 of 4 calm
  helps  D  0.179 → 0.139 m  now calm
  helps  A  0.344 → 0.168 m
  helps  B  0.355 → 0.324 m
  harms  C  0.174 → 0.230 m

Highest wave in any sea, with reef (●)
  0         10
0 ###############
1 #░A····B··░░C░#
2 #░··········░░#
3 #·············#
4 #D···········E#
5 #·········░░░░#
6 ###░░░···░░▒▒##
7 ▒▒▒░░░···░▒▒▒▒▒
8 ▒▒▒░●●●●●●▒▒▒▒▒
  · to 0.15 m   ░ to 0.3 m   ▒ to 0.45 m   ▓ to 0.75 m   █ higher

Recommended: reef from 4,8 to 9,8 reflects 0.4
Calm berths: 3 of 4, up from 0
Still rough: C
Close to the limit: A
