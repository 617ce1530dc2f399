sea   period  from  height  wavelength
wind     5 s  210°   0.3 m      27.9 m

Highest wave in any sea, today
  0         10
0 ##################
1 #A··░▒▓▓██B▓▒░C▒▓#
2 #░··░▒▓▓▓▓▓▓▒·░▒▓#
3 #░░··░▒▓▓▓▓▒░·░▒▓#
4 #D░░···░▒▒▒▒░·░▒E#
5 #▒▒▒░░··░░░░░·░▒▓#
6 ###▓▓▒░░··░░░▒####
7 ▒▓▓▓▓▓▓▒░░░▒▒▒▓▓▓▓
8 ▒▓▓▓▓▓▓▓▒▒▒▒▒▒▓▓▓▓
  · to 0.15 m   ░ to 0.3 m   ▒ to 0.45 m   ▓ to 0.75 m   █ higher

Calm berths today: 1 of 5, at a limit of 0.15 m
berth  highest wave  in sea
A           0.126 m  wind    calm, but close
B           0.724 m  wind    rough
C           0.272 m  wind    rough
D           0.297 m  wind    rough
E           0.528 m  wind    rough

Candidates, best first: 3 solved, 0 ruled out

east from 13,6 to 10,5 reflects 0.4, 8.5 m: 3 of 5 calm
  helps  C  0.272 → 0.099 m  now calm
  helps  D  0.297 → 0.098 m  now calm
  helps  B  0.724 → 0.508 m
  helps  E  0.528 → 0.350 m

reef from 5,8 to 10,8 reflects 0.4, 12.0 m: 2 of 5 calm
  helps  C  0.272 → 0.117 m  now calm
  helps  E  0.528 → 0.149 m  now calm
  helps  B  0.724 → 0.230 m
  helps  D  0.297 → 0.200 m
  harms  A  0.126 → 0.302 m  no longer calm

west from 3,6 to 6,6 reflects 0.4, 8.0 m: 0 of 5 calm
  helps  B  0.724 → 0.505 m
  helps  C  0.272 → 0.201 m
  helps  E  0.528 → 0.343 m
  harms  D  0.297 → 0.343 m
  harms  A  0.126 → 0.310 m  no longer calm

Plans within 25 m, best first

east + reef, 20.5 m: 4 of 5 calm
  helps  B  0.724 → 0.103 m  now calm
  helps  C  0.272 → 0.020 m  now calm
  helps  D  0.297 → 0.123 m  now calm
  helps  E  0.528 → 0.072 m  now calm
  harms  A  0.126 → 0.255 m  no longer calm

east, 8.5 m: 3 of 5 calm
  helps  C  0.272 → 0.099 m  now calm
  helps  D  0.297 → 0.098 m  now calm
  helps  B  0.724 → 0.508 m
  helps  E  0.528 → 0.350 m

Highest wave in any sea, with east + reef (●)
  0         10
0 ##################
1 #A░░░·····B···C··#
2 #░░░·············#
3 #░···············#
4 #D··············E#
5 #···░·····●●·····#
6 ###▒░░░····░●●####
7 ▓▓▓▓▒░░····░░▒▓▓▓▓
8 ▓▓▓▓▓●●●●●●░░▒▒▓▓▓
  · to 0.15 m   ░ to 0.3 m   ▒ to 0.45 m   ▓ to 0.75 m   █ higher

Recommended: east from 13,6 to 10,5 reflects 0.4, 8.5 m
Recommended: reef from 5,8 to 10,8 reflects 0.4, 12.0 m
Length: 20.5 m of 25 m
Calm berths: 4 of 5, up from 1
No longer calm: A
Close to the limit: D
