sea   period  from  height  wavelength
wind     4 s  170°   0.3 m      20.9 m

Highest wave in any sea, today
  0         10
0 ################
1 #▓A▓▓▓▓▓B▓▒▒▒C▒#
2 #▒▒▒▒▒▒▒▒░░░░░░#
3 #··············#
4 #D░▒▒▒░░░░░░░░E#
5 #▓▓▓▓▓▓▓▓▓▓▓▒▒▒#
6 ##▓▓▓▓▓▓▓▓▓▓####
7 ▒▓▓▓▓▒▒▒▒▒▓▓▓▓▓▓
8 ▒▒░░░░···░░▒▒▒▒▒
  · to 0.15 m   ░ to 0.3 m   ▒ to 0.45 m   ▓ to 0.75 m   █ higher

Calm berths today: 0 of 5, at a limit of 0.15 m
berth  highest wave  in sea
A           0.603 m  wind    rough
B           0.498 m  wind    rough
C           0.365 m  wind    rough
D           0.282 m  wind    rough
E           0.222 m  wind    rough

Candidates, best first: 3 solved, 0 ruled out

east from 11,6 to 9,6 reflects 0.4, 6.0 m: 2 of 5 calm
  helps  C  0.365 → 0.133 m  now calm
  helps  E  0.222 → 0.113 m  now calm
  helps  B  0.498 → 0.289 m
  helps  D  0.282 → 0.224 m

west from 2,6 to 7,6 reflects 0.4, 12.0 m: 1 of 5 calm
  helps  E  0.222 → 0.116 m  now calm
  helps  A  0.603 → 0.157 m
  helps  B  0.498 → 0.334 m
  helps  D  0.282 → 0.201 m
  harms  C  0.365 → 0.429 m

stub from 11,6 to 10,6 reflects 0.4, 4.0 m: 1 of 5 calm
  helps  E  0.222 → 0.126 m  now calm
  helps  B  0.498 → 0.341 m
  helps  C  0.365 → 0.171 m
  helps  D  0.282 → 0.243 m

Plans within 100 m, best first

west + stub, 16.0 m: 4 of 5 calm
  helps  A  0.603 → 0.072 m  now calm
  helps  C  0.365 → 0.116 m  now calm
  helps  D  0.282 → 0.093 m  now calm
  helps  E  0.222 → 0.041 m  now calm
  helps  B  0.498 → 0.151 m

east, 6.0 m: 2 of 5 calm
  helps  C  0.365 → 0.133 m  now calm
  helps  E  0.222 → 0.113 m  now calm
  helps  B  0.498 → 0.289 m
  helps  D  0.282 → 0.224 m

stub, 4.0 m: 1 of 5 calm
  helps  E  0.222 → 0.126 m  now calm
  helps  B  0.498 → 0.341 m
  helps  C  0.365 → 0.171 m
  helps  D  0.282 → 0.243 m

Highest wave in any sea, with west + stub (●)
  0         10
0 ################
1 #·A···░░B····C·#
2 #··············#
3 #··············#
4 #D············E#
5 #·······░░░····#
6 ##●●●●●●▒▒●●####
7 ▓▓▓▓▒▒▒▒▒▒▓▓▓▓▓▓
8 ▒▒▒▒░░░░░░▒▒▒▒▒▒
  · to 0.15 m   ░ to 0.3 m   ▒ to 0.45 m   ▓ to 0.75 m   █ higher

Recommended: west from 2,6 to 7,6 reflects 0.4, 12.0 m
Recommended: stub from 11,6 to 10,6 reflects 0.4, 4.0 m
Length: 16.0 m of 100 m
Calm berths: 4 of 5, up from 0
Still rough: B
