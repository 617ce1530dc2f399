sea   period  from  height  wavelength
wind   3.5 s  160°   0.3 m      17.2 m

Highest wave in any sea, today
  0         10
0 #################
1 #A▓▓▓▒▒░B▒▒▓▓C▓▓#
2 #▓▓▓▒▒▒░░▒▒▓▓▓▓▓#
3 #▓▓▓▒▒░░░░▒▒▓▓▓▓#
4 #▓▓▒▒░░░░░▒▒▒▓▓▓#
5 #D▓▒░░···░░▒▒▒▓▓#
6 #▓▓▒░·····░░░▒▒▒#
7 ####·····░░░░░░##
8 ▒▒▒▒░░░░░░░░░░░░▒
9 ▒▓▓▒▒▒▒▒▒░░░░░░░▒
  · to 0.15 m   ░ to 0.3 m   ▒ to 0.45 m   ▓ to 0.75 m   █ higher

Calm berths today: 0 of 4, at a limit of 0.15 m
berth  highest wave  in sea
A           0.615 m  wind    rough
B           0.303 m  wind    rough
C           0.627 m  wind    rough
D           0.527 m  wind    rough

Candidates, best first: 2 solved, 0 ruled out

hook from 9,7 to 13,4 reflects 0.2, 4.4 m: 0 of 4 calm
  helps  A  0.615 → 0.325 m
  helps  B  0.303 → 0.218 m
  helps  C  0.627 → 0.172 m
  helps  D  0.527 → 0.238 m

mole from 2,7 to 9,7 reflects 1, 4.2 m: 0 of 4 calm
  helps  A  0.615 → 0.415 m
  helps  B  0.303 → 0.192 m
  helps  D  0.527 → 0.419 m
  harms  C  0.627 → 0.645 m

Plans within 8.6 m, best first

hook + mole, 8.6 m: 3 of 4 calm
  helps  A  0.615 → 0.113 m  now calm
  helps  B  0.303 → 0.052 m  now calm
  helps  D  0.527 → 0.115 m  now calm
  helps  C  0.627 → 0.185 m

Highest wave in any sea, with hook + mole (●)
  0         10
0 #################
1 #A······B···░C░░#
2 #···········░░░░#
3 #············░░░#
4 #············●░░#
5 #D··········●░░░#
6 #·········●●░░░░#
7 ####●●●●●●▒▒░░░##
8 ▓▓▓▓▓▓▓▓▓▓▒▒░░░░░
9 ▓▓▓▓▓▓▓▓▓▒▒▒░░░░░
  · to 0.15 m   ░ to 0.3 m   ▒ to 0.45 m   ▓ to 0.75 m   █ higher

Recommended: hook from 9,7 to 13,4 reflects 0.2, 4.4 m
Recommended: mole from 2,7 to 9,7 reflects 1, 4.2 m
Length: 8.6 m of 8.6 m
Calm berths: 3 of 4, up from 0
Still rough: C
