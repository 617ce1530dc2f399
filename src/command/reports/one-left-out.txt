sea   period  from  height  wavelength
wind     5 s  210°   0.3 m      27.9 m

Highest wave in any sea, today
  0         10
0 ###############
1 #░░A░░B░░░▒▒▒C#
2 #░░░░░░░░░░▒▒▒#
3 #······░░░░░░▒#
4 #D···░░░░░░░░░#
5 #···░░░░░░░░░░#
6 ###░▒▒▒▒▒▒▒▒▒##
7 ▒▒▒▒▒▒▒▒▒▒▒▒▒▓▒
8 ▒▒▒▒▒▒▒▒▒▒▒▒▒▓▒
  · to 0.15 m   ░ to 0.3 m   ▒ to 0.45 m   ▓ to 0.75 m   █ higher

Calm berths today: 1 of 4, at a limit of 0.15 m
berth  highest wave  in sea
A           0.185 m  wind    rough
B           0.207 m  wind    rough
C           0.442 m  wind    rough
D           0.086 m  wind    calm

Candidates, best first: 17 solved, 4 ruled out

arm-21 from 12,5 to 12,5 reflects 0.3, 2.0 m: 1 of 4 calm
  helps  C  0.442 → 0.316 m
  helps  D  0.086 → 0.038 m
  harms  B  0.207 → 0.251 m

arm-20 from 13,5 to 12,5 reflects 0.3, 4.0 m: 1 of 4 calm
  helps  C  0.442 → 0.328 m
  helps  D  0.086 → 0.045 m
  harms  B  0.207 → 0.246 m

arm-13 from 9,1 to 9,2 reflects 0.3, 4.0 m: 1 of 4 calm
  helps  C  0.442 → 0.353 m
  helps  D  0.086 → 0.050 m
  harms  B  0.207 → 0.249 m

arm-15 from 0,7 to 0,8 reflects 0.3, 4.0 m: 1 of 4 calm
  helps  A  0.185 → 0.157 m
  helps  B  0.207 → 0.180 m
  helps  C  0.442 → 0.411 m

arm-8 from 9,1 to 9,1 reflects 0.3, 2.0 m: 1 of 4 calm
  helps  C  0.442 → 0.415 m
  helps  D  0.086 → 0.060 m
  harms  B  0.207 → 0.247 m

--all lists 16 more from the search.

Plans within 100 m, best first

arm-12 + arm-15, 8.0 m: 3 of 4 calm
  helps  A  0.185 → 0.138 m  now calm
  helps  B  0.207 → 0.147 m  now calm
  helps  C  0.442 → 0.414 m
  harms  D  0.086 → 0.109 m

arm-15 + arm-21, 6.0 m: 2 of 4 calm
  helps  A  0.185 → 0.149 m  now calm
  helps  C  0.442 → 0.289 m
  helps  D  0.086 → 0.031 m
  harms  B  0.207 → 0.222 m

Highest wave in any sea, with arm-12 + arm-15 (●)
  0         10
0 ###############
1 #░░A·●B░░░░▒▒C#
2 #····●··░░░▒▒▒#
3 #········░░░░▒#
4 #D···░░░░░░░░░#
5 #···░░░░░░░░░░#
6 ###░░░▒▒▒▒▒▒▒##
7 ●░░░░▒▒▒▒▒▒▒▒▓▒
8 ●░░░░▒▒▒▒▒▒▒▒▓▒
  · to 0.15 m   ░ to 0.3 m   ▒ to 0.45 m   ▓ to 0.75 m   █ higher

Recommended: arm-12 from 5,1 to 5,2 reflects 0.3, 4.0 m
Recommended: arm-15 from 0,7 to 0,8 reflects 0.3, 4.0 m
Length: 8.0 m of 100 m
Calm berths: 3 of 4, up from 1
Still rough: C
Close to the limit: A B
