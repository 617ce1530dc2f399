sea   period  from  height  wavelength
wind     5 s  160°   0.3 m      27.9 m

Highest wave in any sea, today
  0         10
0 ###::::#####
1 #A····░░▒C▒#
2 #·····░░░▒▒#
3 #······░░░░#
4 #B·········#
5 #####░░····#
6 ▓▓▓▓▒▒░░░░░░
  · to 0.2 m   ░ to 0.4 m   ▒ to 0.6 m   ▓ to 1 m   █ higher

Calm berths today: 2 of 3, at a limit of 0.2 m
berth  highest wave  in sea
A           0.175 m  wind    calm, but close
B           0.169 m  wind    calm, but close
C           0.523 m  wind    rough

Candidates, best first: 3 solved, 5 ruled out

arm-6 from 10,6 to 10,6 reflects 0.3: 2 of 3 calm
  helps  A  0.175 → 0.080 m
  helps  B  0.169 → 0.068 m
  helps  C  0.523 → 0.365 m

arm-5 from 11,6 to 11,6 reflects 0.3: 2 of 3 calm
  helps  A  0.175 → 0.144 m
  helps  B  0.169 → 0.136 m
  helps  C  0.523 → 0.459 m

arm-8 from 10,1 to 10,1 reflects 0.3: 0 of 3 calm
  helps  C  0.523 → 0.468 m
  harms  A  0.175 → 0.246 m  no longer calm
  harms  B  0.169 → 0.233 m  no longer calm

arm-1 from 1,4 to 1,1 reflects 0.3: ruled out, cuts off A B

arm-2 from 1,1 to 1,1 reflects 0.3: ruled out, cuts off A

arm-3 from 1,1 to 4,1 reflects 0.3: ruled out, cuts off A

arm-4 from 1,1 to 2,2 reflects 0.3: ruled out, cuts off A

arm-7 from 10,1 to 7,1 reflects 0.3: ruled out, cuts off C

No breakwater is recommended: no candidate gives more calm berths and leaves all open.
Close to the limit: A B
