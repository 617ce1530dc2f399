sea  period  from  height  wavelength
s     4.5 s  180°   0.3 m      24.4 m

Highest wave in any sea, today
   0         10        20
 0 ##############################
 1 #▓▓A▓▓▓▓▓▓▓▓▓▓▓▓▓▓▓▓▓▓▓▓B▓C▓▓#
 2 #▒▒▒A▒▓▓▓▓▒▒▒▒▒▒▒▒▒▒▓▓▓▓B▒C▒▒#
 3 #···░A░░░░░░······░░░░░░B░C··#
 4 #░░░········░░░░░░········░░░#
 5 #▒▒▒▒▒▒▒▒▒▒▒▒▒▒▒▒▒▒▒▒▒▒▒▒▒▒▒▒#
 6 #▓▓▓▓▓▓▓▓▓▓▓▓▓▓▓▓▓▓▓▓▓▓▓▓▓▓▓▓#
 7 #▓▓▓▓▓▓▓▓▓▓▓▓▓▓▓▓▓▓▓▓▓▓▓▓▓▓▓▓#
 8 #▒▒▒▒▒▒▒▒▒▒▒▒▒▒▒▒▒▒▒▒▒▒▒▒▒▒▒▒#
 9 #░░░░░░░░░░░░░··░░░░░░░░░░░░░#
10 #░░··········░░░░··········░░#
11 #▒▒▒▒▒▒░░▒▒▒▒▒▒▒▒▒▒▒▒░░▒▒▒▒▒▒#
12 #▓▓▓▓▓▓▓▓▓▓▓▓▓▓▓▓▓▓▓▓▓▓▓▓▓▓▓▓#
13 #▓▓▓▓▓▓▓▓▓▓▓▓▓▓▓▓▓▓▓▓▓▓▓▓▓▓▓▓#
14 #▓▓▓▓▒▒▒▒▒▒▒▓▓▓▓▓▓▒▒▒▒▒▒▒▓▓▓▓#
15 #░░░░░░···░░░░░░░░░░···░░░░░░#
   · to 0.15 m   ░ to 0.3 m   ▒ to 0.45 m   ▓ to 0.75 m   █ higher

Calm berths today: 0 of 3, at a limit of 0.15 m
berth  highest wave  in sea
A           0.518 m  s       rough
B           0.582 m  s       rough
C           0.518 m  s       rough

Candidates, best first: 2 solved, 0 ruled out

east from 19,7 to 28,7 reflects 0.3: 2 of 3 calm
  helps  B  0.582 → 0.123 m  now calm
  helps  C  0.518 → 0.057 m  now calm

west from 1,7 to 10,7 reflects 0.3: 1 of 3 calm
  helps  A  0.518 → 0.068 m  now calm
  helps  B  0.582 → 0.557 m

Highest wave in any sea, with east (●)
   0         10        20
 0 ##############################
 1 #▓▓A▓▓▓▓▓▓▓▓▓▓▓▒▒▒░░░░░░B·C··#
 2 #▒▒▒A▒▒▓▓▓▓▓▒▒▒▒░░░░░░░·B·C··#
 3 #····A░░░░░░░░░░········B·C··#
 4 #░░░·························#
 5 #▒▒▒▒▒▒▒▒▒▒▒▒▒▒▒▒░░░·········#
 6 #▓▓▓▓▓▓▓▓▓▓▓▓▓▓▓▒▒▒░░········#
 7 #▓▓▓▓▓▓▓▓▓▓▓▓▓▓▓▓▒▒●●●●●●●●●●#
 8 #▒▒▒▒▓▓▓▓▓▓▒▒▒▒▒▒▒▒▒▒▒▒▒▒▒▒▒▒#
 9 #··░░░░░░░░░░░░░░░░░▒▒▒▒▒▒▒▒▒#
10 #░░░············░░░░░░░░░░░░░#
11 #▓▒▒▒▒▒░░░▒▒▒▒▒▒▒░░░░░░░░░░░░#
12 #▓▓▓▓▓▓▓▓▓▓▓▓▓▓▓▓▒▒▒░░░░░▒▒▒▒#
13 #▓▓▓▓▓▓▓▓▓▓▓▓▓▓▓▓▒▒▒▒▒▒▒▒▒▒▒▒#
14 #▓▓▓▓▒▒▒▒▒▓▓▓▓▓▓▒▒▒▒░░▒▒▒▒▒▓▓#
15 #░░░░░░░░░░▒▒▒▒▒░░░░░░░▒▒▒▒▒▒#
   · to 0.15 m   ░ to 0.3 m   ▒ to 0.45 m   ▓ to 0.75 m   █ higher

Recommended: east from 19,7 to 28,7 reflects 0.3
Calm berths: 2 of 3, up from 0
Still rough: A
Close to the limit: B
