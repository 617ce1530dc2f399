sea   period  from  height  wavelength
wind     5 s  150°   0.3 m      27.9 m

Highest wave in any sea, today
  0
0 ##########
1 #█A██B▓░C#
2 #█████▒░▒#
3 #████▒░▓▓#
4 #██▓░░▓██#
5 #▒▒░▓████#
6 #▓▓██████#
7 #████████#
  · to 0.05 m   ░ to 0.1 m   ▒ to 0.15 m   ▓ to 0.25 m   █ higher

Calm berths today: 0 of 3, at a limit of 0.05 m
berth  highest wave  in sea
A           0.924 m  wind    rough
B           0.375 m  wind    rough
C           0.064 m  wind    rough

Candidates, best first: 27 solved, 7 ruled out

arm-5 from 1,3 to 3,3 reflects 0.3, 6.0 m: 0 of 3 calm
  helps  A  0.924 → 0.174 m
  helps  B  0.375 → 0.169 m
  harms  C  0.064 → 0.220 m

arm-3 from 1,5 to 2,4 reflects 0.3, 5.7 m: 0 of 3 calm
  helps  A  0.924 → 0.290 m
  helps  B  0.375 → 0.244 m
  harms  C  0.064 → 0.291 m

east from 3,7 to 8,7 reflects 0.3, 12.0 m: 0 of 3 calm
  helps  A  0.924 → 0.312 m
  helps  B  0.375 → 0.141 m
  harms  C  0.064 → 0.277 m

west from 1,3 to 3,3 reflects 0, 6.0 m: 0 of 3 calm
  helps  A  0.924 → 0.143 m
  helps  B  0.375 → 0.226 m
  harms  C  0.064 → 0.313 m

arm-8 from 1,1 to 2,2 reflects 0.3, 5.7 m: 0 of 3 calm
  helps  A  0.924 → 0.356 m
  helps  B  0.375 → 0.298 m
  harms  C  0.064 → 0.288 m

arm-6 from 1,5 to 3,5 reflects 0.3, 6.0 m: 0 of 3 calm
  helps  A  0.924 → 0.263 m
  helps  B  0.375 → 0.193 m
  harms  C  0.064 → 0.358 m

arm-2 from 1,3 to 2,2 reflects 0.3, 5.7 m: 0 of 3 calm
  helps  A  0.924 → 0.188 m
  helps  B  0.375 → 0.274 m
  harms  C  0.064 → 0.359 m

spur from 3,5 to 8,5 reflects 0.3, 12.0 m: 0 of 3 calm
  helps  A  0.924 → 0.377 m
  helps  B  0.375 → 0.116 m
  harms  C  0.064 → 0.292 m

--all lists 26 more from the search.

Plans within 36 m, best first

west + spur, 18.0 m: 3 of 3 calm
  helps  A  0.924 → 0.010 m  now calm
  helps  B  0.375 → 0.020 m  now calm
  helps  C  0.064 → 0.046 m  now calm

arm-21 + arm-22, 11.4 m: 1 of 3 calm
  helps  C  0.064 → 0.030 m  now calm
  helps  A  0.924 → 0.568 m
  harms  B  0.375 → 0.409 m

Highest wave in any sea, with west + spur (●)
  0
0 ##########
1 #·A··B··C#
2 #········#
3 #●●●·····#
4 #█▓▒░····#
5 #██●●●●●●#
6 #████████#
7 #██████▓▓#
  · to 0.05 m   ░ to 0.1 m   ▒ to 0.15 m   ▓ to 0.25 m   █ higher

Recommended: west from 1,3 to 3,3 reflects 0, 6.0 m
Recommended: spur from 3,5 to 8,5 reflects 0.3, 12.0 m
Length: 18.0 m of 36 m
Calm berths: 3 of 3, up from 0
Close to the limit: C
