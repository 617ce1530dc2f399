sea   period  from  height  wavelength
wind     5 s  165°   0.3 m      27.9 m

Highest wave in any sea, today
  0
0 ##########
1 #█A██B██C#
2 #████████#
3 #██████░░#
4 #███▓▓███#
5 #████████#
6 #████████#
7 #████████#
  · to 0.02 m   ░ to 0.04 m   ▒ to 0.06 m   ▓ to 0.1 m   █ higher

Calm berths today: 0 of 3, at a limit of 0.02 m
berth  highest wave  in sea
A           0.821 m  wind    rough
B           0.499 m  wind    rough
C           0.256 m  wind    rough

Candidates, best first: 21 solved, 5 ruled out

west from 1,3 to 5,3 reflects 0.2, 10.0 m: 0 of 3 calm
  helps  A  0.821 → 0.129 m
  helps  B  0.499 → 0.168 m
  harms  C  0.256 → 0.307 m

spur from 1,7 to 6,7 reflects 0.3, 12.0 m: 0 of 3 calm
  helps  A  0.821 → 0.214 m
  helps  B  0.499 → 0.155 m
  harms  C  0.256 → 0.309 m

east from 3,5 to 8,5 reflects 0.2, 12.0 m: 0 of 3 calm
  helps  A  0.821 → 0.318 m
  helps  B  0.499 → 0.112 m
  helps  C  0.256 → 0.249 m

arm-5 from 1,3 to 2,3 reflects 0.3, 4.0 m: 0 of 3 calm
  helps  A  0.821 → 0.354 m
  helps  B  0.499 → 0.328 m
  harms  C  0.256 → 0.420 m

arm-6 from 1,5 to 2,5 reflects 0.3, 4.0 m: 0 of 3 calm
  helps  A  0.821 → 0.426 m
  helps  B  0.499 → 0.310 m
  harms  C  0.256 → 0.476 m

arm-12 from 1,1 to 1,2 reflects 0.3, 4.0 m: 0 of 3 calm
  helps  A  0.821 → 0.520 m
  helps  B  0.499 → 0.482 m
  harms  C  0.256 → 0.542 m

arm-13 from 3,1 to 3,2 reflects 0.3, 4.0 m: 0 of 3 calm
  helps  A  0.821 → 0.543 m
  helps  B  0.499 → 0.408 m
  harms  C  0.256 → 0.460 m

arm-7 from 1,7 to 2,7 reflects 0.3, 4.0 m: 0 of 3 calm
  helps  A  0.821 → 0.545 m
  helps  B  0.499 → 0.387 m
  harms  C  0.256 → 0.529 m

--all lists 18 more from the search.

Plans within 40 m, best first

east + spur, 24.0 m: 3 of 3 calm
  helps  A  0.821 → 0.016 m  now calm
  helps  B  0.499 → 0.006 m  now calm
  helps  C  0.256 → 0.013 m  now calm

west + east, 22.0 m: 2 of 3 calm
  helps  A  0.821 → 0.010 m  now calm
  helps  B  0.499 → 0.013 m  now calm
  helps  C  0.256 → 0.026 m

Highest wave in any sea, with east + spur (●)
  0
0 ##########
1 #·A··B··C#
2 #········#
3 #········#
4 #········#
5 #··●●●●●●#
6 #··░▒▓███#
7 #●●●●●●██#
  · to 0.02 m   ░ to 0.04 m   ▒ to 0.06 m   ▓ to 0.1 m   █ higher

Recommended: east from 3,5 to 8,5 reflects 0.2, 12.0 m
Recommended: spur from 1,7 to 6,7 reflects 0.3, 12.0 m
Length: 24.0 m of 40 m
Calm berths: 3 of 3, up from 0
