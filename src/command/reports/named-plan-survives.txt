sea  period  from  height  wavelength
s     4.5 s  180°   0.3 m      24.4 m

Highest wave in any sea, today
   0         10        20
 0 ##############################
 1 #█████A███████B███████C██████#
 2 #████████████████████████████#
 3 #▓▓▓▒▒▒▒▒▒▓▓▓▓▓▓▓▓▓▓▒▒▒▒▒▒▓▓▓#
 4 #▒▒▒▒▒▓▓▓▓▒▒▒▒▒▒▒▒▒▒▓▓▓▓▒▒▒▒▒#
 5 #████████████████████████████#
 6 #████████████████████████████#
 7 #████████████████████████████#
 8 #████████████████████████████#
 9 #▓▓▓▓▓▓▓▓▓▓▓▓▓▓▓▓▓▓▓▓▓▓▓▓▓▓▓▓#
10 #░▒▒▒▒▒▒▒▒▒░░░░░░░░▒▒▒▒▒▒▒▒▒░#
11 #████████████████████████████#
12 #████████████████████████████#
13 #████████████████████████████#
14 #████████████████████████████#
15 #▓▓▓▓▓▓▓▓▓▓▓▓▓▓▓▓▓▓▓▓▓▓▓▓▓▓▓▓#
16 #▒▒▒▒░░░░░░░░░░░░░░░░░░░░▒▒▒▒#
17 #████████████████████████████#
   · to 0.05 m   ░ to 0.1 m   ▒ to 0.15 m   ▓ to 0.25 m   █ higher

Calm berths today: 0 of 3, at a limit of 0.05 m
berth  highest wave  in sea
A           0.493 m  s       rough
B           0.612 m  s       rough
C           0.495 m  s       rough

Candidates, best first: 86 solved, 6 ruled out

west from 1,16 to 19,16 reflects 0.3, 38.0 m: 0 of 3 calm
  helps  A  0.493 → 0.080 m
  helps  B  0.612 → 0.092 m
  helps  C  0.495 → 0.321 m

east from 10,11 to 28,11 reflects 0.3, 38.0 m: 0 of 3 calm
  helps  A  0.493 → 0.399 m
  helps  B  0.612 → 0.142 m
  helps  C  0.495 → 0.114 m

arm-48 from 17,1 to 17,5 reflects 0.3, 10.0 m: 0 of 3 calm
  helps  B  0.612 → 0.451 m
  helps  C  0.495 → 0.475 m
  harms  A  0.493 → 0.547 m

arm-49 from 19,1 to 19,5 reflects 0.3, 10.0 m: 0 of 3 calm
  helps  B  0.612 → 0.547 m
  helps  C  0.495 → 0.390 m
  harms  A  0.493 → 0.517 m

arm-85 from 28,5 to 26,3 reflects 0.3, 8.5 m: 0 of 3 calm
  helps  B  0.612 → 0.538 m
  harms  A  0.493 → 0.550 m
  harms  C  0.495 → 0.523 m

arm-45 from 11,1 to 11,5 reflects 0.3, 10.0 m: 0 of 3 calm
  helps  A  0.493 → 0.466 m
  helps  B  0.612 → 0.457 m
  harms  C  0.495 → 0.552 m

arm-44 from 9,1 to 9,5 reflects 0.3, 10.0 m: 0 of 3 calm
  helps  A  0.493 → 0.386 m
  helps  B  0.612 → 0.558 m
  harms  C  0.495 → 0.501 m

--all lists 85 more from the search.

Plans within 80 m, best first

west + east, 76.0 m: 3 of 3 calm
  helps  A  0.493 → 0.003 m  now calm
  helps  B  0.612 → 0.014 m  now calm
  helps  C  0.495 → 0.013 m  now calm

west + arm-31, 43.7 m: 1 of 3 calm
  helps  B  0.612 → 0.046 m  now calm
  helps  A  0.493 → 0.117 m
  helps  C  0.495 → 0.382 m

Highest wave in any sea, with west + east (●)
   0         10        20
 0 ##############################
 1 #·····A·······B·······C······#
 2 #····························#
 3 #····························#
 4 #····························#
 5 #····························#
 6 #····························#
 7 #····························#
 8 #····························#
 9 #····························#
10 #····························#
11 #·········●●●●●●●●●●●●●●●●●●●#
12 #············░░░░▒▒▓▓▓███████#
13 #············░░░░░▒▒▓▓▓██████#
14 #·············░░░░░▒▒▓▓▓▓████#
15 #·············░░░░░░▒▓▓▓██▓▓▓#
16 #●●●●●●●●●●●●●●●●●●●█████████#
17 #████████████████████████████#
   · to 0.05 m   ░ to 0.1 m   ▒ to 0.15 m   ▓ to 0.25 m   █ higher

Recommended: west from 1,16 to 19,16 reflects 0.3, 38.0 m
Recommended: east from 10,11 to 28,11 reflects 0.3, 38.0 m
Length: 76.0 m of 80 m
Calm berths: 3 of 3, up from 0
