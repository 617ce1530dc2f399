sea  period  from  height  wavelength
s     4.5 s  180°   0.3 m      24.4 m

Highest wave in any sea, today
  0
0 ##########
1 #AAA#▒▒▒░░
2 #AAA#░░░░░
3 #AAA#·····
4 #AAA······
5 #░░░░░░░··
  · to 0.3 m   ░ to 0.6 m   ▒ to 0.9 m   ▓ to 1.5 m   █ higher

Calm berths today: 0 of 1, at a limit of 0.3 m
berth  highest wave  in sea
A           0.602 m  s       rough

Candidates, best first: 17 solved, 22 ruled out

arm-32 from 4,4 to 4,5 reflects 0.3: 0 of 1 calm
  helps  A  0.602 → 0.457 m

arm-10 from 5,2 to 6,2 reflects 0.3: 0 of 1 calm
  helps  A  0.602 → 0.523 m

arm-29 from 7,1 to 7,2 reflects 0.3: 0 of 1 calm
  helps  A  0.602 → 0.547 m

arm-30 from 8,1 to 8,2 reflects 0.3: 0 of 1 calm
  helps  A  0.602 → 0.552 m

arm-12 from 5,3 to 6,3 reflects 0.3: 0 of 1 calm
  helps  A  0.602 → 0.558 m

wall from 1,5 to 2,5 reflects 0.3: ruled out, cuts off A

--all lists 33 more from the search.

No breakwater is recommended: no candidate gives more calm berths and leaves all open.
