sea  period  from  height  wavelength
s       5 s   45°   0.3 m      27.9 m

Highest wave in any sea, today
  0
0 #░░░░░░░
1 ░░░░░░#░
2 ░░░░░#░░
3 ░░░░#░░░
4 A░░#░░░░
5 ░░#░░░░░
6 ░░░░░░░░
  · to 0.2 m   ░ to 0.4 m   ▒ to 0.6 m   ▓ to 1 m   █ higher

Calm berths today: 0 of 1, at a limit of 0.2 m
berth  highest wave  in sea
A           0.283 m  s       rough

Candidates, best first: 33 solved, 2 ruled out

arm-26 from 5,1 to 0,1 reflects 0.3, 12.0 m: 1 of 1 calm
  helps  A  0.283 → 0.133 m  now calm

arm-27 from 4,2 to 0,2 reflects 0.3, 10.0 m: 1 of 1 calm
  helps  A  0.283 → 0.139 m  now calm

arm-33 from 3,2 to 1,0 reflects 0.3, 8.5 m: 1 of 1 calm
  helps  A  0.283 → 0.139 m  now calm

arm-7 from 1,0 to 7,0 reflects 0.3, 14.0 m: 1 of 1 calm
  helps  A  0.283 → 0.144 m  now calm

arm-13 from 1,1 to 3,3 reflects 0.3, 8.5 m: 1 of 1 calm
  helps  A  0.283 → 0.162 m  now calm

--all lists 30 more from the search.

Plans within 50 m, best first

arm-32, 5.7 m: 1 of 1 calm
  helps  A  0.283 → 0.187 m  now calm

Highest wave in any sea, with arm-13 (●)
  0
0 #▒▒░░·░░
1 ·●▒▒░░#░
2 ··●▒▒#░░
3 ···●#░░░
4 A·░#▒░░░
5 ··#░░░░░
6 ···░░░░░
  · to 0.2 m   ░ to 0.4 m   ▒ to 0.6 m   ▓ to 1 m   █ higher

Recommended: arm-32 from 4,1 to 3,0 reflects 0.3, 5.7 m
Length: 5.7 m of 50 m
Calm berths: 1 of 1, up from 0
Close to the limit: A
