sea  period  from  height  wavelength
s     4.5 s  180°   0.3 m      24.4 m

Highest wave in any sea, today
  0
0 #########
1 #·A···B·#
2 #·······#
3 #·······#
4 #·······#
5 #·······#
  · to 0.7 m   ░ to 1.4 m   ▒ to 2.1 m   ▓ to 3.5 m   █ higher

Calm berths today: 2 of 2, at a limit of 0.7 m
berth  highest wave  in sea
A           0.535 m  s       calm
B           0.535 m  s       calm

Candidates, best first: 10 solved, 2 ruled out

arm-7 from 5,1 to 5,2 reflects 0.3, 4.0 m: 2 of 2 calm
  helps  B  0.535 → 0.454 m

mole from 1,4 to 3,4 reflects 0.3, 6.0 m: 2 of 2 calm
  helps  A  0.535 → 0.322 m

arm-4 from 5,1 to 5,1 reflects 0.3, 2.0 m: 2 of 2 calm
  no berth changes much

arm-5 from 1,5 to 1,5 reflects 0.3, 2.0 m: 2 of 2 calm
  no berth changes much

arm-8 from 7,5 to 7,5 reflects 0.3, 2.0 m: 2 of 2 calm
  no berth changes much

arm-3 from 1,5 to 2,5 reflects 0.3, 4.0 m: 2 of 2 calm
  helps  A  0.535 → 0.408 m

--all lists 6 more from the search.

No breakwater is needed: every berth is calm today.
