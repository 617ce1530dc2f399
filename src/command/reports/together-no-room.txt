sea  period  from  height  wavelength
s     4.5 s  150°   0.3 m      24.4 m

Highest wave in any sea, today
  0
0 #########
1 #AA░░···░
2 #AA░·····
3 #AA······
4 #········
5 #········
6 #········
  · to 0.5 m   ░ to 1 m   ▒ to 1.5 m   ▓ to 2.5 m   █ higher

Calm berths today: 0 of 1, at a limit of 0.5 m
berth  highest wave  in sea
A           0.975 m  s       rough

Candidates, best first: 2 solved, 0 ruled out

east from 4,3 to 4,5 reflects 0.3, 6.0 m: 0 of 1 calm
  helps  A  0.975 → 0.639 m

south from 1,5 to 2,5 reflects 0.3, 4.0 m: 0 of 1 calm
  helps  A  0.975 → 0.679 m

No breakwater is recommended: no plan was found within 20 m that gives more calm berths.
