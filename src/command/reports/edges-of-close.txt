sea   period  from  height  wavelength
wind     5 s  180°   0.3 m      27.9 m

Highest wave in any sea, today
  0         10
0 ############
1 #░░░░░░░░░░#
2 #░░░···░░░░#
3 #░░·······C#
4 #░D··A·····#
5 ####··B····#
6 ░░░░·······░
  · to 0.285 m   ░ to 0.57 m   ▒ to 0.855 m   ▓ to 1.425 m   █ higher

Calm berths today: 3 of 4, at a limit of 0.285 m
berth  highest wave  in sea
A           0.228 m  wind    calm
B           0.234 m  wind    calm, but close
C           0.285 m  wind    calm, but close
D           0.287 m  wind    rough

There are no candidates to try. Add a `breakwater` or a `search` line.

No breakwater is recommended: no candidate gives more calm berths and leaves all open.
Close to the limit: B C
