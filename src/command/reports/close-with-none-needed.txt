sea   period  from  height  wavelength
wind     5 s  180°   0.3 m      27.9 m

Highest wave in any sea, today
  0         10
0 ###########
1 ##A########
2 ##B########
3 ##B########
4 #░░░░░░░░░#
5 #░░░░░░░░░#
6 ###░░░░░###
7 ░░░░░░░░░░░
  · to 0.2 m   ░ to 0.4 m   ▒ to 0.6 m   ▓ to 1 m   █ higher

Calm berths today: 2 of 2, at a limit of 0.2 m
berth  highest wave  in sea
A           0.187 m  wind    calm, but close
B           0.191 m  wind    calm, but close

There are no candidates to try. Add a `breakwater` or a `search` line.

No breakwater is needed: every berth is calm today.
Close to the limit: A B
