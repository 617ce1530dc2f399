sea   period  from  height  wavelength
wind     5 s  160°   0.3 m      27.9 m

Highest wave in any sea, today
  0         10
0 ###::::#####
1 #A····░░▒C▒#
2 #·····░░░▒▒#
3 #······░░░░#
4 #B·········#
5 #####░░····#
6 ▓▓▓▓▒▒░░░░░░
  · to 0.2 m   ░ to 0.4 m   ▒ to 0.6 m   ▓ to 1 m   █ higher

Calm berths today: 2 of 3, at a limit of 0.2 m
berth  highest wave  in sea
A           0.175 m  wind    calm, but close
B           0.169 m  wind    calm, but close
C           0.523 m  wind    rough

There are no candidates to try. Add a `breakwater` or a `search` line.

No breakwater is recommended: no plan was found within 20 m that gives more calm berths.
Close to the limit: A B
