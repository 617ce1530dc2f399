sea  period  from  height  wavelength
s     4.5 s  180°   0.3 m      24.4 m

Highest wave in any sea, today
  0         10
0 ······░░░···
1 ····#░░░#···
2 ··A#▒░░B#···
3 ··#A░░░░B···
4 ░#░░░░░░····
5 ░░░░··CD····
6 ░·····DC··░░
7 ░·······░░░░
  · to 0.3 m   ░ to 0.6 m   ▒ to 0.9 m   ▓ to 1.5 m   █ higher

Calm berths today: 3 of 5, at a limit of 0.3 m
berth  highest wave  in sea
A-1         0.130 m  s       calm
A-2         0.599 m  s       rough
B           0.468 m  s       rough
C           0.201 m  s       calm
D           0.163 m  s       calm

There are no candidates to try. Add a `breakwater` or a `search` line.

No breakwater is recommended: no candidate gives more calm berths and leaves all open.
