// Klippviken, an imaginary guest harbor in the Stockholm archipelago. North is up.
cell 2
depth 4
limit 0.15
passage 12

shore # reflects 0.9   // bare granite
shore = reflects 0.95  // concrete quay
shore % reflects 0.5   // boulders
shore : reflects 0.15  // sand and reeds

sea southwest period 4.2 from 215 height 0.25
sea southeast period 4.2 from 150 height 0.2
sea ferry     period 6.5 from 185 height 0.12

breakwater west-mole from 26,20 to 35,20 reflects 0.4
breakwater island    from 27,25 to 38,25 reflects 0.4
breakwater gate      from 26,20 to 42,20 reflects 0.4
search length 24 every 4 reflects 0.4

map
..........##############################::::::::::######........
......##########======================##::::::::::::#######.....
....############..A...B...C...D...E..........::::::::#######....
...###########....A...B...C...D...E..............:::::#######...
..##########.......................................::::######...
..########...........................................:::######..
.########.............................................::######..
.#######FF.............................................#######..
.#######...............................................########.
#######..............................................JJ########.
#######GG...............................................#######.
#######.................................................########
#######...............................................KK########
########HH..............................................########
########...............................................#########
.#########...........................................LL#########
.############%%.......................................#########.
..#############%%%%.................................###########.
..#################%%%%...........................############..
...######################.......................##############..
.....#####################....................###############...
.......##################....................##############.....
...........###########........................###########.......
................................................######..........
................................................................
................................................................
................................................................
