# Notes

## Rules that must always hold
1. A berth is called calm only if it meets my limit in every sea that I listed.
2. What I'm told to build, be it one breakwater or a whole plan, never cuts a berth off from open
   water, not even a day berth. A boat that can leave today without running onto another berth still
   can, and a boat that has room today still has room.
3. Waves too short for my grid are refused, and the cell size that I'm told to use is accepted.
4. No candidate that leaves the berths open, and fits my budget if I gave one, gives more calm
   berths alone than what's recommended.
5. If a candidate or a plan costs me a calm guest berth, it's listed as harming that berth.
6. The heights are those of the Helmholtz equation for my map, and each shore reflects as strongly
   as I said for a wave that meets it head on.
7. I'm never told to build what gains nothing. What's recommended gives more calm berths than today,
   and leaving out any one of its breakwaters gives fewer than it does.
8. Every guest berth that following the advice leaves calm, but above four fifths of my limit, is
   named as close, and no other berth is.
9. The plan that I'm told to build is within my budget.
10. The waves at a day berth never change what I'm told to build.
11. Adding `search` lines to a harbor that has none never leaves me with fewer calm berths.
12. No arm passes through land, even at a corner.

## Other rules
These are the ones that neither SPEC.md nor README.md gives.

### The harbor file
- Lengths have up to three decimals and run from 0.001 m to 100 km. So does a budget, and any other
  is a wrong option. Periods run from 0.1 to 3600 s.
- Berths with the same mark are numbered in reading order.
- A named breakwater has to lie on the map and cover some water. Names that start with `arm-` are
  kept for arms.
- A `day` line is refused, with its number, if it's empty or has a word that isn't a berth's mark on
  the map, such as `B-1`. Marks are set apart by spaces, and may be repeated.
- A harbor is refused if a berth has no way out today, even through other berths, or the passage is
  wider than the whole map.

### Calm berths
- A berth is judged by its highest wave as it's printed. A wave at the limit is calm, and one at
  exactly four fifths of it isn't close.
- On a map with no land, the solver's last digits can round a sea at the limit up to rough.

### Ways out and room
- The boat's square is the passage rounded up to whole cells, and it doesn't turn. So a diagonal
  channel has to be about 1.4 times as wide.
- Another berth with the same mark is in a boat's way like any other, for a clear way out and for
  room.
- Room is judged apart from the ways out, so the side that a boat slides to needn't lead to the sea.

### Candidates
- A breakwater is one cell thick, and lets no wave through. Where two cells are equally near its
  line, it takes the one to the east or south.
- An arm stops early at land or at the map's edge, and before a step between two cells of land that
  touch at a corner. Land on one side alone doesn't stop it, and it may start in such a corner.
- An arm that would cut a berth off is ruled out, and no shorter one is tried in its place.
- An arm that several searches propose with the same reflection is tried once.
- The candidates' order is the named ones as in the file, and then the arms by number.
- The better candidate has more calm berths, even if it spoils one to calm two. Then it spoils
  fewer, then it has the calmer roughest berth, and then it's the earlier one.

### Plans
- A breakwater's slant is the distance between its ends, divided by the columns or rows between
  them, whichever are more, or 1 for a single cell.
- A plan's breakwaters are in the candidates' order. Its length is the sum of theirs, each rounded.
- A plan that's over budget or cuts a berth off isn't tried.
- Of plans with as many calm berths and the same length, the better one spoils fewer, then has the
  calmer roughest berth, and then has the earlier candidate where they first differ.
- A round adds to the ten best plans of the round before whether they gain or not. A plan that's
  reached twice counts once.
- The rounds end after one, other than the first, whose best has no more calm berths than the best
  of the round before, or that has nothing to try.
- The best plan of all the rounds, gainful or not, is then tried with each of its breakwaters left
  out, and again whenever that gives a new best.

### The report
- Where it says `every berth is calm today`, it means the guest berths. The day berths are named in
  the order that today's table would have had them.
- A berth is listed as helped or harmed if it crosses the limit, or its highest wave changes by a
  tenth of the limit or more.
- With a budget, a breakwater's length is printed wherever its ends are, even if it's ruled out.
- A candidate is still solved and listed, and `--show` maps it, if it's over budget or every guest
  berth is calm today.
- The list of plans has the recommended one, then the best that's shorter, and so on, while they
  have more calm berths than today. It draws on all that were tried, whether from the named
  breakwaters alone or from all the candidates. With nothing recommended, it's left out.
- With `--each-sea`, the maps of seas that share a period are printed together.
- A breakwater that's built on a berth hides that part of the berth on its map.
- The line of close berths is the same whatever `--show` maps. It's today's if nothing is
  recommended, and it's left out if no berth is close.
