# Notes

## Open questions
- Should a breakwater that passes between two cells of a slanting boat always be ruled out? It
  covers none of the berth, so today it's only ruled out for taking the boat's room or its way out.
  If the boat has no room today, such a breakwater can be recommended.

## Rules that must always hold
1. A berth is called calm only if it meets my limit in every sea that I listed.
2. The breakwater that I'm told to build never cuts a berth off from open water, not even a day
   berth.
3. Waves too short for my grid are refused, and the cell size that I'm told to use is accepted.
4. No candidate that leaves the berths open, and fits my budget if I gave one, gives more calm
   berths alone than what's recommended, and I'm never told to build what gains nothing.
5. If a candidate or a plan costs me a calm guest berth, it's listed as harming that berth.
6. The heights are those of the Helmholtz equation for my map, and each shore reflects as
   strongly as I said.
7. If a boat can leave its berth today without running onto another berth, it still can once I've
   built what I'm told to.
8. Every guest berth that following the advice leaves calm, but above four fifths of my limit, is
   named as close, and no other berth is.
9. The plan that I'm told to build is within my budget, and as a whole cuts no berth off.
10. Every breakwater in that plan is needed: leaving out any one gives fewer calm berths.
11. The waves at a day berth never change what I'm told to build.
12. A harbor with no `day` line gets the same report as if there were no such thing as day berths.
13. A boat that has room today still has room once I've built what I'm told to.
14. Adding `search` lines to a harbor that has none never leaves me with fewer calm berths.
15. No arm passes through land, even at a corner.

## Other rules
- Lengths have up to three decimals and run from 0.001 m to 100 km. Periods run from 0.1 to 3600 s.
- Heights are rounded up to the millimeter before they're judged. A wave at the limit is calm.
  On a map with no land, the solver's last digits can round a sea at the limit up to rough.
- A calm berth is close if its highest wave, as printed, is more than four fifths of the limit.
  Exactly four fifths isn't close. Today's table says `calm, but close` for it.
- The report's last line names the berths that are close with all that's recommended built, or
  today if there's none, whatever `--show` maps. It's left out if no berth is close.
- A close berth is still calm, in the counts, the ranking, the maps and the candidates' tables.
- A boat needs a square of water as wide as the passage, rounded up to whole cells, and the square
  doesn't turn. So a diagonal channel has to be about 1.4 times as wide.
- A berth is cut off if that square can reach none of its cells, or if any of them is built on.
- A way out is clear if no step of the square takes in a new cell of another berth, even one with
  the same mark. The square may start anywhere over its own berth, and overlap others there.
  It may also leave through a neighbor that it starts out over.
- A berth that has a clear way out today is also cut off by a candidate that leaves it none.
- Room is judged apart from the ways out, so the side that a boat slides to needn't lead to the sea.
  Every other berth is in its way, even one with the same mark.
- A harbor is refused if a berth has no way out today, even through other berths, or the passage is
  wider than the whole map.
- Berths with the same mark are numbered in reading order.
- Without `--budget`, candidates are only tried alone. Each is one cell thick, and lets no wave through.
- A slanting breakwater takes the cell nearest to its line at each step, and a tie goes east or south.
- A named breakwater has to lie on the map and cover some water. Land that it crosses stays as it is.
- An arm that would cut a berth off is ruled out, and no shorter one is tried in its place.
- An arm stops early at land or at the map's edge, and before a step between two cells of land that
  touch at a corner. Land on one side alone doesn't stop it, and it may start in such a corner.
- Names that start with `arm-` are kept for arms.
- An arm that several searches propose with the same reflection is tried once.
- A breakwater may spoil one calm berth to calm two. What counts is how many end up calm.
- Of candidates with as many calm berths, the one that spoils the fewest wins, then the one whose
  roughest berth is calmest, and then the first, with named ones ahead of arms.
- A berth is listed as helped or harmed if it crosses the limit, or its highest wave changes by a
  tenth of the limit or more.
- With `--each-sea`, the maps of seas that share a period are printed together.
- A breakwater that's built on a berth hides that part of the berth on its map.

## Other rules, with day berths
- A day berth is neither calm nor rough, so wherever these notes count, rank or list berths by their
  waves, they mean guest berths. So does the report's `every berth is calm today`.
- For boats, a day berth is a berth like any other. It has to have a way out, it's named if it's cut
  off, nothing is built on it, and a clear way out doesn't run onto it.
- The day berths are named right below today's table, in the order that it would have had them.
- A `day` line is refused, with its number, if it's empty or has a word that isn't a berth's mark on
  the map, such as `B-1`. Marks are set apart by spaces, and may be repeated.
- A harbor is refused if it has no guest berth.

## Other rules, with a budget
- A budget is written like any other length. Anything else is a wrong option.
- A breakwater's length is the number of today's water cells that it covers, times the cell size,
  times its slant, rounded up to 0.1 m. Its slant is the distance between its ends, divided by the
  columns or rows between them, whichever are more, or 1 for a single cell.
- That length is printed wherever the breakwater's ends are, even if it's ruled out. A candidate
  that's over budget is still solved and listed, and `--show` maps it.
- A plan is one or more candidates, in their order: named ones as in the file, then arms by number.
  Its length is the sum of theirs, and may equal the budget.
- They may touch or cross. Each is paid for in full, and a shared cell reflects as the first does.
- A plan is judged with all of it built, against today's harbor. One that's over budget or cuts a
  berth off isn't tried.
- The better plan has more calm berths, then is shorter, then spoils fewer, then has the calmer
  roughest berth, then has the earlier candidate where they first differ.
- The first round tries each candidate alone. Each later one adds every other candidate in turn to
  the ten best plans of the round before, gainful or not. A plan that's reached twice counts once.
- The rounds end after a later one whose best has no more calm berths than the best of the round
  before, or that has nothing to try.
- The best plan of all the rounds, gainful or not, is then tried with each of its breakwaters left
  out, and again whenever that gives a new best.
- All that is done once for the named breakwaters alone, and once for all the candidates. The better
  of the two best plans is recommended if it has more calm berths than today.
- The list of plans has the recommended one, then the best that either tried and is shorter, and so
  on, while they have more calm berths than today. With nothing recommended, it's left out.
- If every guest berth is calm today, no plans are tried. The candidates are still solved and
  listed.
- The last map has the whole plan built, unless `--show` names a candidate to map alone.
