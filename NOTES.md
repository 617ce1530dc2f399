# Notes

## Open questions
- **May a boat leave through a neighbor that its square starts out over?** For now it may, since no
  step takes in a new cell. So if A lies right behind B, within the passage's width, a breakwater
  that leaves B as the only gap can still be recommended. The alternative is to let the square only
  back away from the berths that it overlaps, which would rule out more candidates.

## Rules that must always hold
1. A berth is called calm only if it meets my limit in every sea that I listed.
2. The breakwater that I'm told to build never cuts a berth off from open water.
3. Waves too short for my grid are refused, and the cell size that I'm told to use is accepted.
4. No candidate that leaves the berths open gives more calm berths than the recommended one, and
   I'm never told to build one that gains nothing.
5. If a candidate costs me a calm berth, it's listed as harming that berth.
6. The heights are those of the Helmholtz equation for my map, and each shore reflects as
   strongly as I said.
7. If a boat can leave its berth today without running onto another berth, it still can once I've
   built what I'm told to.
8. Every berth that following the advice leaves calm, but above four fifths of my limit, is named
   as close, and no other is.

## Other rules
- Lengths have up to three decimals and run from 0.001 m to 100 km. Periods run from 0.1 to 3600 s.
- Heights are rounded up to the millimeter before they're judged. A wave at the limit is calm.
  On a map with no land, the solver's last digits can round a sea at the limit up to rough.
- A calm berth is close if its highest wave, as printed, is more than four fifths of the limit.
  Exactly four fifths isn't close. Today's table says `calm, but close` for it.
- The report's last line names the berths that are close with the recommended breakwater built, or
  today if there's none, whatever `--show` maps. It's left out if no berth is close.
- A close berth is still calm, in the counts, the ranking, the maps and the candidates' tables.
- A boat needs a square of water as wide as the passage, rounded up to whole cells, and the square
  doesn't turn. So a diagonal channel has to be about 1.4 times as wide.
- A berth is cut off if that square can reach none of its cells, or if any of them is built on.
- A way out is clear if no step of the square takes in a new cell of another berth, even one with
  the same mark. The square may start anywhere over its own berth, and overlap others there.
- A berth that has a clear way out today is also cut off by a candidate that leaves it none.
- A harbor is refused if a berth has no way out today, even through other berths, or the passage is
  wider than the whole map.
- Marks make one berth if they share a side. Berths with the same mark are numbered in reading order.
- Candidates are tried one at a time, never together. Each is one cell thick, and lets no wave through.
- A slanting breakwater takes the cell nearest to its line at each step, and a tie goes east or south.
- A named breakwater has to lie on the map and cover some water. Land that it crosses stays as it is.
- An arm that would cut a berth off is ruled out, and no shorter one is tried in its place.
- An arm stops early at land or at the map's edge. Names that start with `arm-` are kept for arms.
- An arm that several searches propose with the same reflection is tried once.
- A breakwater may spoil one calm berth to calm two. What counts is how many end up calm.
- Of candidates with as many calm berths, the one that spoils the fewest wins, then the one whose
  roughest berth is calmest, and then the first, with named ones ahead of arms.
- A berth is listed as helped or harmed if it crosses the limit, or its highest wave changes by a
  tenth of the limit or more.
- With `--each-sea`, the maps of seas that share a period are printed together.
- A breakwater that's built on a berth hides that part of the berth on its map.
