# Notes

## Open questions
- **May a breakwater spoil one calm berth to calm two others?** For now it may. "The most berths"
  is the number that are calm once it's built, and the report names each berth that is lost.
- **How narrow a gap cuts a berth off?** The spec doesn't say, and the calmest harbor is one that
  is all but closed. So the keeper has to state the width that boats need, as `passage`.
- **Who proposes the candidates?** Both: the keeper may name some, and may ask for a search.
- **What lies beyond the map?** Open sea on every side, since the harbor is on an island. Land that
  isn't drawn neither shelters nor reflects.

## Rules that must always hold
1. A berth is called calm only if it meets my limit in every sea that I listed.
2. The breakwater that I'm told to build never cuts a berth off from open water.
3. Waves too short for my grid are refused, and the cell size that I'm told to use is accepted.
4. No candidate that leaves the berths open gives more calm berths than the recommended one, and
   I'm never told to build one that gains nothing.
5. If a candidate costs me a calm berth, it's listed as harming that berth.
6. The heights are those of the Helmholtz equation for my map, and each shore reflects as
   strongly as I said.
