# Reviews

## 2027-01-08, of 652347a

Two bugs were found, both minor. Neither calls a rough berth calm or cuts a berth off.

Tried, with nothing wrong:
- 400 random harbors, with and without day berths and budgets, against a separate check of ways
  out, lengths and the budget. In the 299 that got advice (90 of several breakwaters), the advice
  was drawn onto the map and run again. The calm count and the close berths agreed, and each
  breakwater was needed.
- Decimal commas, exponents, `nan`, tabs, CRLF, Swedish names, Latin-1, odd `day` lines, periods of
  3600 s on cells of 1 mm, a 100 km wave, and budgets at a breakwater's length and 1 mm under it.
- A file cut short, doubled, or read from a pipe, and a report fed back in.

The largest map tried was 256 by 108. The solver wasn't compared with another.

### Bugs

**1. `--budget` searches for minutes when every guest berth is calm today.**
- Input: the example with each cell redrawn as 4 by 4, `cell 0.5`, `limit 0.6` and no `breakwater`
  lines, run with `--budget 50`. That's a finer map, as README.md advises.
- Right: about as long as with no budget, 25 s on four cores. All 11 berths are calm, so no plan can
  gain, and none can be listed or recommended.
- Seen: 201 s, and then the same `No breakwater is needed`. The example itself, with `limit 0.5`,
  takes 11 s with `--budget 100` and 1.2 s without.

**2. A diagonal arm runs through a diagonal pier that's one cell thick.**
- Input, run with `--all --budget 50`:

      cell 2
      depth 4
      limit 0.2
      passage 2
      shore # reflects 0.9
      sea s period 5 from 45 height 0.3
      search length 24 every 2 reflects 0.3
      map
      #.......
      ......#.
      .....#..
      ....#...
      A..#....
      ..#.....
      ........

- Right: the arm from 1,1 ends at 3,3, and is 8.5 m long. NOTES.md says that an arm stops early at
  land. This pier stops waves and boats, and it's how the program itself draws a slanting breakwater.
- Seen: `arm-13 from 1,1 to 6,6 reflects 0.3, 17.0 m`, half of it beyond the pier. With no budget,
  it's the one that's recommended.

### For the owner to decide

Each of these was seen, and could hurt a user. All but the first are named in README.md.

1. **A shore reflects as you said only for a wave that meets it head on.** That's usual in such
   models, but rule 6 in NOTES.md doesn't say so. In front of a straight shore 400 m long (`cell 1`,
   `depth 4`, period 4), the highest and lowest waves give the reflections below. So at 60°, a 1 m
   sea peaks at 1.08 m in front of `reflects 0.4`, where the rule gives 1.4 m, and a berth can be
   called calm on the strength of that. Should the rule say "head on"?

   | `reflects` | head on | 45° | 60° | 75° |
   |-|-|-|-|-|
   | 0 | 0.00 | 0.17 | 0.35 | 0.59 |
   | 0.4 | 0.40 | 0.24 | 0.08 | 0.26 |

2. **A recommended breakwater can leave no gap but a moored boat,** in two ways. Should it be ruled
   out, or come with a warning? Both maps have `cell 2`, `depth 4`, `shore # reflects 0.9` and
   `sea s period 4.5 from 180 height 0.3`.
   - On the left, with `passage 4` and `limit 0.3`, `breakwater dam from 3,3 to 8,3 reflects 0.3` is
     recommended. A has open water today, and afterward can only leave through its neighbor B.
   - On the right, with `passage 6` and `limit 0.2`, `breakwater dam from 7,8 to 8,8 reflects 0.3`
     is recommended. The gap beside F is narrower than the passage today, so no clear way out is
     protected, and the dam closes the last open water for the whole harbor.

   ```
   ##########      ##############
   #........#      #.A...B...C..#
   #.A......#      #............#   (this row six times)
   #BB......#      ###FFFF..#####
   ..........      ..............
   ```

3. **A creek that reaches the map's edge is a way out.** Take README.md's creek map with the `~~`
   left as water, the settings above, `passage 4` and `limit 0.15`. Then `breakwater dam from 6,5 to
   12,5 reflects 0.3`, across the only real entrance, is recommended with no warning.
4. **A larger budget can give a worse plan.** In the example, `--budget 46` calms all 11 berths with
   44.5 m (island, arm-155 and arm-214). Budgets of 50, 60 and 70 take 45.4 m for the same.
5. **A calm verdict can turn on a finer map.** The example's berth A is calm, but close, at 0.133 m.
   With each cell redrawn as 4 by 4, it's rough at 0.167 m.
6. **A search can skip a pier.** With `cell 2` and `every 8`, a pier two rows south of the north
   shore got no arm running south, since that shore had taken every start.

Also noticed: README.md shows three plans for the example with `--budget 50`, and doesn't say that
they're a selection. The program lists six.
