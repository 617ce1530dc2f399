# Reviews

## 2027-01-08, of 652347a

Two bugs were found, both minor. Neither calls a rough berth calm or cuts a berth off.

Tried, with nothing wrong:
- 400 random harbors, with and without day berths and budgets, against a separate check of ways
  out, lengths and the budget. In the 299 that got advice (90 of several breakwaters), the advice
  was drawn onto the map and run again. The calm count and the close berths agreed, and each
  breakwater was needed.
- Decimal commas, exponents, `nan`, tabs, CRLF, Swedish names, Latin-1, odd `day` lines, periods of
  3600 s on cells of 1 mm, a 100 km wave, and budgets at a breakwater's length and 1 mm under it.
- A file cut short, doubled, or read from a pipe, and a report fed back in.

The largest map tried was 256 by 108. The solver wasn't compared with another.

### Bugs

**1. `--budget` searches for minutes when every guest berth is calm today.**
- Input: the example with each cell redrawn as 4 by 4, `cell 0.5`, `limit 0.6` and no `breakwater`
  lines, run with `--budget 50`. That's a finer map, as README.md advises.
- Right: about as long as with no budget, 25 s on four cores. All 11 berths are calm, so no plan can
  gain, and none can be listed or recommended.
- Seen: 201 s, and then the same `No breakwater is needed`. The example itself, with `limit 0.5`,
  takes 11 s with `--budget 100` and 1.2 s without.

**2. A diagonal arm runs through a diagonal pier that's one cell thick.**
- Input, run with `--all --budget 50`:

      cell 2
      depth 4
      limit 0.2
      passage 2
      shore # reflects 0.9
      sea s period 5 from 45 height 0.3
      search length 24 every 2 reflects 0.3
      map
      #.......
      ......#.
      .....#..
      ....#...
      A..#....
      ..#.....
      ........

- Right: the arm from 1,1 ends at 3,3, and is 8.5 m long. NOTES.md says that an arm stops early at
  land. This pier stops waves and boats, and it's how the program itself draws a slanting breakwater.
- Seen: `arm-13 from 1,1 to 6,6 reflects 0.3, 17.0 m`, half of it beyond the pier. With no budget,
  it's the one that's recommended.

### For the owner to decide

Each of these was seen, and could hurt a user. All but the first are named in README.md.

1. **A shore reflects as you said only for a wave that meets it head on.** That's usual in such
   models, but rule 6 in NOTES.md doesn't say so. In front of a straight shore 400 m long (`cell 1`,
   `depth 4`, period 4), the highest and lowest waves give the reflections below. So at 60°, a 1 m
   sea peaks at 1.08 m in front of `reflects 0.4`, where the rule gives 1.4 m, and a berth can be
   called calm on the strength of that. Should the rule say "head on"?

   | `reflects` | head on | 45° | 60° | 75° |
   |-|-|-|-|-|
   | 0 | 0.00 | 0.17 | 0.35 | 0.59 |
   | 0.4 | 0.40 | 0.24 | 0.08 | 0.26 |

2. **A recommended breakwater can leave no gap but a moored boat,** in two ways. Should it be ruled
   out, or come with a warning? Both maps have `cell 2`, `depth 4`, `shore # reflects 0.9` and
   `sea s period 4.5 from 180 height 0.3`.
   - On the left, with `passage 4` and `limit 0.3`, `breakwater dam from 3,3 to 8,3 reflects 0.3` is
     recommended. A has open water today, and afterward can only leave through its neighbor B.
   - On the right, with `passage 6` and `limit 0.2`, `breakwater dam from 7,8 to 8,8 reflects 0.3`
     is recommended. The gap beside F is narrower than the passage today, so no clear way out is
     protected, and the dam closes the last open water for the whole harbor.

   ```
   ##########      ##############
   #........#      #.A...B...C..#
   #.A......#      #............#   (this row six times)
   #BB......#      ###FFFF..#####
   ..........      ..............
   ```

3. **A creek that reaches the map's edge is a way out.** Take README.md's creek map with the `~~`
   left as water, the settings above, `passage 4` and `limit 0.15`. Then `breakwater dam from 6,5 to
   12,5 reflects 0.3`, across the only real entrance, is recommended with no warning.
4. **A larger budget can give a worse plan.** In the example, `--budget 46` calms all 11 berths with
   44.5 m (island, arm-155 and arm-214). Budgets of 50, 60 and 70 take 45.4 m for the same.
5. **A calm verdict can turn on a finer map.** The example's berth A is calm, but close, at 0.133 m.
   With each cell redrawn as 4 by 4, it's rough at 0.167 m.
6. **A search can skip a pier.** With `cell 2` and `every 8`, a pier two rows south of the north
   shore got no arm running south, since that shore had taken every start.

Also noticed: README.md shows three plans for the example with `--budget 50`, and doesn't say that
they're a selection. The program lists six.

## 2027-01-08, second review, of 87bb2ed

One bug was found. The code is as the first review saw it, so that review's two bugs still stand.

Tried, with nothing wrong:
- The solver, against a separate boundary-element one, in a basin 64 by 44 m with an 18 m entrance.
  That was at three slants, three cell sizes, periods of 4.5 to 120 s and reflections of 0.3 to 1.
  With walls along the grid and cells of 0.25 m, they agree within 0.1% of the arriving wave, or 3%
  at a sharp resonance. Slanting walls do worse: see 2 below.
- Large inputs. 800 by 800 cells with four candidates took 69 s and 4.7 GB, which fits README.md.
  A map of 6000 by 40, 300 seas, and an absorbing creek 3000 cells long each took seconds.
- 2500 random odd harbors, down to one cell, with berths on the edge, `/` and `\` as shores, and
  extreme cells, depths, periods, heights and reflections. About 1500 got a report, and the rest were
  refused for short waves or no way out. None panicked or went unsolved.
- Wrong, repeated and combined options, a folder and an empty file.

### Bugs

**1. A recommended breakwater walls a boat into its slip, behind a gap far narrower than the passage.**
- Input. The boat A is 6 by 8 m, and sticks out one cell past its pier:

      cell 2
      depth 4
      limit 0.3
      passage 6
      shore # reflects 0.9
      sea s period 4.5 from 180 height 0.3
      search length 4 every 2 reflects 0.3
      map
      ##########
      #AAA#.....
      #AAA#.....
      #AAA#.....
      #AAA......
      #.........

- Right: the arm from 1,5 to 2,5 is ruled out. It leaves 2.8 m between its tip and the pier's, where
  boats need 6 m, and the boat can't move at all. SPEC.md says that no recommended breakwater cuts a
  berth off. README.md calls `passage` the narrowest gap that boats can use, and says to draw a berth
  over all the cells that the boat covers.
- Seen: `Recommended: arm-14 from 1,5 to 2,5 reflects 0.3` and `Calm berths: 1 of 1, up from 0`, with
  no warning. A `breakwater` line there is recommended too. If the berth's corner at 3,4 is drawn as
  water, that breakwater is `ruled out, cuts off A`.
- NOTES.md and README.md's proved rule permit this, since they only ask that a boat can reach one
  cell of a berth. It's listed as a bug because SPEC.md's promise is broken. It needs a berth of
  several cells, and no pier: in 3 of 59 plans for boats of 2 by 5 cells in a plain bay, a boat was
  left unable to move a cell in any direction without turning.

### For the owner to decide

Each of these was seen, and could hurt a user. README.md or NOTES.md names the rule behind each.

1. **Adding a `search` line can lose the plan that calms every berth.** Take a bay of 30 by 18 cells,
   with shore in row 0 and in columns 0 and 29, and berths A, B and C at 6,1, 14,1 and 22,1. Use the
   settings above, but `limit 0.05`, no search, and:

       breakwater west from 1,16 to 19,16 reflects 0.3
       breakwater east from 10,11 to 28,11 reflects 0.3

   `--budget 80` builds both, and calms 3 of 3. Add `search length 10 every 4 reflects 0.3`, and it
   builds `west + arm-31`, and calms 1 of 3. README.md warns of pairs where neither is among the ten
   best alone, but this report lists `west` and `east` first and second under `Candidates, best
   first`. Plans rank by length where candidates don't, so when nothing gains alone, the ten best
   plans are just the ten shortest. Should named breakwaters always be tried together?
2. **Inside a harbor with slanting walls, the error is well above README.md's figures,** which are
   15% at 12 cells to a wavelength and 6% at 36, around an island. In the basin above, with
   `reflects 0.9`, period 7 and a 1 m sea, the largest errors at 15 berths were:

   | Cells to a wavelength | walls along the grid | turned 30° | turned 45° |
   |-|-|-|-|
   | 21 | 0.03 m | 0.40 m | 0.30 m |
   | 41 | 0.01 m | 0.15 m | 0.26 m |
   | 166 | 0.001 m | 0.04 m | 0.05 m |

   Each of those was too low. At 30° and 21 cells, one berth gets 0.466 m where the true height is
   0.864 m, so a limit of 0.6 m would call it calm, and not even close. With `reflects 1`, that basin
   resonates at 6.3 m, and the turned maps miss by over 3 m at all three sizes. Should README.md give
   a harbor's figures?
3. **A boat that's drawn on a diagonal counts once for each cell,** since only cells that share a side
   make one berth. That can decide the advice. Take that bay with 16 rows and `limit 0.15`. Draw A at
   3,1, 4,2 and 5,3, and B and C in rows 1 to 3 of columns 24 and 26. A breakwater from 1,7 to 10,7
   calms A alone, `3 of 5`, and is recommended over one from 19,7 to 28,7 that calms B and C. Both
   reflect 0.3. Should cells that touch at a corner be one berth?
