# calm-berths

calm-berths is a command for the keeper of a small harbor whose guests sleep badly because of the
waves. You draw the harbor as a map of characters, and list the seas that reach it and the
breakwaters that you might build. It solves the standing pattern of waves, and tells you which
breakwater would calm the most guest berths without cutting any berth off. A berth is *calm* if its
waves meet your limit in every sea that you listed.

## Running it

From this folder, build the program and run it on the example harbor:

    stet build -o tmp/calm-berths
    tmp/calm-berths examples/klippviken.harbor

It tries each *candidate* breakwater alone. It prints a map of today's wave heights, each berth's
highest wave, the berths that each candidate helps or harms, and a map with the best candidate in
place. The report ends with its advice:

    Recommended: arm-54 from 26,19 to 33,12 reflects 0.4
    Calm berths: 7 of 11, up from 3
    Still rough: E J K L
    Close to the limit: C D H

A calm berth is *close* if its highest wave is more than four fifths of the limit. It still counts
as calm, but may turn out rough on a finer map. Today's table says `calm, but close`, and the last
line names those that are close once you've followed the advice. This is a rule of thumb, and no
bound on the error: a berth that isn't close can turn out rough too.

For your own harbor, copy the example and change it as [The harbor file](#the-harbor-file)
describes. Read [What the model leaves out](#what-the-model-leaves-out) before you build anything.

| Option | What it does |
|-|-|
| `--budget METERS` | It plans several breakwaters, up to this length in all. |
| `--each-sea` | It prints a map for each sea, in place of one with the highest wave of them all. |
| `--show NAME` | It maps this candidate alone, in place of what's recommended. |
| `--all` | It lists every arm that a `search` line tries, and not just the best five. |

For example, this shows what the candidate `west-mole` would do in each sea:

    tmp/calm-berths examples/klippviken.harbor --each-sea --show west-mole

It exits with 1 if it refuses the harbor or the name after `--show`, with 2 for a wrong option or a
file that can't be read, and with 3 if the output can't be written.

## Several breakwaters within a budget

    tmp/calm-berths examples/klippviken.harbor --budget 50

This finds which candidates to build together, with at most 50 m of breakwater. After the
candidates, it lists the best plan, and then what less would buy. Here are all six of the example's
plans, without the berths that each one helps or harms:

    arm-54 + arm-260, 45.4 m: 11 of 11 calm
    west-mole + island, 44.0 m: 9 of 11 calm
    island + arm-108, 26.0 m: 8 of 11 calm
    arm-54, 22.7 m: 7 of 11 calm
    west-mole, 20.0 m: 5 of 11 calm
    arm-212, 11.4 m: 4 of 11 calm

The last map and the advice are for the whole plan:

    Recommended: arm-54 from 26,19 to 33,12 reflects 0.4, 22.7 m
    Recommended: arm-260 from 47,18 to 40,11 reflects 0.4, 22.7 m
    Length: 45.4 m of 50 m
    Calm berths: 11 of 11, up from 3
    Close to the limit: C D E

A breakwater's length counts only the water that it covers today, allows for its slant, and is
rounded up to 0.1 m. Breakwaters may touch or cross, and each is paid for in full. The better plan
has more calm berths, and then is shorter.

**A better plan may go untried.** Each candidate is tried alone. Then each round adds every other
candidate in turn to the ten best plans of the round before, until a round gains nothing on the
last. Finally, any breakwater that the best plan doesn't need is left out. So two breakwaters that
only work together can be missed if neither is among the ten best alone. Short arms often take those
ten places, so your named breakwaters are also planned by themselves, and the better plan is
recommended. Adding `search` lines to a harbor that has none never leaves you fewer calm berths.

**A larger budget can give a longer plan,** since it changes which plans are tried. The example
calms all 11 berths with 44.5 m for a budget of 46, and with 45.4 m for a budget of 50. So try a few
budgets before you choose.

Each round can take ten times as long as a whole run with no budget. The example takes about 10 s
on four cores, where it takes 1 s without one. If every guest berth is calm today, no plans are
tried, and a budget adds no time to speak of.

## Day berths

Nobody sleeps at the fuel dock or where the day boats tie up. Name such berths by their marks,
anywhere above the map, and you won't pay to calm them:

    day C D E

A day berth is neither calm nor rough. It's in no table or count, and the breakwater or plan is
chosen for the other berths alone, the *guest berths*. It keeps its mark on the maps, and is named
below today's table:

    Day berths, not counted: C D E

With that `day` line in the example, `--budget 50` builds 26 m in place of 45.4 m:

    Recommended: island from 27,25 to 38,25 reflects 0.4, 24.0 m
    Recommended: arm-108 from 8,14 to 8,14 reflects 0.4, 2.0 m
    Length: 26.0 m of 50 m
    Calm berths: 8 of 8, up from 3
    Close to the limit: H J K

Boats still use a day berth, so a breakwater that cuts one off is ruled out, as for any other berth.

## The harbor file

    cell 2        // each character of the map is 2 m square
    depth 4
    limit 0.2     // the highest wave that a calm berth may have
    passage 4     // the narrowest gap that boats can use
    shore # reflects 0.9
    shore : reflects 0.2
    sea wind  period 4.5 from 160 height 0.4
    sea ferry period 7   from 200 height 0.2
    breakwater mole from 6,5 to 10,5 reflects 0.3
    search length 10 every 2 reflects 0.3
    map
    ##::::::::####
    #A.........C.#
    #............#
    #............#
    #B...........#
    ######.......#
    ..............

- Lengths are in meters and periods in seconds. A sea comes `from` a compass bearing, and its
  `height` is from crest to trough, out in open water.
- The map comes last, with north at the top. A dot is water. Any other ASCII punctuation mark is a
  kind of shore, which `reflects` from 0 (nothing) to 1 (the whole height) of a wave that meets it
  head on. At a slant, it reflects more or less than you said.
- An ASCII letter or digit is a berth. Repeat it over the cells that the boat covers, since the
  roughest of them counts. Cells of one letter are one berth if they share a side, or a corner,
  unless both other cells at that corner are land. Separate patches become `B-1`, `B-2` and so on.
- A `day` line lists one or more marks, as they're drawn, so `b` isn't `B`. `day B` covers both
  `B-1` and `B-2`. You may have several such lines, but at least one berth has to be left for
  guests.
- A `breakwater` is a straight candidate between two cells. They're given as `column,row`, counted
  from 0 as on the printed maps.
- A `search` tries arms of that `length` in eight directions from the shore. Those that run the same
  way start at least `every` so many meters apart, in a straight line, so a pier that's nearer than
  that to another shore may get none. You may have any number of both kinds of line.

## When a berth is cut off

A candidate is ruled out if it cuts a berth off. If a boat can leave its berth today without running
onto another berth, it has to be left such a clear way out. One that can't, such as a boat that's
rafted behind another, only has to be left some way out. Berths often lie closer together than the
passage is wide, so a boat isn't kept off any part of a neighbor that's within that width as it sets
out. It may even leave through such a neighbor, so before you build, check that the gap that's left
isn't such a berth. Waves pass through berths.

A boat has *room* if its whole berth, as drawn, can slide straight north, east, south or west, a
cell at a time, until it's off all of its own cells, without covering land, a breakwater or another
berth. Beyond the map is water. A berth that has room today is also cut off by a candidate or a plan
that leaves it none, in any direction. One with no room today only has to be left its way out. **The
boat is never turned, and only the passage's square is followed out to sea,** so check that a long
or wide boat can get the rest of the way. If a slanting boat has no room today, check too that the
breakwater doesn't cross it at a corner, between two of its cells.

## What the model leaves out

It solves the Helmholtz equation for regular waves in water of one depth, with no friction,
breaking or overtopping, so it overstates sharp resonances. Real seas mix periods and directions:
list a few near each one that matters. Everything beyond the map is open sea, so draw any land that
shelters the harbor or hems in its entrance. Water that reaches any edge counts as a way out, so
close off a creek that boats can't leave by, or a dam across the real entrance may be recommended.
Draw a shore that reflects 0 across it, which stops boats and absorbs the waves that run up it:

    shore ~ reflects 0
    map
    ########~~####
    ########..####
    #A...........#
    #............#
    #B...........#
    ######.......#
    ..............

A wavelength needs at least 10 cells, and shorter waves are refused. More is better: around a round
island, the heights that were sampled are off by up to 15% of the arriving wave's at 12 cells, and
6% at 36.

**The error is much worse in a basin with slanting walls.** One whose walls reflect 0.9 was compared
with a separate solver. At 21 cells to a wavelength, its heights were too low by up to 40% of the
arriving wave's, against 3% with its walls along the grid. With slanting walls they were still up to
26% too low at 41 cells, and 5% at 166. When the walls reflected 1 and the basin resonated, they
were off by over three times the arriving wave's height at all three sizes.

Such errors can change a verdict, even for a berth that isn't close. The example's harbor was solved
in 96 seas, and again with cells a quarter the size and the same shores. Of 342 calm verdicts, 50
turned rough, some of them at 19 cells to a wavelength. All but two of those had been close.

So check the advice on a finer map before you build, and redraw slanting shores smoothly on it.
Redrawing each cell as 4 by 4 turns them into square steps, which make a longer shore. The example
has 11 cells to its shortest waves, and its berth A is calm at 0.133 m. It's rough at 0.167 m if
each cell is redrawn that way, but most of that rise comes from the steps. With the shores' lengths
kept, it's 0.146 m, and still calm.

One period takes 0.05 to 0.2 s on a map of 200 by 100 cells, and 12 to 25 s and 1.2 GB on one of 800
by 800. Each candidate costs that again, and they're solved on all cores at once.

## What's proved, and what's tested

The proofs start from the harbor as it was read, and end before the report is worded and drawn. They
take the wavelengths and the wave solver's answers as given, and don't show that a run ends in a
report. Where a rule below compares numbers of calm berths, each berth's verdict is proved, but
adding them up is only tested.

These are proved about the waves:
- Every listed sea is solved for its own period and direction, with the same land and breakwaters
  that are being judged or drawn. Its heights are the solver's, scaled to that sea's height and
  rounded up to the millimeter.
- A harbor is refused for short waves exactly if a sea has fewer than 10 cells to a wavelength. The
  cell size that's asked for is the largest, to the millimeter, that suits every sea.

These are proved about the berths:
- The guest berths are exactly those that no `day` line names, and only they are judged. The waves
  at a day berth change no guest berth's height or verdict.
- A guest berth is calm exactly if each of its cells meets the limit in every listed sea. Its
  highest wave is the highest in any of those cells and seas, and comes from the sea that's named.
- Today's verdicts are for the map as you drew it. A candidate's or a plan's are for that map with
  all of it built.
- A guest berth that a candidate or a plan turns from calm to rough is picked to be listed as
  harmed.
- The berths that are picked to be named as close are exactly those that are calm, but above four
  fifths of the limit, once you've followed the advice.

These are proved about the ways out, for day berths too:
- A candidate is ruled out exactly if it cuts a berth off, and no listed plan cuts one off. A boat
  here is a square as wide as the passage, in whole cells, that starts over any one cell of its
  berth. The berth is cut off if:
  - any of it is built on, or
  - the boat can't reach the map's edge, or
  - the boat has a clear way out today, and is left none, or
  - the whole berth, as drawn, has room to slide off its own cells today, and is left none.
- A clear way out runs onto no other berth, apart from cells that the square starts out over. So
  **it isn't proved that the gap that's left is free of moored boats.** It may be a close neighbor's
  berth, or any berth if there's no clear way out today.
- No harbor is refused because the only way out of a berth leads through another.

These are proved about the breakwaters:
- A breakwater turns the water cells nearest to its line into shore with its own reflection, and
  changes no other cell. Where those of a plan share a cell, it reflects as the first of them does.
- Its length is the water cells that it covers today, times the cell size and its slant, rounded up
  to 0.1 m.
- An arm takes its length and its reflection from the same `search` line.
- No arm covers land, or passes between two cells of land that touch at a corner.

These are proved about the advice:
- With no budget, the recommended breakwater is a candidate that cuts no berth off, and gives more
  calm berths than today.
- With a budget, every listed plan is made of candidates, fits the budget, and gives more calm
  berths than today. The first is the recommended one, and leaving out any one of its breakwaters
  gives fewer calm berths.
- No single candidate gives more calm berths than following the advice does, even if that's to
  build nothing, unless it's ruled out or over budget. An untried plan of several may do better.
- If every guest berth is calm today, no plan of several breakwaters is tried.

One thing is checked on every run. Each solution is put back into the grid's equations, and the run
is refused if it doesn't satisfy them. That doesn't show that they're the right equations.

The rest is only tested:
- The wavelengths and the solver are compared with exact answers for an empty sea, channels, a round
  island, and straight shores that a wave meets head on. Turning or mirroring a map, or drawing more
  sea around it, is tested to leave the heights as they were.
- Reading the file is tested, including which cells are land, which make up each berth, and which
  marks the `day` lines name.
- The arms that a search proposes, and where they start and end, are compared with those of a plain
  search on random maps.
- Whole reports on random small harbors are compared with those of a plain model, src/model.tests,
  which uses the same solver. That tests adding up the calm berths, breaking ties, naming the berths
  that are cut off, choosing which candidates to list and to map, and the printed maps and text,
  including the rows for harmed berths and the marks for close ones.
- The same model tests which plans of several breakwaters are tried, the order of a plan's
  breakwaters, how plans rank, and which shorter ones are listed.
- Random bays are run with and without a search, to test that adding one costs no calm berth.
- The whole report is tested to ignore the waves at day berths, ties included, against the same
  model and against one harbor with their letters rubbed out.
- The refusals' wording and the exit codes are tested, and so is that a wide passage doesn't stall a
  run.

To run the proofs, and then all of the tests, use these commands:

    stet prove --thorough
    stet test --thorough --scripts

A module's tests are beside it in src/. Those of the whole command are in src/command/, with a file
for each subject, and the reports that they expect are in src/command/reports/. The scripts in test/
run the built program on the example and on large harbors. NOTES.md has the rules that must always
hold, and the finer ones that this page leaves out.
