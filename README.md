# aim

Aims a mast's sector antennas at its customers. It gives each antenna a consecutive group around the
mast, keeps every beam clear of forbidden directions, and says why anyone was left out.

    stet build
    tmp/main examples/valley.site

With no file, or with `-`, it reads standard input. The example prints:

    Serving 9 of 11 customers.

    wide: aim 320.12° ± 7.58°, beam 260.12° to 20.12°, load 4 of 5
      ferry at 267.70°
      mill at 321.34°
      chapel at 352.23°
      school at 12.52°

    medium: aim 76.58° ± 15.39°, beam 31.58° to 121.58°, load 3 of 4
      dairy at 46.97°
      forge at 83.15°
      orchard at 106.18°

    narrow: aim 237.35° ± 10.78°, beam 222.35° to 252.35°, load 2 of 2
      quarry at 233.13°
      lodge at 241.55°

    Left out:
      hangar: in a forbidden direction
      summit: out of every antenna's range

An aim is the bearing of the beam's middle. After `±` comes its room for error: the antenna can be
off by that much either way, and still cover its customers and touch nothing forbidden.

## A mast that's already up
An antenna whose line ends with `aimed BEARING` is mounted, and points there today. The plan keeps it
at exactly that bearing, turns it or switches it off. Switching off isn't a turn, and nor is aiming an
antenna that isn't mounted.

| Option | Meaning |
|-|-|
| `--turns N` | Turn at most N mounted antennas. By default there's no limit. |
| `--room DEGREES` | Give every antenna that's on, mounted or not, at least this room for error. It's from 0 to 180, in hundredths, and 0 by default. |
| `--whole` | Round each new aim to a whole degree, unless it has too little room for that. See below. |

`tmp/main examples/hilltop.site --turns 1` prints:

    Serving 6 of 7 customers.
    Turning 1 of 3 mounted antennas.

    north: aim 0.00° ± 9.44°, beam 330.00° to 30.00°, load 2 of 4, keep as mounted
      ash at 339.44°
      birch at 12.52°

    east: aim 70.00° ± 2.87°, beam 40.00° to 100.00°, load 2 of 4, keep as mounted
      cedar at 77.47°
      elm at 97.12°

    south: aim 232.02° ± 18.58°, beam 202.02° to 262.02°, load 2 of 4, turn from 190.00°
      hazel at 220.60°
      larch at 243.43°

    Left out:
      fir: outside every beam

A mounted antenna that's off says `switch off, not clear of forbidden directions` if its beam, widened
on each side by `--room`, overlaps or touches one. A customer who is in a beam, but less than `--room`
from its edge, may be left out as `too near its edge`.

## Aims in whole degrees
With `--whole`, the groups are chosen just as they are without it. Then each new aim, for an antenna
that's turned or isn't mounted, is rounded to the nearest whole degree, and clockwise from exactly
half. Its beam, its room for error and the reasons for those left out all go by the printed aim. A kept
antenna's line doesn't change. In the plan above, the turned antenna's becomes:

    south: aim 232.00° ± 18.56°, beam 202.00° to 262.00°, load 2 of 4, turn from 190.00°

**An aim isn't rounded if that would lose a customer, touch a forbidden direction or leave less than
`--room`.** It goes to the whole degree on its other side if that's safe. Otherwise it keeps its
hundredths, and shouldn't be rounded by hand either. That only happens to an aim with less than half a
degree of room beyond `--room`, and its line ends by saying so:

    north: aim 22.50° ± 0.25°, beam 359.75° to 45.25°, load 2 of 2, turn from 130.00°, too tight to round

Turned antennas of equal width, range and capacity trade aims, each with its group, if rounding makes
that a shorter swing in all.

## The site file
Each line is one of these, and a word that begins with `#` starts a comment. Lines end with LF or
CR LF, and any other line break inside one is a mistake.

| Line | Meaning |
|-|-|
| `mast EAST NORTH` | Where the mast is, if not at 0 0. It comes before the customers. |
| `antenna NAME width DEGREES range DISTANCE capacity CUSTOMERS [aimed BEARING]` | A width is from 0.1 to 359.9, in tenths. A bearing is as in `forbid`. |
| `forbid BEARING` or `forbid FROM TO` | A direction, or a clockwise arc such as `350 10`, in hundredths. |
| `customer NAME EAST NORTH` | A position, in the same unit as the ranges. |

Bearings are degrees clockwise from due north. Positions, ranges and capacities are whole numbers,
and a name is one word. The exit code is 0 for a plan, even one that leaves people out, 1 for a
mistake in the site, 2 for a wrong option or an unreadable file, and 3 if the output was lost. A
closed pipe, as with `| head`, ends it quietly with 141.

## How it chooses
1. It serves as many customers as consecutive groups can, within the options.
2. Then it turns the fewest mounted antennas.
3. Then it evens out the loads. List each antenna's load as a share of its capacity, largest first,
   with 0 for one that's switched off. At the first difference between two plans, the smaller wins.
4. Then it widens the room for error. List the aimed antennas' rooms, smallest first. At the first
   difference, the larger wins.

Which antenna has which share or room doesn't count. Where plans are equal on all four it prints
one of them, and always the same one for the same file and options. Turned antennas of equal width,
range and capacity share out their new aims so as to swing the fewest degrees in all.

With `--whole`, the rooms in this section are those before rounding. So where two plans tie, the order of
the antennas' lines can change a printed room by up to half a degree.

With up to eight antennas, the plan is the best by that order, so reordering the antennas' lines
never changes the number served or turned, the sorted shares or the sorted rooms.

With nine to twelve, it still serves the most and turns the fewest. So a lower `--turns` never serves
more, or as many with fewer turns. Balance and room are best effort, and can depend on the order of the
lines.

With more than twelve, turns are best effort too, but a plan that turns anything still serves more than
`--turns 0` would. If there are too many orders of the antennas around the mast to try them all, it moves
a few antennas at a time for as long as that serves more. It does that with the site at each quarter
turn, and keeps the best. That can still miss the best order, so the plan warns, just below its counts:

    There are too many kinds of antenna to try every order, so another may serve more.

**That warning only appears with thirteen or more antennas,** counting those that are switched off. Even
then it's left out if there are few enough kinds to try every order, if every antenna is full, or if the
plan serves everyone whom some antenna could serve with no options. Where `--turns` is below the number
mounted, equal antennas at different bearings count as different kinds, so the warning is more common.
A plan without it serves the most that consecutive groups can, within the options.

With any number of antennas, a quarter turn of the whole site changes neither the number served nor the
number turned.

## How long it takes
Two times are promised, with any options, and scripts test them:
- Six antennas and 600 customers take under two seconds, mounted or not.
- Three tiers of three or four mounted sectors, with up to 2,000 scattered customers, take under 30 seconds.

These are the slowest that were measured, on a machine with four cores. Wide, overlapping beams of
different ranges over evenly spread customers take the longest, and most sites are much quicker.

| Antennas | Customers | Sites tried | Slowest |
|-|-|-:|-:|
| 6 | 600 | 1,200 | 1.4 s |
| 6 | 20,000, on perfect rings | 1 | 2 min |
| 8 | 2,000 | 20 | 21 s |
| 9 to 12, mounted | up to 300 | 160 | 2 s |
| 9 or 12, mounted in tiers | up to 2,000, scattered | 24 | 12 s |
| 9 or 12, mounted in tiers | up to 2,000, on perfect rings | 6 | 46 s |
| 9 to 12, all different | up to 2,000 | 32 | 80 s |
| 12 | 20,000 | 5 | unfinished after 8 min |
| 13 to 20, mounted | up to 300 | 40 | 6 s |
| 100, mounted | 1,000 | 1 | 1 min |
| 4, identical | a million | 2 | 35 s |

Past twelve antennas, it uses up to three cores.

## What's proved, checked and tested
**Checked on every run,** before anything is printed. The check is proved to accept exactly the plans
that keep these rules, and a plan that fails it stops the program.
- Every served customer has one antenna, and is inside its beam and within its range.
- No antenna is over its capacity, and no beam overlaps a forbidden direction.
- Those two rules still hold if an aim is off by any hundredths of a degree within its room for error.
- Every antenna that's on has at least the room that `--room` asks for.
- No more antennas are turned than `--turns` allows.
- Each group is consecutive across its beam, also across due north. Whoever stands between two of
  an antenna's customers is its customer too, or else is out of its range and left out.

**Proved,** whenever there's a plan:
- Everyone who isn't served is listed as left out, once, with a true reason, and nobody else is. For
  "cut off", it's proved that the antenna reaches them, isn't full, and has them at least `--room` inside
  both edges. That another group is in the way is only tested.
- Each antenna's list has just its customers, with their own bearings. Its beam's edges are those that
  were checked.
- With up to twelve antennas, the planner never asks for the warning about other orders. That such a plan
  really serves the most is only tested.
- The count of turns is right. An antenna that's off says "not clear of forbidden directions" exactly
  when it should.
- For a given stretch of bearings, a safe aim is found if there is one. Before any rounding by `--whole`,
  no other aim has more room. A kept antenna has exactly its bearing, and all the room that's safe there.
  That the search asks about the right stretch for each group is only tested.
- Rounding for `--whole` leaves every customer with their antenna, and changes no antenna that's kept or
  off. Any other aim stays as it is, or goes to a whole degree beside it. That it goes to the nearest
  whenever that's safe, with all the room that it has there, is only tested.
- When equal antennas trade aims, just as many customers are served, and no more antennas are turned.
- The numbers that loads are ranked by compare exactly as their shares of capacity do.
- Directions compare in one consistent order around the mast, and a customer's bearing is the hundredth
  of a degree that they fall in by that order.

**Both lists rest on things that are only tested.** One is that the order really runs clockwise from due
north, and that each hundredth of a degree points where it should. All 36,000 are compared with
trigonometry. The others are reading the site and the options, and turning the plan into text. Past
twelve antennas, so is turning the site a quarter turn and its plan back, though the check above is of
the site as it was given.

The compiler also ensures that reading, planning and reporting use no clock, random numbers or other
outside input, so the same file and options get the same plan.

**Only tested:**
- That the four choices above are the best, with up to eight antennas. Small sites are compared with
  a model that tries every assignment and every aim. Larger ones are compared with a plain search: up
  to 300 customers for five antennas, 200 for six and 60 for eight, or if they're mounted, 150 for
  three, 50 for six and 20 for eight. The bounds that let the search
  skip cuts of the ring are compared with every cut that they cover, on sites of up to 100 customers.
- That reordering up to eight antennas, or turning the site a quarter turn, changes neither the number
  served, the shares nor the rooms. Reordering doesn't change the number turned either.
- With nine to twelve antennas, that the plan serves the most and turns the fewest. Sites of 20 customers
  are compared with the plain search, and a script tries every `--turns` on a dozen of up to 120.
- With thirteen antennas, that a plan without the warning serves the most. Sites of 12 customers are
  compared with the plain search.
- With 9 to 16 antennas, that a quarter turn changes neither the number served nor the number turned.
- That the forecasts which let a sweep skip places are never too low, and change no total.
- With up to eight antennas and no `--turns`, that a plan that has been carried out needs no more turns.
- With up to fourteen antennas, that a plan that turns anything serves more than `--turns 0`, and with
  up to eleven, that equal antennas swing the least.
- That `--whole` gives the same groups as without it, and that its printed aims swing the least. A script
  compares the two plans by trigonometry, on 400 small sites and one of 100,000 customers.
- With nine and eleven antennas, that in the orders that are tried for balance, no load can be lowered
  and no room widened without hurting an antenna that's no better off, or leaving another as badly off.
- How many customers the missing orders cost, past twelve antennas. With sixteen that each suit one
  hamlet it's five customers over 20 sites, all of them on one.
- With nine to twenty antennas, that none is switched off while it could serve someone who's left out
  between the others' groups. With mounted antennas and options, that's tested for nine and fourteen.
- That the search always ends, and always passes the check.
- Reading the site and the options, and printing the plan, including "keep as mounted", "turn from",
  "too tight to round" and the warning. A script checks every printed line by trigonometry, on 1,200
  small sites and on a few of up to 100,000 customers.
