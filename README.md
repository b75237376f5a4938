# aim

`aim` tells a wireless provider where to point the sector antennas on a mast. You give it a file that
lists the antennas, the customers and any forbidden directions. It gives each antenna a consecutive group
of customers around the mast, keeps every beam clear of those directions, and says why anyone was left out.

## Making a plan
Build the program, and run it on a site. With no file, or with `-`, it reads standard input.

    stet build
    tmp/main examples/valley.site

That prints:

    Serving 9 of 11 customers.

    wide: aim 320.12° ± 7.58°, beam 260.12° to 20.12°, load 4 of 5
      ferry at 267.70°
      mill at 321.34°
      chapel at 352.23°
      school at 12.52°

    medium: aim 76.58° ± 15.39°, beam 31.58° to 121.58°, load 3 of 4
      dairy at 46.97°
      forge at 83.15°
      orchard at 106.18°

    narrow: aim 237.35° ± 10.78°, beam 222.35° to 252.35°, load 2 of 2
      quarry at 233.13°
      lodge at 241.55°

    Left out:
      hangar: in a forbidden direction
      summit: out of every antenna's range

An aim is the bearing of the beam's middle. After `±` comes its room for error: the antenna can be
off by that much either way, and still cover its customers and touch nothing forbidden.

The exit code is 0 for a plan, even one that leaves people out, 1 for a mistake in the site, 2 for a wrong
option or an unreadable file, and 3 if the output was lost. A closed pipe ends it quietly with 141.

## The site file
Each line is one of these, and a word that begins with `#` starts a comment. Lines end with LF or
CR LF, and any other line break inside one is a mistake.

| Line | Meaning |
|-|-|
| `mast EAST NORTH` | Where the mast is, if not at 0 0. It comes before the customers. |
| `antenna NAME width DEGREES range DISTANCE capacity CUSTOMERS [aimed BEARING]` | A width is from 0.1 to 359.9, in tenths. A bearing is as in `forbid`. |
| `forbid BEARING` or `forbid FROM TO` | A direction, or a clockwise arc such as `350 10`, in hundredths. |
| `customer NAME EAST NORTH` | A position, in the same unit as the ranges. |

Bearings are degrees clockwise from due north. Positions, ranges and capacities are whole numbers, and a
name is one word. Every customer counts as the same load.

**A file that's cut short can't be told from a whole one,** if what's left is still a valid site. For
example, `forbid 340 10` cut to `forbid 340` forbids just one direction, and the plan won't show it.

## Mounted antennas and the options
An antenna whose line ends with `aimed BEARING` is mounted, and points there today. The plan keeps it
at exactly that bearing, turns it or switches it off. Switching off isn't a turn, and nor is aiming an
antenna that isn't mounted.

| Option | Meaning |
|-|-|
| `--turns N` | Turn at most N mounted antennas. By default there's no limit. |
| `--room DEGREES` | Give every antenna that's on, mounted or not, at least this room for error. It's from 0 to 180, in hundredths, and 0 by default. |
| `--whole` | Round each new aim to a whole degree, unless it has too little room for that. |

For example, `tmp/main examples/hilltop.site --turns 1` prints:

    Serving 6 of 7 customers.
    Turning 1 of 3 mounted antennas.

    north: aim 0.00° ± 9.44°, beam 330.00° to 30.00°, load 2 of 4, keep as mounted
      ash at 339.44°
      birch at 12.52°

    east: aim 70.00° ± 2.87°, beam 40.00° to 100.00°, load 2 of 4, keep as mounted
      cedar at 77.47°
      elm at 97.12°

    south: aim 232.02° ± 18.58°, beam 202.02° to 262.02°, load 2 of 4, turn from 190.00°
      hazel at 220.60°
      larch at 243.43°

    Left out:
      fir: outside every beam

A mounted antenna that's off says `not clear of forbidden directions` if its beam, widened on each side by
`--room`, touches one. A customer less than `--room` inside a beam may be left out as `too near its edge`.

`--whole` chooses the same groups, and leaves kept antennas alone. Each new aim goes to the nearest whole
degree, clockwise from exactly half, and its beam, its room and the reasons go by the printed aim. If that
would lose a customer, touch a forbidden direction or leave less than `--room`, it goes to the whole
degree on its other side. If that's unsafe too, it keeps its hundredths and is marked `too tight to round`,
so don't round it by hand.

**Rounding by `--whole` can use up all the room unless you give `--room`.** An aim such as
`23.00° ± 0.00°` is safe and isn't marked, but no crew could hold it.

## How it chooses
1. It serves as many customers as consecutive groups can, within the options.
2. Then it turns the fewest mounted antennas.
3. Then it evens out the loads as shares of capacity, by lowering the largest share, then the next, and
   so on. An antenna that's off has a share of 0.
4. Then it widens the smallest room for error, then the next, and so on. These are the rooms before
   rounding, so where plans tie, the order of the lines can change a room that `--whole` prints by up to
   half a degree.

With up to eight antennas, the plan is the best by all four. With nine to twelve, the last two are best
effort, and can depend on the order of the lines. With thirteen or more, all four are, and the plan may warn:

    There are too many kinds of antenna to try every order, so another may serve more.

The warning is left out if there are few enough kinds, if every antenna is full, or if the plan serves
everyone whom some antenna could serve with no options. Where `--turns` is below the number mounted, equal
antennas at different bearings count as different kinds. A plan without the warning serves the most, but
past twelve antennas it may still turn more than it has to. [NOTES.md](NOTES.md) has the finer rules.

## How long it takes
Only two times are promised. They hold with any options, and scripts test them.
- Six antennas and 600 customers take under two seconds, mounted or not.
- Three tiers of three or four mounted sectors, with up to 2,000 scattered customers, take under 30 seconds.

Other sites can be slow, and the program shows no progress. The worst have many different antennas, or
wide, overlapping beams of different ranges over evenly spread customers. Up to twenty antennas and 300
customers have taken a few seconds, and eight antennas and 2,000 customers some tens of seconds.

Allow a minute or two for nine to twelve antennas with 2,000 customers, if they all differ or the customers
stand on perfect rings. Six antennas with 20,000 customers on such rings take as long or longer, and so do a
hundred mounted antennas with 1,000. Twelve antennas with 20,000 customers were unfinished after eight
minutes. Past twelve antennas, the program uses up to three cores.

## What's proved and what's only tested
**These rules are checked on every run,** before anything is printed. The check is proved to accept exactly
the plans that keep them, and a plan that fails it stops the program.
- Every served customer has one antenna, and is inside its beam and within its range.
- No antenna is over its capacity, and no beam overlaps a forbidden direction.
- Those two rules still hold if an aim is off by any hundredths of a degree within its room for error.
- The plan keeps within `--turns` and `--room`.
- Each group is consecutive across its beam, also across due north. Whoever stands between two of
  an antenna's customers is its customer too, or else is out of its range and left out.

**These are proved,** whenever there's a plan.
- Everyone who isn't served is listed as left out, once, with a true reason, and nobody else is. For
  "cut off", that another group is in the way is only tested.
- Each antenna's list has just its customers, with their own bearings, and its beam's edges are those that
  were checked. The count of turns is right, and so is "not clear of forbidden directions".
- With up to twelve antennas, the planner never asks for the warning.
- For a given stretch of bearings, a safe aim is found if there is one, and before rounding no other has
  more room. That the search asks about the right stretch for each group is only tested.
- Rounding leaves every customer with their antenna, and only moves a new aim to a whole degree beside it.
- When equal antennas trade aims to swing less, just as many are served, and no more are turned.

**The rest is only tested.**
- That a plan is as good as "How it chooses" says is tested against a model that tries every plan on small
  sites, and against a plain search on larger ones, of up to thirteen antennas.
- Tests on drawn sites cover the other rules that NOTES.md says must always hold, that `--whole` picks the
  nearest safe degree, and that the search ends and passes its check.
- Both lists above rest on reading the site and the options, on turning the plan into text, and on each
  bearing pointing where it should. Those have tests, and scripts check printed plans by trigonometry.

To run the proofs and the tests, use `stet prove` and `stet test --scripts`. To read the code, start at
src/planner.stet.
