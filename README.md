# aim

Aims a mast's sector antennas at its customers. It gives each antenna a consecutive group around the
mast, keeps every beam clear of forbidden directions, and says why anyone was left out.

    stet build
    tmp/main examples/valley.site

With no file, or with `-`, it reads standard input. The example prints:

    Serving 9 of 11 customers.

    wide: aim 320.12° ± 7.58°, beam 260.12° to 20.12°, load 4 of 5
      ferry at 267.70°
      mill at 321.34°
      chapel at 352.23°
      school at 12.52°

    medium: aim 76.58° ± 15.39°, beam 31.58° to 121.58°, load 3 of 4
      dairy at 46.97°
      forge at 83.15°
      orchard at 106.18°

    narrow: aim 237.35° ± 10.78°, beam 222.35° to 252.35°, load 2 of 2
      quarry at 233.13°
      lodge at 241.55°

    Left out:
      hangar: in a forbidden direction
      summit: out of every antenna's range

An aim is the bearing of the beam's middle. After `±` comes its room for error: the antenna can be
off by that much either way, and still cover its customers and touch nothing forbidden.

## The site file
Each line is one of these, and a word that begins with `#` starts a comment.

| Line | Meaning |
|-|-|
| `mast EAST NORTH` | Where the mast is, if not at 0 0. It comes before the customers. |
| `antenna NAME width DEGREES range DISTANCE capacity CUSTOMERS` | A width is from 0.1 to 359.9, in tenths. |
| `forbid BEARING` or `forbid FROM TO` | A direction, or a clockwise arc such as `350 10`, in hundredths. |
| `customer NAME EAST NORTH` | A position, in the same unit as the ranges. |

Bearings are degrees clockwise from due north. Positions, ranges and capacities are whole numbers,
and a name is one word. The exit code is 0 for a plan, even one that leaves people out, 1 for a
mistake in the site, 2 for a wrong option or an unreadable file, and 3 if the output was lost.

## How it chooses
1. It serves as many customers as consecutive groups can.
2. Then it evens out the loads, as shares of each capacity, relieving the busiest antenna first.
3. Then it makes the room for error as large as those loads allow, the smallest first.

With up to eight antennas, the search is exhaustive. With more, it may try only some of their orders
around the mast, and the plan says so if that could have cost a customer.

With 2,000 customers and up to eight antennas, most sites take about a second or less. The slowest
have overlapping beams of different ranges over evenly spread customers: about 15 seconds for eight
such antennas, or two minutes for four with 100,000 customers. Four identical antennas with a million
customers took 10 seconds.

## What's proved, checked and tested
**Checked on every run,** before anything is printed, by a check that's proved to imply these rules:
- Every served customer has one antenna, and is inside its beam and within its range.
- No antenna is over its capacity, and no beam overlaps a forbidden direction.
- Both still hold for every aim, in hundredths of a degree, within the room for error.

**Proved:**
- Comparing directions by cross products gives a consistent order.
- A customer's bearing lies between the edges for two neighboring hundredths of a degree. That those
  edges point where they should is tested, for all 36,000.
- The list of those left out has everyone who isn't served, once each, and nobody else.

**Only tested:**
- That groups are consecutive, also across due north, and that the three choices above are the best.
  Small sites are compared with a model that tries every assignment and every aim.
- That the search always passes the check, and that each reason for leaving someone out is true.
- Reading the site, and printing the plan. A script checks large printed plans by trigonometry.
