# Reviews

## 2027-01-09, after `--whole`
I found no wrong plan, false reason or panic. One rule about time is broken.

### What I tried
- 34,000 small sites of 1 to 13 antennas, against an exhaustive search written for this review. They had
  ties, customers on edges, in one direction and beside forbidden ones, widths from 0.1° to 359.9°, and
  every option. Up to eight antennas, the number served, turns, shares and rooms were always the best.
  Past eight, so was the number served, unless the plan warned. Each also ran with `--whole`.
- 12,000 larger sites, of up to 200 antennas or 20,000 customers: rings, grids, roads, villages and blocks
  of flats. Each was timed, and all but the two slowest were checked by test/plan_check.py and for
  rule 11 of NOTES.md.
- 1,900 sites without `--whole`, against the build before it. The plans were the same.
- Odd numbers, names, comments and options, the largest coordinates, empty input and a full disk.

### Bug: six antennas and 600 customers can take over five seconds
Put these lines in a site, followed by three rings of customers, and run it with `--turns 3 --room 2`:

    antenna a0 width 120 range 500 capacity 600 aimed 29.43
    antenna a1 width 120 range 800 capacity 600 aimed 60
    antenna a2 width 120 range 500 capacity 600 aimed 120
    antenna a3 width 120 range 1500 capacity 600 aimed 218.35
    antenna a4 width 120 range 800 capacity 600 aimed 240
    antenna a5 width 120 range 1000 capacity 600 aimed 300

This Python prints the customers:

    from math import cos, pi, sin
    n = 600
    for i in range(n):
        r = [400, 750, 950][i % 3]
        print("customer", f"c{i}", round(r * sin(2 * pi * i / n)), round(r * cos(2 * pi * i / n)))

**Right:** a plan in under two seconds, which NOTES.md promises for mounted antennas up to 120° wide.
**Seen:** 3.9 to 5.8 seconds on an idle machine, usually over 5. Without the options it takes 1.1. The
build before `--whole` is as slow.

It's rare, and minor: 17 of 3,846 sites of this size took two seconds or more, on a busy machine. One of
them, with customers scattered at random and no options, took 2.5 on an idle one.

The promise of under a second for unmounted antennas fails too, and README.md itself says "up to three
seconds". Over the same rings, these took 1.7, as width/range/capacity: 120/780/140, 180/880/166,
180/1030/64, 120/1070/181, 180/940/101 and 180/650/195.

### For the owner to decide
README.md or NOTES.md allows each of these, but it could hurt a user.

1. **`--whole` can print an aim that the crew can't set, with no warning.** The ticket asks for every new
   aim to be whole. With 300 scattered or village customers, about one new aim in six wasn't. It happens
   even where whole aims could serve everyone. Two antennas of `width 45.5 range 99 capacity 3`, with
   customers at `0 7`, `5 5`, `6 5` and `7 5`, get `aim 22.50° ± 0.25°`, and setting 22 or 23 loses a
   customer. Adding `--room 1` serves all four at 0° and 50°. But no option makes sure of whole aims,
   since rounding has to keep `--room` too. Should the plan mark such an aim, or prefer groups that round?
2. **Rounding can use up all the room.** One antenna of `width 46 range 99 capacity 5`, with customers at
   `0 7` and `5 5`, gets `aim 23.00° ± 0.00°`. That's true, but no compass can hold it.
3. **Past eight antennas, the crew may turn one for nothing, with no warning.** The site below prints
   `Serving 15 of 15` and `Turning 4 of 9`. With `--turns 3`, it serves all 15 and turns 3.
   - Antennas of range 100, as width/capacity/aimed: 30/2/160, 30/2/50, 60/2/50, 60/1/120, 30/2/340,
     30/2/310, 60/2/200, 30/1/300, 30/2/20.
   - Customers: `-6 -3`, `0 -6`, `-8 9`, `-3 2`, `6 -3`, `7 9`, `7 -9`, `2 -2`, `4 0`, `2 9`, `-6 -7`,
     `7 7`, `-3 -6`, `-1 0`, `-3 3`.
4. **Consecutive groups can leave someone out beside a spare place.** Two antennas of width 90 and capacity
   2, with ranges 10 and 99, serve three of `0 5`, `10 50`, `2 5` and `30 50`. Sharing them out by distance
   would serve all four. The reason says only that one antenna is full.
5. **A reason doesn't say when an option is to blame.** With `--turns 0`, an antenna that faces away from
   its only customer gets `switch off, no customers`, and the customer is `outside every beam`. So it is
   with a `--room` of over half its width. Someone who sees only the plan can't tell.
6. **Some sites take minutes, with no sign of progress.** The rings above with `n = 20000` took four
   minutes for six unmounted antennas of capacity 3333. As width/range, they were 60/1040, 60/610, 90/890,
   90/610, 60/1090 and 60/610. As many customers scattered at random took 12 seconds. Eight mounted
   antennas of 120° took up to a minute for 1,000 or 2,000 customers.

## 2027-01-09, a second look
I found two minor bugs, both on masts of more than eight mounted antennas. I found no unsafe plan, false
reason or panic.

### What I tried
The review above compared only small sites with a search of its own, so I looked at larger ones, at more
antennas, and at plans that have been carried out.
- 8,400 sites of 2 to 8 antennas, against a plain search written for this review. They had up to 900
  customers for two antennas, 300 for five and 90 for eight. The number served, turns, shares and rooms
  were always the best.
- 9,600 sites of 9 to 11 antennas, against the same search. Nine served one too few, and all nine warned.
  21 turned one antenna too many.
- 1,600 sites of 1,000 to 4,000 customers, each also shuffled and given a quarter turn, and run with
  `--whole`. The plans were as good. One more passed my limit of 30 seconds, and wasn't checked.
- 3,500 plans written back into their sites and run again, half of them with `--whole`. Up to eight
  antennas, rule 14 of NOTES.md always held.
- 2,300 sites of 7 to 24 antennas, timed, and checked by test/plan_check.py.
- Names that look alike, stray characters, repeated options, closed input and output, links, a file cut
  short, a site given twice, and the program piped into itself.

### Bug 1: a needless turn or a lost customer, only when due north lies between two neighbors
Run this site with `--room 7`:

    antenna a width 60 range 10 capacity 1 aimed 160
    antenna b width 20 range 10 capacity 2 aimed 300
    antenna c width 30 range 10 capacity 5 aimed 270
    antenna d width 30 range 10 capacity 28 aimed 140
    antenna e width 120 range 10 capacity 2 aimed 220
    antenna f width 30 range 10 capacity 5 aimed 120
    antenna g width 45 range 10 capacity 5 aimed 190
    antenna h width 120 range 10 capacity 2 aimed 75
    antenna i width 120 range 10 capacity 2 aimed 40
    antenna j width 90 range 10 capacity 1 aimed 120
    antenna k width 30 range 10 capacity 5 aimed 35
    customer ash -1 7
    customer birch 3 7
    customer cedar 4 6
    customer elm 4 3
    customer fir 7 1
    customer hazel 2 0

**Right:** all six are served, and nothing is turned. As they're mounted, `i` takes ash and birch, `k` takes
cedar, `h` takes elm and fir, and `j` takes hazel. The program prints just that if you delete `b`, which
faces nobody.
**Seen:** `Turning 1 of 11`, with no warning. With `--turns 0` too, it leaves out ash, and warns that
another order may serve more.

NOTES.md allows a plan that isn't the best past eight antennas. But SPEC.md and rule 6 say that customers
on either side of due north are neighbors like any others, and here they aren't. I rotated the whole site
by each of the 360 whole degrees. It went wrong in the 32 that put due north between ash and birch, and
was right in the other 328. It's rare: I cut this site down from one of the two in point 1 below.

### Bug 2: twelve mounted antennas and 2,000 customers take over two minutes
This Python prints a site with three tiers of four sectors, and customers scattered at random. Run it with
no options.

    from math import cos, sin
    from random import Random
    for r, first in (1000, 45), (500, 0), (750, 15):
        for b in range(first, 360, 90):
            print(f"antenna a{b} width 90 range {r} capacity 500 aimed {b}")
    rng = Random(1)
    for i in range(2000):
        r, t = 990 * rng.random() ** 0.5, 6.2832 * rng.random()
        print(f"customer c{i}", round(r * sin(t)), round(r * cos(t)))

**Right:** a plan in seconds, since a real mast could be like this. The same site takes 5.6 seconds without
`aimed`, and serves everyone. With `--turns 0` it takes 1.6.
**Seen:** 129 seconds on an idle machine, with no sign of progress. The plan keeps the safety rules.

README.md only says that mounted antennas take longer, and "5 to 20 seconds or more" for twelve with 600
customers. It isn't rare. Of 164 such masts, with 600 to 1,500 customers, 22 took 25 seconds or more and
six took over a minute, with four running at once. Two of those six had only nine antennas.

### For the owner to decide
The six points in the review above are still open. These are new.

1. **Past eight antennas, a plan that has been carried out can ask for another climb.** Rule 14 stops at
   eight. Of 2,338 larger plans that I wrote back as `aimed`, two turned an antenna again to serve no more
   customers. With `--turns 0`, they served one or two fewer than the mast already did. Both warned, but
   only that another order may serve more.
2. **A file that's cut short can lose a forbidden arc, with no warning.** The last line needs no line end.
   Take `antenna a width 20 range 9 capacity 2`, `customer p 0 5` and `forbid 340 10`. If the file stops
   after `forbid 340`, that's read as one direction, and the beam is `350.01° to 10.01°`, nearly all of it
   in the arc. The plan doesn't list the forbidden directions, so nothing shows it. A cut can likewise
   shorten a coordinate or drop an `aimed`. Should the plan say what it kept clear of?
