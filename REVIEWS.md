# Reviews

## 2027-01-09, after `--whole`
I found no wrong plan, false reason or panic. One rule about time is broken.

### What I tried
- 34,000 small sites of 1 to 13 antennas, against an exhaustive search written for this review. They had
  ties, customers on edges, in one direction and beside forbidden ones, widths from 0.1° to 359.9°, and
  every option. Up to eight antennas, the number served, turns, shares and rooms were always the best.
  Past eight, so was the number served, unless the plan warned. Each also ran with `--whole`.
- 12,000 larger sites, of up to 200 antennas or 20,000 customers: rings, grids, roads, villages and blocks
  of flats. Each was timed, and all but the two slowest were checked by test/plan_check.py and for
  rule 11 of NOTES.md.
- 1,900 sites without `--whole`, against the build before it. The plans were the same.
- Odd numbers, names, comments and options, the largest coordinates, empty input and a full disk.

### Bug: six antennas and 600 customers can take over five seconds
Put these lines in a site, followed by three rings of customers, and run it with `--turns 3 --room 2`:

    antenna a0 width 120 range 500 capacity 600 aimed 29.43
    antenna a1 width 120 range 800 capacity 600 aimed 60
    antenna a2 width 120 range 500 capacity 600 aimed 120
    antenna a3 width 120 range 1500 capacity 600 aimed 218.35
    antenna a4 width 120 range 800 capacity 600 aimed 240
    antenna a5 width 120 range 1000 capacity 600 aimed 300

This Python prints the customers:

    from math import cos, pi, sin
    n = 600
    for i in range(n):
        r = [400, 750, 950][i % 3]
        print("customer", f"c{i}", round(r * sin(2 * pi * i / n)), round(r * cos(2 * pi * i / n)))

**Right:** a plan in under two seconds, which NOTES.md promises for mounted antennas up to 120° wide.
**Seen:** 3.9 to 5.8 seconds on an idle machine, usually over 5. Without the options it takes 1.1. The
build before `--whole` is as slow.

It's rare, and minor: 17 of 3,846 sites of this size took two seconds or more, on a busy machine. One of
them, with customers scattered at random and no options, took 2.5 on an idle one.

The promise of under a second for unmounted antennas fails too, and README.md itself says "up to three
seconds". Over the same rings, these took 1.7, as width/range/capacity: 120/780/140, 180/880/166,
180/1030/64, 120/1070/181, 180/940/101 and 180/650/195.

### For the owner to decide
README.md or NOTES.md allows each of these, but it could hurt a user.

1. **`--whole` can print an aim that the crew can't set, with no warning.** The ticket asks for every new
   aim to be whole. With 300 scattered or village customers, about one new aim in six wasn't. It happens
   even where whole aims could serve everyone. Two antennas of `width 45.5 range 99 capacity 3`, with
   customers at `0 7`, `5 5`, `6 5` and `7 5`, get `aim 22.50° ± 0.25°`, and setting 22 or 23 loses a
   customer. Adding `--room 1` serves all four at 0° and 50°. But no option makes sure of whole aims,
   since rounding has to keep `--room` too. Should the plan mark such an aim, or prefer groups that round?
2. **Rounding can use up all the room.** One antenna of `width 46 range 99 capacity 5`, with customers at
   `0 7` and `5 5`, gets `aim 23.00° ± 0.00°`. That's true, but no compass can hold it.
3. **Past eight antennas, the crew may turn one for nothing, with no warning.** The site below prints
   `Serving 15 of 15` and `Turning 4 of 9`. With `--turns 3`, it serves all 15 and turns 3.
   - Antennas of range 100, as width/capacity/aimed: 30/2/160, 30/2/50, 60/2/50, 60/1/120, 30/2/340,
     30/2/310, 60/2/200, 30/1/300, 30/2/20.
   - Customers: `-6 -3`, `0 -6`, `-8 9`, `-3 2`, `6 -3`, `7 9`, `7 -9`, `2 -2`, `4 0`, `2 9`, `-6 -7`,
     `7 7`, `-3 -6`, `-1 0`, `-3 3`.
4. **Consecutive groups can leave someone out beside a spare place.** Two antennas of width 90 and capacity
   2, with ranges 10 and 99, serve three of `0 5`, `10 50`, `2 5` and `30 50`. Sharing them out by distance
   would serve all four. The reason says only that one antenna is full.
5. **A reason doesn't say when an option is to blame.** With `--turns 0`, an antenna that faces away from
   its only customer gets `switch off, no customers`, and the customer is `outside every beam`. So it is
   with a `--room` of over half its width. Someone who sees only the plan can't tell.
6. **Some sites take minutes, with no sign of progress.** The rings above with `n = 20000` took four
   minutes for six unmounted antennas of capacity 3333. As width/range, they were 60/1040, 60/610, 90/890,
   90/610, 60/1090 and 60/610. As many customers scattered at random took 12 seconds. Eight mounted
   antennas of 120° took up to a minute for 1,000 or 2,000 customers.
