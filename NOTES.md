# Notes

## Open questions about the spec
None.

## Rules that must always hold
These hold for kept antennas too, and with `--whole`. "Within the options" means within `--turns` and
`--room`. The rooms in rules 8 and 9 are those that the groups are chosen by, before any rounding.
1. Every served customer is inside their antenna's beam, and within its range.
2. Every customer belongs to exactly one antenna, or is left out with a true reason.
3. No antenna has more customers than its capacity.
4. No beam overlaps a forbidden direction.
5. An aim that is off by no more than its room for error still keeps rules 1 and 4.
6. Every group is consecutive, and customers on either side of due north are neighbors, like any
   others.
7. With any number of antennas, no other choice of consecutive groups within the options serves more
   customers, unless the plan warns that another order may.
8. With up to eight antennas, no choice of consecutive groups within the options beats the printed
   plan: by the number served, then the fewest turned, then the sorted shares, then the sorted rooms.
9. With up to eight antennas, reordering their lines never changes the number served, the number
   turned, the sorted shares or the sorted rooms.
10. The same file and options always get the same plan.
11. No antenna is switched off while it could, within the options, serve someone who's left out between
    the others' groups.
12. No plan turns more antennas than `--turns` allows, and one that's kept has exactly its mounted
    bearing.
13. Every antenna that's on has at least the room that `--room` asks for.
14. With up to eight antennas and no `--turns`, writing a plan's aims into the site as `aimed`, and
    running it again with the same `--room`, serves as many and turns none.
15. A plan that turns anything serves more than `--turns 0` would.
16. Turned antennas of equal width, range and capacity share out their new aims so as to swing the
    fewest degrees in all, each the shorter way round.
17. With `--whole`, a plan serves just as many customers as without it, and turns no more antennas.
18. With `--whole`, every new aim is either whole or marked `too tight to round`, and never both. No
    other line is marked.
19. With up to twelve antennas, no choice of consecutive groups within the options serves more, or as many
    with fewer turns. So nor does a lower `--turns`.
20. With any number of antennas, a quarter turn of the whole site changes neither the number served nor
    the number turned.
21. With up to twelve antennas, no plan warns that another order may serve more. Those that are switched
    off count toward the twelve.

## Other rules
- Every customer is the same load, so a capacity is a number of customers.
- Two beams may overlap each other.
- Groups are consecutive even where that serves fewer. So a short-range and a long-range antenna
  never share one village by distance, with their customers interleaved.
- A beam that only touches a forbidden direction overlaps it.
- Loads are balanced as shares of each antenna's capacity.
- A customer who is exactly on a beam's edge, or exactly at its range, is inside it.
- Aims are whole hundredths of a degree, so a beam stays at least 0.01° from a forbidden direction.
  A customer who is nearer to one than that is left out, and the plan gives that as the reason.
- A beam's edge is a whole-number direction within 1e-15 radians of its printed bearing, and exactly
  on it at multiples of 45°.
- Customers in the very same direction are ordered nearest first, and then as in the file. A group
  can end partway through them, but they're never split in another order, even if that serves more.
- A beam covers the whole arc from its group's first customer to its last. Those in between who are
  out of its range are left out, and don't break the group.
- When there isn't capacity for everyone, balance and room for error decide who is served. Being
  nearer, or earlier in the file, gives no priority.
- A customer at the mast itself has no direction, and is left out.
- An antenna with no customers gets no aim, and the plan says to switch it off.
- A customer's printed bearing is rounded down to a hundredth of a degree. An antenna's customers
  are listed clockwise across its beam, and as in the file where their printed bearings are equal.
- `forbid 0 360` forbids every direction. Any other arc whose ends meet is a single direction.
- Switching a mounted antenna off isn't a turn, and nor is aiming one that isn't mounted.
- The swing doesn't decide which antenna is turned. So of two equal antennas, a plan may turn one a
  long way and switch off the other, which was nearer.
- With `--whole`, a new aim goes to the nearest whole degree, and clockwise from exactly half. If that
  would break a rule above, it goes to the whole degree on its other side, and if that would too, it
  keeps its hundredths. The groups never change to make an aim whole.
- Plans are ranked by their rooms before rounding. So with `--whole`, where two plans tie, reordering the
  antennas' lines can change a printed room, by up to half a degree.
- With `--whole`, rule 16 is about the printed aims. So equal antennas trade aims, each with its group,
  if rounding makes that a shorter swing in all, but not if it's only as short.
- "Cut off" is only said of a customer who is at least `--room` inside both edges of that beam. Failing
  that, "too near its edge" names the first antenna in the file that faces them, reaches them and isn't
  full. The other reasons take no account of the options.
- The only times that are promised are README.md's two: under two seconds for six antennas and 600
  customers, and under 30 for three tiers of mounted sectors and up to 2,000 scattered customers. Where
  speed and fewer turns pull apart, fewer turns win.
- With thirteen or more antennas, it's enough to warn that another order may serve more. A plan does so
  if there are too many kinds to try every order, unless it fills every antenna, or serves everyone whom
  some antenna could serve with no options. That warning is only about the number served, so a plan
  without it may still turn more antennas than it has to.
- Two antennas can't share a name, and nor can two customers. A site needs at least one antenna.
