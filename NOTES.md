# Notes

## Open questions about the spec
None.

## Rules that must always hold
These hold for kept antennas too, and with `--whole`. "Within the options" means within `--turns` and
`--room`.
1. Every customer belongs to exactly one antenna, or is left out with a true reason.
2. Every served customer is inside their antenna's beam and within its range, and no beam overlaps a
   forbidden direction. That still holds if an aim is off by no more than its room for error.
3. No antenna has more customers than its capacity.
4. Every group is consecutive, and customers on either side of due north are neighbors, like any
   others.
5. No plan turns more antennas than `--turns` allows, and one that's kept has exactly its mounted
   bearing. Every antenna that's on has at least the room that `--room` asks for.
6. Among all choices of consecutive groups within the options, the printed plan is as good as its size
   of mast allows. Plans are ranked by the number served, then the fewest turned, then the sorted
   shares, then the sorted rooms before any rounding. Antennas that are off count toward a mast's size.
   - With up to eight antennas, it's the best by all four, so reordering their lines changes none of them.
   - With up to twelve, it's the best by the first two, so no lower `--turns` does better. It never
     warns that another order may serve more.
   - With any number, it serves the most unless it gives that warning. If it turns anything, it serves
     more than `--turns 0` would.
7. No antenna is switched off while it could, within the options, serve someone who's left out between
   the others' groups.
8. The same file and options always get the same plan.
9. Rotating the whole site by 90° changes neither the number served nor the number turned.
10. With up to eight antennas and no `--turns`, writing a plan's aims into the site as `aimed`, and
    running it again with the same `--room`, serves as many and turns none.
11. Turned antennas of equal width, range and capacity share out their new aims, as they're printed, so
    as to swing the fewest degrees in all, each the shorter way round.
12. With `--whole`, a plan serves just as many customers as without it, and turns no more antennas. Every
    new aim is either whole or marked `too tight to round`, and never both. No other line is marked.

## Other rules
- Two beams may overlap each other.
- Groups are consecutive even where that serves fewer. So a short-range and a long-range antenna
  never share one village by distance, with their customers interleaved.
- Customers in the very same direction are ordered nearest first, and then as in the file. A group
  can end partway through them, but they're never split in another order, even if that serves more.
- When there isn't capacity for everyone, balance and room for error decide who is served. Being
  nearer, or earlier in the file, gives no priority.
- A customer who is exactly on a beam's edge, or exactly at its range, is inside it.
- A beam's edge is a whole-number direction within 1e-15 radians of its printed bearing, and exactly
  on it at multiples of 45°.
- A beam that only touches a forbidden direction overlaps it. Aims are whole hundredths of a degree, so
  a beam stays at least 0.01° from one. A customer who is nearer to one than that is left out, and the
  plan gives that as the reason.
- `forbid 0 360` forbids every direction. Any other arc whose ends meet is a single direction.
- A customer at the mast itself has no direction, and is left out.
- An antenna with no customers gets no aim, and the plan says to switch it off.
- A customer's printed bearing is rounded down to a hundredth of a degree. An antenna's customers
  are listed clockwise across its beam, and as in the file where their printed bearings are equal.
- The swing doesn't decide which antenna is turned. So of two equal antennas, a plan may turn one a
  long way and switch off the other, which was nearer.
- After rounding by `--whole`, equal antennas don't trade aims for a swing that's only as short.
- "Cut off" is only said of a customer who is at least `--room` inside both edges of that beam. Failing
  that, "too near its edge" names the first antenna in the file that faces them, reaches them and isn't
  full. The other reasons take no account of the options.
- Where speed and fewer turns pull apart, fewer turns win.
- Two antennas can't share a name, and nor can two customers. A site needs at least one antenna.
