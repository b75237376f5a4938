# Notes

## Open questions about the spec
- **May customers in the very same direction be split between groups in any order?** Taken as no:
  they go nearest first. That can leave someone out whom the site's mirror image serves. Take a 90°
  antenna of range 10, a 10° one of range 99, and customers at `0 5`, `0 50` and `5 5`. The far one is
  left out and the second antenna is off, but with `-5 5` all three are served. Allowing any order
  would serve them, and needs a new definition of "consecutive" and a new search.
- **Must six antennas take under a second even if their beams are nearly full circles?** Taken as no.
  With 600 customers and some beams of 270° or more, a few sites take up to three seconds. A faster
  inner loop wasn't enough, so it would take better bounds, or a plan that isn't always the best.
- **Is it enough, past eight antennas, to warn that another order may serve more?** Taken as yes.
  Trying every order would more than double the time and the memory with each further antenna.

## Rules that must always hold
1. Every served customer is inside their antenna's beam, and within its range.
2. Every customer belongs to exactly one antenna, or is left out with a true reason.
3. No antenna has more customers than its capacity.
4. No beam overlaps a forbidden direction.
5. An aim that is off by no more than its room for error still keeps rules 1 and 4.
6. Every group is consecutive, and customers on either side of due north are neighbors, like any
   others.
7. No other choice of consecutive groups serves more customers, unless the plan says that it may.
8. With up to eight antennas, no choice of consecutive groups beats the printed plan, by the order in
   README.md's "How it chooses": the number served, then the sorted shares, then the sorted rooms.
9. With up to eight antennas, reordering their lines never changes the number served, the sorted
   shares or the sorted rooms.
10. The same file always gets the same plan.
11. No antenna is switched off while it could serve someone who's left out between the others' groups.

## Other rules
- Every customer is the same load, so a capacity is a number of customers.
- Two beams may overlap each other.
- Groups are consecutive even where that serves fewer. So a short-range and a long-range antenna
  never share one village by distance, with their customers interleaved.
- A beam that only touches a forbidden direction overlaps it.
- Loads are balanced as shares of each antenna's capacity.
- A customer who is exactly on a beam's edge, or exactly at its range, is inside it.
- Aims are whole hundredths of a degree, so a beam stays at least 0.01° from a forbidden direction.
  A customer who is nearer to one than that is left out, and the plan gives that as the reason.
- A beam's edge is a whole-number direction within 1e-15 radians of its printed bearing, and exactly
  on it at multiples of 45°.
- Customers in the very same direction are ordered nearest first, and then as in the file. A group
  can end partway through them.
- A beam covers the whole arc from its group's first customer to its last. Those in between who are
  out of its range are left out, and don't break the group.
- When there isn't capacity for everyone, balance and room for error decide who is served. Being
  nearer, or earlier in the file, gives no priority.
- A customer at the mast itself has no direction, and is left out.
- An antenna with no customers gets no aim, and the plan says to switch it off.
- A customer's printed bearing is rounded down to a hundredth of a degree. An antenna's customers
  are listed clockwise across its beam, and as in the file where their printed bearings are equal.
- `forbid 0 360` forbids every direction. Any other arc whose ends meet is a single direction.
- Two antennas can't share a name, and nor can two customers. A site needs at least one antenna.
