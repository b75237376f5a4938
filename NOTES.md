# Notes

## Open questions about the spec
- **Is every customer the same load?** Taken as yes: a capacity is a number of customers.
- **May two beams overlap each other?** Taken as yes, since only forbidden directions are ruled out.
- **Must groups be consecutive even where that serves fewer?** Taken as yes. So a short-range and a
  long-range antenna never share one village by distance, with their customers interleaved.
- **Does a beam that only touches a forbidden direction overlap it?** Taken as yes, which is safer.
- **What is a balanced load when capacities differ?** Taken as an even share of each capacity.

## Rules that must always hold
1. Every served customer is inside their antenna's beam, and within its range.
2. Every customer belongs to exactly one antenna, or is left out with a true reason.
3. No antenna has more customers than its capacity.
4. No beam overlaps a forbidden direction.
5. An aim that is off by no more than its room for error still keeps rules 1 and 4.
6. Customers on either side of due north are neighbors, like any others.
7. No other choice of consecutive groups serves more customers, unless the plan says that it may.
