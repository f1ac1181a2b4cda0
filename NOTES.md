# Notes

## Open questions about the spec
- **What should happen to outlines that overlap?** The map is refused, with the place and the
  districts of the first overlap, since enclaves and pieces mean nothing on such a map.
- **Should a corner that nearly lies on an edge count as on it?** No: the spec says "exact", so
  there's no tolerance. A corner that was rounded off a slanted edge makes either an overlap, which
  is refused, or a thin gap, which is reported.
- **Does a group hang together if a member has an island?** Yes, provided that its districts are
  linked by shared borders. The report adds how many pieces the group's land is in.
- **Is a district surrounded if it has only one neighbor, or shares a hole with others?** It's
  surrounded when every way from it to the outside of the map leads through one other district. So
  a district on the coast isn't, and two that share a hole both are.

## Rules that must always hold
1. Two districts are neighbors exactly when they share a border of positive length, wherever their
   corners are. Touching at a point doesn't count.
2. Neighbors never get the same color.
3. All pieces of one district get the same color.
4. Adding a corner along a straight edge changes no result.
5. A district or a piece is called surrounded exactly when one other district cuts it off from the
   outside.
6. A group is said to hang together exactly when shared borders link all of its districts.
7. A map whose outlines overlap is refused, and never given an answer.
