# Notes

## Open questions about the spec
- **What should happen to outlines that overlap?** The map is refused, with the place and the
  districts of the first overlap, since enclaves and pieces mean nothing on such a map.
- **Should a corner that nearly lies on an edge count as on it?** No: the spec says "exact", so
  there's no tolerance. A corner that was rounded off a slanted edge makes either an overlap, which
  is refused, or a sliver between two districts that then aren't neighbors. An enclosed sliver is
  reported as a gap. **One that opens onto the outside or a lake gets no warning**, as between
  `0,0 3,1 0,1` and `1,0 2,0 2,0.666666 1,0.333333`. Listing near misses would take a tolerance.
- **Is a ring that crosses itself answered, if it covers no land twice?** Not where its edges only
  pass straight through the crossing, even if one has a corner there. It's refused without that
  corner, and the spec says that adding one changes no result.
- **Are two features with one name always one district?** Yes, so two towns called Springfield
  become one district with a detached piece, and may link a group that would otherwise fall apart.
  The alternative is to refuse a repeated name unless an option allows it.
- **Is "North " the same group as "North"?** No, names match exactly. So a stray space can split a
  group that falls apart into two that hang together, and the exit code is then 0. The alternative
  is to refuse names that differ only in spaces or case.
- **Should `--table out > out` be refused?** It isn't: the table replaces the report, and the exit
  code is 0. The program doesn't look at where its standard output goes.
- **Does a group hang together if a member has an island?** Yes, provided that its districts are
  linked by shared borders. The report adds how many pieces the group's land is in.
- **Is a district surrounded if it has only one neighbor, or shares a hole with others?** It's
  surrounded when every way from it to the outside of the map leads through one other district. So
  a district on the coast isn't, and two that share a hole both are.

## Rules that must always hold
1. Two districts are neighbors exactly when they share a border of positive length, wherever their
   corners are. Touching at a point doesn't count.
2. Neighbors never get the same color.
3. All pieces of one district get the same color.
4. Adding a corner along a straight edge changes no result, not even the words of a refusal for an
   overlap.
5. A district or a piece is called surrounded exactly when one other district cuts it off from the
   outside.
6. A group is said to hang together exactly when shared borders link all of its districts.
7. A map whose outlines overlap is refused, and never given an answer.
8. A run that's refused, with exit code 2, saves nothing.

## Other rules
- Parts of a district that share a border are one piece, and parts that only touch are two. The
  largest piece is the main one, and the rest are detached. In a tie, the westernmost is.
- A piece or a gap is located by its westernmost corner, and then its southernmost. A corner contact
  is listed once, at the first such point where the two touch.
- A way out may cross gaps but can't slip through a corner, so an island in a district's lake is
  surrounded. A whole district is surrounded when one other district surrounds all of its pieces.
  Where several do, the innermost is named: the one that shuts each piece into a part of the land
  that the others do. If there's no such one, it's the one that shuts in the fewest pieces and gaps
  with them, and then the first by name.
- A ring may run either way round, and has to be closed and have at least four positions. Repeated
  corners, spikes with no width and heights are ignored. A district with no area is refused.
- A district whose own polygons overlap is refused too, and so are a hole that's outside its own
  polygon and a ring that crosses itself. A ring may pass through itself at a point where it turns,
  if it still goes once round all that it encloses.
- Each ring and each polygon is judged by itself, before any two are compared. So a refusal names
  two districts only where they share land.
- A coordinate may have 100 digits on each side of the decimal point, since 1e999999999 would fill
  the memory. The JSON reader takes files of up to 1 GiB.
- A name is text or a number that isn't blank, and names match exactly. Districts are listed by
  name, with "Ward 2" before "Ward 10", and no result depends on the order of the features.
- A district may be in several groups or in none. A groups file is refused if it has no rows, a
  blank group or a district that isn't on the map.
- Lengths and areas are shown to six digits, or to the whole unit if they're larger than that.
  They and the places are rounded as floats, so any digits past about the 15th aren't exact.
- In the CSV table, a name that a spreadsheet would run as a formula gets a ' before it.
- An output file that's also an input, or the other output, is refused. That includes the file that
  standard input is redirected from. If the picture can't be written, the table is still saved, as
  when two new names turn out to be one file on a disk that ignores case.
- A piece is labeled in the picture if its name fits. Every district has its name as a tooltip.
