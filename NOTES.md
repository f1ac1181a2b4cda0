# Notes

## Open questions about the spec
None.

## Rules that must always hold
With `--tolerance`, these are about the adjusted outlines.

1. Two districts are neighbors exactly when they share a border of positive length, wherever their
   corners are. Touching at a point doesn't count.
2. Neighbors never get the same color, so a colors file that gives them one gets no answer.
3. All pieces of one district get the same color.
4. Extra corners along straight edges and the order of the features change no result, not even the
   words of a refusal for an overlap or what's listed as moved.
5. A district or a piece is called surrounded exactly when one other district cuts it off from the
   outside. Of two districts that ring a piece, one inside the other, the outer is never named for it.
6. A group is said to hang together exactly when shared borders link all of its districts.
7. A map whose outlines overlap is refused, and never given an answer.
8. A run that's refused, with exit code 2, saves nothing.
9. No verdict is given on a groups file in which two group names differ only in spaces or capitals.
   Nothing else makes names look alike.
10. With `--tolerance D`, no part of an outline moves farther than D, every district that moved is
    listed, and no polygon's land vanishes altogether.
11. With `--tolerance D`, a gap gets a warning exactly when it's thin: its area is at most D times
    half its perimeter, islands' shores included.
12. In every answer with `--colors`, each listed district has its listed color. Only the colors and
    their count differ from the answer without it, and the order of the file's rows changes no answer.
13. No row of a groups or colors file is dropped silently. So a file is refused as unsound CSV if any
    cell but a district's name has a line break.
14. No option's value is dropped silently. One that's given twice, even with the same value, is
    refused before any file is read, and the message names the first to be given again.
15. A piece is labeled in the picture if it holds an upright rectangle twice as wide and twice as high
    as its name needs at the smallest size. A label stays inside its piece.

## Other rules

### The outlines
- A ring may run either way round, and has to be closed and have at least four positions. Repeated
  corners, spikes with no width and heights are ignored. A district with no area is refused.
- A district whose own polygons overlap is refused too, and so are a hole that's outside its own
  polygon and a ring that crosses itself, even if it covers no land twice or has a corner on a
  straight edge at the crossing. A ring may pass through itself at a point where it turns, if it
  still goes once round all that it encloses.
- Each ring and each polygon is judged by itself, before any two are compared. So a refusal names
  two districts only where they share land.
- A coordinate may have 100 digits on each side of the decimal point, since 1e999999999 would fill
  the memory. The JSON reader takes files of up to 1 GiB.
- A district's name is text or a number that isn't blank, and matches exactly, on the map and in the
  groups and colors files.

### The report
- Districts are listed by name, with "Ward 2" before "Ward 10".
- Parts of a district that share a border are one piece, and parts that only touch are two. The
  largest piece is the main one, and the rest are detached. In a tie, the westernmost is.
- A piece or a gap is located by its westernmost corner, and then its southernmost. A corner contact
  is listed once, at the first such point where the two touch.
- A district on the coast isn't surrounded, even with only one neighbor, and two that share a hole
  are. A way out may cross gaps but can't slip through a corner, so an island in a district's lake is
  surrounded. A whole district is surrounded when one other district surrounds all of its pieces.
- Of several surrounding districts, the one that's named shuts in the fewest pieces and gaps with the
  piece or district, and is then the first by name. What's shut in is all that can be reached without
  entering that district, and all that this encloses, even that district's own pieces. That includes
  what several pieces enclose only together, by touching at corners. Each counts once.
- Lengths and areas are shown to six digits, or to the whole unit if they're larger than that.
  They and the places are rounded as floats, so any digits past about the 15th aren't exact.

### The tolerance
- D is above zero, and is written as a coordinate is: a JSON number, with the same limits. So `.5`,
  `+1` and a number with spaces around it are refused.
- The outlines are adjusted once, holes too, whichever districts the corners belong to. Distances
  are exact, and "within" includes D. Only points where a ring turns are corners.
  1. Corners are taken from west to east, and then from south to north. One that's within D of an
     earlier corner that stayed moves to the nearest such, or the earliest in a tie.
  2. Each edge then runs between the places where its ends went, by way of all other corners that
     stayed and are within D of it, unless their nearest point on it is an end. It takes them in
     order from its earlier end, and ties in the order above. All of that is measured on the edge as
     it was drawn.
- A district's figure under "Adjusted within the tolerance" is the farthest that one of its corners
  moved, or that one of its edges was from a corner that it bent through. The place is the corner
  that was moved to or bent through, and the earliest in a tie. A figure of zero isn't listed.
- A polygon has lost its land if it had some, and its rings no longer enclose anything or its holes
  have grown larger than its outer ring. One that ends up twisted, or still has a stray hole, may be
  refused as an overlap instead.
- A refusal for lost land comes before any for an overlap. The message gives the first such district,
  and then the earliest corner that such a polygon had.
- Whether a gap is thin is decided exactly, even if it's beside only one district.

### The groups and colors files
- A fault in the map is reported before one in the groups file, and that before one in the colors
  file.
- A file that isn't sound CSV is refused for that first, by the earliest such row. A line break is an
  LF or a CR, and counts in the header too. Its message gives the line on which the row begins. To
  CSV, two ditto marks (`"`) are the ends of one cell with such a break.
- Of several faults in a file's rows, the message gives the first that's met in reading down. Two
  names that look alike are met at the later one, and are given as written, the earlier first. A
  district that's listed twice for colors is met at its second row, even with the same color.
- Group names differ in spaces if they differ in the white space at their ends, or in the length or
  kind of a run of it inside, including tabs and no-break spaces. So "North East" and "Northeast" are
  two groups, as are "1" and "01", and names that differ in a zero-width character or in how an
  accent was typed. A name that's written the same way in every row is shown as it's written.
- Capitals are paired with small letters one for one, as Unicode does by default. So Î goes with î,
  but "Straße" and "STRASSE" are two groups, and so are the Turkish "İzmir" and "izmir".
- A district may be in several groups or in none.
- A group hangs together even if a member has an island, provided that shared borders link its
  districts. The report adds how many pieces the group's land is in.
- A color is written in digits alone, with no leading zero and no spaces around it.
- Neighbors with the same listed color are only looked for once every row is sound. Of several such
  pairs, the message gives the first by name, whatever the order of the rows.
- A district that isn't listed gets a number from outside the colors file only if its neighbors have
  all of the file's numbers, and all the lower ones that were brought in. That may be above 99.

### The table and the picture
- In the CSV table, a name that a spreadsheet would run as a formula gets a ' before it.
- The picture's longer side is 1,000 pixels, and its names are 7 to 20 pixels high. So the room that's
  sure to get a label is 14 pixels high, and 9.1 wide for each letter. A wide character, as in
  Chinese, counts as two letters. A piece with less room may get no label.
- Every district has its name as a tooltip in the picture, whether or not it's labeled.
- An output file that's also an input, or the other output, is refused. That includes the file that
  standard input is redirected from. If the picture can't be written, the table is still saved, as
  when two new names turn out to be one file on a disk that ignores case.
- The program doesn't look at where its standard output goes. With `--table out > out`, the table
  replaces the report.
