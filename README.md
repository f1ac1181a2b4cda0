# Who Borders Whom

`borders` reads district outlines whose corners needn't match, and finds which districts really
share a border. It lists corner contacts, enclaves, detached pieces and gaps, checks whether
proposed groups hang together, and draws a map in few colors on which neighbors differ.

## Running it

    stet build    # writes tmp/main
    tmp/main example/county.geojson --groups example/groups.csv --table tmp/neighbors.csv --map tmp/county.svg

That prints:

    8 districts, 13 pairs of neighbors, 4 colors

    Neighbors, with the length of each shared border:
      Abbey      color 1  Northmoor (11.6323)
      Eastgate   color 2  Harbor (9.05539), Midtown (6.57647), Northmoor (6.08276)
      Harbor     color 1  Eastgate (9.05539), Midtown (1), Northmoor (9.56155), Old Mill (3.16228)
      Midtown    color 4  Eastgate (6.57647), Harbor (1), Northmoor (9.12414), Old Mill (4), Westfield (5.09902)
      Northmoor  color 3  Abbey (11.6323), Eastgate (6.08276), Harbor (9.56155), Midtown (9.12414), Westfield (6.08276)
      Old Mill   color 2  Harbor (3.16228), Midtown (4), Southbank (5.09902)
      Southbank  color 3  Old Mill (5.09902), Westfield (6.08276)
      Westfield  color 1  Midtown (5.09902), Northmoor (6.08276), Southbank (6.08276)

    Touching only at corners:
      Midtown and Southbank   at (7, 6)
      Old Mill and Westfield  at (7, 6)

    Surrounded by another district:
      Abbey  inside Northmoor

    Districts with detached pieces:
      Harbor  main      area 42    at (13, 0)
      Harbor  detached  area 6.75  at (24, 1)
      Harbor  detached  area 5.5   at (16, 15)  inside Northmoor

    Gaps that no district covers:
      area 8.5  at (11, 4)  beside Harbor, Midtown, Old Mill

    Groups:
      Uplands  hangs together
      Coast    hangs together, but its land is in 3 pieces
      Center   falls into 2 parts: Midtown | Southbank

| Argument | Meaning |
|-|-|
| `OUTLINES` | A GeoJSON FeatureCollection of Polygons and MultiPolygons, or `-` for standard input |
| `--name PROPERTY` | The property that names each district, `name` by default. Features with the same name are one district |
| `--tolerance D` | First makes corners and edges meet if they're within the distance D, for [a rounded map](#rounded-maps) |
| `--groups FILE` | Checks the groups in a CSV file with the columns `group` and `district` |
| `--colors FILE` | Gives districts [the colors that they had](#keeping-colors), from a CSV file with the columns `district` and `color` |
| `--table FILE` | Saves the neighbor table as CSV: `district,neighbor,shared_length`, with each pair both ways round |
| `--map FILE` | Saves the colored map as SVG |

It exits with 0, with 1 if a group falls apart (as one does above), with 2 for bad input or
arguments, and with 3 if an output can't be written. An option that's given twice is refused, even
with the same value.

A groups or colors file is refused if any cell but a district's name has a line break. To CSV, two
ditto marks (`"`) are the ends of one such cell, which would hide the rows between them. The message
gives the line on which the row begins:

    borders: --groups: a cell has a line break, on line 3

A groups file is refused if two group names differ only in spaces or capitals, since they may have
been meant as one group:

    borders: --groups: "Center" and "Center " differ only in spaces or capitals

That covers white space at a name's ends and the length or kind of each run of it inside, including
tabs and no-break spaces, and capitals outside English, such as Î for î. Nothing else makes names
look alike, so any other slip makes a second group: "North East" and "Northeast" are two groups, and
so are "1" and "01". So are names that differ in a zero-width character or in how an accent was
typed, or where a capital depends on the language, as with SS for ß or the Turkish İ for i. A name
that's written the same way in every row is shown as it's written. Districts' names match exactly.

Without `--tolerance`, coordinates are used exactly as they're written. A map whose outlines overlap
is refused, with the place of one overlap. If two districts that you expected to be neighbors aren't,
a corner may have been rounded off a slanted edge. The report lists the sliver between them as a
gap, but not if it opens onto the outside of the map, and one that opens onto a lake is part of it.

If several districts surround a piece or a whole district, the report names the one that shuts in
the fewest pieces and gaps with it, and then the first by name. What's shut in is all that can be
reached from it without entering that district, and all that this encloses, even that district's own
pieces. Each counts once.

The picture's longer side is 1,000 pixels, and its names are 7 to 20 pixels high. A piece is always
labeled if it holds an upright rectangle twice as wide and twice as high as its name needs at 7
pixels. That's **14 pixels high, and 9.1 wide for each letter,** so 27.3 by 14 for "Elm". A wide
character, as in Chinese, counts as two letters. A piece with less room may get no label.

The map is taken to be flat, so lengths and areas are in the file's own unit. Project longitudes and
latitudes first if those or the picture's proportions matter.

A file of 110 MB with 111,000 districts took 10 seconds and 900 MB of memory, on four cores. Two odd
kinds of map take time that grows with the square of their size: 100,000 strips stacked from south
to north took up to 22 seconds, and 20,000 districts nested inside each other took 8.

## Rounded maps

An export rounds every corner, so one in the middle of a slanted edge falls a hair off it. That's
why example/rounded.geojson, which has six decimal places, is refused for an overlap. Give it a
tolerance, as a distance in the file's own unit:

    tmp/main example/rounded.geojson --tolerance 0.000002

That prints:

    3 districts, 3 pairs of neighbors, 3 colors

    Neighbors, with the length of each shared border:
      Hillside  color 2  Market (2.10819), Quay (1.05409)
      Market    color 1  Hillside (2.10819), Quay (0.666667)
      Quay      color 3  Hillside (1.05409), Market (0.666667)

    Touching only at corners: none

    Surrounded by another district: none

    Districts with detached pieces: none

    Gaps that no district covers: none

    Adjusted within the tolerance:
      Hillside  by up to 3.16228e-07  at (2, 0.666667)

**To choose D, start with two units of the last decimal place:** 0.000002, or 2e-6, for six places.
That served for all of 60 rounded maps, of 12 to 300 precincts. D has to be above zero, and is
written like a coordinate, so write 0.5 and not .5.

The outlines are adjusted once, holes included, and everything else is worked out from the result.
Only points where a ring turns count as corners, and "within" includes D itself.

1. Corners merge. Going from west to east, and then from south to north, one that's within D of an
   earlier corner that stayed moves to the nearest such.
2. Edges bend. Each goes by way of the corners that stayed and are within D of it, apart from those
   whose nearest point on it is an end.

The report lists each district that moved, with the farthest that one of its corners moved or one
of its edges bent, and the corner that it went to.

Keep D well below the map's finest real detail. **Borders, necks and channels about as small as D
may close up,** and so may an empty hole. Two neighbors may then touch only at a corner, a district
may fall into two pieces, or two that faced each other across a channel may become neighbors.
**Detail that fine may also get the map refused,** for an overlap that remains or arises, or because
a whole polygon would lose its land:

    borders: --tolerance would erase a piece of B at (6, 0)

**A tolerance can also lose a border that's much longer than D,** where two corners are a few times D
apart. That leaves a sliver between the two districts, so the report warns of each gap whose area is
at most D times half its perimeter, counting the shores of any islands in it:

    area 4.73e-10  at (-87.678531, 41.88914)  beside A, B, C  thin, so it may hide a border

The districts beside such a gap may really be neighbors, so don't yet trust their colors or their
groups' verdicts, even with exit code 0. Run it again with a D that's a little larger or smaller,
such as 3e-6 or 1.5e-6 in place of 2e-6, and see whether the gap closes. If it doesn't, export the
map with more decimal places, or look at that place and mend the outlines. **A sliver that opens onto
the outside of the map or onto a lake isn't caught,** since it's no gap of its own.

A rounded wall of 102,400 districts took 2 seconds. A tolerance about doubles a run's time, as for
100,000 districts with 48 corners each, which took 20 seconds in place of 9. Very long slanted edges
that lie close together cost more: 100,000 such strips, each millions of times as long as it's wide,
took 30 seconds in place of 5.

## Keeping colors

The colors start afresh on each run, so a small redrawing can change most of them. To keep them, list
some or all of the districts with the numbers that the last report showed, as example/colors.csv does:

    district,color
    Abbey,1
    Old Mill,2
    Harbor,3
    Midtown,7
    Northmoor,2

Then run:

    tmp/main example/county.geojson --colors example/colors.csv --map tmp/county.svg

The report begins:

    8 districts, 13 pairs of neighbors, 4 colors

    Neighbors, with the length of each shared border:
      Abbey      color 1  Northmoor (11.6323)
      Eastgate   color 1  Harbor (9.05539), Midtown (6.57647), Northmoor (6.08276)
      Harbor     color 3  Eastgate (9.05539), Midtown (1), Northmoor (9.56155), Old Mill (3.16228)
      Midtown    color 7  Eastgate (6.57647), Harbor (1), Northmoor (9.12414), Old Mill (4), Westfield (5.09902)
      Northmoor  color 2  Abbey (11.6323), Eastgate (6.08276), Harbor (9.56155), Midtown (9.12414), Westfield (6.08276)
      Old Mill   color 2  Harbor (3.16228), Midtown (4), Southbank (5.09902)
      Southbank  color 3  Old Mill (5.09902), Westfield (6.08276)
      Westfield  color 1  Midtown (5.09902), Northmoor (6.08276), Southbank (6.08276)

A color is a whole number from 1 to 99, in digits alone, with no leading zero, and a number always
has the same fill in the picture. The districts that aren't listed reuse the file's numbers if the
search finds a way. Any others that it brings in are the lowest that the file doesn't use.

The file is refused if it has no rows, a district that isn't on the map or is listed twice, or a
color that's written any other way. **It's also refused if it gives two neighbors the same color,**
as it may once a redrawing has brought them together. Take one of the two out of the file:

    borders: --colors: Abbey and Northmoor are neighbors, so they can't both have color 1

**Keeping colors can cost an extra one,** since a new district may border all of the old colors. When
one precinct of about 300 was split and all the others were listed, 37 maps in 100 needed a fifth
color. Leaving its neighbors out of the file too brought that down to 20.

In those runs no fifth color could have been avoided, but the search doesn't promise the fewest.
With only a scattered 10% to 50% of the districts listed, it sometimes gave a few of them a fifth
color where four would do: in about 1 run in 100 on 300 districts, and in most runs on 100,000. On
maps that large, the option added up to 6 seconds.

## What's proved

The proofs start from the outlines as they've been read, and end at what's been found about the
map. Reading the files, passing each option on to the step that uses it, and writing the report,
the table and the picture are only tested.

Two districts "share a border" if their edges run along the same part of a line, with their land on
opposite sides (src/meaning.stet). With `--tolerance`, the rules below are about the adjusted
outlines. **Those may have other neighbors than the map had before it was rounded:** two corners
that are a few times D apart can cost a much longer border beside them.

For every map that's answered:

- Two districts are found to be neighbors exactly when their outlines share a border of positive
  length, wherever their corners are. Such a pair is never also recorded as a corner contact.
- Each district gets one color number, and two that share a border never get the same one.
- Every border that's found has a length, and has the districts on each side that the outlines put
  there. No part of an outline is missed, except where it has the same thing on both sides.
- A group is judged to hang together exactly when shared borders link all of its members, through
  members alone. Gathering each group's members from the file's rows is only tested.
- A piece or a whole district is recorded as surrounded exactly when one other district cuts it off
  from the outside, and the district that's named does. Dividing the map into pieces and gaps,
  which this rests on, is only tested.

With `--colors`, all of that still holds, and:

- Once the file has been read as CSV, its rows are refused exactly when there are none, or one has a
  district that isn't on the map, a repeated district or a faulty color. Which colors are faulty,
  and which number a color's digits stand for, are only tested.
- Sound rows are still refused if they give one color to two neighbors, and only then.
- Otherwise each listed district gets its row's color, and nothing but the colors changes.

With `--tolerance D`, if the run isn't refused:

- No district is recorded as moving more than D, and none moves more than is recorded for it, which
  is zero if it isn't listed. That is, each new edge lies within that distance of an old edge of its
  ring, and each old corner is within it of a new corner.
- The rest is only tested: finding the corners where a ring turns, converting D to the map's scale,
  that the new edges still go all the way round the ring, and that everything that should move does.

On the way there:

- The test of which side of a line a point is on is exact, for numbers of any size.
- Two edges are grouped together exactly when they lie on one line.
- No stretch of border along a line ends at a corner where nothing changes.
- Matching the edges on a line refuses a map only where two of them have their land on the same
  side.

Once a groups file has been read as CSV, no verdict is given if two of its group names look alike.
It's refused exactly when it has such names, no rows, a blank group or a district that isn't on the
map. Which names look alike is only tested.

And a run that's refused for its input or its arguments never saves the table or the picture.

No proof says that a good map is answered, or that the program doesn't panic.

## What's checked on every run

The geometry of the sweep, which cuts the borders where they meet and finds the regions between
them, isn't proved. The proofs above rest on these checks, and the program panics if one fails:

- The corners are numbered in their order from west to east, with none twice.
- Each cut is within the border that it cuts, and the sweep finishes every border.
- The region on each side of a border belongs to the district on that side.

## What's only tested

The rest is tested, mostly against slow models on random maps, and on a wall of 100,000 districts:

- Reading the files, and that a line break in a cell is refused, so that no row is hidden.
- That a map is refused exactly when its outlines overlap or cross themselves, at a place where they
  do, and with the names of the districts at fault.
- That extra corners along straight edges, spikes with no width and the order of the features leave
  the report, the picture or the refusal the same, byte for byte.
- That a tolerance merges and bends just as described, gives each district's figure and place, and
  leaves a result that extra corners, spikes and the order of the features don't change.
- That a gap gets the warning exactly when it's thin.
- That a run is refused if a polygon's land would vanish, and which polygon is named.
- That each region is one whole piece or gap, which piece is the main one, and all lengths, areas
  and corner contacts.
- Which of several surrounding districts is named, and that it's never the outer of two rings around
  a piece.
- That group names look alike exactly when they differ only in spaces or capitals, and which two a
  refusal gives.
- The parts that are listed for a group that falls apart, and the number of pieces of its land.
- That the report, the table, the picture and the exit code show what was found, with one fill for
  all of a district's pieces and a different fill for each color number.
- That a piece with room for its name is labeled, and that a label is inside its piece. That takes a
  letter to be 0.65 as wide as it's high, since the viewer chooses the font.
- That `--colors` reuses the file's numbers and then brings in the lowest others, that the order of
  its rows changes no answer, and which row or which two neighbors a refusal names.
- That an option that's given twice is refused.
- That an output never replaces an input or the other output. An input that comes through a pipe
  has no name, and so isn't protected.
- That the colors are few. The tested maps of one-piece districts take at most four, but the search
  doesn't promise the fewest, and districts in several pieces or with listed colors can need more.
