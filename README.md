# Who Borders Whom

`borders` is a command for anyone who receives district outlines and needs to know which districts
really share a border, even where one long edge runs beside several short ones. It also lists corner
contacts, enclaves, detached pieces and gaps, checks whether proposed groups of districts hang
together, and draws a map in few colors on which neighbors differ.

**If your map's coordinates were rounded, as an export's usually are, read
[Rounded maps](#rounded-maps) and [Thin gaps](#thin-gaps) before you trust an answer.**

## Running it

Build the program, which writes tmp/main, and run it on the example county:

    stet build
    tmp/main example/county.geojson --groups example/groups.csv --table tmp/neighbors.csv --map tmp/county.svg

That saves the neighbor table and the picture, and prints this report:

    8 districts, 13 pairs of neighbors, 4 colors

    Neighbors, with the length of each shared border:
      Abbey      color 1  Northmoor (11.6323)
      Eastgate   color 2  Harbor (9.05539), Midtown (6.57647), Northmoor (6.08276)
      Harbor     color 1  Eastgate (9.05539), Midtown (1), Northmoor (9.56155), Old Mill (3.16228)
      Midtown    color 4  Eastgate (6.57647), Harbor (1), Northmoor (9.12414), Old Mill (4), Westfield (5.09902)
      Northmoor  color 3  Abbey (11.6323), Eastgate (6.08276), Harbor (9.56155), Midtown (9.12414), Westfield (6.08276)
      Old Mill   color 2  Harbor (3.16228), Midtown (4), Southbank (5.09902)
      Southbank  color 3  Old Mill (5.09902), Westfield (6.08276)
      Westfield  color 1  Midtown (5.09902), Northmoor (6.08276), Southbank (6.08276)

    Touching only at corners:
      Midtown and Southbank   at (7, 6)
      Old Mill and Westfield  at (7, 6)

    Surrounded by another district:
      Abbey  inside Northmoor

    Districts with detached pieces:
      Harbor  main      area 42    at (13, 0)
      Harbor  detached  area 6.75  at (24, 1)
      Harbor  detached  area 5.5   at (16, 15)  inside Northmoor

    Gaps that no district covers:
      area 8.5  at (11, 4)  beside Harbor, Midtown, Old Mill

    Groups:
      Uplands  hangs together
      Coast    hangs together, but its land is in 3 pieces
      Center   falls into 2 parts: Midtown | Southbank

| Argument | Meaning |
|-|-|
| `OUTLINES` | Reads a GeoJSON FeatureCollection of Polygons and MultiPolygons, or standard input for `-`. |
| `--name PROPERTY` | Takes each district's name from this property, which is `name` by default. Features with the same name are one district. |
| `--tolerance D` | First makes corners and edges meet if they're within the distance D, for [a rounded map](#rounded-maps). |
| `--groups FILE` | Checks the groups in a CSV file with the columns `group` and `district`. |
| `--colors FILE` | Gives districts [the colors that they had](#keeping-colors), from a CSV file with the columns `district` and `color`. |
| `--table FILE` | Saves the neighbor table as CSV, with the columns `district`, `neighbor` and `shared_length`, and each pair both ways round. |
| `--map FILE` | Saves the colored map as SVG, with a name on each piece that has room for it. |

The command exits with 0 if all is well, with 1 if a group falls apart (as one does above), with 2 if
it refuses its input or its arguments, and with 3 if an output can't be written. A refusal says what
to mend. For a map whose outlines overlap, it gives the place of one overlap.

The map is taken to be flat, so lengths and areas are in the file's own unit. Project longitudes and
latitudes first if those or the picture's proportions matter.

[NOTES.md](NOTES.md) has the exact rules, such as which files are refused and how ties are settled.

## Rounded maps

Without `--tolerance`, coordinates are used exactly as they're written. But an export rounds every
corner, so one in the middle of a slanted edge falls a hair off it. That either makes an overlap,
which is refused, or leaves a sliver between two districts, **which then aren't found to be
neighbors.**

A tolerance first merges the corners that are within a distance D of each other, and bends each edge
through the corners that are within D of it. Everything else is worked out from the result. For
example, example/rounded.geojson has six decimal places, and is refused unless you run:

    tmp/main example/rounded.geojson --tolerance 0.000002

The report then ends with each district that moved, how far and where:

    Adjusted within the tolerance:
      Hillside  by up to 3.16228e-07  at (2, 0.666667)

**To choose D, start with two units of the last decimal place,** which is 0.000002, or 2e-6, for six
places. Keep it well below the map's finest real detail. **Borders, necks and channels about as
small as D may close up,** and so may an empty hole. Two neighbors may then touch only at a corner, a
district may fall into two pieces, or two that faced each other across a channel may become
neighbors. Detail that fine may also get the map refused, for an overlap that remains or arises, or
because a whole polygon would lose its land.

## Thin gaps

**A tolerance can also lose a border that's much longer than D,** where two corners are a few times D
apart. That leaves a sliver between the two districts, so with `--tolerance` the report warns of each
thin gap:

    area 4.73e-10  at (-87.678531, 41.88914)  beside A, B, C  thin, so it may hide a border

The districts beside such a gap may really be neighbors, so **don't yet trust their colors or their
groups' verdicts, even with exit code 0.** Run it again with a D that's a little larger or smaller,
such as 3e-6 or 1.5e-6 in place of 2e-6, and see whether the gap closes. If it doesn't, export the
map with more decimal places, or look at that place and mend the outlines.

Without a tolerance, a sliver is listed as an ordinary gap, with no warning. **A sliver that opens
onto the outside of the map or onto a lake is never caught,** since it's no gap of its own.

## Keeping colors

The colors start afresh on each run, so a small redrawing can change most of them. To keep them, list
some or all of the districts with the numbers that the last report showed, as example/colors.csv does:

    tmp/main example/county.geojson --colors example/colors.csv --map tmp/county.svg

A color is a whole number from 1 to 99, and a number always has the same fill in the picture. If the
file gives two neighbors the same color, as it may once a redrawing has brought them together, it's
refused. Take one of the two out of the file.

Keeping colors can cost an extra one, since a new district may border all of the old colors, and
since the search doesn't promise the fewest. It often helps to leave a redrawn district's neighbors
out of the file too.

## Large maps

On four cores, a file of 110 MB with 111,000 districts took 10 seconds and 900 MB of memory. A
tolerance about doubles a run's time, and `--colors` added up to 6 seconds on maps of that size.

A few odd kinds of map are slower, and their time can grow with the square of their size. It took up
to 22 seconds for 100,000 strips stacked from south to north, 30 for as many long slanted ones with a
tolerance, and 8 for 20,000 districts nested inside each other.

## What's proved

The proofs start from the outlines as they've been read, and end at what's been found about the map.
Two districts "share a border" if their edges run along the same part of a line, with their land on
opposite sides (src/meaning.stet). With `--tolerance`, the proofs are about the adjusted outlines,
**which may have other neighbors than the map had before it was rounded.**

For every map that's answered, these are proved:

- Two districts are found to be neighbors exactly when their outlines share a border of positive
  length, wherever their corners are. Such a pair is never also recorded as a corner contact.
- Each district gets one color number, and two that share a border never get the same one.
- Every border that's found has a length, and has the districts on each side that the outlines put
  there. No part of an outline is missed, except where it has the same thing on both sides.
- A piece or a whole district is recorded as surrounded exactly when one other district cuts it off
  from the outside, and the district that's named does. Dividing the map into pieces and gaps,
  which this rests on, is only tested.

These are proved about the options:

- A group is judged to hang together exactly when shared borders link all of its members, through
  members alone. Gathering each group's members from the file's rows is only tested.
- Once a groups file has been read as CSV, it's refused exactly when it has no rows, a blank group, a
  district that isn't on the map or two group names that look alike. Which names look alike is only
  tested.
- Once a colors file has been read as CSV, it's refused exactly when it has no rows, a district that
  isn't on the map, a repeated district, a faulty color or one color for two neighbors. Otherwise
  each listed district gets its row's color, and nothing but the colors changes. Which colors are
  faulty, and which number a color's digits stand for, are only tested.
- With `--tolerance D`, no district is recorded as moving more than D, and none moves more than is
  recorded for it, which is zero if it isn't listed. That is, each new edge lies within that distance
  of an old edge of its ring, and each old corner is within it of a new corner. Finding the corners
  where a ring turns and converting D to the map's scale are only tested. So is that the new edges
  still go all the way round the ring, and that everything that should move does.
- A run that's refused for its input or its arguments never saves the table or the picture.

No proof says that a good map is answered, or that the program doesn't panic. Nor is the geometry of
the sweep proved, which cuts the borders where they meet and finds the regions between them. The
proofs above rest on three checks that are made on every run, and the program panics if one fails:

- The corners are numbered in their order from west to east, with none twice.
- Each cut is within the border that it cuts, and the sweep finishes every border.
- The region on each side of a border belongs to the district on that side.

## What's only tested

The rest is tested, mostly against slow models on random maps, and on a wall of 100,000 districts:

- The files are read with no row hidden, each option reaches the step that uses it, and an option
  that's given twice is refused.
- A map is refused exactly when its outlines overlap or cross themselves, at a place where they do,
  and with the names of the districts at fault.
- Extra corners along straight edges, spikes with no width and the order of the features leave the
  report, the picture or the refusal the same, byte for byte, with or without a tolerance.
- The pieces, gaps, lengths, areas and corner contacts are right. So are the main piece, the choice
  among several surrounding districts, and the parts and pieces of land that a group is in.
- A tolerance merges and bends just as NOTES.md says, gives each district's figure and place, refuses
  to erase a polygon, and warns of a gap exactly when it's thin.
- A refusal of a groups or colors file names the first fault.
- The colors are few. The tested maps of one-piece districts take at most four, but districts in
  several pieces can need more. `--colors` reuses the file's numbers before it brings in the lowest
  others, whatever the order of its rows.
- The report, the table, the picture and the exit code show what was found, with one fill for all of
  a district's pieces and a different fill for each color number.
- A piece with room for its name is labeled, and a label is inside its piece. That takes a letter to
  be 0.65 as wide as it's high, since the viewer chooses the font.
- An output never replaces an input or the other output. An input that comes through a pipe has no
  name, and so isn't protected.

`stet prove --thorough` checks the proofs, and `stet test --thorough --scripts` runs all the tests.
