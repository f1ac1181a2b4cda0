# Reviews

## 2027-01-09, at fbdd9d8: two small bugs

Both break a line of NOTES.md, and both are rare. Neither affects neighbors, colors or group verdicts.

### Bugs
1. **A piece with plenty of room for its name can get no label.** The map is one district, Elm, run
   with `--map`:

       [0,0] [1,0] [1,41] [60,41] [60,49] [1,49] [1,100] [0,100] [0,0]

   It should be labeled, since NOTES.md says "A piece is labeled in the picture if its name fits",
   and its arm is 600 by 80 pixels. The picture has no label at all, so in print the district has
   no name. With the arm moved north by 4 (45 and 53 for 41 and 49), "Elm" is drawn in it at the
   largest size. On 200 random maps, this befell 1 of 4,389 districts that had a clear 60 by 30
   pixels for a name of three letters.
2. **Where two districts surround a third and neither is the innermost, the wrong one can be
   named.** Each square here is given as west, south, east, north:

       Q  -9,-9,9,9   with the hole  -8,-8,8,8
       P  -8,-8,8,8   with the hole  -7,-7,7,7
       X  -4,0,-3,1   and  0,0,1,1   and  4,0,5,1
       P  16,-4,24,4  with the hole  17,-3,23,3
       Q  18,-2,22,2  with the hole  19,-1,21,1
       X  19,-1,21,1

   The answer should be "X  inside Q", since NOTES.md names "the one that shuts in the fewest pieces
   and gaps with them". Besides X's own pieces, Q shuts in two with them (P's main piece and the
   western gap), and P three (both gaps and Q's detached piece). The report says "X  inside P",
   which does surround X. With just the first of X's three western islands, it says Q.

### For the owner to decide
The six points of the review below are still open. These are new, and break no written rule.

7. **Two ditto marks in a notes column hide rows, and can pass a group that falls apart.** CSV takes
   all that's between the two quotes as one cell, and the column is ignored. On the example county,
   this file gets "hangs together" and exit code 0:

       group,district,note
       Center,Midtown,from the draft
       Center,Harbor,"
       Center,Southbank,"

   With an x for each mark, Center "falls into 2 parts". A colors file loses rows in the same way. It
   takes a file typed by hand, since a spreadsheet would escape the marks. Should a line break in an
   ignored column be refused, or the report give each group's number of members?
8. **The table may be altered by Excel.** It has no byte-order mark, and names such as `01001` and
   `1-2` are written bare. `stet doc csv.Writer.for_people` warns that Excel then garbles "Île" and
   converts such names to numbers or dates. I saw the file's bytes, but had no Excel to try.

### What was tried
- 20,000 scribbled maps with holes and several pieces, against an independent exact model of which
  are refused. For the 2,377 that were answered, it also checked the report, and the picture's
  areas, fills and label positions. All agreed.
- 6,000 such maps with their corners nudged, against an independent model of `--tolerance`: the
  adjusted map's answer, each figure and place, and which polygon is erased. All agreed.
- 21,649 refusals, each of which named districts that really were at fault.
- `--colors` on maps of 324 and 40,000 districts, listing a half, the rim, stripes or single colors,
  and on districts in many scattered pieces, which took up to 230 colors. Two runs on 40,000 took a
  fifth color where four would do, as README.md warns.
- Every Unicode character in names, which left the picture well-formed. A full disk, a write cut
  short, closed streams, dangling and looping links, and one file as both groups and colors.
- 90,000 districts with 17-digit coordinates, or with one coordinate of 1e-100 (under 5 s). A file
  of 1.06 GB, just under the limit, with 217,000 districts, took 168 s and 9.5 GB with both outputs.

## 2027-01-09, at 628c01d: no bug found

### For the owner to decide
Each of these was seen on the built program. None breaks a written rule, but each could hurt a user.

1. **A tolerance can lose a border that's far longer than D.** With `--tolerance 2e-6`, the advised
   value for six places, take these three rings (each closed by its first corner):

       A  [-87.67853,41.889136] [-87.674729,41.909968] [-87.684411,41.916714]
       B  [-87.668689,41.894258] [-87.67843,41.889682] [-87.680576,41.877919]
       C  [-87.680576,41.877919] [-87.67853,41.889136] [-87.678531,41.88914]
          [-87.680215,41.897039] [-87.693393,41.884084]

   Before rounding, A and B shared a border of 0.000555, which is about 275 times D. The report has
   them touching only at a corner, both in color 1, with exit code 0. The only sign is a gap of area
   4.73e-10. With 1.5e-6 or 3e-6 they're neighbors. C has two corners about 2D apart, and the rule
   bends A's edge through both but B's through one. So the program follows the rule, but README.md
   warns only of borders "about as small as D". Of 200 rounded maps with extra corners along their
   edges, this one lost a long border, one lost a border of 6D with no gap listed, four more got a
   gap, and three were refused. Should the report warn of a gap that's thinner than D?
2. **Without a tolerance, a sliver on the coast hides two neighbors with no warning,** as README.md
   says. A is `[0,0] [3,1] [0,3]` and B is `[0,0] [0,-1] [3,-1] [1,0.333333]`. They're reported as
   touching at a corner, both in color 1, with no gap.
3. **An option that's given twice silently drops its first value.** `--groups a.csv --groups b.csv`
   exits with 0 though a group in a.csv falls apart, and `--colors a.csv --colors b.csv` ignores the
   colors in a.csv. Adding `--table a.csv` to the first then overwrites a.csv. Should a repeat be
   refused?
4. **An invisible character makes a second group,** as README.md says. With A, B and C in a row, the
   rows `G,A` and `G,C` pass with exit code 0 if the second G has a U+FEFF before it. The report
   shows two lines that both read "G  hangs together".
5. **Two ways to lose a file or the report,** both documented. `cat m.geojson | borders - --map
   m.geojson` replaces the outlines with the picture, and `--table out > out` loses the report. Both
   exit with 0.
6. **Some color numbers have nearly the same fill,** and `--colors` can put them side by side. The
   closest are 2 (#8cc0de) and 16 (#92bfe3).

### What was tried
- 2,386 sheared mosaics of triangles, against an independent model of the neighbors, lengths, corner
  contacts, pieces, gaps and enclaves. All agreed.
- 9,000 scribbles, with extra corners, shuffled features, reversed rings and several tolerances.
  None panicked or changed its answer. Reversing a twisted ring can change a refusal's words.
- 400 rounded maps of 12 to 300 precincts, against their exact neighbors. The 200 with no extra
  corners lost no border longer than 5D. For the others, see item 1.
- 700 maps with random colors files, against the rules for `--colors`. On 800 small ones, brute
  force never found a way to bring in fewer colors.
- Odd names, numbers, JSON and CSV, files cut short, and outputs that reach an input through links,
  pipes or standard input.
- Large maps: 90,000 holes or islands, 40,000 enclaves, and a ring of a million corners (8 s, or
  15 s with a tolerance). The slowest run took 36 s, for 100,000 groups that all had one district
  with 100,000 neighbors.
