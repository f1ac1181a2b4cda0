# Reviews

## 2027-01-09, at 628c01d: no bug found

### For the owner to decide
Each of these was seen on the built program. None breaks a written rule, but each could hurt a user.

1. **A tolerance can lose a border that's far longer than D.** With `--tolerance 2e-6`, the advised
   value for six places, take these three rings (each closed by its first corner):

       A  [-87.67853,41.889136] [-87.674729,41.909968] [-87.684411,41.916714]
       B  [-87.668689,41.894258] [-87.67843,41.889682] [-87.680576,41.877919]
       C  [-87.680576,41.877919] [-87.67853,41.889136] [-87.678531,41.88914]
          [-87.680215,41.897039] [-87.693393,41.884084]

   Before rounding, A and B shared a border of 0.000555, which is about 275 times D. The report has
   them touching only at a corner, both in color 1, with exit code 0. The only sign is a gap of area
   4.73e-10. With 1.5e-6 or 3e-6 they're neighbors. C has two corners about 2D apart, and the rule
   bends A's edge through both but B's through one. So the program follows the rule, but README.md
   warns only of borders "about as small as D". Of 200 rounded maps with extra corners along their
   edges, this one lost a long border, one lost a border of 6D with no gap listed, four more got a
   gap, and three were refused. Should the report warn of a gap that's thinner than D?
2. **Without a tolerance, a sliver on the coast hides two neighbors with no warning,** as README.md
   says. A is `[0,0] [3,1] [0,3]` and B is `[0,0] [0,-1] [3,-1] [1,0.333333]`. They're reported as
   touching at a corner, both in color 1, with no gap.
3. **An option that's given twice silently drops its first value.** `--groups a.csv --groups b.csv`
   exits with 0 though a group in a.csv falls apart, and `--colors a.csv --colors b.csv` ignores the
   colors in a.csv. Adding `--table a.csv` to the first then overwrites a.csv. Should a repeat be
   refused?
4. **An invisible character makes a second group,** as README.md says. With A, B and C in a row, the
   rows `G,A` and `G,C` pass with exit code 0 if the second G has a U+FEFF before it. The report
   shows two lines that both read "G  hangs together".
5. **Two ways to lose a file or the report,** both documented. `cat m.geojson | borders - --map
   m.geojson` replaces the outlines with the picture, and `--table out > out` loses the report. Both
   exit with 0.
6. **Some color numbers have nearly the same fill,** and `--colors` can put them side by side. The
   closest are 2 (#8cc0de) and 16 (#92bfe3).

### What was tried
- 2,386 sheared mosaics of triangles, against an independent model of the neighbors, lengths, corner
  contacts, pieces, gaps and enclaves. All agreed.
- 9,000 scribbles, with extra corners, shuffled features, reversed rings and several tolerances.
  None panicked or changed its answer. Reversing a twisted ring can change a refusal's words.
- 400 rounded maps of 12 to 300 precincts, against their exact neighbors. The 200 with no extra
  corners lost no border longer than 5D. For the others, see item 1.
- 700 maps with random colors files, against the rules for `--colors`. On 800 small ones, brute
  force never found a way to bring in fewer colors.
- Odd names, numbers, JSON and CSV, files cut short, and outputs that reach an input through links,
  pipes or standard input.
- Large maps: 90,000 holes or islands, 40,000 enclaves, and a ring of a million corners (8 s, or
  15 s with a tolerance). The slowest run took 36 s, for 100,000 groups that all had one district
  with 100,000 neighbors.
