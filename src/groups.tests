import random
import ./mosaic { random_mosaic }
import ./samples { atlas_of, box }

fn one_group(names: [Text], found: Atlas) -> Verdict {
  check("group,district\n" + names.map(name => "g,{name}\n").join(""), found)[0]
}

// A, B and C are in a row, D touches C at a corner, and A has a second piece beyond C.
fn street() -> Atlas {
  atlas_of([
    "A: {box(0, 0, 2, 2)}",
    "B: {box(2, 0, 4, 2)}",
    "C: {box(4, 0, 6, 2)}",
    "D: {box(6, 2, 8, 4)}",
    "A: {box(6, 0, 7, 1)}",
  ])
}

test "a corner doesn't link a group, and nor does a district that's left out of it" {
  expect one_group(["D", "C", "B"], street()).parts == [[1, 2], [3]]
  row = atlas_of(["A: {box(0, 0, 1, 1)}", "B: {box(1, 0, 2, 1)}", "C: {box(2, 0, 3, 1)}"])
  expect not one_group(["A", "C"], row).hangs_together()
  expect one_group(["A", "C", "B", "A"], row).hangs_together()
}

test "a group that's linked through a detached piece has its land in two" {
  expect one_group(["A", "C"], street())
    == Verdict { group: "g", parts: [[0, 2]], pieces_of_land: 2 }
  expect one_group(["A", "B", "C"], street()).pieces_of_land == 1
}

test "a file that could hide a mistake is refused" {
  source =
    each("", "group,district\n", "group\ng\n", "group,district\ng,Z\n", "group,district\n ,A\n")
  expect check(source, street()) fails BadFile { .. }
}

// Names that mustn't be taken for each other, however close they are, in small letters and in
// capitals.
const distinct_names: List<(Text, Text)> = [
  ("north east", "NORTH EAST"),
  ("northeast", "NORTHEAST"),
  ("north-east", "NORTH-EAST"),
  ("north\u{200b}east", "NORTH\u{200b}EAST"),
  ("1", "1"),
  ("01", "01"),
  ("île du nord", "ÎLE DU NORD"),
  ("ile du nord", "ILE DU NORD"),
  ("i\u{302}le du nord", "I\u{302}LE DU NORD"),
  ("maße", "MAẞE"),
  ("masse", "MASSE"),
  ("βόλος", "ΒΌΛΟΣ"),
  ("юг", "ЮГ"),
]

fn white_space(edit rng: random.Rng) -> Text {
  kinds = " \t\u{2028}\u{a0}\u{2003}\u{202f}\u{3000}".char_list()
  var run = ""
  for _ in 0..=rng.below(2) { run.push_char(kinds[rng.below(kinds.size)]) }
  run
}

// Writes a name with a few slips in its spaces and capitals, or with none.
fn mistyped(small: Str, capitals: Str, edit rng: random.Rng) -> Text {
  var name = if rng.below(8) == 0 { white_space(edit rng) } else { "" }
  for i, char in small.char_list() {
    if rng.below(8) > 0 {
      name.push_char(char)
    } else if char == ' ' {
      name.add(white_space(edit rng))
    } else {
      name.push_char(capitals.char_list()[i])
    }
  }

  if rng.below(8) == 0 { name.add(white_space(edit rng)) }
  name
}

test "a file is refused at the first name that's spelled a second way, and no sooner" (seed: u64) {
  found = street()
  var rng = random.new(seed), source = "group,district\n", spellings = Map<Int, Text>()
  for _ in 0..20 {
    meant = rng.below(distinct_names.size)
    (small, capitals) = distinct_names[meant]
    name = mistyped(small, capitals, edit rng)
    row = "\"{name}\",{found.map.names[rng.below(4)]}\n"
    if spellings.get(meant) is some(first) and first != name {
      expect check(source + row + "last,A\nLAST,A\n", found) fails BadFile(bad)
        and bad.reason == "\"{first}\" and \"{name}\" differ only in spaces or capitals"
    } else {
      spellings[meant] = name
      source.add(row)
      expect check(source, found).map(verdict => verdict.group) == spellings.values()
    }
  }
}

test "a mosaic's groups are linked as the model's tiles are" (seed: u64) {
  model = random_mosaic(seed)
  var rng = random.new(seed)
  names = model.names().filter(_ => rng.below(3) > 0)
  if names.is_empty() { return }

  // Each piece of the group's land links all the districts that have a tile in it.
  land = model.pieces(tile => tile.owner is some(owner) and names.has(owner))
  var parts = names.map(name => [copy name].map(only => only))
  for piece in land {
    owners = piece.keys().filter_map(tile => model.tiles[tile].owner)
    joined = parts.filter(part => part.any(name => owners.has(name))).flat_map(part => part)
    parts.retain(part => not joined.has(part[0]))
    parts.push(joined.sorted())
  }

  found = atlas_of(model.drawn(seed))
  verdict = one_group(names, found)
  expect verdict.parts.map(part => part.map(district => found.map.names[district]))
    == parts.sorted()
  expect verdict.pieces_of_land == land.size
}
