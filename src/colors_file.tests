const street: List<Text> = ["A", "B", "Old Mill"]

fn read_rows(rows: Str) -> List<Color?> { read("district,color\n{rows}", street) }

test "listed districts have their colors, whatever the order of the rows and columns" {
  source = each(
    "district,color\nA,1\nOld Mill,99\n",
    "district,color\nOld Mill,99\nA,1",
    "\u{feff}color,note,district\r\n\"99\",new,\"Old Mill\"\r\n\r\n1,,A\r\n",
  )
  expect read(source, street) == [0, none, 98]
}

test "each number from 1 to 99 is a color" {
  for number in 1..=99 { expect read_rows("B,{number}") == [none, number - 1, none] }
}

test "a color that's written any other way is refused" {
  color = each("", "0", "00", "01", "100", "-1", "+1", " 1", "1 ", "1.0", "1e1", "1_0", "red", "٣")
  expect read_rows("B,{color}\n") fails BadFile(bad)
    and bad.reason.starts_with("the color of B is \"{color}\", but must be")
}

test "a number that's too large for 64 bits doesn't wrap round to a color" {
  expect read_rows("B,18446744073709551617\n") fails BadFile { .. }
}

test "a file with no rows, or that isn't CSV with both columns, is refused" {
  source = each("", "district,color\n", "district\nA\n", "A,1\n", "district,color\nA,1\nB\n")
  expect read(source, street) fails BadFile { .. }
}

test "the first faulty row is the one that's named" {
  (rows, start) = each(
    ("A,1\nZ,2\nB,0\n", `the map has no district named "Z"`),
    ("a,1\n", `the map has no district named "a"`),
    ("A ,1\n", `the map has no district named "A "`),
    ("B,0\nZ,2\n", "the color of B"),
    ("A,2\nB,1\nA,2\nZ,1\n", "A is listed twice"),
    ("A,2\nB,1\nB,3\nA,4\n", "B is listed twice"),
    ("A,2\nB,x\nA,2\n", "the color of B"),
  )
  expect read_rows(rows) fails BadFile(bad) and bad.reason.starts_with(start)
}
