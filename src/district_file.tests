data Row { group: Text, district: Text }
Row is csv.Csv

test "a line break is refused by the line on which its row begins" {
  (source, line) = each(
    ("group,district,\"\nG,A,\"\nG,B,\n", 1),
    ("\u{feff}\n\ngroup,district,\"a\nnote\"\nG,A,\n", 3),
    ("group,district\r\n\r\n\"G\r\nH\",A\r\n", 3),
    ("group,district,,\nG,A,,\"\rG,B,,\"\n", 2),
    ("group,district,note\nG,\"North\nEnd\",\nG,\"South\nEnd\",\"\n\"\n", 4),
  )
  expect decode<Row>(source) fails LineBreak(found) and found.line == line
}

test "the first fault in reading down is the one that's given" {
  expect decode<Row>("group,district\n\"\n\",A\nG\n") fails LineBreak { line: 2 }
  expect decode<Row>("group,district\nG\n\"\n\",A\n") fails csv.ParseError { line: 2, .. }
  expect decode<Row>("Group,district\n\"\n\",A\n") fails csv.RecordError { line: 1, .. }
}
