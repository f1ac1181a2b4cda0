// Reads the file that proposes groups of districts.
import csv
import ./district_file { BadFile, Directory }
import ./outlines { District }
import ./spelling { look_alike, plain_spelling }

// A district may be in several groups, as in rival proposals.
pub data Row { group: Text, district: Text }
pub Row is csv.Csv

// Takes CSV with the columns `group` and `district`. Returns each group's members.
pub fn read(source: Str, names: [Text]) -> Map<Text, Set<District>> fails BadFile {
  // A file is refused for these faults and no others.
  claim if district_file.decode<Row>(source) returns rows {
    succeeds
      == (not rows.is_empty()
        and (every row in rows { names.has(row.district) and not row.group.is_blank() })
        and every a in rows, b in rows { not look_alike(a.group, b.group) })
  }

  rows = district_file.read<Row>(source, "groups")
  districts = Directory.of(names)
  var groups = Map<Text, Set<District>>(), first_spellings = Map<Text, Text>()
  for done, row in rows {
    invariant every earlier in rows[..done] {
      names.has(earlier.district)
        and not earlier.group.is_blank()
        and first_spellings.get(plain_spelling(earlier.group)) == earlier.group
    }

    invariant every plain, name in first_spellings {
      plain == plain_spelling(name) and any earlier in rows[..done] { earlier.group == name }
    }

    district = districts.find(row.district)
    if row.group.is_blank() {
      fail BadFile { reason: "the group of {row.district} is blank" }
    }

    first = first_spellings.get_or_insert(plain_spelling(row.group), row.group)
    if first != row.group {
      fail BadFile { reason: "\"{first}\" and \"{row.group}\" differ only in spaces or capitals" }
    }

    groups.get_or_insert(row.group, Set()).add(district)
  }

  groups
}
