import system { FakeDisk, FakeLog }
import ./helpers { empty_tables }

with Fs, Disk, FileInfo, FileControl = FakeDisk.new(), Log = FakeLog {}

test is_name {
  "T1/nail-4" => true
  "Süd"       => true
  ""          => false
  "a b"       => false
  "a\u{a0}b"  => false
  "a\n"       => false
  "\u{1b}[2J" => false
}

test invisible_char {
  "Süd"              => none
  "می\u{200c}خ"      => none
  "葛\u{e0100}"      => none
  "\u{feff}nail"     => '\u{feff}'
  "nail\u{200d}"     => '\u{200d}'
  "Sü\u{ad}d"        => '\u{ad}'
  "\u{200c}\u{200c}" => '\u{200c}'
}

test "a name is still a name when it's composed or decomposed, and nothing else becomes one" {
  for code in u32(0)..0x11_0000 {
    char = Char.of(code) else continue
    text = "{char}"
    expect is_name(unicode.nfc(text)) == is_name(text)
    expect is_name(unicode.nfd(text)) == is_name(text)
  }
}

test "each name keeps the marker that it was first given" {
  var tables = empty_tables()
  var names: List<Name> = ["a", "A", "é".repeat(8), "x".repeat(17), "€".repeat(5000)]
  for number in 0..2000 { names.push("peg{number}") }
  for index, name in names {
    expect find(edit tables, name) is none
    expect find_or_add(edit tables, name) == MarkerId(index)
  }

  for index, name in names {
    expect find(edit tables, name) == MarkerId(index)
    expect find_or_add(edit tables, name) == MarkerId(index)
    expect name_of(edit tables, MarkerId(index)) == name
  }
}

test "a name isn't taken for another that has the same hash" {
  var tables = empty_tables()
  _ = find_or_add(edit tables, "a")
  twin = Entry { ..read_entry(edit tables, 0), hash: xxh.xxh64("b") }
  tables.write(:name_index, 0, twin.encode())
  expect find(edit tables, "b") is none
}

test "a loop in the index is reported as damage" {
  var tables = empty_tables()
  _ = find_or_add(edit tables, "a")
  _ = find_or_add(edit tables, "b")
  for index in 0..2 {
    looped = Entry { ..read_entry(edit tables, index), branches: [1; 4] }
    tables.write(:name_index, index, looped.encode())
  }

  expect find(edit tables, "c") fails Damaged { what: "the index of names has a loop" }
}

test "the audit finds a branch that goes back or past the end, and an entry with no marker" {
  var tables = empty_tables()
  for name in ["a", "b", "c"] { _ = find_or_add(edit tables, Name(name)) }
  expect audit_index(edit tables, 3) succeeds
  expect audit_index(edit tables, 2) fails Damaged { what: "the index of names has the wrong size" }

  var entry = read_entry(edit tables, 2)
  entry.branches[each(0..4)] = each(1, 2, 3)
  tables.write(:name_index, 2, entry.encode())
  expect audit_index(edit tables, 3) fails Damaged { what: "the index of names has a stray branch" }
}
