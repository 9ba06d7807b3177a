import server/scenarios { CommandResult, read_file_bytes, run_command, write_file }
import ./main { complained, on_machine, printed, read_pages, with_trenches }

test "a field book is loaded, and every reading is listed" with scenarios {
  with_trenches(() => {
    write_file("book", "\u{feff}peg wall 0\r\n\r\nwall floor -8")
    expect run_command("dig load book") == printed("recorded readings 4 to 5")
    expect run_command("dig load") == printed("recorded no readings")
    expect run_command("dig withdraw 2").exit_code == 0
    expect run_command("dig withdraw 2") == complained("reading 2 is already withdrawn")
    listed = """
      reading 1: nail is 420 mm above hearth
      reading 2: floor is 35 mm below hearth (withdrawn)
      reading 3: peg is 900 mm above ditch
      reading 4: peg is level with wall
      reading 5: wall is 8 mm below floor
      """
    expect run_command("dig list") == printed(listed)
  })
}

test "one bad line keeps a whole book out" with scenarios {
  with_trenches(() => {
    before = read_file_bytes("dig/pages")
    refusal = """
      line 3 refused: wall is 400 mm above hearth
      that is 25 mm out, because wall is 425 mm above hearth
        line 2: wall is 5 mm above nail
        reading 1: nail is 420 mm above hearth
      nothing was recorded
      """
    expect run_command("dig load", input: "\nwall nail 5\nwall hearth 400\n")
      == printed(refusal, exit_code: 1)
    expect run_command("dig load", input: "wall nail 5\nwall 400\n")
      == complained("line 2: expected two names and a whole number of millimeters")
    expect run_command("dig load", input: "wall nail 5\nwall wall 0\n")
      == complained("line 2: a reading needs two different markers")
    expect run_command("dig load book") == complained(`"book": no such file or folder`)
    expect read_file_bytes("dig/pages") == before
  })
}

test "books that were joined end to end are read as each would be alone" with scenarios {
  with_trenches(() => {
    books = "\u{feff}peg wall 0\r\n" + "\u{feff}nail hearth 999\r\n"
    refusal = """
      line 2 refused: nail is 999 mm above hearth
      that is 579 mm out, because nail is 420 mm above hearth
        reading 1: nail is 420 mm above hearth
      nothing was recorded
      """
    expect run_command("dig load", input: books) == printed(refusal, exit_code: 1)
  })
}

fn refused_heading(line: Int) -> CommandResult {
  complained("line {line}: a lone # begins a heading, and a book can only have readings")
}

test "a heading isn't taken for a reading, but # can still be a name" with scenarios {
  on_machine(() => {
    expect run_command("dig init") == CommandResult {}
    write_file("book.txt", "nail hearth 420\n\n# trench 3\nfloor hearth -35\n")
    expect run_command("dig load book.txt") == refused_heading(3)
    expect run_command("dig check")
      == printed("ok: 0 markers in 0 groups, 0 standing readings, 0 withdrawn")

    expect run_command("dig load", input: "#12 peg 40\npeg # 3\n")
      == printed("recorded readings 1 to 2")
    expect run_command("dig record '#' '#12' -43") == printed("recorded reading 3")
    expect run_command("dig load", input: "wall peg 7\r\n\u{feff}  #\tpeg -3\r\n")
      == refused_heading(2)
    refusal = """
      line 1 refused: #12 is 41 mm above peg
      that is 1 mm out, because #12 is 40 mm above peg
        reading 1: #12 is 40 mm above peg
      nothing was recorded
      """
    expect run_command("dig load", input: "#12 peg 41\n# trench 4\n")
      == printed(refusal, exit_code: 1)
    expect run_command("dig levels peg 100") == printed("#12 140\npeg 100\n# 97")
  })
}

table Blank | bytes: Str {
  space     | " "
  tab       | "\t"
  several   | " \r\u{c} "
}

// What follows a line's first word: the rest of a reading, nothing, or any bytes at all.
type Rest = reading(to_peg: Bool, mm: i8) | nothing | other(List<u8>)

data HashLine { has_mark: Bool, indent: Blank?, blank: Blank, rest: Rest }
type FewLines = Int where 0 <= it < 4

fn HashLine.bytes(self) -> List<u8> {
  rest: List<u8> = match @rest {
    :reading(to_peg, mm) => concat([@blank.bytes, if to_peg { "peg" } else { "trench" }, " {mm}"])
    :nothing => []
    :other(bytes) => concat([@blank.bytes, bytes])
  }

  concat([if @has_mark { "\u{feff}" } else { "" }, @indent?.bytes else "", "#", rest])
}

test "whatever follows a lone #, and whatever the store has, the book stays out" (
  line: HashLine,
  readings_before: FewLines,
  has_hash_marker: Bool,
  tolerance: u8,
) with scenarios {
  with_trenches(() => {
    expect run_command("dig tolerance {tolerance}").exit_code == 0
    if has_hash_marker { expect run_command("dig record '#' peg 0").exit_code == 0 }
    before = read_pages()
    book = concat(["## peg 1\n".repeat(readings_before), line.bytes(), "\nwall 400\n"])
    expect run_command("dig load", input: book) == refused_heading(readings_before + 1)
    expect read_pages() == before
  })
}
