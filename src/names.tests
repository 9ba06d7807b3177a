import server/scenarios { CommandResult, run_command }
import ./audit { Census }
import ./helpers { empty_tables }
import ./main { complained, on_machine, printed, with_trenches }
import ./model { spelled_names }
import ./old_stores { twins }
import ./survey { Mistake, add_as_spelled, empty_survey }

test is_name {
  "T1/nail-4" => true
  "Süd"       => true
  ""          => false
  "a b"       => false
  "a\u{a0}b"  => false
  "a\n"       => false
  "\u{1b}[2J" => false
}

test invisible_char {
  "Süd"              => none
  "می\u{200c}خ"      => none
  "葛\u{e0100}"      => none
  "\u{feff}nail"     => '\u{feff}'
  "nail\u{200d}"     => '\u{200d}'
  "Sü\u{ad}d"        => '\u{ad}'
  "\u{200c}\u{200c}" => '\u{200c}'
}

test "a name is still a name when it's composed or decomposed, and nothing else becomes one" {
  for code in u32(0)..0x11_0000 {
    char = Char.of(code) else continue
    text = "{char}"
    expect is_name(unicode.nfc(text)) == is_name(text)
    expect is_name(unicode.nfd(text)) == is_name(text)
  }
}

test "each name keeps the marker that it was first given" with survey {
  var tables = empty_tables()
  var names: List<Name> = ["a", "A", "é".repeat(8), "x".repeat(17), "€".repeat(5000)]
  for number in 0..2000 { names.push("peg{number}") }
  for index, name in names {
    expect find(edit tables, name) is none
    expect find_or_add(edit tables, name) == MarkerId(index)
  }

  for index, name in names {
    expect find(edit tables, name) == MarkerId(index)
    expect find_or_add(edit tables, name) == MarkerId(index)
    expect name_of(edit tables, MarkerId(index)) == name
  }
}

test "a name isn't taken for another that has the same hash" with survey {
  var tables = empty_tables()
  _ = find_or_add(edit tables, "a")
  twin = Entry { ..read_entry(edit tables, 0), hash: xxh.xxh64("b") }
  tables.write(:name_index, 0, twin.encode())
  expect find(edit tables, "b") is none
}

test "a loop in the index is reported as damage" with survey {
  var tables = empty_tables()
  _ = find_or_add(edit tables, "a")
  _ = find_or_add(edit tables, "b")
  for index in 0..2 {
    looped = Entry { ..read_entry(edit tables, index), branches: [1; 4] }
    tables.write(:name_index, index, looped.encode())
  }

  expect find(edit tables, "c") fails Damaged { what: "the index of names has a loop" }
}

test "the audit finds a branch that goes back or past the end, and an entry with no marker"
    with survey {
  var tables = empty_tables()
  for name in ["a", "b", "c"] { _ = find_or_add(edit tables, Name(name)) }
  expect audit_index(edit tables, 3) succeeds
  expect audit_index(edit tables, 2) fails Damaged { what: "the index of names has the wrong size" }

  var entry = read_entry(edit tables, 2)
  entry.branches[each(0..4)] = each(1, 2, 3)
  tables.write(:name_index, 2, entry.encode())
  expect audit_index(edit tables, 3) fails Damaged { what: "the index of names has a stray branch" }
}

test "no invisible character makes a second marker that looks like the first" with survey {
  var survey = empty_survey()
  _ = survey.record("nail", "hearth", 420)
  for code in u32(0)..0x11_0000 {
    char = Char.of(code) else continue
    if not unicode.is_default_ignorable(char) { continue }

    for spelling in ["{char}nail", "na{char}il", "nail{char}"] {
      twin = Name.of(spelling) else continue
      expect survey.record(twin, "hearth", 999) fails Mistake(_)
      expect survey.record("floor", twin, 999) fails Mistake(_)
    }
  }

  expect survey.audit() == Census { markers: 2, groups: 1, standing: 1, withdrawn: 0 }
}

test "an invisible character is judged by the name's composed form" with survey {
  var survey = empty_survey()
  typed: Name = each("K\u{200d}", "\u{212a}\u{200d}")
  expect survey.record(typed, "hearth", 1) fails Mistake.invisible_char("K\u{200d}", '\u{200d}')
}

test "a marker that an earlier build let have an invisible character can still be used"
    with survey {
  var survey = empty_survey()
  add_as_spelled(edit survey, "\u{feff}nail")
  _ = survey.record("\u{feff}nail", "hearth", 420)
  expect survey.explain("hearth", "\u{feff}nail")?.relation.mm == -420
  expect survey.audit() == Census { markers: 2, groups: 1, standing: 1, withdrawn: 0 }
}

test "a contradiction is refused under another spelling of the same name" with scenarios {
  with_trenches(() => {
    expect run_command("dig record S\u{fc}d peg 100") == printed("recorded reading 4")
    expect run_command("dig record Su\u{308}d peg 250").exit_code == 1
  })
}

test "two spellings are one marker, which is printed in its composed form" with scenarios {
  on_machine(() => {
    expect run_command("dig init") == CommandResult {}
    expect run_command("dig load", input: "Su\u{308}d peg 100\nnail S\u{fc}d 20\nP\u{b2} P2 7\n")
      == printed("recorded readings 1 to 3")
    refusal = """
      refused: S\u{fc}d is 250 mm above peg
      that is 150 mm out, because S\u{fc}d is 100 mm above peg
        reading 1: S\u{fc}d is 100 mm above peg
      """
    expect run_command("dig record Su\u{308}d peg 250") == printed(refusal, exit_code: 1)
    expect run_command("dig diff nail peg") == printed("""
      nail is 120 mm above peg
        reading 2: nail is 20 mm above S\u{fc}d
        reading 1: S\u{fc}d is 100 mm above peg
      """)
    expect run_command("dig record S\u{fc}d Su\u{308}d 0")
      == complained("a reading needs two different markers")
  })
}

// One of the model's names, and which of its spellings is typed.
data Typed { name: Int where 0 <= it < 7, spelling: u8 }

type Request =
  | record(Typed, Typed, mm: u8)
  | load(List<(Typed, Typed, u8)>)
  | diff(Typed, Typed, is_brief: Bool)
  | parents(Typed)

fn Request.run(self, store: Str, spell: fn(Typed) -> Text) -> CommandResult {
  match self {
    :record(marker, base, mm) => run_command("{store} record {spell(marker)} {spell(base)} {mm}")
    :load(lines) => {
      var book = ""
      for (marker, base, mm) in lines { book.add("{spell(marker)} {spell(base)} {mm}\n") }
      run_command("{store} load", input: book)
    }
    :diff(marker, base, is_brief) => {
      option = if is_brief { "--brief" } else { "" }
      run_command("{store} diff {spell(marker)} {spell(base)} {option}")
    }
    :parents(marker) => run_command("{store} parents {spell(marker)}")
  }
}

// The store `plain` gets the same requests, with an alias such as @3 in place of each name.
test "a name acts as one marker however it's spelled, and never as another" (
  requests: List<Request>,
) with scenarios {
  on_machine(() => {
    for store in ["dig", "plain"] { expect run_command("{store} init") == CommandResult {} }
    for request in requests {
      reply = request.run("dig", typed => {
        spellings = spelled_names[typed.name].all()
        spellings[Int(typed.spelling) % spellings.size]
      })

      expect reply == without_aliases(request.run("plain", typed => "@{typed.name}"))
    }

    for command in ["list", "check"] {
      expect run_command("dig {command}") == without_aliases(run_command("plain {command}"))
    }
  })
}

fn without_aliases(reply: CommandResult) -> CommandResult {
  var named = reply
  for index, name in spelled_names {
    named.stdout = named.stdout.replace("@{index}", name.composed)
    named.stderr = named.stderr.replace("@{index}", name.composed)
  }

  named
}

test "an earlier build's markers are found and printed as it spelled them" with scenarios {
  on_machine(files: [("dig/pages", twins)], () => {
    for (typed, kept, mm) in [
      ("S\u{fc}d", "S\u{fc}d", 100),
      ("Su\u{308}d", "Su\u{308}d", 250),
      ("Ho\u{308}he", "Ho\u{308}he", 30),
      ("H\u{f6}he", "Ho\u{308}he", 30),
      ("\u{212b}s", "\u{212b}s", 4),
    ] {
      height = "{kept} is {mm} mm above peg"
      expect run_command("dig diff {typed} peg --brief") == printed(height)
      expect run_command("dig parents {typed}") == printed("{height}\npeg is the root")
      expect run_command("dig record {typed} peg 0").stdout
        .starts_with("refused: {kept} is level with peg\nthat is {mm} mm out, because {height}\n")
    }

    expect run_command("dig record Su\u{308}d S\u{fc}d 150") == printed("recorded reading 5")
    expect run_command("dig record H\u{f6}he Ho\u{308}he 0")
      == complained("a reading needs two different markers")
    expect run_command("dig parents A\u{30a}s") == complained("there's no marker named \u{c5}s")

    expect run_command("dig withdraw 3").exit_code == 0
    expect run_command("dig parents H\u{f6}he") == printed("Ho\u{308}he is the root")
    expect run_command("dig diff peg H\u{f6}he")
      == printed("peg and Ho\u{308}he are unrelated", exit_code: 1)
    expect run_command("dig check")
      == printed("ok: 5 markers in 2 groups, 4 standing readings, 1 withdrawn")
  })
}
