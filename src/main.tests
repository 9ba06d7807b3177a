// These tests run the real main on a simulated machine.
import server/scenarios { CommandResult, read_file_bytes, run_command, write_file }

// Two trenches, which were surveyed separately.
fn with_trenches(scene: fn()) {
  scenarios.run(main, autostart: false, () => {
    expect run_command("dig init") == CommandResult {}
    for index, reading in ["nail hearth 420", "floor hearth -35", "peg ditch 900"] {
      expect run_command("dig record {reading}") == printed("recorded reading {index + 1}")
    }

    scene()
  })
}

fn printed(text: Str, exit_code: Int = 0) -> CommandResult {
  CommandResult { exit_code, stdout: "{text}\n" }
}

fn complained(text: Str, exit_code: Int = 2) -> CommandResult {
  CommandResult { exit_code, stderr: "heights: {text}\n" }
}

test "a difference comes with its readings" with scenarios {
  with_trenches(() => {
    expect run_command("dig diff nail floor") == printed("""
      nail is 455 mm above floor
        reading 1: nail is 420 mm above hearth
        reading 2: hearth is 35 mm above floor
      """)
    expect run_command("dig diff floor nail --brief") == printed("floor is 455 mm below nail")
    expect run_command("dig diff peg peg") == printed("peg is level with peg")
    expect run_command("dig parents nail")
      == printed("nail is 420 mm above hearth\nhearth is the root")
    expect run_command("dig parents hearth") == printed("hearth is the root")
  })
}

test "a conflict is shown, and not stored" with scenarios {
  with_trenches(() => {
    before = read_file_bytes("dig/pages")
    expect run_command("dig record floor nail -450") == printed(
      """
        refused: floor is 450 mm below nail
        that is 5 mm out, because floor is 455 mm below nail
          reading 2: floor is 35 mm below hearth
          reading 1: hearth is 420 mm below nail
        """,
      exit_code: 1,
    )
    expect read_file_bytes("dig/pages") == before
  })
}

test "trenches are related only while a reading ties them" with scenarios {
  with_trenches(() => {
    unrelated = printed("floor and ditch are unrelated", exit_code: 1)
    expect run_command("dig diff floor ditch") == unrelated
    expect run_command("dig record nail peg 12") == printed("recorded reading 4")
    expect run_command("dig diff floor ditch --brief") == printed("floor is 457 mm above ditch")
    expect run_command("dig withdraw 4")
      == printed("withdrew reading 4; its group of 5 markers split in two")
    expect run_command("dig diff floor ditch --brief") == unrelated
  })
}

test "a field book is loaded, and every reading is listed" with scenarios {
  with_trenches(() => {
    write_file("book", "\u{feff}peg wall 0\r\n\r\nwall floor -8")
    expect run_command("dig load book") == printed("recorded readings 4 to 5")
    expect run_command("dig load") == printed("recorded no readings")
    expect run_command("dig withdraw 2").exit_code == 0
    expect run_command("dig withdraw 2") == complained("reading 2 is already withdrawn")
    listed = """
      reading 1: nail is 420 mm above hearth
      reading 2: floor is 35 mm below hearth (withdrawn)
      reading 3: peg is 900 mm above ditch
      reading 4: peg is level with wall
      reading 5: wall is 8 mm below floor
      """
    expect run_command("dig list") == printed(listed)
  })
}

test "one bad line keeps a whole book out" with scenarios {
  with_trenches(() => {
    before = read_file_bytes("dig/pages")
    refusal = """
      line 3 refused: wall is 400 mm above hearth
      that is 25 mm out, because wall is 425 mm above hearth
        line 2: wall is 5 mm above nail
        reading 1: nail is 420 mm above hearth
      nothing was recorded
      """
    expect run_command("dig load", input: "\nwall nail 5\nwall hearth 400\n")
      == printed(refusal, exit_code: 1)
    expect run_command("dig load", input: "wall nail 5\nwall 400\n")
      == complained("line 2: expected two names and a whole number of millimeters")
    expect run_command("dig load", input: "wall nail 5\nwall wall 0\n")
      == complained("line 2: a reading needs two different markers")
    expect run_command("dig load book") == complained(`"book": no such file or folder`)
    expect read_file_bytes("dig/pages") == before
  })
}

test "mistakes exit with 2" with scenarios {
  with_trenches(() => {
    expect run_command("dig init") == complained("there's already a store in that folder")
    expect run_command("dog record a b 1")
      == complained("there's no store in that folder; make one with init")
    expect run_command("dig diff nail Peg") == complained("there's no marker named Peg")
    expect run_command("dig record peg peg 0")
      == complained("a reading needs two different markers")
    expect run_command("dig withdraw 4") == complained("there's no reading 4")
    for command in [
      "record a b 1.5",
      "record 'a b' c 1",
      "record a b 9223372036854775808",
      "withdraw 0",
    ] {
      expect run_command("dig {command}").exit_code == 2
    }
  })
}

test "damage exits with 3" with scenarios {
  with_trenches(() => {
    var bytes = read_file_bytes("dig/pages") else panic("the store has a page file")
    bytes[100] ^= 1
    write_file("dig/pages", bytes)
    expect run_command("dig diff nail floor")
      == complained("the store is damaged: page 0 fails its checksum", exit_code: 3)
  })
}
