// These tests run the real main on a simulated machine.
import server/scenarios { CommandResult, read_file_bytes, run_command, write_file }

// Two trenches, which were surveyed separately.
fn with_trenches(scene: fn()) {
  scenarios.run(main, autostart: false, () => {
    expect run_command("dig init") == CommandResult {}
    for index, reading in ["nail hearth 420", "floor hearth -35", "peg ditch 900"] {
      expect run_command("dig record {reading}") == printed("recorded reading {index + 1}")
    }

    scene()
  })
}

fn printed(text: Str, exit_code: Int = 0) -> CommandResult {
  CommandResult { exit_code, stdout: "{text}\n" }
}

fn complained(text: Str, exit_code: Int = 2) -> CommandResult {
  CommandResult { exit_code, stderr: "heights: {text}\n" }
}

test "a difference comes with its readings" with scenarios {
  with_trenches(() => {
    expect run_command("dig diff nail floor") == printed("""
      nail is 455 mm above floor
        reading 1: nail is 420 mm above hearth
        reading 2: hearth is 35 mm above floor
      """)
    expect run_command("dig diff floor nail --brief") == printed("floor is 455 mm below nail")
    expect run_command("dig diff peg peg") == printed("peg is level with peg")
    expect run_command("dig parents nail")
      == printed("nail is 420 mm above hearth\nhearth is the root")
    expect run_command("dig parents hearth") == printed("hearth is the root")
  })
}

test "a conflict is shown, and not stored" with scenarios {
  with_trenches(() => {
    before = read_file_bytes("dig/pages")
    expect run_command("dig record floor nail -450") == printed(
      """
        refused: floor is 450 mm below nail
        that is 5 mm out, because floor is 455 mm below nail
          reading 2: floor is 35 mm below hearth
          reading 1: hearth is 420 mm below nail
        """,
      exit_code: 1,
    )
    expect read_file_bytes("dig/pages") == before
  })
}

test "trenches are related only while a reading ties them" with scenarios {
  with_trenches(() => {
    unrelated = printed("floor and ditch are unrelated", exit_code: 1)
    expect run_command("dig diff floor ditch") == unrelated
    expect run_command("dig record nail peg 12") == printed("recorded reading 4")
    expect run_command("dig diff floor ditch --brief") == printed("floor is 457 mm above ditch")
    expect run_command("dig withdraw 4")
      == printed("withdrew reading 4; its group of 5 markers split in two")
    expect run_command("dig diff floor ditch --brief") == unrelated
  })
}

test "mistakes exit with 2" with scenarios {
  with_trenches(() => {
    expect run_command("dig init") == complained("there's already a store in that folder")
    expect run_command("dog record a b 1")
      == complained("there's no store in that folder; make one with init")
    expect run_command("dig diff nail Peg") == complained("there's no marker named Peg")
    expect run_command("dig record peg peg 0")
      == complained("a reading needs two different markers")
    expect run_command("dig withdraw 4") == complained("there's no reading 4")
    for command in [
      "record a b 1.5",
      "record 'a b' c 1",
      "record a b 9223372036854775808",
      "withdraw 0",
    ] {
      expect run_command("dig {command}").exit_code == 2
    }
  })
}

test "damage exits with 3" with scenarios {
  with_trenches(() => {
    var bytes = read_file_bytes("dig/pages") else panic("the store has a page file")
    bytes[100] ^= 1
    write_file("dig/pages", bytes)
    expect run_command("dig diff nail floor")
      == complained("the store is damaged: page 0 fails its checksum", exit_code: 3)
  })
}
