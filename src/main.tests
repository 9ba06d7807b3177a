// The command line as a whole. Each other subject has a file of tests under its own name.
import server/scenarios { CommandResult, run_command }

test "a site goes from a field book to a table of levels, with a refusal on the way"
    with scenarios {
  on_machine(() => {
    expect run_command("dig init") == CommandResult {}
    book = """
      nail hearth 420
      floor hearth -35
      peg ditch 900
      nail peg 12
      mast nail 9223372036854775807
      -x peg 0
      """
    expect run_command("dig load", input: "{book}\n") == printed("recorded readings 1 to 6")
    refusal = """
      line 3 refused: ditch is 900 mm below wall
      that is 17 mm out, because ditch is 917 mm below wall
        reading 3: ditch is 900 mm below peg
        reading 4: peg is 12 mm below nail
        line 2: nail is 5 mm below wall
      nothing was recorded
      """
    expect run_command("dig load", input: "\nwall nail 5\nditch wall -900\n")
      == printed(refusal, exit_code: 1)
    expect run_command("dig withdraw 4")
      == printed("withdrew reading 4; its group of 7 markers split in two")
    expect run_command("dig diff floor ditch")
      == printed("floor and ditch are unrelated", exit_code: 1)
    expect run_command("dig diff floor mast --brief")
      == printed("floor is 9223372036854776262 mm below mast")
    expect run_command("dig levels -- -x 100") == printed("""
      -x 100
      peg 100
      ditch -800
      floor unrelated
      hearth unrelated
      mast unrelated
      nail unrelated
      """)
    expect run_command("dig list") == printed("""
      reading 1: nail is 420 mm above hearth
      reading 2: floor is 35 mm below hearth
      reading 3: peg is 900 mm above ditch
      reading 4: nail is 12 mm above peg (withdrawn)
      reading 5: mast is 9223372036854775807 mm above nail
      reading 6: -x is level with peg
      """)
  })
}

test "mistakes exit with 2" with scenarios {
  with_trenches(() => {
    expect run_command("dig init") == complained("there's already a store in that folder")
    expect run_command("dog record a b 1") == complained(no_store)
    expect run_command("dig diff nail Peg") == complained("there's no marker named Peg")
    expect run_command("dig record peg peg 0")
      == complained("a reading needs two different markers")
    expect run_command("dig record peg\u{200b} ditch 0")
      == complained("peg\u{200b} has an invisible character, U+200B")
    expect run_command("dig withdraw 4") == complained("there's no reading 4")
    for command in [
      "record a b 1.5",
      "record 'a b' c 1",
      "record a b 9223372036854775808",
      "withdraw 0",
    ] {
      expect run_command("dig {command}").exit_code == 2
    }
  })
}

test "the help describes each command beside its name" with scenarios {
  on_machine(() => {
    help = run_command("--help").stdout.words().list().join(" ")
    expect help.contains("load [FILE] record each") and help.contains("diff MARKER BASE print how")
    expect help.contains("levels BASE [MM] print each marker's level")
  })
}
