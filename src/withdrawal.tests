import server/scenarios { read_file_bytes, run_command }
import ./main { complained, printed, with_loops, with_trenches }
import ./survey { Mistake, WouldRefuse, empty_survey, pages_written, record_deep_group }

test "trenches are related only while a reading ties them" with scenarios {
  with_trenches(() => {
    unrelated = printed("floor and ditch are unrelated", exit_code: 1)
    expect run_command("dig diff floor ditch") == unrelated
    expect run_command("dig record nail peg 12") == printed("recorded reading 4")
    expect run_command("dig diff floor ditch --brief") == printed("floor is 457 mm above ditch")
    expect run_command("dig withdraw 4")
      == printed("withdrew reading 4; its group of 5 markers split in two")
    expect run_command("dig diff floor ditch --brief") == unrelated
  })
}

test "a repeated reading still ties its markers once the first is withdrawn" with scenarios {
  with_trenches(() => {
    expect run_command("dig load", input: "hearth nail -420\n") == printed("recorded reading 4")
    expect run_command("dig withdraw 1")
      == printed("withdrew reading 1; its group of 3 markers still holds together")
    expect run_command("dig diff nail hearth")
      == printed("nail is 420 mm above hearth\n  reading 4: nail is 420 mm above hearth")
  })
}

test "a withdrawal that would leave a reading beyond the tolerance is refused" with scenarios {
  with_loops(() => {
    before = read_file_bytes("dig/pages")
    refusal = """
      reading 5 would be refused: floor is 460 mm below nail
      that is 8 mm out, because floor is 452 mm below nail
        reading 3: floor is 452 mm below nail
      nothing was changed
      """
    expect run_command("dig withdraw 2") == printed(refusal, exit_code: 1)
    expect read_file_bytes("dig/pages") == before

    // Reading 4 would be 6 mm out.
    for remedy in each("withdraw 5,withdraw 4", "tolerance 8").split(',') {
      expect run_command("dig {remedy}").exit_code == 0
    }

    expect run_command("dig withdraw 2") == printed("""
      withdrew reading 2; its group of 4 markers still holds together
      reading 3 takes its place, which shifts differences by 3 mm
      """)
    expect run_command("dig diff nail floor --brief") == printed("nail is 452 mm above floor")
  })
}

test "a reading that takes another's place is no longer out" with scenarios {
  with_loops(() => {
    expect run_command("dig withdraw 6") == printed("""
      withdrew reading 6; its group of 4 markers still holds together
      reading 7 takes its place, which shifts differences by 3 mm
      """)
    expect run_command("dig misses") == printed("""
      reading 5: floor is 460 mm below nail (5 mm out)
      reading 3: nail is 452 mm above floor (3 mm out)
      reading 4: hearth is 38 mm above floor (3 mm out)
      """)
  })
}

test "withdrawing a check reading shifts nothing" with scenarios {
  number = each(3, 8)
  with_loops(() => {
    expect run_command("dig withdraw {number}")
      == printed("withdrew reading {number}; its group of 4 markers still holds together")
  })
}

const too_small = "READING: must be 1 or more (see --help)"

test "withdrawing -1 or 0 says that the least number is 1" with scenarios {
  with_trenches(() => {
    expect run_command("dig withdraw -1") == complained(too_small)
    expect run_command("dig withdraw 0") == complained(too_small)
  })
}

fn expect_told_why(number: Int) {
  with_trenches(() => {
    reply = run_command("dig withdraw {number}")
    if number < 1 {
      expect reply == complained(too_small)
    } else if number <= 3 {
      expect reply.exit_code == 0 and reply.stdout.starts_with("withdrew reading {number};")
    } else if number <= Size.largest() {
      expect reply == complained("there's no reading {number}")
    } else {
      expect reply == complained("READING: is too large (see --help)")
    }
  })
}

test "any number is withdrawn, or else I'm told what's wrong with it" (number: Int) with scenarios {
  expect_told_why(number)
}

test "the numbers at each end of the range are told apart" with scenarios {
  expect_told_why(each(Int.min_value(), Size.largest(), Size.largest() + 1, Int.max_value()))
}

test "a group holds together until the last reading across it is withdrawn" with survey {
  var survey = empty_survey()
  _ = survey.record("a", "b", 10)
  _ = survey.record("b", "c", 5)
  _ = survey.record("a", "c", 15)
  expect survey.withdraw(1) == Rebuilt { marker_count: 3, is_split: false }
  expect survey.compare("a", "b") == 10
  expect survey.withdraw(3) == Rebuilt { marker_count: 3, is_split: true }
  expect survey.compare("a", "b") is none
  expect survey.withdraw(3) fails Mistake.already_withdrawn(3)
  expect survey.withdraw(4) fails Mistake.unknown_reading(4)

  _ = survey.record("a", "b", 11)
  expect survey.compare("a", "c") == 16
}

test "a refused withdrawal names the worst reading, and the oldest among equals" with survey {
  var survey = empty_survey()
  survey.set_tolerance(5)
  for mm in [100, 104, 98, 96, 96] { _ = survey.record("a", "b", mm) }
  expect survey.withdraw(1) fails WouldRefuse { number: 4, .. }
}

test "a withdrawal can leave a reading twice the largest tolerance out, and is then refused"
    with survey {
  var survey = empty_survey()
  survey.set_tolerance(Int.max_value())
  for mm in [0, Int.max_value(), -Int.max_value()] { _ = survey.record("a", "b", mm) }
  expect survey.withdraw(1) fails WouldRefuse { number: 3, .. }
}

test "a withdrawal leaves another group's pages alone" with survey {
  var survey = empty_survey()
  record_deep_group(edit survey, "large", 10)
  record_deep_group(edit survey, "small", 2)
  _ = survey.compare("large0", "large500")  // A rebuild would undo this shortening.
  survey.commit()
  expect survey.withdraw(1026) == Rebuilt { marker_count: 4, is_split: true }
  expect pages_written(edit survey) == 3  // the small group's markers, its readings and the header
  expect survey.parents("large0").size == 1
}
