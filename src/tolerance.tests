// Setting the tolerance, and the readings that are out. For a withdrawal that it refuses, see
// withdrawal.tests.
import server/scenarios { CommandResult, read_file_bytes, run_command }
import ./main { complained, printed, with_loops, with_trenches }
import ./storage/pages { Damaged, page_size }
import ./survey { Conflict, Survey, empty_survey, pages_written, record_deep_group }

test "the tolerance is 0 until it's set" with scenarios {
  with_trenches(() => {
    expect run_command("dig tolerance") == printed("the tolerance is 0 mm")
    for mm in [5, 5, 1200, Int.max_value(), 0] {
      expect run_command("dig tolerance {mm}") == printed("the tolerance is {mm} mm")
      expect run_command("dig tolerance") == printed("the tolerance is {mm} mm")
    }
  })
}

test "a tolerance is a whole number from 0 to the largest reading" with scenarios {
  with_trenches(() => {
    before = read_file_bytes("dig/pages")
    expect run_command("dig tolerance -1") == complained("MM: must be 0 or more (see --help)")
    for mm in ["1.5", "5mm", "''", "5 6", "9223372036854775808"] {
      expect run_command("dig tolerance {mm}").exit_code == 2
    }

    expect read_file_bytes("dig/pages") == before
  })
}

test "a reading that's within the tolerance is kept as given, and moves nothing" with scenarios {
  with_loops(() => {
    expect run_command("dig record floor nail -451")
      == printed("recorded reading 9\nreading 9: floor is 451 mm below nail (4 mm out)")
    expect run_command("dig load", input: "floor nail -456")
      == printed("recorded reading 10\nreading 10: floor is 456 mm below nail (1 mm out)")
    expect run_command("dig record floor nail -455") == printed("recorded reading 11")
    expect run_command("dig list").stdout.contains("\nreading 9: floor is 451 mm below nail\n")
    expect run_command("dig diff nail floor --brief") == printed("nail is 455 mm above floor")
    expect run_command("dig check")
      == printed("ok: 4 markers in 1 group, 11 standing readings, 0 withdrawn")
  })
}

test "a blunder is refused, whatever smaller misses came before it" with scenarios {
  with_loops(() => {
    before = read_file_bytes("dig/pages")
    refusal = """
      refused: nail is 461 mm above floor
      that is 6 mm out, because nail is 455 mm above floor
        reading 1: nail is 420 mm above hearth
        reading 2: hearth is 35 mm above floor
      """
    expect run_command("dig record nail floor 461") == printed(refusal, exit_code: 1)
    expect run_command("dig load", input: "nail floor 459\nnail floor 461\n")
      == printed("line 2 {refusal}\nnothing was recorded", exit_code: 1)
    expect read_file_bytes("dig/pages") == before
  })
}

test "the misses are listed from the worst, and from the oldest among equals" with scenarios {
  with_trenches(() => { expect run_command("dig misses") == CommandResult {} })
  with_loops(() => {
    expect run_command("dig withdraw 4").exit_code == 0
    expect run_command("dig misses") == printed("""
      reading 5: floor is 460 mm below nail (5 mm out)
      reading 3: nail is 452 mm above floor (3 mm out)
      reading 7: peg is 427 mm above hearth (3 mm out)
      """)
  })
}

test "the tolerance can be lowered as far as the worst miss, and no further" with scenarios {
  with_loops(() => {
    before = read_file_bytes("dig/pages")
    refusal = """
      reading 5 would be refused: floor is 460 mm below nail
      that is 5 mm out, because floor is 455 mm below nail
        reading 2: floor is 35 mm below hearth
        reading 1: hearth is 420 mm below nail
      nothing was changed
      """
    for mm in [4, 0] {
      expect run_command("dig tolerance {mm}") == printed(refusal, exit_code: 1)
    }

    expect read_file_bytes("dig/pages") == before
    expect run_command("dig withdraw 5").exit_code == 0
    expect run_command("dig tolerance 3") == printed("the tolerance is 3 mm")
    expect run_command("dig tolerance 2").stdout.starts_with("reading 3 would be refused")
  })
}

test "the largest tolerance still refuses a reading that's further out" with survey {
  var survey = empty_survey()
  survey.set_tolerance(Int.max_value())
  _ = survey.record("a", "b", Int.max_value())
  expect survey.record("a", "b", 0).miss?.gap == Int.max_value()
  expect survey.record("a", "b", each(-1, Int.min_value())) fails Conflict { .. }
}

test "a reading is judged by the oldest chain, and not by other check readings" with survey {
  var survey = empty_survey()
  survey.set_tolerance(5)
  for mm in [100, 105, 95] { _ = survey.record("a", "b", mm) }
  expect survey.record("a", "b", each(106, 94)) fails Conflict { .. }
  expect survey.compare("a", "b") == 100
}

test "a reading that's out writes its root, itself and the header" with survey {
  var survey = empty_survey()
  survey.set_tolerance(5)
  record_deep_group(edit survey, "m", 10)
  survey.commit()
  _ = survey.record("m1000", "m0", 1_000_003)
  expect pages_written(edit survey) == 3
}

test "the tolerance is printed and raised without reading any page but the header" with survey {
  var survey = empty_survey()
  record_deep_group(edit survey, "m", 8)
  survey.set_tolerance(5)
  survey.commit()
  _ = take survey
  for at in page_size..Fs.files["dig/pages"].size by page_size { Fs.files["dig/pages"][at] ^= 1 }

  var reopened = Survey.open("dig", :writing)
  expect reopened.tolerance() == 5
  reopened.set_tolerance(each(5, 6))
  expect pages_written(edit reopened) == 1
  expect reopened.set_tolerance(4) fails Damaged { .. }
}

test "listing the misses or lowering the tolerance shortens nothing" with survey {
  var survey = empty_survey()
  survey.set_tolerance(5)
  record_deep_group(edit survey, "m", 4)
  _ = survey.record("m0", "m15", -227)
  expect survey.misses().map(miss => miss.gap) == [2]
  survey.set_tolerance(2)
  expect survey.parents("m0").size == 4
}
