// Asking for the difference between two markers.
import server/scenarios { run_command }
import ./main { printed, with_trenches }
import ./survey { Conflict, empty_survey }

test "a difference comes with its readings" with scenarios {
  with_trenches(() => {
    expect run_command("dig diff nail floor") == printed("""
      nail is 455 mm above floor
        reading 1: nail is 420 mm above hearth
        reading 2: hearth is 35 mm above floor
      """)
    expect run_command("dig diff floor nail --brief") == printed("floor is 455 mm below nail")
    expect run_command("dig diff peg peg") == printed("peg is level with peg")
    expect run_command("dig parents nail")
      == printed("nail is 420 mm above hearth\nhearth is the root")
    expect run_command("dig parents hearth") == printed("hearth is the root")
  })
}

test "markers are unrelated until a reading joins their groups" with survey {
  var survey = empty_survey()
  _ = survey.record("a", "b", 10)
  _ = survey.record("c", "d", 200)
  expect survey.compare("a", "d") is none
  _ = survey.record("c", "b", -3000)
  expect survey.compare("a", "d") == 3210
  expect survey.compare("d", "a") == -3210
  expect survey.compare("a", "a") == 0
}

test "a sum may be larger than any one reading can be" with survey {
  var survey = empty_survey()
  _ = survey.record("a", "b", Int.max_value())
  _ = survey.record("c", "b", Int.min_value())
  expect survey.compare("a", "c") == 18_446_744_073_709_551_615
  expect survey.record("a", "c", -1) fails Conflict { .. }
}
