// Accepting a reading, which may join two groups, and refusing one.
import server/scenarios { read_file_bytes, run_command }
import ./main { printed, with_trenches }
import ./survey { Conflict, Mistake, Relation, empty_survey, pages_written, record_deep_group }

test "a conflict is shown, and not stored" with scenarios {
  with_trenches(() => {
    before = read_file_bytes("dig/pages")
    expect run_command("dig record floor nail -450") == printed(
      """
        refused: floor is 450 mm below nail
        that is 5 mm out, because floor is 455 mm below nail
          reading 2: floor is 35 mm below hearth
          reading 1: hearth is 420 mm below nail
        """,
      exit_code: 1,
    )
    expect read_file_bytes("dig/pages") == before
  })
}

test "a reading that's 1 mm out is refused with the chain against it, and changes nothing"
    with survey {
  var survey = empty_survey()
  _ = survey.record("a", "b", 10)
  _ = survey.record("b", "x", 1)
  _ = survey.record("c", "b", 4)
  survey.commit()
  expect survey.record("a", "c", 7) fails Conflict { .. }
  _ = survey.record("a", "c", 7) catch Conflict(conflict) {
    expect conflict.known.relation == Relation { marker: "a", base: "c", mm: 6 }
    expect conflict.known.steps.map(step => (step.number, step.relation.mm)) == [(1, 10), (3, -4)]
  }

  expect pages_written(edit survey) == 0
}

test "a mistake adds no marker" with survey {
  var survey = empty_survey()
  expect survey.record("a", "a", each(0, 5)) fails Mistake.same_marker
  expect survey.compare("a", "a") fails Mistake.unknown_marker("a")
  expect pages_written(edit survey) == 0
}

test "joining two large groups writes their roots, the reading and the header" with survey {
  var survey = empty_survey()
  record_deep_group(edit survey, "east", 10)
  record_deep_group(edit survey, "west", 10)
  survey.commit()
  _ = survey.record("east0", "west0", 7)
  expect pages_written(edit survey) == 4
  expect survey.compare("east1000", "west10") == 1_000_000 + 7 - 100
}

test "the smaller group goes under the larger, whichever a reading names first" with survey {
  var survey = empty_survey()
  record_deep_group(edit survey, "large", 2)
  _ = survey.record("large4", "large3", 7)
  record_deep_group(edit survey, "small", 2)
  if each(true, false) {
    _ = survey.record("small0", "large0", 5)
  } else {
    _ = survey.record("large0", "small0", -5)
  }

  expect survey.parents("large3").is_empty()
  expect survey.parents("small3") == [Relation { marker: "small3", base: "large3", mm: 5 }]
}

test "a line of markers that's longer than any chain may be stays shallow" with survey {
  var survey = empty_survey()
  is_forward = each(true, false)
  for n in 0..100 {
    if is_forward {
      _ = survey.record("m{n}", "m{n + 1}", 3)
    } else {
      _ = survey.record("m{n + 1}", "m{n}", -3)
    }
  }

  for n in 0..=100 { expect survey.parents("m{n}").size <= 1 }
  finding = survey.explain("m0", "m100")
  expect finding?.relation.mm == 300 and finding?.steps.size == 100
}
