with survey

test "markers are unrelated until a reading joins their groups" {
  var survey = empty_survey()
  _ = survey.record("a", "b", 10)
  _ = survey.record("c", "d", 200)
  expect survey.compare("a", "d") is none
  _ = survey.record("c", "b", -3000)
  expect survey.compare("a", "d") == 3210
  expect survey.compare("d", "a") == -3210
  expect survey.compare("a", "a") == 0
}

test "a mistake adds no marker" {
  var survey = empty_survey()
  expect survey.record("a", "a", each(0, 5)) fails Mistake.same_marker
  expect survey.compare("a", "a") fails Mistake.unknown_marker("a")
  expect pages_written(edit survey) == 0
}

test "a sum may be larger than any one reading can be" {
  var survey = empty_survey()
  _ = survey.record("a", "b", Int.max_value())
  _ = survey.record("c", "b", Int.min_value())
  expect survey.compare("a", "c") == 18_446_744_073_709_551_615
  expect survey.record("a", "c", -1) fails Conflict { .. }
}

test "joining two large groups writes their roots, the reading and the header" {
  var survey = empty_survey()
  record_deep_group(edit survey, "east", 10)
  record_deep_group(edit survey, "west", 10)
  survey.commit()
  _ = survey.record("east0", "west0", 7)
  expect pages_written(edit survey) == 4
  expect survey.compare("east1000", "west10") == 1_000_000 + 7 - 100
}

test "the smaller group goes under the larger, whichever a reading names first" {
  var survey = empty_survey()
  record_deep_group(edit survey, "large", 2)
  _ = survey.record("large4", "large3", 7)
  record_deep_group(edit survey, "small", 2)
  if each(true, false) {
    _ = survey.record("small0", "large0", 5)
  } else {
    _ = survey.record("large0", "small0", -5)
  }

  expect survey.parents("large3").is_empty()
  expect survey.parents("small3") == [Relation { marker: "small3", base: "large3", mm: 5 }]
}

test "a line of markers that's longer than any chain may be stays shallow" {
  var survey = empty_survey()
  is_forward = each(true, false)
  for n in 0..100 {
    if is_forward {
      _ = survey.record("m{n}", "m{n + 1}", 3)
    } else {
      _ = survey.record("m{n + 1}", "m{n}", -3)
    }
  }

  for n in 0..=100 { expect survey.parents("m{n}").size <= 1 }
  finding = survey.explain("m0", "m100")
  expect finding?.relation.mm == 300 and finding?.steps.size == 100
}

test "a reading that's 1 mm out is refused with the chain against it, and changes nothing" {
  var survey = empty_survey()
  _ = survey.record("a", "b", 10)
  _ = survey.record("b", "x", 1)
  _ = survey.record("c", "b", 4)
  survey.commit()
  expect survey.record("a", "c", 7) fails Conflict { .. }
  _ = survey.record("a", "c", 7) catch Conflict(conflict) {
    expect conflict.known.relation == Relation { marker: "a", base: "c", mm: 6 }
    expect conflict.known.steps.map(step => (step.number, step.relation.mm)) == [(1, 10), (3, -4)]
  }

  expect pages_written(edit survey) == 0
}

test "reading a long chain shortens it once, and changes no answer" {
  var survey = empty_survey()
  record_deep_group(edit survey, "m", 4)
  survey.commit()
  expect survey.parents("m0").map(link => link.base) == ["m1", "m3", "m7", "m15"]

  expect survey.compare("m0", "m15") == -225
  expect pages_written(edit survey) == 2  // the markers' page and the header
  for n in [0, 1, 3, 7] {
    expect survey.parents("m{n}") == [Relation { marker: "m{n}", base: "m15", mm: n * n - 225 }]
  }

  expect survey.compare("m0", "m15") == -225 and pages_written(edit survey) == 0
  for a in 0..16 {
    for b in 0..16 {
      expect survey.explain("m{a}", "m{b}")?.relation.mm == a * a - b * b
    }
  }
}

test "reading a short chain writes nothing" {
  var survey = empty_survey()
  record_deep_group(edit survey, "m", 2)
  survey.commit()
  expect survey.compare("m0", "m3") == -9 and pages_written(edit survey) == 0
}
