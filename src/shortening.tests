// A query shortens a long chain, and that changes no difference.
import server/scenarios { power_loss, run_command, set_disk_fault }
import ./main { printed, with_long_chain }
import ./survey { Relation, empty_survey, pages_written, record_deep_group }

test "reading a long chain shortens it once, and changes no answer" with survey {
  var survey = empty_survey()
  record_deep_group(edit survey, "m", 4)
  survey.commit()
  expect survey.parents("m0").map(link => link.base) == ["m1", "m3", "m7", "m15"]

  expect survey.compare("m0", "m15") == -225
  expect pages_written(edit survey) == 2  // the markers' page and the header
  for n in [0, 1, 3, 7] {
    expect survey.parents("m{n}") == [Relation { marker: "m{n}", base: "m15", mm: n * n - 225 }]
  }

  expect survey.compare("m0", "m15") == -225 and pages_written(edit survey) == 0
  for a in 0..16 {
    for b in 0..16 {
      expect survey.explain("m{a}", "m{b}")?.relation.mm == a * a - b * b
    }
  }
}

test "reading a short chain writes nothing" with survey {
  var survey = empty_survey()
  record_deep_group(edit survey, "m", 2)
  survey.commit()
  expect survey.compare("m0", "m3") == -9 and pages_written(edit survey) == 0
}

const shortened = "a is 104 mm above h\nh is the root"

fn expect_original_heights() {
  for (marker, mm) in [
    ("a", 104),
    ("b", 103),
    ("c", 88),
    ("d", 86),
    ("e", 40),
    ("f", 36),
    ("g", 8),
  ] {
    expect run_command("dig diff {marker} h").stdout.starts_with("{marker} is {mm} mm above h\n")
  }
}

test "whatever stops a shortening, no difference changes" with scenarios {
  with_long_chain(() => {
    simulate(() => { _ = run_command("dig diff a h") })
    if each(false, true) { power_loss() }
    expect_original_heights()
    power_loss()
    expect_original_heights()
    expect run_command("dig parents a") == printed(shortened)
  })
}

test "a query is answered even if its shortening can't be saved" with scenarios {
  with_long_chain(() => {
    set_disk_fault(:full)
    reply = run_command("dig diff a h --brief")
    expect reply.exit_code == 0 and reply.stdout == "a is 104 mm above h\n"
    expect reply.stderr.contains("couldn't save the shortened chains")
    expect run_command("dig record a z 1").exit_code == 3
    set_disk_fault(:ok)
    expect_original_heights()
  })
}
