import random
import server/scenarios { CommandResult, run_command }
import ./main {
  complained, folder_state, on_machine, printed, run_stuck, with_long_chain, with_trenches,
}
import ./old_stores { twins }
import ./survey { empty_survey, level_rows, pages_written, record_deep_group }

test "levels go by the readings that chains use, from the highest down" with scenarios {
  on_machine(() => {
    expect run_command("dig init") == CommandResult {}
    expect run_command("dig tolerance 5") == printed("the tolerance is 5 mm")
    book = """
      hearth tbm -1200
      floor hearth -35
      nail floor 455
      nail tbm -783
      peg floor 0
      S\u{fc}d peg 0
      wall tbm 310
      """
    expect run_command("dig load", input: book)
      == printed("recorded readings 1 to 7\nreading 4: nail is 783 mm below tbm (3 mm out)")
    expect run_command("dig levels tbm 45230") == printed(
      "wall 45540\ntbm 45230\nnail 44450\nhearth 44030\nS\u{fc}d 43995\nfloor 43995\npeg 43995"
    )
    expect run_command("dig levels hearth")
      == printed("wall 1510\ntbm 1200\nnail 420\nhearth 0\nS\u{fc}d -35\nfloor -35\npeg -35")

    expect run_command("dig withdraw 1") == printed("""
      withdrew reading 1; its group of 7 markers still holds together
      reading 4 takes its place, which shifts differences by 3 mm
      """)
    expect run_command("dig levels Su\u{308}d -20")
      == printed("wall 1528\ntbm 1218\nnail 435\nhearth 15\nS\u{fc}d -20\nfloor -20\npeg -20")
    expect run_command("dig levels gate 100") == complained("there's no marker named gate")
  })
}

test "a marker that no chain ties to the base is in the table, but has no level" with scenarios {
  with_trenches(() => {
    expect run_command("dig levels hearth")
      == printed("nail 420\nhearth 0\nfloor -35\nditch unrelated\npeg unrelated")
    expect run_command("dig record nail peg 12").exit_code == 0
    expect run_command("dig withdraw 2").exit_code == 0
    expect run_command("dig levels hearth")
      == printed("nail 420\npeg 408\nhearth 0\nditch -492\nfloor unrelated")
    expect run_command("dig levels floor 9")
      == printed("floor 9\nditch unrelated\nhearth unrelated\nnail unrelated\npeg unrelated")
  })
}

test "the base's level is in the range of a reading, and the others needn't be" with scenarios {
  with_trenches(() => {
    expect run_command("dig levels ditch 9223372036854775807").stdout
      .starts_with("peg 9223372036854776707\nditch 9223372036854775807\n")
    expect run_command("dig levels peg -9223372036854775808").stdout
      .starts_with("peg -9223372036854775808\nditch -9223372036854776708\n")
    for mm in ["1.5", "5mm", "1,000", "''", "5 6", "9223372036854775808", "-9223372036854775809"] {
      reply = run_command("dig levels peg {mm}")
      expect reply.exit_code == 2 and reply.stdout == ""
    }
  })
}

test "the table has each of an earlier build's markers, as it spelled them" with scenarios {
  on_machine(files: [("dig/pages", twins)], () => {
    expect run_command("dig levels H\u{f6}he 30")
      == printed("Su\u{308}d 250\nS\u{fc}d 100\nHo\u{308}he 30\n\u{212b}s 4\npeg 0")
    expect run_command("dig levels Su\u{308}d").stdout.starts_with("Su\u{308}d 0\nS\u{fc}d -150\n")
  })
}

test "asking for levels neither shortens a chain nor finishes a journal" with scenarios {
  with_long_chain(() => {
    if each(false, true) {
      run_stuck("record z h 500")
    } else {
      expect run_command("dig record z h 500") == printed("recorded reading 105")
    }

    before = folder_state()
    expect run_command("dig levels a 1104").stdout.starts_with("z 1500\na 1104\nb 1103\nc 1088\n")
    expect run_command("dig levels gate") == complained("there's no marker named gate")
    expect folder_state() == before
  })
}

test "a level may lie beyond the range of a reading" with survey {
  var survey = empty_survey()
  _ = survey.record("top", "b", Int.max_value())
  _ = survey.record("pit", "b", Int.min_value())
  expect level_rows(edit survey, "pit", Int.max_value()) == [
    ("top", 27_670_116_110_564_327_422),
    ("b", 18_446_744_073_709_551_615),
    ("pit", 9_223_372_036_854_775_807),
  ]

  expect level_rows(edit survey, "top", Int.min_value()) == [
    ("top", -9_223_372_036_854_775_808),
    ("b", -18_446_744_073_709_551_615),
    ("pit", -27_670_116_110_564_327_423),
  ]
}

// UTF-16 would put the last two the other way around. More than 20 items are sorted another way.
test "markers at one level go by code point, and so do the unrelated ones" with survey {
  var ordered: List<Name> = ["10", "9", "S", "Sz", "S\u{fc}d", "floor", "floor2"]
  for n in 0..each(0, 50) { ordered.push("peg-with-a-long-name-{n.zero_pad(2)}") }
  ordered.append(["\u{e9}", "\u{ff5e}", "\u{1f4cd}"])

  var survey = empty_survey(), shuffled = copy ordered, rng = random.new(1)
  rng.shuffle(edit shuffled)
  for at in 1..shuffled.size { _ = survey.record(shuffled[at], shuffled[at - 1], 0) }
  _ = survey.record("b", "a", -1)
  expect survey.levels("floor", -7).map(level => copy level.name) == ordered + ["a", "b"]
  expect survey.levels("a", -7).map(level => copy level.name) == ["a", "b"] + ordered
}

test "listing the levels shortens nothing" with survey {
  var survey = empty_survey()
  record_deep_group(edit survey, "m", 4)
  survey.commit()
  expect level_rows(edit survey, "m0", 5).first() == ("m15", 230)
  expect pages_written(edit survey) == 0 and survey.parents("m0").size == 4
}
