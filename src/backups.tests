// A journal is never mixed with a backup's pages. These tests go down from the command to the
// survey, and then to the pager.
import io
import server/scenarios {
  CommandResult, main_host, read_file_bytes, remove_file, run_command, write_file,
}
import ./helpers { back_up_and_correct_nail, leave_journal_of_init, while_stuck }
import ./main {
  complained, folder_state, on_machine, printed, read_pages, run_stuck, store_commands,
  write_damaged_pages,
}
import ./old_stores { old_backup, twins }
import ./recovery {
  commit_reading, damaged_copies, left_journal, noise, sector_size, spliced, unstamp_journal,
}
import ./storage/journal { Journal }
import ./storage/pager { Pager, change_marks, mark_pages, marks }
import ./storage/pages { Damaged, Page, page_size }
import ./survey { Survey, empty_survey, record_deep_group }

fn expect_journal_refused() {
  before = folder_state()
  message = "the journal belongs to other pages; if you've restored a backup, remove the journal"
  for command in store_commands + ["init", "diff nail hearth", "levels hearth"] {
    expect run_command("dig {command}") == complained("the store is damaged: {message}", 3)
  }

  expect folder_state() == before
}

test "a backup whose first page is damaged isn't mixed with a later journal" with scenarios {
  on_machine(() => {
    backup = main_host().run_function(() => back_up_and_correct_nail())
    run_stuck("record p200 q200 1")
    write_damaged_pages(backup, 2000)
    expect_journal_refused()
  })
}

test "where damage hides a first page's stamp, the records have to fit the journal" with scenarios {
  beside_the_stamp = 4086
  on_machine(() => {
    backup = main_host().run_function(() => back_up_and_correct_nail())
    run_stuck("record p200 q200 1")
    own = read_pages()
    write_damaged_pages(backup, beside_the_stamp)
    before = folder_state()
    for command in store_commands {
      reply = run_command("dig {command}")
      expect reply.exit_code == 3 and reply.stdout == ""
      expect reply.stderr.contains("damaged: page 0 fails its checksum, and with the journal, ")
    }

    expect folder_state() == before

    write_damaged_pages(own, beside_the_stamp)
    expect run_command("dig diff nail hearth --brief") == printed("nail is 402 mm above hearth")
    expect read_file_bytes("dig/journal") is none
    expect run_command("dig check")
      == printed("ok: 402 markers in 201 groups, 202 standing readings, 1 withdrawn")
  })
}

test "a journal that was long stuck isn't mixed with a refreshed backup" with scenarios {
  diff_count = each(501, 502)
  on_machine(() => {
    expect run_command("dig init") == CommandResult {}
    run_stuck("record nail hearth 420")
    for _ in 0..diff_count { run_stuck("diff nail hearth") }
    backed_up = read_file_bytes("dig/journal") else panic("the journal is stuck")
    expect run_command("dig record peg ditch 900") == printed("recorded reading 2")

    // A copy of the folder over the backup leaves the backup's journal there.
    write_file("dig/journal", backed_up)
    expect_journal_refused()
    remove_file("dig/journal")
    expect run_command("dig diff peg ditch --brief") == printed("peg is 900 mm above ditch")
    expect run_command("dig record wall tbm 5") == printed("recorded reading 3")
  })
}

test "the first build's backup isn't overwritten by the journal of an init" with scenarios {
  on_machine(() => {
    main_host().run_function(() => leave_journal_of_init())
    write_file("dig/pages", old_backup)
    expect_journal_refused()
    remove_file("dig/journal")
    expect run_command("dig diff nail floor --brief") == printed("nail is 455 mm above floor")
  })
}

test "a backup that's copied in beside a later journal gives no answer" with survey {
  var survey = empty_survey()
  _ = survey.record("a", "b", 10)
  record_deep_group(edit survey, "m", 7)
  survey.commit()
  backup = copy Fs.files["dig/pages"]
  _ = survey.withdraw(1)
  _ = survey.record("a", "b", 20)
  survey.commit()

  _ = survey.record("m0", "m1", -1)
  while_stuck(() => survey.commit())
  _ = take survey

  Fs.files["dig/pages"] = backup
  expect Survey.open("dig", :reading) fails Damaged { .. }
}

test "wherever a backup's first page is damaged, it isn't mixed with a journal" with survey {
  older = back_up_and_correct_nail()
  while_stuck(() => commit_reading("p200", "q200", 1))
  left = copy Fs.files["dig/journal"]
  commit_reading("peg", "ditch", 900)
  backup: List<u8> = if each(true, false) { older } else { Fs.files["dig/pages"] }

  Fs.files["dig/journal"] = left
  for first in damaged_copies(backup[..page_size]) {
    Fs.files["dig/pages"] = spliced(backup, 0, first)
    expect Survey.open("dig", :reading) fails Damaged { .. }
  }
}

test "a damaged backup that's copied in during a change isn't written over" with survey {
  older = back_up_and_correct_nail()
  backup = spliced(older, each(0, 2000, page_size - sector_size), noise(sector_size))
  var site = Survey.open("dig", :writing)
  _ = site.record("p200", "q200", 1)
  io.save("dig/pages", backup)
  site.commit()
  expect Fs.files["dig/pages"] == backup and Fs.files.has("dig/journal")
}

test "the journal of an init is mixed with no build's backup, damaged or not" with survey {
  leave_journal_of_init()
  if each(false, true) { unstamp_journal() }
  backup = each(old_backup, twins)
  for first in [copy backup[..page_size]] + damaged_copies(backup[..page_size]) {
    Fs.files["dig/pages"] = spliced(backup, 0, first)
    expect Survey.open("dig", :reading) fails Damaged { .. }
  }
}

test "the journal of an init that has grown as large as a backup isn't mixed with it" with survey {
  leave_journal_of_init()
  while_stuck(() => commit_reading("peg", "ditch", 900))
  Fs.files["dig/pages"] = copy each(old_backup, twins)
  if each(false, true) { Fs.files["dig/pages"][2000] ^= 1 }
  expect Survey.open("dig", :reading) fails Damaged { .. }
}

// Leaves two pages that begin with 7 and a journal that changes one, as the first build would.
fn leave_unstamped_journal(changed: Size) {
  var page: Page = pages.blank(), file = List<u8>()
  page[0] = 7
  for number in 0..2 {
    pages.seal(edit page, number)
    file.extend(page)
  }

  io.make_folders("dig")
  io.save("dig/pages", file)
  page[0] = 8
  var left = Journal {
    settled_count: 2,
    stamps: :unlisted,
    changed: Map.of_pairs([(changed, page)]),
  }

  left.save(io.Folder.open_to_edit("dig"))
}

test "however long a journal is stuck, it knows each state of its own pages and no later one"
    with survey {
  if each(true, false) { mark_pages(2, 7) } else { leave_unstamped_journal(each(0, 1)) }
  settled = copy Fs.files["dig/pages"]
  var first_pages: List<List<u8>> = [settled[..page_size]]
  for count in 1..=1100 {
    while_stuck(() => change_marks(2, u8.wrap(count)))
    stuck = copy Fs.files["dig/journal"]
    first_pages.push(left_journal().changed[0])

    mark_pages(2, 9)
    Fs.files["dig/journal"] = stuck
    expect marks() fails Damaged { .. }
    Fs.files["dig/pages"] = settled
  }

  // Any of those commits might have written page 0 before it failed.
  for first in first_pages {
    Fs.files["dig/pages"] = concat([first, settled[page_size..]])
    expect marks() == [u8.wrap(1100), u8.wrap(1100)]
  }
}

type PageNumber = Int where 0 <= it < 4
type FaultAt = Int where 0 <= it < 12

type Event =
  | change(PageNumber, FaultAt)  // One of its file operations may fail, and leave the journal.
  | back_up
  | restore(choice: u8)
  | restore_during_change(choice: u8, PageNumber)

data Backup { pages: List<u8>, journal: List<u8>?, marks: List<u8> }

fn back_up() -> Backup {
  left: List<u8>? = if io.exists("dig/journal") { io.read("dig/journal") } else { none }
  Backup { pages: io.read("dig/pages"), journal: left, marks: marks() }
}

// The store is then as it was or as the backup was, or else it's refused until the journal goes.
fn expect_unmixed(was: [u8], backup: Backup) {
  now = marks() catch Damaged(_) {
    expect backup.journal is none
    io.remove("dig/journal")
    expect marks() == backup.marks
    return
  }

  expect now == backup.marks or now == was
}

test "whenever a backup is copied in, the store is never a mixture" (events: List<Event>)
    with survey {
  mark_pages(4, 0)
  var backups: List<Backup> = [back_up()]
  for index, event in events {
    was = marks()
    mark = u8.wrap(index + 1)
    var changed = copy was
    match event {
      :change(page, fault_at) => {
        changed[page] = mark
        var pager = Pager.open("dig", :writing), is_saved = true
        pager.write(page, 0, [mark])
        Fs.failing_changes = [fault_at]
        pager.commit() catch _ { is_saved = false }
        Fs.failing_changes = []
        _ = take pager
        expect marks() == changed or (marks() == was and not is_saved)
      }
      :back_up => backups.push(back_up())
      :restore(choice) => {
        backup = backups[Int(choice) % backups.size]
        Fs.files["dig/pages"] = backup.pages
        if backup.journal is some(bytes) { Fs.files["dig/journal"] = bytes }
        expect_unmixed(was, backup)
      }
      :restore_during_change(choice, page) => {
        backup = backups[Int(choice) % backups.size]
        if backup.journal is not none { continue }  // The change would replace that journal.

        changed[page] = mark
        var pager = Pager.open("dig", :writing)
        pager.write(page, 0, [mark])
        io.save("dig/pages", backup.pages)
        pager.commit()
        _ = take pager
        expect_unmixed(changed, backup)
      }
    }
  }
}
