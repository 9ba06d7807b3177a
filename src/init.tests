// What init does in a folder that already has something in it, or too little room.
import file_details
import io
import server/scenarios { CommandResult, main_host, read_file_bytes, remove_file, run_command }
import ./helpers { leave_journal_of_init }
import ./main { complained, folder_state, no_store, on_machine, printed, store_commands }
import ./old_stores { half_written_journal, twins }

const in_the_way = "journal is in the way; move it, or choose another folder"

test "init doesn't take a diary for a damaged store" with scenarios {
  diary = "Day 1: opened trench A\n"
  on_machine(files: [("dig/journal", diary)], () => {
    expect run_command("dig init") == complained(in_the_way)
    expect read_file_bytes("dig/journal") == diary.bytes and read_file_bytes("dig/pages") is none
    expect run_command("dig list") == complained(no_store)
  })
}

// What somebody else might have named journal.
type Stranger = text(Text, repeats: u8) | page_file | folder | pipe | link(is_broken: Bool)

fn Stranger.put_in_dig(self) {
  main_host().run_function(() => {
    io.make_folders("dig")
    match self {
      :text(text, repeats) => io.save("dig/journal", text.repeat(32 * Int(repeats)))
      :page_file => io.save("dig/journal", twins)
      :folder => io.make_folders("dig/journal")
      :pipe => file_details.make_pipe("dig/journal", 0o644)
      :link(is_broken) => {
        if not is_broken { io.save("dig/diary", "Day 1") }
        file_details.make_symlink("diary", "dig/journal")
      }
    }
  })
}

fn expect_in_the_way(stranger: Stranger) {
  on_machine(() => {
    stranger.put_in_dig()
    before = folder_state()
    expect run_command("dig init") == complained(in_the_way)
    for command in store_commands { expect run_command("dig {command}") == complained(no_store) }

    expect folder_state() == before
  })
}

test "whatever else is named journal is in the way, and is left alone" (stranger: Stranger)
    with scenarios {
  expect_in_the_way(stranger)
}

test "an empty file is in the way, and so is a text that begins as a journal does" with scenarios {
  expect_in_the_way(:text(each("", "heights journal 1\n"), each(1, 255)))
}

test "an init that only has room for its journal succeeds, with a warning" with scenarios {
  on_machine(() => {
    main_host().edit_disk(disk => disk.free_bytes = 2 * 4096)
    reply = run_command("dig init")
    expect reply.exit_code == 0 and reply.stderr.contains("still in the journal")
  })
}

test "whatever is left of a store, init either makes it work or changes nothing" with scenarios {
  on_machine(() => {
    if each(true, false) {
      main_host().run_function(() => leave_journal_of_init())
    } else {
      _ = run_command("dig init")
    }

    for file in ["dig/pages", "dig/journal"] {
      if each(false, true) and read_file_bytes(file) is not none { remove_file(file) }
    }

    before = folder_state()
    reply = run_command("dig init")
    if reply != CommandResult {} {
      expect reply == complained("there's already a store in that folder")
      expect folder_state() == before
    }

    expect run_command("dig record a b 1") == printed("recorded reading 1")
  })
}

test "a store that has lost its page file is damaged, and its journal is kept" with scenarios {
  on_machine(files: [("dig/journal", half_written_journal)], () => {
    expect run_command("dig init")
      == complained("the store is damaged: the page file is cut short", exit_code: 3)
    expect read_file_bytes("dig/journal") == half_written_journal
  })
}
