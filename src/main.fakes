// Helpers for tests `with scenarios`, which run the real main on a simulated machine.
import server/scenarios { CommandResult, main_host, read_file_bytes, run_command, write_file }
import ./helpers { while_stuck }

pub fn on_machine(files: [(Str, [u8])] = [], scene: fn()) {
  scenarios.run(main, autostart: false, files: files, scene)
}

pub fn printed(text: Str, exit_code: Int = 0) -> CommandResult {
  CommandResult { exit_code, stdout: "{text}\n" }
}

pub fn complained(text: Str, exit_code: Int = 2) -> CommandResult {
  CommandResult { exit_code, stderr: "heights: {text}\n" }
}

pub const no_store = "there's no store in that folder; make one with init"

// Each command but init.
pub const store_commands: List<Text> = [
  "list", "check", "load", "record a b 1", "diff a b", "parents a", "withdraw 1", "tolerance",
  "tolerance 5", "misses", "levels a",
]

// Two trenches, which were surveyed separately.
pub fn with_trenches(scene: fn()) {
  on_machine(() => {
    expect run_command("dig init") == CommandResult {}
    for index, reading in ["nail hearth 420", "floor hearth -35", "peg ditch 900"] {
      expect run_command("dig record {reading}") == printed("recorded reading {index + 1}")
    }

    scene()
  })
}

const loops = """
  nail hearth 420
  floor hearth -35
  nail floor 452
  hearth floor 38
  floor nail -460
  peg nail 10
  peg hearth 427
  hearth nail -420
  """

// Readings 1, 2 and 6 make the chains, and the others are checks on them.
pub fn with_loops(scene: fn()) {
  on_machine(() => {
    expect run_command("dig init") == CommandResult {}
    expect run_command("dig tolerance 5") == printed("the tolerance is 5 mm")
    expect run_command("dig load", input: loops) == printed("""
      recorded readings 1 to 8
      reading 3: nail is 452 mm above floor (3 mm out)
      reading 4: hearth is 38 mm above floor (3 mm out)
      reading 5: floor is 460 mm below nail (5 mm out)
      reading 7: peg is 427 mm above hearth (3 mm out)
      """)

    scene()
  })
}

// The worst miss is 3 mm, and the tolerance is 5.
pub fn with_slack(scene: fn()) {
  with_loops(() => {
    expect run_command("dig withdraw 5").exit_code == 0
    scene()
  })
}

// Marker a is three links from its root, h. The pegs put a and b on different pages, so that
// shortening a's chain takes two writes.
pub fn with_long_chain(scene: fn()) {
  var book = ""
  for peg in 1..98 { book.add("peg{peg} peg0 {peg}\n") }
  book.add("a b 1\nc d 2\ne f 4\ng h 8\na c 16\ne g 32\na e 64\n")
  on_machine(files: [("book", "x a 5\ny x 6\n")], () => {
    expect run_command("dig init") == CommandResult {}
    expect run_command("dig load", input: book) == printed("recorded readings 1 to 104")
    expect run_command("dig parents a").stdout.lines().size == 4
    scene()
  })
}

// Commands that show all of a store, and change nothing. The second list is for `with_loops`.
pub const state: List<Text> = ["dig check", "dig list", "dig parents a", "dig parents b"]
pub const loop_state: List<Text> = ["dig tolerance", "dig misses", "dig check", "dig list"]

pub fn contents(store: Str) -> List<CommandResult> {
  ["check", "list", "parents a"].map(command => run_command("{store} {command}"))
}

pub fn read_pages() -> List<u8> {
  read_file_bytes("dig/pages") else panic("the store has a page file")
}

pub fn write_damaged_pages(file: [u8], at: Size) {
  var damaged = copy file
  damaged[at] ^= 'X'
  write_file("dig/pages", damaged)
}

// Returns each entry's name, kind, size, time and identity, and what each file holds.
pub fn folder_state() -> List<(Text, io.Stat, List<u8>)> {
  main_host().run_function(() => io.list("dig").map(entry => {
    bytes: List<u8> = if entry.stat.kind is :file { io.read("dig/{entry.name}") } else { [] }
    (copy entry.name, entry.stat, bytes)
  }))
}

// The command has to succeed, and to warn that its change is only in the journal.
pub fn run_stuck(command: Str) {
  main_host().run_function(() => while_stuck(() => {
    reply = run_command("dig {command}")
    expect reply.exit_code == 0 and reply.stderr.contains("still in the journal")
  }))
}
