// heights STORE COMMAND
//
// Each command lets go of the store before it prints, so a slow reader holds nobody up.
import cli
import io
import ./field_book { BadLine, RefusedLine }
import ./forest
import ./names { Name }
import ./nodes
import ./readings { ReadingNumber }
import ./storage/pager { InTheWay }
import ./storage/pages { Damaged }
import ./storage/tables { OpenError, Tables, Tolerance }
import ./store { Store }
import ./survey { Conflict, Mistake, Relation, Survey, WouldRefuse }
import ./wording

// Nodes, readings and the tolerance only change where the proofs take note of it.
claim never uses nodes.write except [Store.write_node]
claim never uses readings.write except [Store.write_reading]
claim never uses Tables.set_tolerance except [Store.write_tolerance]

// A call that fails may leave the store half changed, so nothing is saved after one.
claim before Survey.commit(_) {
  Survey.record never failed
    and Survey.withdraw never failed
    and Survey.set_tolerance never failed
    and forest.difference never failed
}

// Keeps readings of how far one marker lies above another, in the folder STORE.
data Options { store: cli.File, command: Command }

type Command =
  | init                                       // make an empty store
  | record(marker: Name, base: Name, mm: Int)  // record that MARKER lies MM millimeters above BASE
  | load(file: cli.File?)                      // record each MARKER BASE MM line of FILE or stdin
  | diff(marker: Name, base: Name, Diff)       // print how far MARKER lies above BASE, and why
  | levels(base: Name, mm: Int?)               // print each marker's level, with BASE at MM or 0
  | withdraw(reading: ReadingNumber)           // withdraw a reading, by its number
  | tolerance(mm: Tolerance?)                  // print or set how far out a reading may be
  | list                                       // print every reading
  | misses                                     // print the readings that are out, worst first
  | parents(marker: Name)                      // print the stored chain from MARKER to its root
  | check                                      // compare the whole forest with the readings

data Diff {
  brief: Bool,  // leave out the readings
}

Options is cli.Cli { store as "STORE", command as "COMMAND" }

table Exit | code: u8 {
  done     | 0
  no       | 1  // The reading or the change is refused, or the markers are unrelated.
  mistake  | 2
  trouble  | 3  // The disk failed, or the store is damaged.
}

data Reply { text: Text, exit: Exit = :done }
data NotRead { cause: io.Error }
data NotSaved { cause: io.Error }

fn run(store: Path, command: Command) -> Reply {
  claim if succeeds
      and result.exit == :done
      and command is :record(_, _, _) | :load(_) | :withdraw(_) | :tolerance(some(_)) {
    Survey.commit returned _
  }

  match command {
    :init => {
      survey.create(store)
      Reply { text: "" }
    }
    :record(marker, base, mm) => record(store, marker, base, mm)
    :load(file) => load(store, read_book(file))
    :diff(marker, base, options) => diff(store, marker, base, options.brief)
    :levels(base, mm) => levels(store, base, mm else 0)
    :withdraw(number) => withdraw(store, number)
    :tolerance(none) => Reply { text: wording.tolerance(Survey.open(store, :reading).tolerance()) }
    :tolerance(some(mm)) => set_tolerance(store, mm)
    :list => list(store)
    :misses => {
      var site = Survey.open(store, :reading)
      Reply { text: wording.misses(site.misses()) }
    }
    :parents(marker) => {
      var site = Survey.open(store, :reading)
      Reply { text: wording.parents(site.kept_spelling(marker), site.parents(marker)) }
    }
    :check => {
      var site = Survey.open(store, :reading)
      Reply { text: wording.census(site.audit()) }
    }
  }
}

// Saves all that `work` does, or none of it if it fails.
fn change<T: Owned, E>(store: Path, work: fn(edit Survey) -> T fails E) -> T {
  claim if succeeds { Survey.commit returned _ }

  var site = Survey.open(store, :writing)
  outcome = work(edit site)
  site.commit() catch io.Error(cause) { fail NotSaved { cause } }
  outcome
}

fn record(store: Path, marker: Name, base: Name, mm: Int) -> Reply {
  added = change(store, (edit site) => site.record(marker, base, mm)) catch Conflict(conflict) {
    return Reply { text: wording.conflict(conflict), exit: :no }
  }

  Reply { text: wording.recorded(added) }
}

// The book is read before the store is locked, since it may be piped from a command on that store.
fn read_book(file: cli.File?) -> List<u8> {
  io.reader_or_stdin(file?.path()).read_all() catch cause { fail NotRead { cause } }
}

fn load(store: Path, book: [u8]) -> Reply {
  added = change(
    store,
    (edit site) => field_book.record_all(edit site, book),
  ) catch RefusedLine(refused) {
    return Reply { text: wording.refused_line(refused), exit: :no }
  }

  Reply { text: wording.loaded(added) }
}

fn withdraw(store: Path, number: ReadingNumber) -> Reply {
  rebuilt = change(store, (edit site) => site.withdraw(number)) catch WouldRefuse(refusal) {
    return Reply { text: wording.would_refuse(refusal), exit: :no }
  }

  Reply { text: wording.withdrawn(number, rebuilt) }
}

fn set_tolerance(store: Path, mm: Tolerance) -> Reply {
  change(store, (edit site) => site.set_tolerance(mm)) catch WouldRefuse(refusal) {
    return Reply { text: wording.would_refuse(refusal), exit: :no }
  }

  Reply { text: wording.tolerance(mm) }
}

fn list(store: Path) -> Reply {
  var site = Survey.open(store, :reading), text = ""
  for number in 1..=site.reading_count() { text.add(wording.listed(number, site.original(number))) }
  Reply { text }
}

fn levels(store: Path, base: Name, mm: Int) -> Reply {
  // Opening a store takes a lock and may sync the folder, but no file is made, written or removed.
  claim never uses files except [files.read, io.Folder.open_to_edit, io.Folder.lock, io.Folder.sync]

  var site = Survey.open(store, :reading)
  Reply { text: wording.levels(site.levels(base, mm)) }
}

fn diff(store: Path, typed_marker: Name, typed_base: Name, is_brief: Bool) -> Reply {
  var site = Survey.open(store, :writing)
  marker = site.kept_spelling(typed_marker)
  base = site.kept_spelling(typed_base)
  answer = if is_brief {
    site.compare(marker, base).map(mm => wording.brief(Relation { marker, base, mm }))
  } else {
    site.explain(marker, base).map(found => wording.finding(found))
  }

  // The answer stands even if the disk is full or read-only.
  site.commit() catch io.Error(e) { Log.line(wording.not_shortened(e)) }
  text = answer else return Reply { text: wording.unrelated(marker, base), exit: :no }
  Reply { text }
}

fn report(exit: Exit, message: Str) -> u8 { io.report(exit.code, wording.complaint(message)) }

fn main() -> u8 {
  options = cli.read<Options>("heights") catch e { return cli.report(e) }
  reply = run(options.store.path(), options.command) catch failure {
    return match failure {
      Mistake(made) => report(:mistake, wording.mistake(made))
      BadLine(bad) => report(:mistake, wording.bad_line(bad))
      NotRead(unread) => report(:mistake, "{unread.cause}")
      OpenError(error) => report(:mistake, wording.open_error(error))
      InTheWay(_) => report(:mistake, wording.in_the_way)
      Damaged(damage) => report(:trouble, wording.damaged(damage))
      NotSaved(unsaved) => report(:trouble, wording.not_saved(unsaved.cause))
      io.Error(e) => report(:trouble, "{e}")
    }
  }

  io.with_stdout(add => add(reply.text)) catch e { return report(:trouble, wording.output_lost(e)) }

  reply.exit.code
}
