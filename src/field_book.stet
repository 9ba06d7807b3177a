// A field book is a text with a reading on each line, as in `nail hearth 420`.
import ./names { Name }
import ./readings { ReadingNumber }
import ./survey { Conflict, Mistake, NamedMiss, Survey }

pub type Problem = unreadable | heading | mistake(Mistake)
pub data BadLine { line: Size, problem: Problem }

// The readings that a book has added so far: the first one's number, each one's line, and those
// that are out.
pub data Added { first: ReadingNumber, lines: List<Size> = [], misses: List<NamedMiss> = [] }

// The conflict's chain may have readings from earlier in the book.
pub data RefusedLine { line: Size, conflict: Conflict, added: Added }

pub fn Added.line_of(self, number: ReadingNumber) -> Size? { @lines.get(number - @first) }

// If this fails, the survey has part of the book, and shouldn't be committed.
pub fn record_all(edit site: Survey, book: [u8]) -> Added {
  var added = Added { first: site.reading_count() + 1 }, line = 0
  for bytes in book.split('\n') {
    line += 1

    // A file may begin with a byte-order mark, and a book may be several files end to end.
    text = bytes.strip_prefix("\u{feff}") else bytes
    first_word = text.words().first() else continue
    if first_word == "#".bytes { fail BadLine { line, problem: :heading } }

    (marker, base, mm) = parse_line(text) else fail BadLine { line, problem: :unreadable }
    recorded = site.record(marker, base, mm) catch failure {
      match failure {
        Conflict(conflict) => fail RefusedLine { line, conflict, added }
        Mistake(made) => fail BadLine { line, problem: :mistake(made) }
        else => fail failure
      }
    }

    added.lines.push(line)
    if recorded.miss is some(miss) { added.misses.push(miss) }
  }

  added
}

fn parse_line(line: [u8]) -> (Name, Name, Int)? {
  text = try line.utf8()
  [marker, base, mm] = text.words().list() else return none
  (try Name.of(marker), try Name.of(base), try mm.to_int())
}

test parse_line {
  "a b 5"         => ("a", "b", 5)
  " #1\t#2  -5\r" => ("#1", "#2", -5)
  "a b"           => none
  "a b 5 mm"      => none
  "a b 0.5"       => none
}
