// The words of the command's replies and errors. Three kinds are elsewhere: the help is in
// main.stet's comments, what's damaged is described where it's found, and storage/ logs its own two
// warnings.
import io
import system
import ./audit { Census }
import ./field_book { Added, BadLine, RefusedLine }
import ./levels { Level }
import ./readings { ReadingNumber }
import ./storage/pages { Damaged }
import ./storage/tables { OpenError, Tolerance }
import ./survey { Conflict, Finding, Mistake, NamedMiss, Original, Recorded, Relation, WouldRefuse }
import ./withdrawal { Rebuilt }

fn sentence(relation: Relation) -> Text {
  if relation.mm == 0 { return "{relation.marker} is level with {relation.base}" }

  side = if relation.mm > 0 { "above" } else { "below" }
  "{relation.marker} is {relation.mm.abs()} mm {side} {relation.base}"
}

pub fn brief(relation: Relation) -> Text { "{sentence(relation)}\n" }

pub fn unrelated(marker: Str, base: Str) -> Text { "{marker} and {base} are unrelated\n" }

// The readings of a refused book are never stored, so they go by their lines.
pub fn finding(found: Finding, unsaved: Added? = none) -> Text {
  var text = "{sentence(found.relation)}\n"
  for step in found.steps {
    source = if unsaved?.line_of(step.number) is some(line) {
      "line {line}"
    } else {
      "reading {step.number}"
    }

    text.add("  {source}: {sentence(step.relation)}\n")
  }

  text
}

pub fn conflict(found: Conflict, unsaved: Added? = none) -> Text {
  reason = finding(found.known, unsaved)
  "refused: {sentence(found.refused)}\nthat is {found.gap} mm out, because {reason}"
}

pub fn refused_line(refused: RefusedLine) -> Text {
  "line {refused.line} {conflict(refused.conflict, refused.added)}nothing was recorded\n"
}

pub fn would_refuse(found: WouldRefuse) -> Text {
  "reading {found.number} would be {conflict(found.conflict)}nothing was changed\n"
}

pub fn loaded(added: Added) -> Text {
  summary: Text = match added.lines.size {
    0 => "recorded no readings\n"
    1 => recorded(Recorded { number: added.first })
    else => "recorded readings {added.first} to {added.first + added.lines.size - 1}\n"
  }

  summary + misses(added.misses)
}

pub fn recorded(added: Recorded) -> Text {
  "recorded reading {added.number}\n" + (added.miss.map(miss) else "")
}

pub fn misses(found: [NamedMiss]) -> Text { found.map(miss).join("") }

fn miss(found: NamedMiss) -> Text {
  "reading {found.number}: {sentence(found.relation)} ({found.gap} mm out)\n"
}

pub fn levels(found: [Level]) -> Text { found.map(level).join("") }

fn level(found: Level) -> Text {
  mm = found.mm else return "{found.name} unrelated\n"
  "{found.name} {mm}\n"
}

pub fn tolerance(mm: Tolerance) -> Text { "the tolerance is {mm} mm\n" }

pub fn listed(number: ReadingNumber, reading: Original) -> Text {
  note = if reading.is_withdrawn { " (withdrawn)" } else { "" }
  "reading {number}: {sentence(reading.relation)}{note}\n"
}

pub fn withdrawn(number: ReadingNumber, rebuilt: Rebuilt) -> Text {
  markers = rebuilt.marker_count.with_commas()
  outcome = if rebuilt.is_split { "split in two" } else { "still holds together" }
  text = "withdrew reading {number}; its group of {markers} markers {outcome}\n"
  shift = rebuilt.shift else return text
  text + "reading {shift.successor} takes its place, which shifts differences by {shift.mm} mm\n"
}

pub fn parents(marker: Str, links: [Relation]) -> Text {
  var text = ""
  for link in links { text.add("{sentence(link)}\n") }
  root: Str = if links.last() is some(last) { last.base } else { marker }
  text + "{root} is the root\n"
}

pub fn census(found: Census) -> Text {
  markers = found.markers.with_noun("marker", "markers")
  groups = found.groups.with_noun("group", "groups")
  standing = found.standing.with_noun("standing reading", "standing readings")
  "ok: {markers} in {groups}, {standing}, {found.withdrawn.with_commas()} withdrawn\n"
}

// The line for standard error, which has one of the messages below or an io.Error's own.
pub fn complaint(message: Str) -> LogLine { "heights: {system.unquoted_line(message)}" }

pub fn mistake(made: Mistake) -> Text {
  match made {
    :unknown_marker(name) => "there's no marker named {name}"
    :same_marker => "a reading needs two different markers"
    :invisible_char(name, char) =>
      "{name} has an invisible character, U+{Int(char).hex(4).upper_ascii()}"
    :unknown_reading(number) => "there's no reading {number}"
    :already_withdrawn(number) => "reading {number} is already withdrawn"
  }
}

pub fn bad_line(bad: BadLine) -> Text {
  match bad.problem {
    :unreadable => "line {bad.line}: expected two names and a whole number of millimeters"
    :heading => "line {bad.line}: a lone # begins a heading, and a book can only have readings"
    :mistake(made) => "line {bad.line}: {mistake(made)}"
  }
}

pub table open_error(error: OpenError) -> Str {
  :no_store       => "there's no store in that folder; make one with init"
  :already_exists => "there's already a store in that folder"
}

pub const in_the_way = "journal is in the way; move it, or choose another folder"

pub fn damaged(damage: Damaged) -> Text { "the store is damaged: {damage.what}" }

pub fn not_saved(cause: io.Error) -> Text { "the change may not have been saved: {cause}" }

pub fn output_lost(cause: io.Error) -> Text { "the command ran, but its output was lost: {cause}" }

// This is only a warning, so it's a whole line for the log.
pub fn not_shortened(cause: io.Error) -> LogLine {
  "heights: couldn't save the shortened chains: {cause}"
}
