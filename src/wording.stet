// What the command prints.
import ./readings { ReadingNumber }
import ./survey { Finding, Mistake, Relation }
import ./withdrawal { Rebuilt }

pub fn sentence(relation: Relation) -> Text {
  if relation.mm == 0 { return "{relation.marker} is level with {relation.base}" }

  side = if relation.mm > 0 { "above" } else { "below" }
  "{relation.marker} is {relation.mm.abs()} mm {side} {relation.base}"
}

pub fn finding(found: Finding) -> Text {
  var text = "{sentence(found.relation)}\n"
  for step in found.steps {
    text.add("  reading {step.number}: {sentence(step.relation)}\n")
  }

  text
}

pub fn conflict(found: survey.Conflict) -> Text {
  refused = Relation {
    marker: found.refused.marker,
    base: found.refused.base,
    mm: found.refused.mm,
  }

  gap = (refused.mm - found.known.relation.mm).abs()
  "refused: {sentence(refused)}\nthat is {gap} mm out, because {finding(found.known)}"
}

pub fn withdrawn(number: ReadingNumber, rebuilt: Rebuilt) -> Text {
  outcome = if rebuilt.is_split { "split in two" } else { "still holds together" }
  "withdrew reading {number}; its group of {rebuilt.marker_count} markers {outcome}\n"
}

pub fn parents(marker: Str, links: [Relation]) -> Text {
  var text = ""
  for link in links { text.add("{sentence(link)}\n") }
  root: Str = if links.last() is some(last) { last.base } else { marker }
  text + "{root} is the root\n"
}

pub fn mistake(made: Mistake) -> Text {
  match made {
    :unknown_marker(name) => "there's no marker named {name}"
    :same_marker => "a reading needs two different markers"
    :unknown_reading(number) => "there's no reading {number}"
    :already_withdrawn(number) => "reading {number} is already withdrawn"
  }
}
