// What's true of a chain that's only partly shortened. The pub lemma here is a result that
// README.md reports, so it stays although no code calls it.
part of chains

// However many of a chain's links have been replaced, and whichever they are, the stored links
// allow exactly the heights that the chain did.
pub proof fn shortening_changes_no_difference(
  links: [Difference],
  shortcuts: [Difference],
  stored: [Difference],
  heights: Heights,
) {
  require is_chain(links) and are_shortcuts(shortcuts, links) and stored.size == links.size
  require every i in 0..links.size { stored[i] == links[i] or stored[i] == shortcuts[i] }
  claim all_hold(stored, heights) == all_hold(links, heights)

  tails_agree(links, shortcuts, stored, heights, 0)
}

spec fn tail_holds(links: [Difference], heights: Heights, from: Int) -> Bool {
  every i in 0..links.size { i < from or links[i].holds(heights) }
}

// The induction runs from the end of the chain toward its start.
proof fn tails_agree(
  links: [Difference],
  shortcuts: [Difference],
  stored: [Difference],
  heights: Heights,
  from: Int,
) {
  require is_chain(links) and are_shortcuts(shortcuts, links) and stored.size == links.size
  require every i in 0..links.size { stored[i] == links[i] or stored[i] == shortcuts[i] }
  require 0 <= from <= links.size
  decreases links.size - from
  claim tail_holds(stored, heights, from) == tail_holds(links, heights, from)
  claim if from < links.size and tail_holds(links, heights, from) { shortcuts[from].holds(heights) }

  if from < links.size { tails_agree(links, shortcuts, stored, heights, from + 1) }
}
