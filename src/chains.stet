// Chains of differences, in which each link starts where the one before it ends. The way from a
// marker to its root is one, and so are the readings that support an answer.
part results/chains

import ./differences { Difference, Heights, all_hold }

pub spec fn is_chain(links: [Difference]) -> Bool {
  every i in 1..links.size { links[i].marker == links[i - 1].base }
}

// Returns whether the links lead from the answer's marker to its base, and add up to it.
pub fn supports(links: [Difference], answer: Difference) -> Bool {
  claim every heights: Heights {
    if result and all_hold(links, heights) { answer.holds(heights) }
  }

  var total = Difference.zero(answer.marker)
  for link in links {
    invariant every heights: Heights {
      if all_hold(links, heights) { total.holds(heights) }
    }

    if link.marker != total.base { return false }
    total = total.followed_by(link)
  }

  total == answer
}

// Each shortcut goes from its link's marker to the end of the chain, and spans that link and the
// next shortcut.
pub spec fn are_shortcuts(shortcuts: [Difference], links: [Difference]) -> Bool {
  shortcuts.size == links.size and every i in 0..links.size { is_shortcut(shortcuts, links, i) }
}

spec fn is_shortcut(shortcuts: [Difference], links: [Difference], i: Int) -> Bool {
  rest = if i + 1 < links.size { shortcuts[i + 1].mm } else { 0 }
  shortcuts[i].marker == links[i].marker
    and shortcuts[i].base == links[links.size - 1].base
    and shortcuts[i].mm == links[i].mm + rest
}

// Returns a replacement for each link, which goes straight to the end of the chain.
pub fn shortened(links: [Difference]) -> List<Difference> {
  require every i in 1..links.size { links[i].marker == links[i - 1].base }
  claim are_shortcuts(result, links)
  claim every heights: Heights {
    if all_hold(links, heights) { all_hold(result, heights) }
  }

  var shortcuts = copy links
  for i in reverse 0..links.size - 1 {
    invariant shortcuts.size == links.size
    invariant every j in 0..links.size {
      if j < i { shortcuts[j] == links[j] } else { is_shortcut(shortcuts, links, j) }
    }

    invariant every heights: Heights {
      if all_hold(links, heights) { all_hold(shortcuts, heights) }
    }

    shortcuts[i] = links[i].followed_by(shortcuts[i + 1])
  }

  shortcuts
}
