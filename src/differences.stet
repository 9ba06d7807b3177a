// The arithmetic of relative heights. A reading, a marker's link to its parent and the answer to a
// query are all a Difference.
//
// Nobody knows the markers' true heights, so the claims are about every way of assigning them. Two
// sets of differences say the same thing if they hold for exactly the same heights.

pub type MarkerId = distinct Size

// `marker` lies `mm` millimeters above `base`, or below it if `mm` is negative. A reading has 64
// bits, so no chain of them that fits on a disk can overflow 128.
pub data Difference { marker: MarkerId, base: MarkerId, mm: i128 }

// A height has no limit, since the readings may add up to more than 64 bits. With a limit, no
// heights would fit such readings, and the claims would say nothing about them.
pub spec data Heights { by_marker: List<Int> }

pub spec fn Heights.at(self, marker: MarkerId) -> Int { @by_marker.get(marker.value) else 0 }

pub spec fn Difference.holds(self, heights: Heights) -> Bool {
  heights.at(@marker) - heights.at(@base) == @mm
}

pub spec fn all_hold(differences: [Difference], heights: Heights) -> Bool {
  every difference in differences { difference.holds(heights) }
}

// A marker is level with itself.
pub fn Difference.zero(marker: MarkerId) -> Difference {
  claim every heights: Heights { result.holds(heights) }

  Difference { marker, base: marker, mm: 0 }
}

pub fn Difference.reversed(self) -> Difference {
  claim result.marker == @base and result.base == @marker
  claim every heights: Heights { result.holds(heights) == @holds(heights) }

  Difference { marker: @base, base: @marker, mm: -@mm }
}

pub fn Difference.followed_by(self, next: Difference) -> Difference {
  require next.marker == @base
  claim result.marker == @marker and result.base == next.base
  claim every heights: Heights {
    if next.holds(heights) { result.holds(heights) == @holds(heights) }
  }

  Difference { marker: @marker, base: next.base, mm: @mm + next.mm }
}

// Returns how far a reading is out, given the difference that's known for its two markers.
pub fn Difference.gap(self, known: Difference) -> i128 {
  claim result == distance(@mm, known.mm)

  (@mm - known.mm).abs()
}

pub spec fn distance(first: Int, second: Int) -> Int { max(first - second, second - first) }

// How far the difference is from what these heights make it.
pub spec fn Difference.error(self, heights: Heights) -> Int {
  distance(heights.at(@marker) - heights.at(@base), @mm)
}

// Returns how far one marker lies above another, given how far each lies above its group's root.
// Returns none if the roots differ.
pub fn between(first: Difference, second: Difference) -> Difference? {
  claim (result is none) == (first.base != second.base)
  claim if result is some(found) {
    found.marker == first.marker and found.base == second.marker and every heights: Heights {
      if first.holds(heights) and second.holds(heights) { found.holds(heights) }
    }
  }

  if first.base != second.base { return none }
  first.followed_by(second.reversed())
}

pub type Verdict =
  | joins(roots: Difference)   // It connects two groups, whose roots then differ by this much.
  | agrees(known: Difference)  // It's out by the tolerance or less.
  | conflicts(known: Difference)

// Judges a new reading, given how far each of its two markers lies above its group's root.
pub fn judge(
  reading: Difference,
  first: Difference,
  second: Difference,
  tolerance: i128,
) -> Verdict {
  require first.marker == reading.marker and second.marker == reading.base
  claim (result is :joins(_)) == (first.base != second.base)
  claim if result is :joins(roots) { roots.marker == first.base and roots.base == second.base }

  // A join says just what the reading does. Otherwise it must be within the tolerance of the truth
  // to pass, and must be beyond it to be refused.
  claim every heights: Heights {
    if first.holds(heights) and second.holds(heights) {
      match result {
        :joins(roots) => roots.holds(heights) == reading.holds(heights)
        :agrees(known) => known.holds(heights) and reading.error(heights) <= tolerance
        :conflicts(known) => known.holds(heights) and reading.error(heights) > tolerance
      }
    }
  }

  known = between(first, second)
    else return :joins(first.reversed().followed_by(reading).followed_by(second))

  if reading.gap(known) <= tolerance { :agrees(known) } else { :conflicts(known) }
}
