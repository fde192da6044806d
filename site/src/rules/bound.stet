// What a correction says about a spike's start.

pub type Bound = exactly(Int) | at_least(Int) | at_most(Int) | other_than(Int)

pub fn Bound.allows(self, start: Int) -> Bool {
  match self {
    :exactly(length) => start == length
    :at_least(length) => start >= length
    :at_most(length) => start <= length
    :other_than(length) => start != length
  }
}

// Tells a player who has sketched one start about those that are still possible.
pub fn Bound.of(possible: [Int], sketched: Int) -> Bound {
  proved require not possible.has(sketched)

  // It never denies a start that could be the answer, and it always denies the player's.
  claim every start in possible { result.allows(start) }
  claim not result.allows(sketched)

  shortest = possible.min() else panic("no start is possible")
  longest = possible.max() else panic("no start is possible")
  if shortest == longest { return :exactly(shortest) }
  if sketched < shortest { return :at_least(shortest) }
  if sketched > longest { return :at_most(longest) }
  :other_than(sketched)
}
