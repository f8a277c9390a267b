// What makes two findings the same, whichever samples and steps show them. A report keeps one
// example for each identity, a cut has to show the same one, and a summary looks it up among those
// that are known.

// - meaning_break: the pass that's blamed.
// - loop: the passes in the loop itself, and not those on the way to it.
// - conflict: the two passes that compete.
pub type Identity = meaning_break(Text) | loop(PassSet) | conflict(PassPair)

// Some passes, whose order and repeats make no difference. A Set wouldn't do, as it can't be a key.
pub type PassSet { names: List<Text> }
  claim @names.strictly_sorted((one, other) => one < other)

pub fn PassSet.of(passes: [Text]) -> PassSet {
  claim every name: Text { result.has(name) == passes.has(name) }
  claim every other: PassSet {
    if every name: Text { other.has(name) == result.has(name) } { other == result }
  } by {
    same_members_sorted(other.names, result.names, (a, b) => a < b)
  }

  var names = passes.sorted()
  names.dedup()
  PassSet { names }
}

pub fn PassSet.has(self, pass: Str) -> Bool { @names.has(pass) }

// Two passes, in either order.
pub type PassPair { lesser: Text, greater: Text }

pub fn PassPair.of(one: Str, other: Str) -> PassPair {
  if one < other {
    PassPair { lesser: one, greater: other }
  } else {
    PassPair { lesser: other, greater: one }
  }
}
