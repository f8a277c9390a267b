// Finds the passes that are the first to break a sample's meaning.
import ./rewriting { Trace }
import ./routes { find_routes }
import ./space { Space, origin }

pub data MeaningBreak<T: Key + Copy + Owned> {
  pass: Text,
  sample: Int,
  // From the sample. Every value keeps its meaning but the last, which `pass` made.
  trace: Trace<T>,
}

// Returns the shortest example for each pass that turns a good value into a bad one. A pass that's
// handed a bad value isn't blamed for what it makes of it.
pub fn find_breaks<T: Key + Copy + Owned>(
  space: Space<T>,
  sample: Int,
  keeps_meaning: fn(T, T) -> Bool,
) -> List<MeaningBreak<T>> {
  // The check may be slow, so it's asked about each value at most once.
  var verdicts = Map<Int, Bool>()
  good_routes = find_routes(space, origin, id => {
    verdicts.get_or_insert_by(id, () => keeps_meaning(space.value(origin), space.value(id)))
  })

  var found = List<MeaningBreak<T>>(), blamed = Set<Int>()
  for id in good_routes.nearest_first() {
    for move in space.moves(id) {
      if good_routes.reaches(move.to) or not blamed.add(move.pass) { continue }
      trace = space.trace(origin, good_routes.path_to(id) + [move])
      found.push(MeaningBreak { pass: space.passes[move.pass].name, sample, trace })
    }
  }

  found
}
