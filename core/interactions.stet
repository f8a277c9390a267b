// Finds the pairs of passes in which one gives the other work, or takes its work back.
import ./rewriting { Trace }
import ./routes { Routes }
import ./space { Move, Space, origin }

// - enables: the second pass had nothing to do until the first one ran.
// - undoes: the second pass restored exactly the value that the first one was given.
pub type Relation = enables | undoes

// Two passes that ran one after the other. A pass can undo itself.
pub data Interaction<T: Key + Copy + Owned> {
  relation: Relation,
  first: Text,
  second: Text,
  sample: Int,
  // From the sample to the value that the first pass is given.
  lead_in: Trace<T>,
  // The two steps.
  trace: Trace<T>,
}

// Returns the example that's nearest to the sample, for each relation and pair of passes.
pub fn find_interactions<T: Key + Copy + Owned>(
  space: Space<T>,
  from_sample: Routes,
  sample: Int,
) -> List<Interaction<T>> {
  var found = List<Interaction<T>>(), seen = Set<(Relation, Int, Int)>()
  for id in from_sample.nearest_first() {
    for first in space.moves(id) {
      for second in space.moves(first.to) {
        for relation in Relation.all {
          if not holds(relation, space, first, second) { continue }
          if not seen.add((relation, first.pass, second.pass)) { continue }
          found.push(Interaction {
            relation,
            first: space.passes[first.pass].name,
            second: space.passes[second.pass].name,
            sample,
            lead_in: space.trace(origin, from_sample.path_to(id)),
            trace: space.trace(id, [first, second]),
          })
        }
      }
    }
  }

  found
}

fn holds<T: Key + Copy + Owned>(
  relation: Relation,
  space: Space<T>,
  first: Move,
  second: Move,
) -> Bool {
  match relation {
    :enables => space.result(first.from, second.pass) == first.from
    :undoes => second.to == first.from
  }
}
