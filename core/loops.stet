// Finds sequences of passes that lead back to the value that they started from.
import ./rewriting { Trace }
import ./routes { Routes, find_routes }
import ./space { Space, origin }

pub data Loop<T: Key + Copy + Owned> {
  sample: Int,
  // From the sample to the value where the loop starts.
  lead_in: Trace<T>,
  // One or more changes, which end at exactly the value that they start from.
  cycle: Trace<T>,
}

// Returns enough loops to include every pass that's part of any. Listing them all could take
// exponential time, and most would just be others in combination.
pub fn find_loops<T: Key + Copy + Owned>(
  space: Space<T>,
  from_sample: Routes,
  sample: Int,
) -> List<Loop<T>> {
  // A move is part of a loop exactly when both of its ends are in one component.
  component = space.components().labels

  var found = List<Loop<T>>(), seen_passes = Set<Int>()
  for id in from_sample.nearest_first() {
    for move in space.moves(id) {
      if component[move.to] != component[id] or not seen_passes.add(move.pass) { continue }
      way_back = find_routes(space, move.to, other => component[other] == component[id]).path_to(id)
      found.push(Loop {
        sample,
        lead_in: space.trace(origin, from_sample.path_to(id)),
        cycle: space.trace(id, [move].list() + way_back),
      })
    }
  }

  found
}
