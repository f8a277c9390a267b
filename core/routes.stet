// Shortest paths along the known moves of a space.
import ./space { Move, Space }

// The values that can be reached from a start, nearest first, each with the last move of a shortest
// path to it. The start itself has no move.
pub type Routes { arrivals: Map<Int, Move?> }

// Finds the routes from `start` that only visit values which pass `may_enter`.
pub fn find_routes<T: Key + Copy + Owned>(
  space: Space<T>,
  start: Int,
  may_enter: fn(Int) -> Bool,
) -> Routes {
  var arrivals = Map<Int, Move?>(), done = 0
  arrivals[start] = none
  while done < arrivals.size {
    for move in space.moves(arrivals.key_at(done)) {
      if not arrivals.has(move.to) and may_enter(move.to) { arrivals[move.to] = move }
    }

    done += 1
  }

  Routes { arrivals }
}

pub fn all_routes<T: Key + Copy + Owned>(space: Space<T>, start: Int) -> Routes {
  find_routes(space, start, _ => true)
}

pub fn Routes.nearest_first(self) -> List<Int> { @arrivals.keys() }

pub fn Routes.reaches(self, id: Int) -> Bool { @arrivals.has(id) }

pub fn Routes.path_to(self, goal: Int) -> List<Move> {
  require @reaches(goal)

  var moves = List<Move>(), at = goal
  while @arrivals[at] is some(move) {
    moves.push(move)
    at = move.from
  }

  moves.reverse()
  moves
}
