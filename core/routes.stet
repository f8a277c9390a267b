// Shortest paths along the known moves of a space.
import ./space { Move, Space }

// The length of a shortest path to a value, and its last move. The start itself has no move.
data Arrival { distance: Size, move: Move? }

// The values that can be reached from a start, nearest first.
pub type Routes { pub readonly start: Int, arrivals: Map<Int, Arrival> }
  claim leads_back(@start, @arrivals)

// Whether each value but the start was reached from one that's nearer to it.
spec fn leads_back(start: Int, arrivals: Map<Int, Arrival>) -> Bool {
  arrivals.has(start) and every id, arrival in arrivals {
    if arrival.move is some(move) {
      id != start
        and move.to == id
        and arrivals.get(move.from) is some(earlier)
        and earlier.distance < arrival.distance
    } else {
      id == start
    }
  }
}

// Finds the routes from `start` that only visit values which pass `may_enter`.
pub fn find_routes<T: Key + Copy + Owned>(
  space: Space<T>,
  start: Int,
  may_enter: fn(Int) -> Bool,
) -> Routes {
  require 0 <= start < space.size()

  var arrivals = Map<Int, Arrival>(), done = 0
  arrivals[start] = Arrival { distance: 0, move: none }
  while done < arrivals.size {
    invariant leads_back(start, arrivals)
    invariant every id, _ in arrivals { 0 <= id < space.size() }
    decreases space.size() - done

    proof pigeonhole_in_range(arrivals.keys(), id => id, 0, space.size())
    from = arrivals.key_at(done)
    distance = arrivals[from].distance
    for move in space.moves(from) {
      invariant leads_back(start, arrivals) and arrivals.get(from)?.distance == distance
      invariant every id, _ in arrivals { 0 <= id < space.size() }

      if arrivals.has(move.to) or not may_enter(move.to) { continue }
      arrivals[move.to] = Arrival { distance: distance + 1, move }
    }

    done += 1
  }

  Routes { start, arrivals }
}

pub fn all_routes<T: Key + Copy + Owned>(space: Space<T>, start: Int) -> Routes {
  find_routes(space, start, _ => true)
}

pub fn Routes.nearest_first(self) -> List<Int> { @arrivals.keys() }

pub fn Routes.reaches(self, id: Int) -> Bool { @arrivals.has(id) }

pub fn Routes.path_to(self, goal: Int) -> List<Move> {
  require @reaches(goal)

  var moves = List<Move>(), at = goal
  while @arrivals[at].move is some(move) {
    decreases @arrivals[at].distance

    moves.push(move)
    at = move.from
  }

  moves.reverse()
  moves
}
