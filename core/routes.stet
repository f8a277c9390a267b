// Shortest paths along the known moves of a space.
import ./rewriting { Trace }
import ./rules {
  is_idle, is_path_from, is_path_to_end, last_value, really_happens, share_no_result, uses_pass,
  value_after,
}
import ./space { Move, Space, final_value_is_known, has_each_value_once, origin, step_is_known }

part proofs/routes

// The length of a shortest path to a value, and its last move. The start itself has no move.
data Arrival { distance: Size, move: Move? }

// The values that can be reached from a start, nearest first.
pub type Routes { pub readonly start: Int, arrivals: Map<Int, Arrival> }
  claim leads_back(@start, @arrivals)

// Whether each value but the start was reached from one that's nearer to it.
spec fn leads_back(start: Int, arrivals: Map<Int, Arrival>) -> Bool {
  arrivals.has(start) and every id, arrival in arrivals {
    if arrival.move is some(move) {
      id != start
        and move.to == id
        and arrivals.get(move.from) is some(earlier)
        and earlier.distance < arrival.distance
    } else {
      id == start
    }
  }
}

// Finds the routes from `start` that only visit values which pass `may_enter`. That may be slow, so
// it's asked about each value at most once.
pub fn find_routes<T: Key + Copy + Owned>(
  space: Space<T>,
  start: Int,
  may_enter: fn(Int) -> Bool,
) -> Routes {
  require 0 <= start < space.size()
  claim result.start == start and result.lies_in(space)
  claim every id: Int {
    if result.reaches(id) and id != start { may_enter(id) }
  }

  claim result.goes_wherever(space, may_enter)

  var arrivals = Map<Int, Arrival>(), refused = Set<Int>(), done = 0
  arrivals[start] = Arrival { distance: 0, move: none }
  while done < arrivals.size {
    invariant leads_back(start, arrivals) and uses_known_moves(arrivals, space)
    invariant every id, _ in arrivals { id == start or may_enter(id) }
    invariant every id in refused { not may_enter(id) }
    invariant has_tried_moves(space, arrivals, refused, done)
    decreases space.size() - done

    proof pigeonhole_in_range(arrivals.keys(), id => id, 0, space.size())
    from = arrivals.key_at(done)
    distance = arrivals[from].distance
    moves = space.moves(from)
    for tried, move in moves {
      invariant leads_back(start, arrivals) and uses_known_moves(arrivals, space)
      invariant arrivals.get(from)?.distance == distance and arrivals.position(from) == done
      invariant every id, _ in arrivals { id == start or may_enter(id) }
      invariant every id in refused { not may_enter(id) }
      invariant has_tried_moves(space, arrivals, refused, done)
      invariant every other in moves[..tried] { arrivals.has(other.to) or refused.has(other.to) }

      if arrivals.has(move.to) or refused.has(move.to) { continue }
      if may_enter(move.to) {
        arrivals[move.to] = Arrival { distance: distance + 1, move }
      } else {
        refused.add(move.to)
      }
    }

    done += 1
  }

  Routes { start, arrivals }
}

pub fn all_routes<T: Key + Copy + Owned>(space: Space<T>, start: Int) -> Routes {
  claim result.start == start and result.lies_in(space) and result.goes_wherever(space, _ => true)

  find_routes(space, start, _ => true)
}

pub fn Routes.nearest_first(self) -> List<Int> {
  claim every id: Int { result.has(id) == @reaches(id) }
  claim result.all_distinct(id => id)

  @arrivals.keys()
}

pub fn Routes.reaches(self, id: Int) -> Bool { @arrivals.has(id) }

pub fn Routes.path_to(self, goal: Int) -> List<Move> {
  require @reaches(goal)
  claim goal == if result.last() is some(last) { last.to } else { @start }
  claim every at, move in result {
    @arrives_by(move) and move.from == if at == 0 { @start } else { result[at - 1].to }
  }

  var moves = List<Move>(), at = goal
  while @arrivals[at].move is some(move) {
    invariant @reaches(at) and at == if moves.last() is some(last) { last.from } else { goal }
    invariant every i, each in moves {
      @arrives_by(each) and each.to == if i == 0 { goal } else { moves[i - 1].from }
    }

    decreases @arrivals[at].distance

    moves.push(move)
    at = move.from
  }

  moves.reverse()
  moves
}

// Whether this is the last move of the route to some value.
pub spec fn Routes.arrives_by(self, move: Move) -> Bool {
  move.to != @start and @arrivals.get(move.to) is some(arrival) and arrival.move == move
}

pub spec fn Routes.lies_in<T: Key + Copy + Owned>(self, space: Space<T>) -> Bool {
  0 <= @start < space.size() and uses_known_moves(@arrivals, space)
}

spec fn uses_known_moves<T: Key + Copy + Owned>(
  arrivals: Map<Int, Arrival>,
  space: Space<T>,
) -> Bool {
  every id, arrival in arrivals {
    0 <= id < space.size() and if arrival.move is some(move) { space.has_move(move) } else { true }
  }
}

// Whether the routes take every known move that they may.
pub spec fn Routes.goes_wherever<T: Key + Copy + Owned>(
  self,
  space: Space<T>,
  may_enter: fn(Int) -> Bool,
) -> Bool {
  every move: Move {
    if space.has_move(move) and @reaches(move.from) { @reaches(move.to) or not may_enter(move.to) }
  }
}

pub spec fn Routes.reaches_value<T: Key + Copy + Owned>(self, space: Space<T>, value: T) -> Bool {
  any id: Int { @reaches(id) and space.holds(id, value) }
}

// Whether these are all the routes from their start, and each value along them has been explored.
pub spec fn Routes.is_exhaustive<T: Key + Copy + Owned>(self, space: Space<T>) -> Bool {
  @lies_in(space) and @goes_wherever(space, _ => true) and every id in 0..space.size() {
    if @reaches(id) { space.is_explored(id) }
  }
}
