// Shortest paths along the known moves of a space.
import ./space { Move, Space }

// The length of a shortest path to a value, and its last move. The start itself has no move.
data Arrival { distance: Size, move: Move? }

// The values that can be reached from a start, nearest first.
pub type Routes { pub readonly start: Int, arrivals: Map<Int, Arrival> }
  claim leads_back(@start, @arrivals)

// Whether each value but the start was reached from one that's nearer to it.
spec fn leads_back(start: Int, arrivals: Map<Int, Arrival>) -> Bool {
  arrivals.has(start) and every id, arrival in arrivals {
    if arrival.move is some(move) {
      id != start
        and move.to == id
        and arrivals.get(move.from) is some(earlier)
        and earlier.distance < arrival.distance
    } else {
      id == start
    }
  }
}

// Finds the routes from `start` that only visit values which pass `may_enter`. That may be slow, so
// it's asked about each value at most once.
pub fn find_routes<T: Key + Copy + Owned>(
  space: Space<T>,
  start: Int,
  may_enter: fn(Int) -> Bool,
) -> Routes {
  require 0 <= start < space.size()
  claim result.start == start and result.lies_in(space)
  claim every id: Int {
    if result.reaches(id) and id != start { may_enter(id) }
  }

  claim every move: Move {
    if space.has_move(move) and result.reaches(move.from) {
      result.reaches(move.to) or not may_enter(move.to)
    }
  }

  var arrivals = Map<Int, Arrival>(), refused = Set<Int>(), done = 0
  arrivals[start] = Arrival { distance: 0, move: none }
  while done < arrivals.size {
    invariant leads_back(start, arrivals) and uses_known_moves(arrivals, space)
    invariant every id, _ in arrivals { id == start or may_enter(id) }
    invariant every id in refused { not may_enter(id) }
    invariant every move: Move {
      if space.has_move(move) and arrivals.position(move.from) is some(at) and at < done {
        arrivals.has(move.to) or refused.has(move.to)
      }
    }

    decreases space.size() - done

    proof pigeonhole_in_range(arrivals.keys(), id => id, 0, space.size())
    from = arrivals.key_at(done)
    distance = arrivals[from].distance
    moves = space.moves(from)
    for tried, move in moves {
      invariant leads_back(start, arrivals) and uses_known_moves(arrivals, space)
      invariant arrivals.get(from)?.distance == distance and arrivals.position(from) == done
      invariant every id, _ in arrivals { id == start or may_enter(id) }
      invariant every id in refused { not may_enter(id) }
      invariant every other: Move {
        if space.has_move(other) and arrivals.position(other.from) is some(at) and at < done {
          arrivals.has(other.to) or refused.has(other.to)
        }
      }

      invariant every other in moves[..tried] { arrivals.has(other.to) or refused.has(other.to) }

      if arrivals.has(move.to) or refused.has(move.to) { continue }
      if may_enter(move.to) {
        arrivals[move.to] = Arrival { distance: distance + 1, move }
      } else {
        refused.add(move.to)
      }
    }

    done += 1
  }

  Routes { start, arrivals }
}

pub fn all_routes<T: Key + Copy + Owned>(space: Space<T>, start: Int) -> Routes {
  find_routes(space, start, _ => true)
}

pub fn Routes.nearest_first(self) -> List<Int> {
  claim every id: Int { result.has(id) == @reaches(id) }

  @arrivals.keys()
}

pub fn Routes.reaches(self, id: Int) -> Bool { @arrivals.has(id) }

pub fn Routes.path_to(self, goal: Int) -> List<Move> {
  require @reaches(goal)
  claim goal == if result.last() is some(last) { last.to } else { @start }
  claim every at, move in result {
    @arrives_by(move) and move.from == if at == 0 { @start } else { result[at - 1].to }
  }

  var moves = List<Move>(), at = goal
  while @arrivals[at].move is some(move) {
    invariant @reaches(at) and at == if moves.last() is some(last) { last.from } else { goal }
    invariant every i, each in moves {
      @arrives_by(each) and each.to == if i == 0 { goal } else { moves[i - 1].from }
    }

    decreases @arrivals[at].distance

    moves.push(move)
    at = move.from
  }

  moves.reverse()
  moves
}

// Whether this is the last move of the route to some value.
pub spec fn Routes.arrives_by(self, move: Move) -> Bool {
  move.to != @start and @arrivals.get(move.to) is some(arrival) and arrival.move == move
}

pub spec fn Routes.lies_in<T: Key + Copy + Owned>(self, space: Space<T>) -> Bool {
  uses_known_moves(@arrivals, space)
}

spec fn uses_known_moves<T: Key + Copy + Owned>(
  arrivals: Map<Int, Arrival>,
  space: Space<T>,
) -> Bool {
  every id, arrival in arrivals {
    0 <= id < space.size() and if arrival.move is some(move) { space.has_move(move) } else { true }
  }
}
