// Shortest paths along the known moves of a space.
import ./rewriting { Trace }
import ./rules {
  is_idle, is_path_from, is_path_to_end, last_value, really_happens, share_no_result, uses_pass,
  value_after,
}
import ./space { Move, Space, final_value_is_known, has_each_value_once, step_is_known }

// The length of a shortest path to a value, and its last move. The start itself has no move.
data Arrival { distance: Size, move: Move? }

// The values that can be reached from a start, nearest first.
pub type Routes { pub readonly start: Int, arrivals: Map<Int, Arrival> }
  claim leads_back(@start, @arrivals)

// Whether each value but the start was reached from one that's nearer to it.
spec fn leads_back(start: Int, arrivals: Map<Int, Arrival>) -> Bool {
  arrivals.has(start) and every id, arrival in arrivals {
    if arrival.move is some(move) {
      id != start
        and move.to == id
        and arrivals.get(move.from) is some(earlier)
        and earlier.distance < arrival.distance
    } else {
      id == start
    }
  }
}

// Finds the routes from `start` that only visit values which pass `may_enter`. That may be slow, so
// it's asked about each value at most once.
pub fn find_routes<T: Key + Copy + Owned>(
  space: Space<T>,
  start: Int,
  may_enter: fn(Int) -> Bool,
) -> Routes {
  require 0 <= start < space.size()
  claim result.start == start and result.lies_in(space)
  claim every id: Int {
    if result.reaches(id) and id != start { may_enter(id) }
  }

  claim result.goes_wherever(space, may_enter)

  var arrivals = Map<Int, Arrival>(), refused = Set<Int>(), done = 0
  arrivals[start] = Arrival { distance: 0, move: none }
  while done < arrivals.size {
    invariant leads_back(start, arrivals) and uses_known_moves(arrivals, space)
    invariant every id, _ in arrivals { id == start or may_enter(id) }
    invariant every id in refused { not may_enter(id) }
    invariant every move: Move {
      if space.has_move(move) and arrivals.position(move.from) is some(at) and at < done {
        arrivals.has(move.to) or refused.has(move.to)
      }
    }

    decreases space.size() - done

    proof pigeonhole_in_range(arrivals.keys(), id => id, 0, space.size())
    from = arrivals.key_at(done)
    distance = arrivals[from].distance
    moves = space.moves(from)
    for tried, move in moves {
      invariant leads_back(start, arrivals) and uses_known_moves(arrivals, space)
      invariant arrivals.get(from)?.distance == distance and arrivals.position(from) == done
      invariant every id, _ in arrivals { id == start or may_enter(id) }
      invariant every id in refused { not may_enter(id) }
      invariant every other: Move {
        if space.has_move(other) and arrivals.position(other.from) is some(at) and at < done {
          arrivals.has(other.to) or refused.has(other.to)
        }
      }

      invariant every other in moves[..tried] { arrivals.has(other.to) or refused.has(other.to) }

      if arrivals.has(move.to) or refused.has(move.to) { continue }
      if may_enter(move.to) {
        arrivals[move.to] = Arrival { distance: distance + 1, move }
      } else {
        refused.add(move.to)
      }
    }

    done += 1
  }

  Routes { start, arrivals }
}

pub fn all_routes<T: Key + Copy + Owned>(space: Space<T>, start: Int) -> Routes {
  claim result.start == start and result.lies_in(space) and result.goes_wherever(space, _ => true)

  find_routes(space, start, _ => true)
}

pub fn Routes.nearest_first(self) -> List<Int> {
  claim every id: Int { result.has(id) == @reaches(id) }
  claim result.all_distinct(id => id)

  @arrivals.keys()
}

pub fn Routes.reaches(self, id: Int) -> Bool { @arrivals.has(id) }

pub fn Routes.path_to(self, goal: Int) -> List<Move> {
  require @reaches(goal)
  claim goal == if result.last() is some(last) { last.to } else { @start }
  claim every at, move in result {
    @arrives_by(move) and move.from == if at == 0 { @start } else { result[at - 1].to }
  }

  var moves = List<Move>(), at = goal
  while @arrivals[at].move is some(move) {
    invariant @reaches(at) and at == if moves.last() is some(last) { last.from } else { goal }
    invariant every i, each in moves {
      @arrives_by(each) and each.to == if i == 0 { goal } else { moves[i - 1].from }
    }

    decreases @arrivals[at].distance

    moves.push(move)
    at = move.from
  }

  moves.reverse()
  moves
}

// Whether this is the last move of the route to some value.
pub spec fn Routes.arrives_by(self, move: Move) -> Bool {
  move.to != @start and @arrivals.get(move.to) is some(arrival) and arrival.move == move
}

pub spec fn Routes.lies_in<T: Key + Copy + Owned>(self, space: Space<T>) -> Bool {
  0 <= @start < space.size() and uses_known_moves(@arrivals, space)
}

spec fn uses_known_moves<T: Key + Copy + Owned>(
  arrivals: Map<Int, Arrival>,
  space: Space<T>,
) -> Bool {
  every id, arrival in arrivals {
    0 <= id < space.size() and if arrival.move is some(move) { space.has_move(move) } else { true }
  }
}

// Whether the routes take every known move that they may.
pub spec fn Routes.goes_wherever<T: Key + Copy + Owned>(
  self,
  space: Space<T>,
  may_enter: fn(Int) -> Bool,
) -> Bool {
  every move: Move {
    if space.has_move(move) and @reaches(move.from) { @reaches(move.to) or not may_enter(move.to) }
  }
}

pub spec fn Routes.reaches_value<T: Key + Copy + Owned>(self, space: Space<T>, value: T) -> Bool {
  any id: Int { @reaches(id) and space.holds(id, value) }
}

// If every pass has been tried wherever the routes go, the passes can't lead anywhere else.
pub proof fn trace_stays_on_routes<T: Key + Copy + Owned>(
  space: Space<T>,
  routes: Routes,
  may_enter: fn(Int) -> Bool,
  trace: Trace<T>,
  count: Int,
) {
  require routes.lies_in(space), routes.goes_wherever(space, may_enter)
  require every id in 0..space.size() {
    if routes.reaches(id) { space.is_explored(id) }
  }

  require space.holds(routes.start, trace.start), really_happens(space.passes, trace)
  require 0 <= count <= trace.steps.size
  require every at in 0..count {
    every id: Int {
      if space.holds(id, trace.steps[at].value) { may_enter(id) }
    }
  }

  claim routes.reaches_value(space, value_after(trace, count))
  decreases count

  if count == 0 { return }

  trace_stays_on_routes(space, routes, may_enter, trace, count - 1)
  prove every id in 0..space.size() {
    if routes.reaches(id) and space.holds(id, value_after(trace, count - 1)) {
      routes.reaches_value(space, value_after(trace, count))
    }
  } by {
    step_is_known(space, id, trace, count - 1)
  }
}

// Whether these are all the routes from their start, and every pass has been tried along them.
pub spec fn Routes.is_exhaustive<T: Key + Copy + Owned>(self, space: Space<T>) -> Bool {
  @lies_in(space) and @goes_wherever(space, _ => true) and every id in 0..space.size() {
    if @reaches(id) { space.is_explored(id) }
  }
}

pub proof fn end_is_reached<T: Key + Copy + Owned>(
  space: Space<T>,
  routes: Routes,
  trace: Trace<T>,
) {
  require routes.is_exhaustive(space),
    is_path_to_end(space.passes, space.value(routes.start), trace)
  claim any id in 0..space.size() {
    routes.reaches(id) and space.is_final(id) and space.value(id) == last_value(trace)
  }

  trace_stays_on_routes(space, routes, _ => true, trace, trace.steps.size)
  prove every id in 0..space.size() {
    if routes.reaches(id) and space.value(id) == last_value(trace) { space.is_final(id) }
  } by {
    final_value_is_known(space, id)
  }
}

pub proof fn all_work_is_seen<T: Key + Copy + Owned>(
  space: Space<T>,
  routes: Routes,
  trace: Trace<T>,
) {
  require routes.is_exhaustive(space), is_path_from(space.passes, space.value(routes.start), trace)
  claim every step in trace.steps { space.shows_work_for(step.pass) }

  prove every at in 0..trace.steps.size { space.shows_work_for(trace.steps[at].pass) } by {
    trace_stays_on_routes(space, routes, _ => true, trace, at)
    prove every id in 0..space.size() {
      if routes.reaches(id) and space.value(id) == value_after(trace, at) {
        space.shows_work_for(trace.steps[at].pass)
      }
    } by {
      step_is_known(space, id, trace, at)
    }
  }
}

pub proof fn pass_without_moves_is_idle<T: Key + Copy + Owned>(
  space: Space<T>,
  routes: Routes,
  name: Text,
) {
  require routes.is_exhaustive(space), not space.shows_work_for(name)
  claim is_idle(space.passes, space.value(routes.start), name)

  prove every trace: Trace<T> {
    if is_path_from(space.passes, space.value(routes.start), trace) { not uses_pass(trace, name) }
  } by {
    all_work_is_seen(space, routes, trace)
  }
}

pub proof fn apart_routes_share_no_result<T: Key + Copy + Owned>(
  space: Space<T>,
  first: Routes,
  second: Routes,
) {
  require first.is_exhaustive(space), second.is_exhaustive(space)
  require every id in 0..space.size() {
    not (first.reaches(id) and second.reaches(id) and space.is_final(id))
  }

  claim share_no_result(space.passes, space.value(first.start), space.value(second.start))

  prove every one: Trace<T> {
    every other: Trace<T> {
      if is_path_to_end(space.passes, space.value(first.start), one)
          and is_path_to_end(space.passes, space.value(second.start), other) {
        last_value(one) != last_value(other)
      }
    }
  } by {
    end_is_reached(space, first, one)
    end_is_reached(space, second, other)
    prove every a in 0..space.size() {
      every b in 0..space.size() {
        if space.value(a) == space.value(b) { a == b }
      }
    } by {
      has_each_value_once(space, a, b)
    }
  }
}
