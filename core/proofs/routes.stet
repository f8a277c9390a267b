// Lemmas about routes along which every pass has been tried.
part of routes

// Whether every move from the first `count` arrivals has been taken or refused.
spec fn has_tried_moves<T: Key + Copy + Owned>(
  space: Space<T>,
  arrivals: Map<Int, Arrival>,
  refused: Set<Int>,
  count: Int,
) -> Bool {
  every move: Move {
    if space.has_move(move) and arrivals.position(move.from) is some(at) and at < count {
      arrivals.has(move.to) or refused.has(move.to)
    }
  }
}

// If the routes have been explored wherever they go, the passes can't lead anywhere else.
pub proof fn trace_stays_on_routes<T: Key + Copy + Owned>(
  space: Space<T>,
  routes: Routes,
  trace: Trace<T>,
  count: Int,
  keeps_meaning: fn(T, T) -> Bool,
) {
  require routes.is_exhaustive(space), space.judges_by(keeps_meaning)
  require is_path_from(
    space.passes,
    space.value(origin),
    space.value(routes.start),
    trace,
    keeps_meaning,
  )
  require 0 <= count <= trace.steps.size
  claim routes.reaches_value(space, value_after(trace, count))
  decreases count

  if count == 0 { return }

  trace_stays_on_routes(space, routes, trace, count - 1, keeps_meaning)
  prove every id in 0..space.size() {
    if routes.reaches(id) and space.holds(id, value_after(trace, count - 1)) {
      routes.reaches_value(space, value_after(trace, count))
    }
  } by {
    step_is_known(space, id, trace, count - 1)
  }
}

pub proof fn end_is_reached<T: Key + Copy + Owned>(
  space: Space<T>,
  routes: Routes,
  trace: Trace<T>,
  keeps_meaning: fn(T, T) -> Bool,
) {
  require routes.is_exhaustive(space), space.judges_by(keeps_meaning)
  require is_path_to_end(
    space.passes,
    space.value(origin),
    space.value(routes.start),
    trace,
    keeps_meaning,
  )
  claim any id in 0..space.size() {
    routes.reaches(id) and space.is_final(id) and space.value(id) == last_value(trace)
  }

  trace_stays_on_routes(space, routes, trace, trace.steps.size, keeps_meaning)
  prove every id in 0..space.size() {
    if routes.reaches(id) and space.value(id) == last_value(trace) { space.is_final(id) }
  } by {
    final_value_is_known(space, id)
  }
}

pub proof fn all_work_is_seen<T: Key + Copy + Owned>(
  space: Space<T>,
  routes: Routes,
  trace: Trace<T>,
  keeps_meaning: fn(T, T) -> Bool,
) {
  require routes.is_exhaustive(space), space.judges_by(keeps_meaning)
  require is_path_from(
    space.passes,
    space.value(origin),
    space.value(routes.start),
    trace,
    keeps_meaning,
  )
  claim every step in trace.steps { space.shows_work_for(step.pass) }

  prove every at in 0..trace.steps.size { space.shows_work_for(trace.steps[at].pass) } by {
    trace_stays_on_routes(space, routes, trace, at, keeps_meaning)
    prove every id in 0..space.size() {
      if routes.reaches(id) and space.value(id) == value_after(trace, at) {
        space.shows_work_for(trace.steps[at].pass)
      }
    } by {
      step_is_known(space, id, trace, at)
    }
  }
}

pub proof fn pass_without_moves_is_idle<T: Key + Copy + Owned>(
  space: Space<T>,
  routes: Routes,
  name: Text,
  keeps_meaning: fn(T, T) -> Bool,
) {
  spec sample = space.value(origin)

  require routes.start == origin, routes.is_exhaustive(space), space.judges_by(keeps_meaning)
  require not space.shows_work_for(name)

  claim is_idle(space.passes, sample, name, keeps_meaning)

  prove every trace: Trace<T> {
    if is_path_from(space.passes, sample, sample, trace, keeps_meaning) {
      not uses_pass(trace, name)
    }
  } by {
    all_work_is_seen(space, routes, trace, keeps_meaning)
  }
}

pub proof fn apart_routes_share_no_result<T: Key + Copy + Owned>(
  space: Space<T>,
  first: Routes,
  second: Routes,
  keeps_meaning: fn(T, T) -> Bool,
) {
  spec sample = space.value(origin)

  require first.is_exhaustive(space), second.is_exhaustive(space), space.judges_by(keeps_meaning)
  require every id in 0..space.size() {
    not (first.reaches(id) and second.reaches(id) and space.is_final(id))
  }

  claim share_no_result(
    space.passes,
    sample,
    space.value(first.start),
    space.value(second.start),
    keeps_meaning,
  )

  prove every one: Trace<T> {
    every other: Trace<T> {
      if is_path_to_end(space.passes, sample, space.value(first.start), one, keeps_meaning)
          and is_path_to_end(
            space.passes,
            sample,
            space.value(second.start),
            other,
            keeps_meaning,
          ) {
        last_value(one) != last_value(other)
      }
    }
  } by {
    end_is_reached(space, first, one, keeps_meaning)
    end_is_reached(space, second, other, keeps_meaning)
    prove every a in 0..space.size() {
      every b in 0..space.size() {
        if space.value(a) == space.value(b) { a == b }
      }
    } by {
      has_each_value_once(space, a, b)
    }
  }
}
