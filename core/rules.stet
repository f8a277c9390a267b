// The terms that the package's claims are written in. None of this is compiled.
import ./rewriting { Pass, Step, Trace }

// Whether no pass changes this value.
pub spec fn is_final<T: Key + Copy + Owned>(passes: [Pass<T>], value: T) -> Bool {
  every pass in passes { pass.apply(value) == value }
}

pub spec fn makes<T: Key + Copy + Owned>(pass: Pass<T>, from: T, to: T) -> Bool {
  pass.apply(from) == to
}

// Whether each step is a change, and is what the pass that it names makes of the value before it.
pub spec fn really_happens<T: Key + Copy + Owned>(passes: [Pass<T>], trace: Trace<T>) -> Bool {
  every at, step in trace.steps {
    step.value != value_after(trace, at) and any pass in passes {
      pass.name == step.pass and pass.apply(value_after(trace, at)) == step.value
    }
  }
}

pub spec fn value_after<T: Key + Copy + Owned>(trace: Trace<T>, count: Int) -> T {
  if 0 < count <= trace.steps.size { trace.steps[count - 1].value } else { trace.start }
}

pub spec fn last_value<T: Key + Copy + Owned>(trace: Trace<T>) -> T {
  value_after(trace, trace.steps.size)
}

// What comes of applying each pass once, in order.
pub spec fn after_round<T: Key + Copy + Owned>(order: [Pass<T>], value: T) -> T {
  last = order.last() else return value
  last.apply(after_round(order[..order.size - 1], value))
}

pub spec fn after_rounds<T: Key + Copy + Owned>(order: [Pass<T>], value: T, rounds: Int) -> T {
  if rounds <= 0 { value } else { after_round(order, after_rounds(order, value, rounds - 1)) }
}

// The changes that come of applying each pass once, in order.
pub spec fn round_steps<T: Key + Copy + Owned>(order: [Pass<T>], value: T) -> [Step<T>] {
  last = order.last() else return []
  earlier = order[..order.size - 1]
  before = after_round(earlier, value)
  if last.apply(before) == before { return round_steps(earlier, value) }
  round_steps(earlier, value) + [Step { pass: last.name, value: last.apply(before) }]
}

pub spec fn steps_of_rounds<T: Key + Copy + Owned>(
  order: [Pass<T>],
  value: T,
  rounds: Int,
) -> [Step<T>] {
  if rounds <= 0 { return [] }
  steps_of_rounds(order, value, rounds - 1)
    + round_steps(order, after_rounds(order, value, rounds - 1))
}

// Whether the first `count` steps all keep the meaning of the trace's start.
pub spec fn keeps_meaning_for<T: Key + Copy + Owned>(
  trace: Trace<T>,
  count: Int,
  keeps_meaning: fn(T, T) -> Bool,
) -> Bool {
  every at, step in trace.steps {
    if at < count { keeps_meaning(trace.start, step.value) }
  }
}

// Whether the last step breaks the meaning of the trace's start, and is the first to do so.
pub spec fn ends_at_first_break<T: Key + Copy + Owned>(
  trace: Trace<T>,
  keeps_meaning: fn(T, T) -> Bool,
) -> Bool {
  trace.steps.size > 0
    and keeps_meaning_for(trace, trace.steps.size - 1, keeps_meaning)
    and not keeps_meaning(trace.start, last_value(trace))
}

// Whether these are the steps that come of running an order round after round, up to some point.
pub spec fn follows_order<T: Key + Copy + Owned>(order: [Pass<T>], trace: Trace<T>) -> Bool {
  any rounds: Int {
    trace.steps.is_prefix_of(steps_of_rounds(order, trace.start, rounds))
  }
}

pub spec fn never_settles<T: Key + Copy + Owned>(order: [Pass<T>], value: T) -> Bool {
  every rounds: Int { not is_final(order, after_rounds(order, value, rounds)) }
}

// Whether the passes can really make these changes to a value.
pub spec fn is_path_from<T: Key + Copy + Owned>(
  passes: [Pass<T>],
  start: T,
  trace: Trace<T>,
) -> Bool {
  trace.start == start and really_happens(passes, trace)
}

// Whether they can, and no pass changes the last value.
pub spec fn is_path_to_end<T: Key + Copy + Owned>(
  passes: [Pass<T>],
  start: T,
  trace: Trace<T>,
) -> Bool {
  is_path_from(passes, start, trace) and is_final(passes, last_value(trace))
}

// Whether the passes lead from `start` to one final value at most, in whatever order they run.
pub spec fn has_one_result<T: Key + Copy + Owned>(passes: [Pass<T>], start: T) -> Bool {
  opaque
  every one: Trace<T> {
    every other: Trace<T> {
      if is_path_to_end(passes, start, one) and is_path_to_end(passes, start, other) {
        last_value(one) == last_value(other)
      }
    }
  }
}

// Whether there's no final value that the passes can make from both of these.
pub spec fn share_no_result<T: Key + Copy + Owned>(passes: [Pass<T>], first: T, second: T) -> Bool {
  opaque
  every one: Trace<T> {
    every other: Trace<T> {
      if last_value(one) == last_value(other) {
        not (is_path_to_end(passes, first, one) and is_path_to_end(passes, second, other))
      }
    }
  }
}

// Whether the pass with this name changes neither `start` nor anything that the passes make of it.
pub spec fn is_idle<T: Key + Copy + Owned>(passes: [Pass<T>], start: T, name: Text) -> Bool {
  opaque
  every trace: Trace<T> {
    if uses_pass(trace, name) { not is_path_from(passes, start, trace) }
  }
}

pub spec fn uses_pass<T: Key + Copy + Owned>(trace: Trace<T>, name: Text) -> Bool {
  any step in trace.steps { step.pass == name }
}
