// The terms that the package's claims are written in. None of this is compiled.
import ./rewriting { Pass, Step, Trace }

// Whether no pass changes this value.
pub spec fn is_final<T: Key + Copy + Owned>(passes: [Pass<T>], value: T) -> Bool {
  every pass in passes { pass.apply(value) == value }
}

pub spec fn makes<T: Key + Copy + Owned>(pass: Pass<T>, from: T, to: T) -> Bool {
  pass.apply(from) == to
}

// Whether each step is a change, and is what the pass that it names makes of the value before it.
pub spec fn really_happens<T: Key + Copy + Owned>(passes: [Pass<T>], trace: Trace<T>) -> Bool {
  every at, step in trace.steps {
    step.value != value_after(trace, at) and any pass in passes {
      pass.name == step.pass and pass.apply(value_after(trace, at)) == step.value
    }
  }
}

pub spec fn value_after<T: Key + Copy + Owned>(trace: Trace<T>, count: Int) -> T {
  if 0 < count <= trace.steps.size { trace.steps[count - 1].value } else { trace.start }
}

pub spec fn last_value<T: Key + Copy + Owned>(trace: Trace<T>) -> T {
  value_after(trace, trace.steps.size)
}

// What comes of applying each pass once, in order.
pub spec fn after_round<T: Key + Copy + Owned>(order: [Pass<T>], value: T) -> T {
  last = order.last() else return value
  last.apply(after_round(order[..order.size - 1], value))
}

pub spec fn after_rounds<T: Key + Copy + Owned>(order: [Pass<T>], value: T, rounds: Int) -> T {
  if rounds <= 0 { value } else { after_round(order, after_rounds(order, value, rounds - 1)) }
}

// The changes that come of applying each pass once, in order.
pub spec fn round_steps<T: Key + Copy + Owned>(order: [Pass<T>], value: T) -> [Step<T>] {
  last = order.last() else return []
  earlier = order[..order.size - 1]
  before = after_round(earlier, value)
  if last.apply(before) == before { return round_steps(earlier, value) }
  round_steps(earlier, value) + [Step { pass: last.name, value: last.apply(before) }]
}

pub spec fn steps_of_rounds<T: Key + Copy + Owned>(
  order: [Pass<T>],
  value: T,
  rounds: Int,
) -> [Step<T>] {
  if rounds <= 0 { return [] }
  steps_of_rounds(order, value, rounds - 1)
    + round_steps(order, after_rounds(order, value, rounds - 1))
}

// Whether the first `count` steps all keep the meaning of the trace's start.
pub spec fn keeps_meaning_for<T: Key + Copy + Owned>(
  trace: Trace<T>,
  count: Int,
  keeps_meaning: fn(T, T) -> Bool,
) -> Bool {
  every at, step in trace.steps {
    if at < count { keeps_meaning(trace.start, step.value) }
  }
}

// Whether the last step breaks the meaning of the trace's start, and is the first to do so.
pub spec fn ends_at_first_break<T: Key + Copy + Owned>(
  trace: Trace<T>,
  keeps_meaning: fn(T, T) -> Bool,
) -> Bool {
  trace.steps.size > 0
    and keeps_meaning_for(trace, trace.steps.size - 1, keeps_meaning)
    and not keeps_meaning(trace.start, last_value(trace))
}

// Whether these are the steps that come of running an order round after round, up to some point.
pub spec fn follows_order<T: Key + Copy + Owned>(order: [Pass<T>], trace: Trace<T>) -> Bool {
  any rounds: Int {
    trace.steps.is_prefix_of(steps_of_rounds(order, trace.start, rounds))
  }
}

pub spec fn never_settles<T: Key + Copy + Owned>(order: [Pass<T>], value: T) -> Bool {
  every rounds: Int { not is_final(order, after_rounds(order, value, rounds)) }
}

// Whether the passes can really make these changes to `start`, and each is made to a value that has
// the sample's meaning. The last one may break it.
pub spec fn is_path_from<T: Key + Copy + Owned>(
  passes: [Pass<T>],
  sample: T,
  start: T,
  trace: Trace<T>,
  keeps_meaning: fn(T, T) -> Bool,
) -> Bool {
  trace.start == start
    and really_happens(passes, trace)
    and every at in 0..trace.steps.size { keeps_meaning(sample, value_after(trace, at)) }
}

// Whether they can, and the last value has that meaning too, and no pass changes it.
pub spec fn is_path_to_end<T: Key + Copy + Owned>(
  passes: [Pass<T>],
  sample: T,
  start: T,
  trace: Trace<T>,
  keeps_meaning: fn(T, T) -> Bool,
) -> Bool {
  is_path_from(passes, sample, start, trace, keeps_meaning)
    and keeps_meaning(sample, last_value(trace))
    and is_final(passes, last_value(trace))
}

// Whether the paths that keep a sample's meaning lead to one final value at most.
pub spec fn has_one_result<T: Key + Copy + Owned>(
  passes: [Pass<T>],
  sample: T,
  keeps_meaning: fn(T, T) -> Bool,
) -> Bool {
  opaque
  every one: Trace<T> {
    every other: Trace<T> {
      if is_path_to_end(passes, sample, sample, one, keeps_meaning)
          and is_path_to_end(passes, sample, sample, other, keeps_meaning) {
        last_value(one) == last_value(other)
      }
    }
  }
}

// Whether there's no final value that the passes can make from both `first` and `second`, while
// keeping the sample's meaning.
pub spec fn share_no_result<T: Key + Copy + Owned>(
  passes: [Pass<T>],
  sample: T,
  first: T,
  second: T,
  keeps_meaning: fn(T, T) -> Bool,
) -> Bool {
  opaque
  every one: Trace<T> {
    every other: Trace<T> {
      if last_value(one) == last_value(other) {
        not (is_path_to_end(passes, sample, first, one, keeps_meaning)
          and is_path_to_end(passes, sample, second, other, keeps_meaning))
      }
    }
  }
}

// Whether the pass with this name changes neither the sample nor anything that the passes make of
// it while keeping its meaning.
pub spec fn is_idle<T: Key + Copy + Owned>(
  passes: [Pass<T>],
  sample: T,
  name: Text,
  keeps_meaning: fn(T, T) -> Bool,
) -> Bool {
  opaque
  every trace: Trace<T> {
    if uses_pass(trace, name) {
      not is_path_from(passes, sample, sample, trace, keeps_meaning)
    }
  }
}

pub spec fn uses_pass<T: Key + Copy + Owned>(trace: Trace<T>, name: Text) -> Bool {
  any step in trace.steps { step.pass == name }
}
