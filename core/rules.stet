// The terms that the package's claims are written in. None of this is compiled.
import ./rewriting { Pass, Trace }

// Whether no pass changes this value.
pub spec fn is_final<T: Key + Copy + Owned>(passes: [Pass<T>], value: T) -> Bool {
  every pass in passes { pass.apply(value) == value }
}

// Whether each step is a change, and is what the pass that it names makes of the value before it.
pub spec fn really_happens<T: Key + Copy + Owned>(passes: [Pass<T>], trace: Trace<T>) -> Bool {
  every at, step in trace.steps {
    step.value != value_after(trace, at) and any pass in passes {
      pass.name == step.pass and pass.apply(value_after(trace, at)) == step.value
    }
  }
}

pub spec fn value_after<T: Key + Copy + Owned>(trace: Trace<T>, count: Int) -> T {
  if 0 < count <= trace.steps.size { trace.steps[count - 1].value } else { trace.start }
}

pub spec fn last_value<T: Key + Copy + Owned>(trace: Trace<T>) -> T {
  value_after(trace, trace.steps.size)
}

// What comes of applying each pass once, in order.
pub spec fn after_round<T: Key + Copy + Owned>(order: [Pass<T>], value: T) -> T {
  last = order.last() else return value
  last.apply(after_round(order[..order.size - 1], value))
}

pub spec fn after_rounds<T: Key + Copy + Owned>(order: [Pass<T>], value: T, rounds: Int) -> T {
  if rounds <= 0 { value } else { after_round(order, after_rounds(order, value, rounds - 1)) }
}
