// Runs one order of passes on the samples, round after round, and says whether it settles them.
import ./limits { Limit, Limits }
import ./rewriting { Pass, Step, Trace }
import ./rules { after_round, after_rounds, is_final, last_value, really_happens, value_after }

// How a run ended.
// - settled: no pass in the order changes the last value. It holds the number of rounds that
//   changed something.
// - looped: the last value is the one that the run had after this many steps, and it would go
//   round the same way forever.
// - broke_meaning: the last step is the first whose result doesn't mean what the sample does.
// - gave_up: a limit was reached, so it isn't known whether the run would settle.
pub type Ending = settled(Size) | looped(Size) | broke_meaning | gave_up(Limit)

// What an order did to one sample, which is the start of the trace.
pub data Run<T: Key + Copy + Owned> { trace: Trace<T>, ending: Ending }

// An order of passes, with a run for each sample.
pub data Trial<T: Key + Copy + Owned> { order: List<Pass<T>>, runs: List<Run<T>> }

pub fn Trial.names(self) -> List<Text> { @order.map(pass => pass.name) }

// Whether the order settled every sample, and kept its meaning.
pub fn Trial.is_sufficient(self) -> Bool { @runs.all(run => run.ending is :settled(_)) }

// How many times the order has to be run to settle every sample, or none if it isn't sufficient.
pub fn Trial.rounds(self) -> Size? {
  claim (result is not none) == @is_sufficient()
  claim if result is some(enough) {
    every run in @runs { run.ending is :settled(rounds) and rounds <= enough }
  }

  var most: Size = 0
  for run in @runs {
    :settled(rounds) = run.ending else return none
    most = max(most, rounds)
  }

  most
}

pub fn run_trial<T: Key + Copy + Owned>(
  order: [Pass<T>],
  samples: [T],
  keeps_meaning: fn(T, T) -> Bool,
  limits: Limits<T>,
) -> Trial<T> {
  claim identical(result.order, order) and is_true_trial(samples, result)
  claim if result.is_sufficient() {
    every run in result.runs {
      every step in run.trace.steps { keeps_meaning(run.trace.start, step.value) }
    }
  }

  Trial { order, runs: samples.map(sample => run_order(order, sample, keeps_meaning, limits)) }
}

pub fn run_order<T: Key + Copy + Owned>(
  order: [Pass<T>],
  sample: T,
  keeps_meaning: fn(T, T) -> Bool,
  limits: Limits<T>,
) -> Run<T> {
  claim is_true_run(order, sample, result)
  claim if result.ending is not :broke_meaning {
    every step in result.trace.steps { keeps_meaning(sample, step.value) }
  }

  var trace = Trace<T> { start: sample }, rounds: Size = 0

  // The number of steps that had been made when each value began a round. A value that comes back
  // in the middle of a round is no proof of a loop, since a different pass may see it next.
  var round_starts = Map<T, Size>()
  loop {
    invariant last_value(trace) == after_rounds(order, sample, rounds)
    invariant every value, count in round_starts {
      count < trace.steps.size and value_after(trace, count) == value
    }

    steps_before = trace.steps.size
    if round_starts.get(trace.end()) is some(from) { return Run { trace, ending: :looped(from) } }
    round_starts[trace.end()] = steps_before

    if run_round(order, edit trace, keeps_meaning, limits) is some(ending) {
      return Run { trace, ending }
    }

    // This counts steps, because a round whose passes cancel out hasn't settled anything.
    if trace.steps.size == steps_before { return Run { trace, ending: :settled(rounds) } }
    rounds += 1
  }
}

// Applies each pass once. Returns an ending if the run has to stop before the round is over.
fn run_round<T: Key + Copy + Owned>(
  order: [Pass<T>],
  edit trace: Trace<T>,
  keeps_meaning: fn(T, T) -> Bool,
  limits: Limits<T>,
) -> Ending? {
  claim result is none or result == :broke_meaning or result is some(:gave_up(_))
  claim trace.start == old trace.start and (old trace.steps).is_prefix_of(trace.steps)
  claim if really_happens(order, old trace) { really_happens(order, trace) }
  claim if result is none {
    last_value(trace) == after_round(order, last_value(old trace))
  }

  claim if result is none and trace.steps.size == old trace.steps.size {
    is_final(order, last_value(trace))
  }

  claim if result != :broke_meaning {
    every at in old trace.steps.size..trace.steps.size {
      keeps_meaning(trace.start, trace.steps[at].value)
    }
  }

  for done, pass in order {
    invariant trace.start == old trace.start and (old trace.steps).is_prefix_of(trace.steps)
    invariant if really_happens(order, old trace) { really_happens(order, trace) }
    invariant last_value(trace) == after_round(order[..done], last_value(old trace))
    invariant if trace.steps.size == old trace.steps.size {
      identical(trace, old trace) and is_final(order[..done], last_value(old trace))
    }

    invariant every at in old trace.steps.size..trace.steps.size {
      keeps_meaning(trace.start, trace.steps[at].value)
    }

    value = pass.apply(trace.end())
    prove trace.end() == last_value(trace)
    prove value == pass.apply(last_value(trace))
    prove if trace.steps.size == old trace.steps.size { value == pass.apply(last_value(old trace)) }
    if value == trace.end() { continue }
    trace.steps.push(Step { pass: pass.name, value })
    if not keeps_meaning(trace.start, trace.end()) { return :broke_meaning }
    if limits.exceeded_by(trace.end(), trace.steps.size) is some(limit) { return :gave_up(limit) }
  }

  none
}

// Whether a run tells the truth about what an order does to a sample.
pub spec fn is_true_run<T: Key + Copy + Owned>(order: [Pass<T>], sample: T, run: Run<T>) -> Bool {
  end = last_value(run.trace)
  run.trace.start == sample and really_happens(order, run.trace) and match run.ending {
    :settled(rounds) => end == after_rounds(order, sample, rounds) and is_final(order, end)
    :looped(from) => from < run.trace.steps.size and value_after(run.trace, from) == end
    :broke_meaning | :gave_up(_) => true
  }
}

pub spec fn is_true_trial<T: Key + Copy + Owned>(samples: [T], trial: Trial<T>) -> Bool {
  trial.runs.size == samples.size
    and every at, sample in samples { is_true_run(trial.order, sample, trial.runs[at]) }
}
