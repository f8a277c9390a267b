// Runs one order of passes on the samples, round after round, and says whether it settles them.
import ./limits { Limit, Limits }
import ./rewriting { Pass, Step, Trace }
import ./proofs/rounds { part_of_round_comes_first, repeating_never_settles }
import ./rules {
  after_round, after_rounds, ends_at_first_break, follows_order, is_final, keeps_meaning_for,
  last_value, never_settles, really_happens, round_steps, steps_of_rounds, value_after,
}

// How a run ended.
// - settled: no pass in the order changes the last value. It holds the number of rounds that
//   changed something.
// - looped: the last value is the one that the run had after this many steps, and it would go
//   round the same way forever.
// - broke_meaning: the last step is the first whose result doesn't mean what the sample does.
// - gave_up: a limit was reached, so it isn't known whether the run would settle.
pub type Ending = settled(Size) | looped(Size) | broke_meaning | gave_up(Limit)

// What an order did to one sample, which is the start of the trace.
pub data Run<T: Key + Copy + Owned> { trace: Trace<T>, ending: Ending }

// An order of passes, with a run for each sample.
pub data Trial<T: Key + Copy + Owned> { order: List<Pass<T>>, runs: List<Run<T>> }

pub fn Trial.names(self) -> List<Text> { @order.map(pass => pass.name) }

// Whether the order settled every sample, and kept its meaning.
pub fn Trial.is_sufficient(self) -> Bool { @runs.all(run => run.ending is :settled(_)) }

// How many times the order has to be run to settle every sample, or none if it isn't sufficient.
pub fn Trial.rounds(self) -> Size? {
  claim (result is not none) == @is_sufficient()
  claim if result is some(enough) {
    every run in @runs { run.ending is :settled(rounds) and rounds <= enough }
  }

  var most: Size = 0
  for run in @runs {
    :settled(rounds) = run.ending else return none
    most = max(most, rounds)
  }

  most
}

pub fn run_trial<T: Key + Copy + Owned>(
  order: [Pass<T>],
  samples: [T],
  keeps_meaning: fn(T, T) -> Bool,
  limits: Limits<T>,
) -> Trial<T> {
  claim identical(result.order, order) and is_true_trial(samples, limits, result)
  claim judges_meaning_in_trial(result, keeps_meaning)

  Trial { order, runs: samples.map(sample => run_order(order, sample, keeps_meaning, limits)) }
}

pub fn run_order<T: Key + Copy + Owned>(
  order: [Pass<T>],
  sample: T,
  keeps_meaning: fn(T, T) -> Bool,
  limits: Limits<T>,
) -> Run<T> {
  claim is_true_run(order, sample, limits, result)
  claim judges_meaning(result, keeps_meaning)

  var trace = Trace<T> { start: sample }, rounds: Size = 0

  // The number of steps that had been made when each value began a round. A value that comes back
  // in the middle of a round is no proof of a loop, since a different pass may see it next.
  var round_starts = Map<T, Size>()
  loop {
    invariant trace.start == sample and really_happens(order, trace)
    invariant last_value(trace) == after_rounds(order, sample, rounds)
    invariant trace.steps == steps_of_rounds(order, sample, rounds)
    invariant trace.steps.size <= limits.max_steps
    invariant keeps_meaning_for(trace, trace.steps.size, keeps_meaning)
    invariant every earlier in 0..rounds {
      not is_final(order, after_rounds(order, sample, earlier))
    }

    invariant every value, count in round_starts {
      count < trace.steps.size and value_after(trace, count) == value
    }

    invariant every value, _ in round_starts {
      any earlier in 0..rounds { after_rounds(order, sample, earlier) == value }
    }

    decreases limits.max_steps - trace.steps.size

    steps_before = trace.steps.size
    if round_starts.get(trace.end()) is some(from) {
      proof repeating_never_settles(order, sample, rounds)
      prove follows_order(order, trace)
      return Run { trace, ending: :looped(from) }
    }

    round_starts[trace.end()] = steps_before

    if run_round(order, edit trace, keeps_meaning, limits) is some(ending) {
      prove trace.steps.is_prefix_of(steps_of_rounds(order, sample, rounds + 1))
      prove follows_order(order, trace)
      return Run { trace, ending }
    }

    // This counts steps, because a round whose passes cancel out hasn't settled anything.
    if trace.steps.size == steps_before { return Run { trace, ending: :settled(rounds) } }
    rounds += 1
  }
}

// Applies each pass once. Returns an ending if the run has to stop before the round is over.
fn run_round<T: Key + Copy + Owned>(
  order: [Pass<T>],
  edit trace: Trace<T>,
  keeps_meaning: fn(T, T) -> Bool,
  limits: Limits<T>,
) -> Ending? {
  spec start = last_value(old trace)
  spec whole_round = old trace.steps + round_steps(order, start)

  claim result is none or result == :broke_meaning or result is some(:gave_up(_))
  claim trace.start == old trace.start and (old trace.steps).is_prefix_of(trace.steps)
  claim if really_happens(order, old trace) { really_happens(order, trace) }
  claim trace.steps.is_prefix_of(whole_round)
  claim if result is none {
    trace.steps == whole_round
      and last_value(trace) == after_round(order, start)
      and (trace.steps.size == old trace.steps.size) == is_final(order, start)
      and trace.steps.size <= max(old trace.steps.size, limits.max_steps)
  }

  claim if result is some(:gave_up(limit)) { exceeds(trace, limits, limit) }
  claim if keeps_meaning_for(old trace, old trace.steps.size, keeps_meaning) {
    if result == :broke_meaning {
      ends_at_first_break(trace, keeps_meaning)
    } else {
      keeps_meaning_for(trace, trace.steps.size, keeps_meaning)
    }
  }

  for done, pass in order {
    invariant trace.start == old trace.start
    invariant trace.steps == old trace.steps + round_steps(order[..done], start)
    invariant if really_happens(order, old trace) { really_happens(order, trace) }
    invariant last_value(trace) == after_round(order[..done], start)
    invariant (trace.steps.size == old trace.steps.size) == is_final(order[..done], start)
    invariant trace.steps.size <= max(old trace.steps.size, limits.max_steps)
    invariant if keeps_meaning_for(old trace, old trace.steps.size, keeps_meaning) {
      keeps_meaning_for(trace, trace.steps.size, keeps_meaning)
    }

    value = pass.apply(trace.end())
    prove trace.end() == last_value(trace)
    prove value == pass.apply(last_value(trace))
    prove if trace.steps.size == old trace.steps.size { value == pass.apply(start) }
    if value == trace.end() { continue }
    trace.steps.push(Step { pass: pass.name, value })
    prove trace.steps == old trace.steps + round_steps(order[..done + 1], start)
    proof part_of_round_comes_first(order, start, done + 1)
    if not keeps_meaning(trace.start, trace.end()) { return :broke_meaning }
    if limits.exceeded_by(trace.end(), trace.steps.size) is some(limit) { return :gave_up(limit) }
  }

  none
}

// Whether a run tells the truth about what an order does to a sample, apart from its meaning.
pub spec fn is_true_run<T: Key + Copy + Owned>(
  order: [Pass<T>],
  sample: T,
  limits: Limits<T>,
  run: Run<T>,
) -> Bool {
  opaque
  trace = run.trace
  end = last_value(trace)
  trace.start == sample and really_happens(order, trace) and match run.ending {
    :settled(rounds) => trace.steps == steps_of_rounds(order, sample, rounds)
      and end == after_rounds(order, sample, rounds)
      and is_final(order, end)
      and every fewer in 0..rounds { not is_final(order, after_rounds(order, sample, fewer)) }
    :looped(from) => follows_order(order, trace)
      and from < trace.steps.size
      and value_after(trace, from) == end
      and never_settles(order, sample)
    :broke_meaning => follows_order(order, trace)
    :gave_up(limit) => follows_order(order, trace) and exceeds(trace, limits, limit)
  }
}

spec fn exceeds<T: Key + Copy + Owned>(trace: Trace<T>, limits: Limits<T>, limit: Limit) -> Bool {
  match limit {
    :too_many_steps => trace.steps.size > limits.max_steps
    :too_large => trace.steps.size > 0 and not limits.is_small_enough(last_value(trace))
  }
}

// Whether a run stops at the first step that breaks meaning, and only blames a step that does.
pub spec fn judges_meaning<T: Key + Copy + Owned>(
  run: Run<T>,
  keeps_meaning: fn(T, T) -> Bool,
) -> Bool {
  if run.ending is :broke_meaning { return ends_at_first_break(run.trace, keeps_meaning) }
  keeps_meaning_for(run.trace, run.trace.steps.size, keeps_meaning)
}

pub spec fn judges_meaning_in_trial<T: Key + Copy + Owned>(
  trial: Trial<T>,
  keeps_meaning: fn(T, T) -> Bool,
) -> Bool {
  every run in trial.runs { judges_meaning(run, keeps_meaning) }
}

pub spec fn is_true_trial<T: Key + Copy + Owned>(
  samples: [T],
  limits: Limits<T>,
  trial: Trial<T>,
) -> Bool {
  trial.runs.size == samples.size
    and every at, sample in samples { is_true_run(trial.order, sample, limits, trial.runs[at]) }
}
