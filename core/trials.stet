// Runs one order of passes on the samples, round after round, and says whether it settles them.
import ./limits { Limit, Limits }
import ./rewriting { Pass, Step, Trace }

// How a run ended.
// - settled: no pass in the order changes the last value. It holds the number of rounds that
//   changed something.
// - looped: the last value is the one that the run had after this many steps, and it would go
//   round the same way forever.
// - broke_meaning: the last step is the first whose result doesn't mean what the sample does.
// - gave_up: a limit was reached, so it isn't known whether the run would settle.
pub type Ending = settled(Size) | looped(Size) | broke_meaning | gave_up(Limit)

// What an order did to one sample, which is the start of the trace.
pub data Run<T: Key + Copy + Owned> { trace: Trace<T>, ending: Ending }

// An order of passes, with a run for each sample.
pub data Trial<T: Key + Copy + Owned> { order: List<Pass<T>>, runs: List<Run<T>> }

pub fn Trial.names(self) -> List<Text> { @order.map(pass => pass.name) }

// Whether the order settled every sample, and kept its meaning.
pub fn Trial.is_sufficient(self) -> Bool { @runs.all(run => run.ending is :settled(_)) }

// How many times the order has to be run to settle every sample, or none if it isn't sufficient.
pub fn Trial.rounds(self) -> Size? {
  var most: Size = 0
  for run in @runs {
    :settled(rounds) = run.ending else return none
    most = max(most, rounds)
  }

  most
}

pub fn run_trial<T: Key + Copy + Owned>(
  order: [Pass<T>],
  samples: [T],
  keeps_meaning: fn(T, T) -> Bool,
  limits: Limits<T>,
) -> Trial<T> {
  Trial { order, runs: samples.map(sample => run_order(order, sample, keeps_meaning, limits)) }
}

pub fn run_order<T: Key + Copy + Owned>(
  order: [Pass<T>],
  sample: T,
  keeps_meaning: fn(T, T) -> Bool,
  limits: Limits<T>,
) -> Run<T> {
  var trace = Trace<T> { start: sample }, rounds: Size = 0

  // The number of steps that had been made when each value began a round. A value that comes back
  // in the middle of a round is no proof of a loop, since a different pass may see it next.
  var round_starts = Map<T, Size>()
  loop {
    steps_before = trace.steps.size
    if round_starts.get(trace.end()) is some(from) { return Run { trace, ending: :looped(from) } }
    round_starts[trace.end()] = steps_before

    if run_round(order, edit trace, keeps_meaning, limits) is some(ending) {
      return Run { trace, ending }
    }

    // This counts steps, because a round whose passes cancel out hasn't settled anything.
    if trace.steps.size == steps_before { return Run { trace, ending: :settled(rounds) } }
    rounds += 1
  }
}

// Applies each pass once. Returns an ending if the run has to stop before the round is over.
fn run_round<T: Key + Copy + Owned>(
  order: [Pass<T>],
  edit trace: Trace<T>,
  keeps_meaning: fn(T, T) -> Bool,
  limits: Limits<T>,
) -> Ending? {
  for pass in order {
    value = pass.apply(trace.end())
    if value == trace.end() { continue }
    trace.steps.push(Step { pass: pass.name, value })
    if not keeps_meaning(trace.start, trace.end()) { return :broke_meaning }
    if limits.exceeded_by(trace.end(), trace.steps.size) is some(limit) { return :gave_up(limit) }
  }

  none
}
