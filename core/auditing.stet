// Replays a report's loops, conflicts and final values with the passes themselves, so that they
// don't have to be taken on trust from the searches and their remembered results. It also checks
// that no conflict is missing where the suggestion and the workaround reach two final results.
import ./conflicts { Conflict }
import ./loops { Loop }
import ./reports { Report }
import ./rewriting { Pass, Trace }
import ./rules { is_final, last_value, really_happens }
import ./trials { Trial }

pub fn is_confirmed<T: Key + Copy + Owned>(
  report: Report<T>,
  passes: [Pass<T>],
  samples: [T],
) -> Bool {
  claim result == is_true_report(passes, samples, report)

  report.loops.all(found => confirms_loop(passes, samples, found))
    and report.conflicts.all(found => confirms_conflict(passes, samples, found))
    and confirms_order(passes, report.suggestion)
    and not hides_conflict(passes, report)
}

fn hides_conflict<T: Key + Copy + Owned>(passes: [Pass<T>], report: Report<T>) -> Bool {
  claim result == (report.conflicts.is_empty() and shows_two_results(passes, report))

  workaround = report.workaround else return false
  if not report.conflicts.is_empty() { return false }
  for sample, one in report.suggestion.runs {
    if workaround.trial.runs.get(sample) is some(other)
        and one.ending is :settled(_)
        and other.ending is :settled(_)
        and one.trace.end() != other.trace.end()
        and is_left_alone(passes, other.trace.end()) {
      return true
    }
  }

  false
}

fn confirms_order<T: Key + Copy + Owned>(passes: [Pass<T>], trial: Trial<T>) -> Bool {
  claim result == covers_every_pass(passes, trial)

  trial.order.size == passes.size
    and passes.all(pass => trial.order.any(placed => placed.name == pass.name))
    and trial.runs.all(
      run => run.ending is not :settled(_) or is_left_alone(passes, run.trace.end())
    )
}

fn is_left_alone<T: Key + Copy + Owned>(passes: [Pass<T>], value: T) -> Bool {
  claim result == is_final(passes, value)

  passes.all(pass => leaves_alone(pass, value))
}

// For values such as texts, the claim above is only quick to prove with this as a function.
fn leaves_alone<T: Key + Copy + Owned>(pass: Pass<T>, value: T) -> Bool {
  claim result == (pass.apply(value) == value)

  pass.apply(value) == value
}

fn confirms_loop<T: Key + Copy + Owned>(passes: [Pass<T>], samples: [T], found: Loop<T>) -> Bool {
  claim result
    == (samples.get(found.sample) is some(sample) and is_true_loop(passes, sample, found))

  samples.get(found.sample) is some(sample)
    and replays(passes, sample, found.lead_in)
    and replays(passes, found.lead_in.end(), found.cycle)
    and not found.cycle.steps.is_empty()
    and found.cycle.end() == found.cycle.start
}

fn confirms_conflict<T: Key + Copy + Owned>(
  passes: [Pass<T>],
  samples: [T],
  found: Conflict<T>,
) -> Bool {
  claim result
    == (samples.get(found.sample) is some(sample) and is_true_conflict(passes, sample, found))

  samples.get(found.sample) is some(sample)
    and replays(passes, sample, found.lead_in)
    and confirms_choice(passes, found.lead_in.end(), found.first, found.after_first)
    and confirms_choice(passes, found.lead_in.end(), found.second, found.after_second)
    and found.first != found.second
    and found.after_first.end() != found.after_second.end()
}

fn confirms_choice<T: Key + Copy + Owned>(
  passes: [Pass<T>],
  start: T,
  name: Str,
  trace: Trace<T>,
) -> Bool {
  trace.steps.first() is some(step)
    and step.pass == name
    and replays(passes, start, trace)
    and is_left_alone(passes, trace.end())
}

fn replays<T: Key + Copy + Owned>(passes: [Pass<T>], start: T, trace: Trace<T>) -> Bool {
  claim result == (trace.start == start and really_happens(passes, trace))

  for at, step in trace.steps {
    before = trace.after(at)
    is_made = passes.any(pass => pass.name == step.pass and pass.apply(before) == step.value)
    if step.value == before or not is_made { return false }
  }

  trace.start == start
}

// The loops and conflicts are real, the suggested order has all the passes, and two results for one
// sample come with a conflict.
pub spec fn is_true_report<T: Key + Copy + Owned>(
  passes: [Pass<T>],
  samples: [T],
  report: Report<T>,
) -> Bool {
  (every found in report.loops {
    0 <= found.sample < samples.size and is_true_loop(passes, samples[found.sample], found)
  })
    and (every found in report.conflicts {
      0 <= found.sample < samples.size and is_true_conflict(passes, samples[found.sample], found)
    })
    and covers_every_pass(passes, report.suggestion)
    and (report.conflicts.size > 0 or not shows_two_results(passes, report))
}

// The workaround settles some sample at a value that no pass changes, and the suggestion settles it
// at another.
spec fn shows_two_results<T: Key + Copy + Owned>(passes: [Pass<T>], report: Report<T>) -> Bool {
  report.workaround is some(workaround) and any sample, one in report.suggestion.runs {
    workaround.trial.runs.get(sample) is some(other)
      and one.ending is :settled(_)
      and other.ending is :settled(_)
      and is_final(passes, last_value(other.trace))
      and last_value(one.trace) != last_value(other.trace)
  }
}

// The order names every pass, and none of them changes a value that it settled on.
spec fn covers_every_pass<T: Key + Copy + Owned>(passes: [Pass<T>], trial: Trial<T>) -> Bool {
  trial.order.size == passes.size
    and (every pass in passes {
      any placed in trial.order { placed.name == pass.name }
    })
    and every run in trial.runs {
      if run.ending is :settled(_) { is_final(passes, last_value(run.trace)) }
    }
}

// The sample leads to the loop, which changes the value and then returns to exactly that value.
pub spec fn is_true_loop<T: Key + Copy + Owned>(
  passes: [Pass<T>],
  sample: T,
  found: Loop<T>,
) -> Bool {
  leads_to(passes, sample, found.lead_in, found.cycle)
    and found.cycle.steps.size > 0
    and last_value(found.cycle) == found.cycle.start
}

// The sample leads to a choice between two passes, whose paths reach different values that no pass
// changes.
pub spec fn is_true_conflict<T: Key + Copy + Owned>(
  passes: [Pass<T>],
  sample: T,
  found: Conflict<T>,
) -> Bool {
  one = found.after_first
  other = found.after_second
  leads_to(passes, sample, found.lead_in, one)
    and leads_to(passes, sample, found.lead_in, other)
    and one.steps.size > 0
    and one.steps[0].pass == found.first
    and other.steps.size > 0
    and other.steps[0].pass == found.second
    and found.first != found.second
    and is_final(passes, last_value(one))
    and is_final(passes, last_value(other))
    and last_value(one) != last_value(other)
}

spec fn leads_to<T: Key + Copy + Owned>(
  passes: [Pass<T>],
  sample: T,
  lead_in: Trace<T>,
  rest: Trace<T>,
) -> Bool {
  lead_in.start == sample
    and really_happens(passes, lead_in)
    and rest.start == last_value(lead_in)
    and really_happens(passes, rest)
}
