// This file is only here for its proofs. A generic function is proved for the types and functions
// that it's given, so these give it passes and a meaning check that are arbitrary tables. Those can
// behave in any way that passes can on a finite set of values.
import ./fixcheck { CutReport, Cuts, Known, Limits, Pass, Report, Trial }
import ./core/rules { after_rounds, is_final, steps_of_rounds }
import ./core/proofs/rounds { has_no_other_steps, stays_settled }
import ./core/trials { is_true_trial, judges_meaning_in_trial }

fn look_up(value: Int, results: [Int]) -> Int { results.get(value) else value }

pub fn table_pass(name: Str, results: [Int]) -> Pass<Int> {
  Pass { name, apply: look_up(_, results) }
}

fn is_listed(value: Int, values: [Int]) -> Bool { values.has(value) }

pub fn table_limits(small_values: [Int]) -> Limits<Int> {
  Limits { is_small_enough: is_listed(_, small_values) }
}

pub fn try_tables(
  order: [Pass<Int>],
  samples: [Int],
  equivalent: [(Int, Int)],
  limits: Limits<Int>,
) -> Trial<Int> {
  claim terminates

  fixcheck.try_order(order, samples, (sample, value) => equivalent.has((sample, value)), limits)
}

pub fn check_tables(
  passes: [Pass<Int>],
  samples: [Int],
  equivalent: [(Int, Int)],
  limits: Limits<Int>,
) -> Report<Int> {
  claim terminates

  fixcheck.check(passes, samples, (sample, value) => equivalent.has((sample, value)), limits)
}

// The cutter is a table too, so it may offer any values, in any order and any number of times.
pub fn cut_tables(
  passes: [Pass<Int>],
  samples: [Int],
  equivalent: [(Int, Int)],
  limits: Limits<Int>,
  cuts: [List<Int>],
) -> CutReport<Int> {
  claim terminates

  fixcheck.check_and_cut(
    passes,
    samples,
    (sample, value) => equivalent.has((sample, value)),
    limits,
    value => table_cuts(value, cuts),
  )
}

fn table_cuts(value: Int, cuts: [List<Int>]) -> Cuts<Int> {
  offered = cuts.get(value) else return Cuts.of([])
  Cuts.of(offered)
}

// The report may be any at all, and not only one that `check` would return.
pub fn summarize_any(report: Report<Int>, known: [Known]) -> Text {
  claim terminates

  report.summary(known)
}

// Someone who trusts a sufficient order, and just runs it as many times as `rounds` says, is never
// left with a sample that one of its passes would still change.
pub proof fn enough_rounds_settle_every_sample(
  samples: [Int],
  limits: Limits<Int>,
  trial: Trial<Int>,
) {
  require is_true_trial(samples, limits, trial)
  claim if trial.is_sufficient() {
    trial.rounds() is some(rounds) and every sample in samples {
      is_final(trial.order, after_rounds(trial.order, sample, rounds))
    }
  }

  if trial.rounds() is some(rounds) {
    prove every at, sample in samples {
      is_final(trial.order, after_rounds(trial.order, sample, rounds))
    } by {
      if trial.runs[at].ending is :settled(needed) {
        stays_settled(trial.order, sample, needed, rounds)
      }
    }
  }
}

// Nor do they ever see a value that means something else, however many rounds they run.
pub proof fn sufficient_order_keeps_meaning(
  samples: [Int],
  equivalent: [(Int, Int)],
  limits: Limits<Int>,
  trial: Trial<Int>,
  rounds: Int,
) {
  require is_true_trial(samples, limits, trial), trial.is_sufficient()
  require judges_meaning_in_trial(trial, (sample, value) => equivalent.has((sample, value)))
  claim every sample in samples {
    every step in steps_of_rounds(trial.order, sample, rounds) {
      equivalent.has((sample, step.value))
    }
  }

  prove every at, sample in samples {
    steps_of_rounds(trial.order, sample, rounds).is_prefix_of(trial.runs[at].trace.steps)
  } by {
    if trial.runs[at].ending is :settled(needed) {
      has_no_other_steps(trial.order, sample, needed, rounds)
    }
  }
}

// An order that settles every sample within the limits, and keeps its meaning, is never refused.
pub proof fn working_order_is_called_sufficient(
  samples: [Int],
  equivalent: [(Int, Int)],
  limits: Limits<Int>,
  trial: Trial<Int>,
  rounds: Int,
) {
  require is_true_trial(samples, limits, trial)
  require judges_meaning_in_trial(trial, (sample, value) => equivalent.has((sample, value)))
  require every sample in samples {
    steps = steps_of_rounds(trial.order, sample, rounds)
    is_final(trial.order, after_rounds(trial.order, sample, rounds))
      and steps.size <= limits.max_steps
      and every step in steps {
        equivalent.has((sample, step.value)) and limits.is_small_enough(step.value)
      }
  }

  claim trial.is_sufficient()

  prove every at, sample in samples { trial.runs[at].ending is :settled(_) } by {
    prove every other: Int {
      steps_of_rounds(trial.order, sample, other)
        .is_prefix_of(steps_of_rounds(trial.order, sample, rounds))
    } by {
      has_no_other_steps(trial.order, sample, rounds, other)
    }
  }
}
