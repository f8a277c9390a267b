// This file is only here for its proofs. A generic function is proved for the types and functions
// that it's given, so these give it passes and a meaning check that are arbitrary tables. Those can
// behave in any way that passes can on a finite set of values.
import ./fixcheck { Limits, Pass, Report, Trial }
import ./core/rules { after_round, after_rounds, is_final }
import ./core/trials { is_true_trial }

fn look_up(value: Int, results: [Int]) -> Int { results.get(value) else value }

pub fn table_pass(name: Str, results: [Int]) -> Pass<Int> {
  Pass { name, apply: look_up(_, results) }
}

fn is_listed(value: Int, values: [Int]) -> Bool { values.has(value) }

pub fn table_limits(small_values: [Int]) -> Limits<Int> {
  Limits { is_small_enough: is_listed(_, small_values) }
}

pub fn try_tables(
  order: [Pass<Int>],
  samples: [Int],
  equivalent: [(Int, Int)],
  limits: Limits<Int>,
) -> Trial<Int> {
  fixcheck.try_order(order, samples, (sample, value) => equivalent.has((sample, value)), limits)
}

pub fn check_tables(
  passes: [Pass<Int>],
  samples: [Int],
  equivalent: [(Int, Int)],
  limits: Limits<Int>,
) -> Report<Int> {
  fixcheck.check(passes, samples, (sample, value) => equivalent.has((sample, value)), limits)
}

// Someone who trusts a sufficient order, and just runs it as many times as `rounds` says, is never
// left with a sample that one of its passes would still change.
pub proof fn enough_rounds_settle_every_sample(
  samples: [Int],
  limits: Limits<Int>,
  trial: Trial<Int>,
) {
  require is_true_trial(samples, limits, trial)
  claim if trial.is_sufficient() {
    trial.rounds() is some(rounds) and every sample in samples {
      is_final(trial.order, after_rounds(trial.order, sample, rounds))
    }
  }

  if trial.rounds() is some(rounds) {
    prove every at, sample in samples {
      is_final(trial.order, after_rounds(trial.order, sample, rounds))
    } by {
      if trial.runs[at].ending is :settled(needed) {
        stays_settled(trial.order, sample, needed, rounds)
      }
    }
  }
}

proof fn stays_settled(order: [Pass<Int>], sample: Int, needed: Int, rounds: Int) {
  require 0 <= needed <= rounds, is_final(order, after_rounds(order, sample, needed))
  claim after_rounds(order, sample, rounds) == after_rounds(order, sample, needed)

  if rounds > needed {
    stays_settled(order, sample, needed, rounds - 1)
    round_changes_nothing(order, after_rounds(order, sample, needed))
  }
}

proof fn round_changes_nothing(order: [Pass<Int>], value: Int) {
  require is_final(order, value)
  claim after_round(order, value) == value

  if order.size > 0 { round_changes_nothing(order[..order.size - 1], value) }
}
