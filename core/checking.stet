// Checks passes on samples that have been accepted, and replays what was found.
import ./auditing
import ./exploring
import ./evidence { Evidence }
import ./limits { Limits }
import ./reports { Report }
import ./rewriting { Pass }
import ./space { origin }
import ./suggesting
import ./trials

pub fn investigate<T: Key + Copy + Owned>(
  passes: [Pass<T>],
  samples: [T],
  keeps_meaning: fn(T, T) -> Bool,
  limits: Limits<T>,
) -> Report<T> {
  spec has_good_samples = every sample in samples { keeps_meaning(sample, sample) }
  claim auditing.is_true_report(passes, samples, result)
  claim reports.has_true_verdicts(passes, result, keeps_meaning)
  claim reports.has_true_trials(samples, limits, result)
  claim reports.judges_meaning_in_trials(result, keeps_meaning)
  claim reports.has_true_breaks(passes, samples, result, keeps_meaning)
  claim if has_good_samples {
    reports.has_true_coverage(passes, samples, result, keeps_meaning)
  }

  var evidence = Evidence.new(passes)
  for at, sample in samples {
    invariant evidence.coverage.size == at and evidence.has_true_verdicts(passes, keeps_meaning)
    invariant evidence.has_true_breaks(passes, samples, keeps_meaning)
    invariant if has_good_samples { evidence.has_true_coverage(passes, samples, keeps_meaning) }

    explored = exploring.explore(passes, sample, keeps_meaning, limits)
    prove identical(explored.value(origin), sample)
    evidence.add_sample(explored, keeps_meaning)
  }

  suggested = suggesting.suggest(passes, samples, keeps_meaning, limits, edit evidence)
  prove evidence.coverage.size == samples.size
  prove if has_good_samples { evidence.has_true_coverage(passes, samples, keeps_meaning) }
  report = Report<T> {
    enables: evidence.interactions(:enables),
    undoes: evidence.interactions(:undoes),
    loops: evidence.loops.listed(),
    conflicts: evidence.conflicts(),
    breaks: evidence.breaks(),
    suggestion: trials.run_trial(suggested.order, samples, keeps_meaning, limits),
    is_best_order: suggested.is_best,
    workaround: suggested.workaround,
    coverage: evidence.coverage,
    idle_passes: evidence.activity.idle_passes(),
  }

  if not auditing.is_confirmed(report, passes, samples) { panic("a finding couldn't be replayed") }

  report
}
