// Checks passes on samples that have been accepted, and replays what was found.
import ./auditing
import ./exploring
import ./findings { Findings }
import ./limits { Limits }
import ./reports { Report, Workaround }
import ./rewriting { Pass }
import ./space { origin }
import ./suggesting
import ./trials

pub fn investigate<T: Key + Copy + Owned>(
  passes: [Pass<T>],
  samples: [T],
  keeps_meaning: fn(T, T) -> Bool,
  limits: Limits<T>,
) -> Report<T> {
  spec has_good_samples = every sample in samples { keeps_meaning(sample, sample) }
  claim auditing.is_true_report(passes, samples, result)
  claim reports.has_true_verdicts(passes, result, keeps_meaning)
  claim reports.has_true_trials(samples, limits, result)
  claim reports.judges_meaning_in_trials(result, keeps_meaning)
  claim reports.has_true_breaks(passes, samples, result, keeps_meaning)
  claim if has_good_samples {
    reports.has_true_coverage(passes, samples, result, keeps_meaning)
  }

  var findings = Findings<T>.new()
  for at, sample in samples {
    invariant findings.coverage.size == at and findings.has_true_verdicts(passes, keeps_meaning)
    invariant findings.has_true_breaks(passes, samples, keeps_meaning)
    invariant if has_good_samples { findings.has_true_coverage(passes, samples, keeps_meaning) }

    explored = exploring.explore(passes, sample, keeps_meaning, limits)
    prove identical(explored.value(origin), sample)
    findings.add_sample(explored, keeps_meaning)
  }

  suggested = suggesting.suggest(passes, samples, keeps_meaning, limits, edit findings)
  prove findings.coverage.size == samples.size
  prove if has_good_samples { findings.has_true_coverage(passes, samples, keeps_meaning) }
  workaround = suggested.shorter.map(order => Workaround<T> {
    left_out: passes.map(pass => pass.name).filter(name => order.all(kept => kept.name != name)),
    trial: trials.run_trial(order, samples, keeps_meaning, limits),
  })

  report = Report<T> {
    enables: findings.interactions(:enables),
    undoes: findings.interactions(:undoes),
    loops: findings.loops(),
    conflicts: findings.conflicts(),
    breaks: findings.breaks(),
    suggestion: trials.run_trial(suggested.order, samples, keeps_meaning, limits),
    is_best_order: suggested.is_best,
    workaround,
    coverage: findings.coverage,
    idle_passes: findings.idle_passes(passes),
  }

  if not auditing.is_confirmed(report, passes, samples) { panic("a finding couldn't be replayed") }

  report
}
