// What a check returns. A path ends at the first value that fails the meaning check for its sample,
// so nothing here goes on from one.
import ./conflicts { Conflict, decides_result }
import ./describing
import ./exploring { Coverage }
import ./interactions { Interaction }
import ./limits { Limits }
import ./loops { Loop }
import ./meaning { MeaningBreak, is_true_break }
import ./rewriting { Pass }
import ./rules { has_one_result, is_idle }
import ./summarizing { Known }
import ./trials { Trial, is_true_trial, judges_meaning_in_trial }
import ./workarounds { Workaround }

pub data Report<T: Key + Copy + Owned> {
  // Each pair in which the second pass had nothing to do until the first one ran.
  enables: List<Interaction<T>>,
  // Each pair in which the second pass restored exactly what the first one was given.
  undoes: List<Interaction<T>>,
  // Shortest first, with one for each set of passes. Every pass that was seen to loop in a sample
  // is in a set that loops there, and each pair in `undoes` is a set of its own.
  loops: List<Loop<T>>,
  // The choices between two passes that change the final result, with the decisive ones first.
  conflicts: List<Conflict<T>>,
  // Each pass that was the first on some path to break meaning, starting with the one that does so
  // in the fewest steps.
  breaks: List<MeaningBreak<T>>,
  // The best order of all the passes that was found, and what it did to each sample. Ask it whether
  // it's sufficient.
  suggestion: Trial<T>,
  // Whether no order could do better. If not, a larger `max_orders` may find one that does.
  is_best_order: Bool,
  // If the suggestion isn't sufficient, what works without some of the passes. It's none if the
  // suggestion is sufficient, or if no pass could be kept.
  workaround: Workaround<T>?,
  // One for each sample. Where it's partial, there may be more to find than is listed here.
  coverage: List<Coverage>,
  // The passes that weren't seen to change anything, so the samples say nothing about them.
  idle_passes: List<Text>,
}

// The report as text, with the most serious findings first. `show` writes a value.
pub fn Report.describe(self, show: fn(T) -> Text) -> Text { describing.describe(self, show) }

// One line that counts the breaks, loops and conflicts that aren't `known`, and then those that
// are, as in "New: 1 loop. 3 known." It only says "All clear." if every sample's coverage is
// complete, and the suggestion is sufficient.
pub fn Report.summary(self, known: [Known]) -> Text { summarizing.summarize(self, known) }

// The runs of the suggestion and the workaround show what those orders do.
pub spec fn has_true_trials<T: Key + Copy + Owned>(
  samples: [T],
  limits: Limits<T>,
  report: Report<T>,
) -> Bool {
  is_true_trial(samples, limits, report.suggestion)
    and if report.workaround is some(workaround) {
      is_true_trial(samples, limits, workaround.trial)
    } else {
      true
    }
}

pub spec fn judges_meaning_in_trials<T: Key + Copy + Owned>(
  report: Report<T>,
  keeps_meaning: fn(T, T) -> Bool,
) -> Bool {
  judges_meaning_in_trial(report.suggestion, keeps_meaning)
    and if report.workaround is some(workaround) {
      judges_meaning_in_trial(workaround.trial, keeps_meaning)
    } else {
      true
    }
}

// Each break really happens, and the pass that's blamed is the first on its path to break meaning.
pub spec fn has_true_breaks<T: Key + Copy + Owned>(
  passes: [Pass<T>],
  samples: [T],
  report: Report<T>,
  keeps_meaning: fn(T, T) -> Bool,
) -> Bool {
  every found in report.breaks {
    0 <= found.sample < samples.size
      and is_true_break(passes, samples[found.sample], found, keeps_meaning)
  }
}

// Where coverage is complete, whatever sequence of passes is run on that sample up to its first
// break, the report hasn't missed a pass that gets work, a pass that makes that break, or that the
// results differ.
pub spec fn has_true_coverage<T: Key + Copy + Owned>(
  passes: [Pass<T>],
  samples: [T],
  report: Report<T>,
  keeps_meaning: fn(T, T) -> Bool,
) -> Bool {
  report.coverage.size == samples.size and every at, sample in samples {
    if report.coverage[at] == :complete {
      (every name in report.idle_passes { is_idle(passes, sample, name, keeps_meaning) })
        and (every possible: MeaningBreak<T> {
          if is_true_break(passes, sample, possible, keeps_meaning) {
            any found in report.breaks { found.pass == possible.pass }
          }
        })
        and (report.conflicts.size > 0 or has_one_result(passes, sample, keeps_meaning))
    }
  }
}

// Each conflict that's called decisive is so.
pub spec fn has_true_verdicts<T: Key + Copy + Owned>(
  passes: [Pass<T>],
  report: Report<T>,
  keeps_meaning: fn(T, T) -> Bool,
) -> Bool {
  every found in report.conflicts {
    if found.is_decisive { decides_result(passes, found, keeps_meaning) }
  }
}
