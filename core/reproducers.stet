// A finding on a sample that has been cut down.
import ./conflicts { Conflict }
import ./describing
import ./loops { Loop }
import ./meaning { MeaningBreak }
import ./reports { Report }

// One of a report's examples of something that's wrong.
pub type Finding<T: Key + Copy + Owned> =
  | meaning_break(MeaningBreak<T>)
  | loop(Loop<T>)
  | conflict(Conflict<T>)

// The breaks, then the loops and then the conflicts, which is their order in the report's text.
pub fn findings_in<T: Key + Copy + Owned>(report: Report<T>) -> List<Finding<T>> {
  report.breaks.map(found => Finding<T>.meaning_break(found))
    + report.loops.map(found => Finding<T>.loop(found))
    + report.conflicts.map(found => Finding<T>.conflict(found))
}

// The index of the sample that it was found in.
pub fn Finding.sample(self) -> Int {
  match self {
    :meaning_break(found) => found.sample
    :loop(found) => found.sample
    :conflict(found) => found.sample
  }
}

pub fn with_sample<T: Key + Copy + Owned>(finding: Finding<T>, sample: Int) -> Finding<T> {
  match finding {
    :meaning_break(found) => :meaning_break(MeaningBreak { ..found, sample })
    :loop(found) => :loop(Loop { ..found, sample })
    :conflict(found) => :conflict(Conflict { ..found, sample })
  }
}

// The name of the pass that made each of its steps.
pub fn Finding.passes(self) -> List<Text> {
  match self {
    :meaning_break(found) => found.trace.passes()
    :loop(found) => found.lead_in.passes() + found.cycle.passes()
    :conflict(found) => {
      found.lead_in.passes() + found.after_first.passes() + found.after_second.passes()
    }
  }
}

// How cutting ended.
// - minimal: each cut of the reproducer is unfit, or has been this finding's sample, or was
//   searched completely and doesn't show the finding.
// - unsure: one of its cuts was only partly searched, or failed the size test.
// - out_of_tries: `max_tries` left one of its cuts untried.
pub type CutEnding = minimal | unsure | out_of_tries

pub data Reproducer<T: Key + Copy + Owned> {
  // The index of the original sample.
  sample: Int,
  // The cut-down sample, which is the original if no cut showed the finding.
  value: T,
  // Its steps start from `value`, and its index is the original sample's.
  finding: Finding<T>,
  // The passes in those steps, once each, in the order that the passes were given.
  passes: List<Text>,
  ending: CutEnding,
}

// A check's report, and a reproducer for each of its breaks, then its loops and then its conflicts.
pub data CutReport<T: Key + Copy + Owned> { report: Report<T>, reproducers: List<Reproducer<T>> }

// The report as text, with each reproducer in place of its long example. `show` writes a value.
pub fn CutReport.describe(self, show: fn(T) -> Text) -> Text { describing.describe_cut(self, show) }
