// A finding on a sample that has been cut down.
import ./describing
import ./findings { Finding }
import ./reports { Report }

// How cutting ended.
// - minimal: each cut of the reproducer is unfit, or has been this finding's sample, or was
//   searched completely and doesn't show the finding.
// - unsure: one of its cuts was only partly searched, or failed the size test.
// - out_of_tries: `max_tries` left one of its cuts untried.
pub type CutEnding = minimal | unsure | out_of_tries

pub data Reproducer<T: Key + Copy + Owned> {
  // The index of the original sample.
  sample: Int,
  // The cut-down sample, which is the original if no cut showed the finding.
  value: T,
  // Its steps start from `value`, and its index is the original sample's.
  finding: Finding<T>,
  // The passes in those steps, once each, in the order that the passes were given.
  passes: List<Text>,
  ending: CutEnding,
}

// A check's report, and a reproducer for each of its breaks, then its loops and then its conflicts.
pub data CutReport<T: Key + Copy + Owned> { report: Report<T>, reproducers: List<Reproducer<T>> }

// The report as text, with each reproducer in place of its long example. `show` writes a value.
pub fn CutReport.describe(self, show: fn(T) -> Text) -> Text { describing.describe_cut(self, show) }
