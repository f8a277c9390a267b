// A report's breaks, loops and conflicts as one type, for the code that treats them all alike.
import ./auditing { is_true_conflict, is_true_loop, is_true_report }
import ./conflicts { Conflict, decides_result }
import ./identity { Identity, PassPair }
import ./loops { Loop, looping_passes }
import ./meaning { MeaningBreak, is_true_break }
import ./reports { Report, has_true_breaks, has_true_verdicts }
import ./rewriting { Pass }
import ./rules { uses_pass }

// One of a report's examples of something that's wrong.
pub type Finding<T: Key + Copy + Owned> =
  | meaning_break(MeaningBreak<T>)
  | loop(Loop<T>)
  | conflict(Conflict<T>)

// The breaks, then the loops and then the conflicts, which is their order in the report's text.
pub fn findings_in<T: Key + Copy + Owned>(report: Report<T>) -> List<Finding<T>> {
  claim lists_findings(report, result)
  claim every found in result { is_in_report(found, report) }

  report.breaks.map(found => Finding<T>.meaning_break(found))
    + report.loops.map(found => Finding<T>.loop(found))
    + report.conflicts.map(found => Finding<T>.conflict(found))
}

// The index of the sample that it was found in.
pub fn Finding.sample(self) -> Int {
  match self {
    :meaning_break(found) => found.sample
    :loop(found) => found.sample
    :conflict(found) => found.sample
  }
}

// This and `with_sample` aren't methods, since the package's users can call a Finding's methods.
pub fn identity_of<T: Key + Copy + Owned>(finding: Finding<T>) -> Identity {
  match finding {
    :meaning_break(found) => :meaning_break(found.pass)
    :loop(found) => :loop(looping_passes(found))
    :conflict(found) => :conflict(PassPair.of(found.first, found.second))
  }
}

pub fn with_sample<T: Key + Copy + Owned>(finding: Finding<T>, sample: Int) -> Finding<T> {
  match finding {
    :meaning_break(found) => :meaning_break(MeaningBreak { ..found, sample })
    :loop(found) => :loop(Loop { ..found, sample })
    :conflict(found) => :conflict(Conflict { ..found, sample })
  }
}

// The name of the pass that made each of its steps.
pub fn Finding.passes(self) -> List<Text> {
  match self {
    :meaning_break(found) => found.trace.passes()
    :loop(found) => found.lead_in.passes() + found.cycle.passes()
    :conflict(found) => {
      found.lead_in.passes() + found.after_first.passes() + found.after_second.passes()
    }
  }
}

// The terms that the claims about findings are written in.

// Whether these are the report's breaks, loops and conflicts, in that order.
pub spec fn lists_findings<T: Key + Copy + Owned>(
  report: Report<T>,
  findings: [Finding<T>],
) -> Bool {
  findings.size == report.breaks.size + report.loops.size + report.conflicts.size
    and (every at, found in report.breaks { identical(findings[at], :meaning_break(found)) })
    and (every at, found in report.loops {
      identical(findings[report.breaks.size + at], :loop(found))
    })
    and every at, found in report.conflicts {
      identical(findings[report.breaks.size + report.loops.size + at], :conflict(found))
    }
}

pub spec fn is_in_report<T: Key + Copy + Owned>(finding: Finding<T>, report: Report<T>) -> Bool {
  match finding {
    :meaning_break(found) => any listed in report.breaks { identical(listed, found) }
    :loop(found) => any listed in report.loops { identical(listed, found) }
    :conflict(found) => any listed in report.conflicts { identical(listed, found) }
  }
}

pub proof fn reported_finding_is_true<T: Key + Copy + Owned>(
  passes: [Pass<T>],
  samples: [T],
  report: Report<T>,
  finding: Finding<T>,
  keeps_meaning: fn(T, T) -> Bool,
) {
  require is_in_report(finding, report), is_true_report(passes, samples, report)
  require has_true_breaks(passes, samples, report, keeps_meaning)
  require has_true_verdicts(passes, report, keeps_meaning)
  claim 0 <= finding.sample() < samples.size
    and is_true_finding(passes, samples[finding.sample()], finding, keeps_meaning)
}

pub proof fn index_makes_no_difference<T: Key + Copy + Owned>(
  passes: [Pass<T>],
  sample: T,
  finding: Finding<T>,
  index: Int,
  keeps_meaning: fn(T, T) -> Bool,
) {
  claim is_true_finding(passes, sample, with_sample(finding, index), keeps_meaning)
    == is_true_finding(passes, sample, finding, keeps_meaning)
  claim is_example_of(with_sample(finding, index), finding)
}

// Whether it really happens to this sample, by the rules that a report's findings keep.
pub spec fn is_true_finding<T: Key + Copy + Owned>(
  passes: [Pass<T>],
  sample: T,
  finding: Finding<T>,
  keeps_meaning: fn(T, T) -> Bool,
) -> Bool {
  opaque
  match finding {
    :meaning_break(found) => is_true_break(passes, sample, found, keeps_meaning)
    :loop(found) => is_true_loop(passes, sample, found)
    :conflict(found) => is_true_conflict(passes, sample, found)
      and (not found.is_decisive or decides_result(passes, found, keeps_meaning))
  }
}

// Whether an example blames the same pass as the one that's wanted, or loops with the same set of
// passes, or is a conflict between the same two and no less decisive.
pub spec fn is_example_of<T: Key + Copy + Owned>(example: Finding<T>, wanted: Finding<T>) -> Bool {
  opaque
  match example {
    :meaning_break(found) => wanted is :meaning_break(was) and found.pass == was.pass
    :loop(found) => wanted is :loop(was)
      and every name: Text { uses_pass(found.cycle, name) == uses_pass(was.cycle, name) }
    :conflict(found) => wanted is :conflict(was)
      and ((found.first, found.second) == (was.first, was.second)
        or (found.second, found.first) == (was.first, was.second))
      and if was.is_decisive { found.is_decisive } else { true }
  }
}
