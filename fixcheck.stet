// Finds out how rewriting passes behave together: which enable, undo or conflict with one another,
// which break a value's meaning, and what order of them settles.

pub module

import ./core/auditing
import ./core/checking
import ./core/conflicts
import ./core/cuts
import ./core/cutting
import ./core/exploring
import ./core/findings
import ./core/interactions
import ./core/limits
import ./core/loops
import ./core/meaning
import ./core/reports
import ./core/reproducers
import ./core/rewriting
import ./core/rules
import ./core/summarizing
import ./core/trials
import ./core/workarounds

pub type Positive = limits.Positive

pub type Pass<T: Key + Copy + Owned> = rewriting.Pass<T>
pub type Step<T: Key + Copy + Owned> = rewriting.Step<T>
pub type Trace<T: Key + Copy + Owned> = rewriting.Trace<T>
pub type Limits<T: Key + Copy + Owned> = limits.Limits<T>
pub type Limit = limits.Limit
pub type Trial<T: Key + Copy + Owned> = trials.Trial<T>
pub type Run<T: Key + Copy + Owned> = trials.Run<T>
pub type Ending = trials.Ending
pub type Report<T: Key + Copy + Owned> = reports.Report<T>
pub type Interaction<T: Key + Copy + Owned> = interactions.Interaction<T>
pub type Relation = interactions.Relation
pub type Loop<T: Key + Copy + Owned> = loops.Loop<T>
pub type Conflict<T: Key + Copy + Owned> = conflicts.Conflict<T>
pub type MeaningBreak<T: Key + Copy + Owned> = meaning.MeaningBreak<T>
pub type Workaround<T: Key + Copy + Owned> = workarounds.Workaround<T>
pub type Coverage = exploring.Coverage
pub type Cuts<T: Key + Copy + Owned> = cuts.Cuts<T>
pub type CutReport<T: Key + Copy + Owned> = reproducers.CutReport<T>
pub type Reproducer<T: Key + Copy + Owned> = reproducers.Reproducer<T>
pub type Finding<T: Key + Copy + Owned> = findings.Finding<T>
pub type CutEnding = reproducers.CutEnding
pub type Known = summarizing.Known

// Input that could only give a misleading answer.
// - no_samples: every order would count as sufficient.
// - rejected_sample: `keeps_meaning` says that the sample at this index doesn't mean the same as
//   itself, so the first pass to touch it would get the blame.
// - duplicate_name: the report couldn't tell two passes apart.
pub type Problem = no_samples | rejected_sample(Int) | duplicate_name(Text)

Problem is Shown {
  fn text(self) -> Text {
    match self {
      :no_samples => "there are no samples to try the passes on"
      :rejected_sample(index) => "the meaning check says that sample {index} differs from itself"
      :duplicate_name(name) => "two passes are named {name}"
    }
  }
}

// Tries the passes on each sample in different orders, and reports how they behave together.
// `keeps_meaning` is given a sample and a value that was made from it. No pass is run on a value
// that it refuses.
pub fn check<T: Key + Copy + Owned>(
  passes: [Pass<T>],
  samples: [T],
  keeps_meaning: fn(T, T) -> Bool,
  limits: Limits<T>,
) -> Report<T> fails Problem {
  claim succeeds
    == (not samples.is_empty()
      and (every sample in samples { keeps_meaning(sample, sample) })
      and every i in 0..passes.size {
        every j in 0..i { passes[i].name != passes[j].name }
      })

  claim if succeeds { auditing.is_true_report(passes, samples, result) }
  claim if succeeds { reports.has_true_verdicts(passes, result, keeps_meaning) }
  claim if succeeds { reports.has_true_trials(samples, limits, result) }
  claim if succeeds { reports.judges_meaning_in_trials(result, keeps_meaning) }
  claim if succeeds {
    reports.has_true_breaks(passes, samples, result, keeps_meaning)
  }

  claim if succeeds {
    reports.has_true_coverage(passes, samples, result, keeps_meaning)
  }

  claim if succeeds and result.suggestion.is_sufficient() {
    every run in result.suggestion.runs {
      rules.is_final(passes, rules.last_value(run.trace))
        and every step in run.trace.steps { keeps_meaning(run.trace.start, step.value) }
    }
  }

  validate_names(passes)
  validate_samples(samples, keeps_meaning)
  checking.investigate(passes, samples, keeps_meaning, limits)
}

// Runs the passes on each sample in the order given, again and again until none changes it. A pass
// may be listed more than once. `keeps_meaning` is given a sample and a value that was made from
// it. No pass is run on a value that it refuses.
pub fn try_order<T: Key + Copy + Owned>(
  order: [Pass<T>],
  samples: [T],
  keeps_meaning: fn(T, T) -> Bool,
  limits: Limits<T>,
) -> Trial<T> fails Problem {
  claim fails == (samples.is_empty() or any sample in samples { not keeps_meaning(sample, sample) })
  claim if succeeds {
    identical(result.order, order) and trials.is_true_trial(samples, limits, result)
  }

  claim if succeeds { trials.judges_meaning_in_trial(result, keeps_meaning) }

  claim if succeeds and result.is_sufficient() {
    every run in result.runs {
      every step in run.trace.steps { keeps_meaning(run.trace.start, step.value) }
    }
  }

  validate_samples(samples, keeps_meaning)
  trials.run_trial(order, samples, keeps_meaning, limits)
}

// Runs `check`, and then cuts each break, loop and conflict down to a small reproducer. `cutter` is
// given a value, and offers smaller ones. The first of those that shows the finding when it's
// checked alone becomes the sample, and its own cuts are tried next.
pub fn check_and_cut<T: Key + Copy + Owned>(
  passes: [Pass<T>],
  samples: [T],
  keeps_meaning: fn(T, T) -> Bool,
  limits: Limits<T>,
  cutter: fn(T) -> Cuts<T>,
) -> CutReport<T> fails Problem {
  claim succeeds
    == (not samples.is_empty()
      and (every sample in samples { keeps_meaning(sample, sample) })
      and every i in 0..passes.size {
        every j in 0..i { passes[i].name != passes[j].name }
      })

  claim if succeeds {
    listed = findings.findings_in(result.report)
    result.reproducers.size == listed.size and every at, each in result.reproducers {
      each.sample == listed[at].sample()
        and findings.is_example_of(each.finding, listed[at])
        and findings.is_true_finding(passes, each.value, each.finding, keeps_meaning)
    }
  }

  claim if succeeds {
    identical(result.report, check(passes, samples, keeps_meaning, limits))
  }

  claim if succeeds {
    every each in result.reproducers {
      if each.ending == :minimal {
        cutting.is_minimal(samples[each.sample], each, passes, keeps_meaning, limits, cutter)
      }
    }
  }

  report = check(passes, samples, keeps_meaning, limits)
  var cut_down = List<Reproducer<T>>()
  originals = findings.findings_in(report)
  for done, found in originals {
    invariant cut_down.size == done and every at, each in cut_down {
      each.sample == originals[at].sample()
        and findings.is_example_of(each.finding, originals[at])
        and findings.is_true_finding(passes, each.value, each.finding, keeps_meaning)
    }

    invariant every each in cut_down {
      0 <= each.sample < samples.size
        and (each.ending != :minimal
          or cutting.is_minimal(samples[each.sample], each, passes, keeps_meaning, limits, cutter))
    }

    proof findings.reported_finding_is_true(passes, samples, report, found, keeps_meaning)
    cut_down.push(
      cutting.cut_down(found, samples[found.sample()], passes, keeps_meaning, limits, cutter)
    )
  }

  CutReport { report, reproducers: cut_down }
}

// A cutter for text, which offers it without each run of lines in turn, from the top. The runs are
// half of its lines at first, then half as long each time, rounded up, and at last single lines.
pub fn drop_lines(text: Text) -> Cuts<Text> { cuts.drop_lines(text) }

fn validate_samples<T: Key + Copy + Owned>(samples: [T], keeps_meaning: fn(T, T) -> Bool)
    fails Problem {
  if samples.is_empty() { fail :no_samples }
  if samples.find_where(sample => not keeps_meaning(sample, sample)) is some(index) {
    fail :rejected_sample(index)
  }
}

fn validate_names<T: Key + Copy + Owned>(passes: [Pass<T>]) fails Problem {
  var names = Set<Text>()
  for pass in passes {
    if not names.add(pass.name) { fail :duplicate_name(pass.name) }
  }
}
