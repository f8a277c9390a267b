// The terms that the claims about cutting are written in.
part of cutting

spec fn Cutting.is_true(self, passes: [Pass<T>], keeps_meaning: fn(T, T) -> Bool) -> Bool {
  is_true_finding(passes, @sample, @finding, keeps_meaning)
}

// Whether each outcome is what it says, if these have been the samples.
spec fn Cutting.has_true_outcomes(
  self,
  samples: [T],
  passes: [Pass<T>],
  keeps_meaning: fn(T, T) -> Bool,
  limits: Limits<T>,
) -> Bool {
  every value, outcome in @outcomes {
    match outcome {
      :was_sample => samples.has(value)
      :ruled_out => is_ruled_out(value, @finding, passes, keeps_meaning, limits)
      :partly_searched => true
    }
  }
}

// The same, of the outcomes that have been added since an earlier state.
spec fn Cutting.has_true_new_outcomes(
  self,
  earlier: Cutting<T>,
  passes: [Pass<T>],
  keeps_meaning: fn(T, T) -> Bool,
  limits: Limits<T>,
) -> Bool {
  every value, outcome in @outcomes {
    earlier.outcomes.get(value) == outcome or match outcome {
      :was_sample => value == @sample
      :ruled_out => is_ruled_out(value, earlier.finding, passes, keeps_meaning, limits)
      :partly_searched => true
    }
  }
}

// Whether the first `count` cuts all have an outcome, and none was only partly searched.
spec fn Cutting.leaves_no_doubt(self, cuts: Cuts<T>, count: Int) -> Bool {
  every at in 0..count {
    @outcomes.get(cuts.make(at)) is some(outcome) and outcome != :partly_searched
  }
}

// The values that have been a finding's sample, in turn.
spec data History<T: Key + Copy + Owned> { samples: List<T> }

// Whether a chain of cuts leads from the original sample to the reproducer, and each of the
// reproducer's own cuts is in that chain or is ruled out.
pub spec fn is_minimal<T: Key + Copy + Owned>(
  original: T,
  reproducer: Reproducer<T>,
  passes: [Pass<T>],
  keeps_meaning: fn(T, T) -> Bool,
  limits: Limits<T>,
  cutter: fn(T) -> Cuts<T>,
) -> Bool {
  opaque
  any history: History<T> {
    is_minimal_after(history, original, reproducer, passes, keeps_meaning, limits, cutter)
  }
}

spec fn is_minimal_after<T: Key + Copy + Owned>(
  history: History<T>,
  original: T,
  reproducer: Reproducer<T>,
  passes: [Pass<T>],
  keeps_meaning: fn(T, T) -> Bool,
  limits: Limits<T>,
  cutter: fn(T) -> Cuts<T>,
) -> Bool {
  opaque
  cuts = cutter(reproducer.value)
  is_chain_of_cuts(history.samples, original, reproducer.value, cutter)
    and every at in 0..cuts.count {
      history.samples.has(cuts.make(at))
        or is_ruled_out(cuts.make(at), reproducer.finding, passes, keeps_meaning, limits)
    }
}

proof fn history_shows_it_minimal<T: Key + Copy + Owned>(
  history: History<T>,
  original: T,
  reproducer: Reproducer<T>,
  passes: [Pass<T>],
  keeps_meaning: fn(T, T) -> Bool,
  limits: Limits<T>,
  cutter: fn(T) -> Cuts<T>,
) {
  claim if is_minimal_after(history, original, reproducer, passes, keeps_meaning, limits, cutter) {
    is_minimal(original, reproducer, passes, keeps_meaning, limits, cutter)
  }
}

spec fn is_chain_of_cuts<T: Key + Copy + Owned>(
  samples: [T],
  first: T,
  last: T,
  cutter: fn(T) -> Cuts<T>,
) -> Bool {
  samples.size > 0
    and samples[0] == first
    and samples[samples.size - 1] == last
    and every at in 1..samples.size { offers(cutter(samples[at - 1]), samples[at]) }
}

spec fn offers<T: Key + Copy + Owned>(cuts: Cuts<T>, cut: T) -> Bool {
  opaque
  any at in 0..cuts.count { cuts.make(at) == cut }
}

// Whether a cut is unfit, or a check of it alone is complete and doesn't report the finding.
spec fn is_ruled_out<T: Key + Copy + Owned>(
  cut: T,
  finding: Finding<T>,
  passes: [Pass<T>],
  keeps_meaning: fn(T, T) -> Bool,
  limits: Limits<T>,
) -> Bool {
  opaque
  if not keeps_meaning(cut, cut) { return true }
  report = investigate(passes, [cut], keeps_meaning, limits)
  limits.is_small_enough(cut)
    and report.coverage == [:complete]
    and every found in findings_in(report) { not is_example_of(found, finding) }
}

// A later example asks no less of a cut, so one that was ruled out needn't be tried again.
proof fn cuts_stay_ruled_out<T: Key + Copy + Owned>(
  earlier: Finding<T>,
  later: Finding<T>,
  passes: [Pass<T>],
  keeps_meaning: fn(T, T) -> Bool,
  limits: Limits<T>,
) {
  require is_example_of(later, earlier)
  claim every cut: T {
    if is_ruled_out(cut, earlier, passes, keeps_meaning, limits) {
      is_ruled_out(cut, later, passes, keeps_meaning, limits)
    }
  }
}
