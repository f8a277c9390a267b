// Cuts a finding's sample down for as long as one of its cuts still shows the finding.
import ./checking { investigate }
import ./cuts { Cuts }
import ./findings {
  Finding, findings_in, identity_of, index_makes_no_difference, is_example_of, is_true_finding,
  reported_finding_is_true, with_sample,
}
import ./limits { Limits }
import ./reproducers { CutEnding, Reproducer }
import ./rewriting { Pass }

part proofs/cutting

// What came of a value that was tried.
// - was_sample: it showed the finding, and so it is or has been the sample.
// - ruled_out: it's unfit, or was searched completely and doesn't show the finding.
// - partly_searched: it wasn't seen to show the finding, but a limit was reached.
type Outcome = was_sample | ruled_out | partly_searched

type Cutting<T: Key + Copy + Owned> {
  sample: T,
  // The example from that sample. Cuts are compared with this and not with the report's, so that a
  // conflict which has become decisive stays so.
  finding: Finding<T>,
  // The original sample, and each cut that has been tried.
  outcomes: Map<T, Outcome>,
}

pub fn cut_down<T: Key + Copy + Owned>(
  finding: Finding<T>,
  sample: T,
  passes: [Pass<T>],
  keeps_meaning: fn(T, T) -> Bool,
  limits: Limits<T>,
  cutter: fn(T) -> Cuts<T>,
) -> Reproducer<T> {
  spec was_true = is_true_finding(passes, sample, finding, keeps_meaning)
  claim result.sample == finding.sample() and result.finding.sample() == finding.sample()
  claim is_example_of(result.finding, finding)
  claim if was_true {
    is_true_finding(passes, result.value, result.finding, keeps_meaning)
  }

  claim if result.ending == :minimal {
    is_minimal(sample, result, passes, keeps_meaning, limits, cutter)
  }

  var cutting = Cutting<T> { sample, finding, outcomes: Map() }
  cutting.outcomes[sample] = :was_sample
  spec var history = History<T> { samples: [sample] }
  loop {
    invariant is_chain_of_cuts(history.samples, sample, cutting.sample, cutter)
    invariant cutting.has_true_outcomes(history.samples, passes, keeps_meaning, limits)
    invariant is_example_of(cutting.finding, finding)
    invariant if was_true { cutting.is_true(passes, keeps_meaning) }
    decreases limits.max_tries + 1 - cutting.outcomes.size

    spec before = cutting.finding
    cuts = cutter(cutting.sample)
    ending = cutting.try_cuts(cuts, passes, keeps_meaning, limits) else {
      proof cuts_stay_ruled_out(before, cutting.finding, passes, keeps_meaning, limits)
      spec history = History { samples: history.samples + [cutting.sample] }
      continue
    }

    reproducer = cutting.reproducer(finding.sample(), passes, ending)
    proof index_makes_no_difference(
      passes,
      reproducer.value,
      cutting.finding,
      finding.sample(),
      keeps_meaning,
    )
    proof cuts_stay_ruled_out(before, reproducer.finding, passes, keeps_meaning, limits)
    proof history_shows_it_minimal(
      history, sample, reproducer, passes, keeps_meaning, limits, cutter,
    )
    return reproducer
  }
}

fn Cutting.reproducer(self, index: Int, passes: [Pass<T>], ending: CutEnding) -> Reproducer<T> {
  used = @finding.passes()
  Reproducer {
    sample: index,
    value: @sample,
    finding: with_sample(@finding, index),
    passes: passes.map(pass => pass.name).filter(name => used.has(name)),
    ending,
  }
}

// Tries the sample's cuts in order. Returns none as soon as one of them has become the sample.
fn Cutting.try_cuts(
  edit self,
  cuts: Cuts<T>,
  passes: [Pass<T>],
  keeps_meaning: fn(T, T) -> Bool,
  limits: Limits<T>,
) -> CutEnding? {
  claim is_example_of(@finding, old @finding)
  claim if (old self).is_true(passes, keeps_meaning) { @is_true(passes, keeps_meaning) }
  claim if result is none { old @outcomes.size < @outcomes.size <= limits.max_tries + 1 }
  claim if result is none { offers(cuts, @sample) } else { @sample == old @sample }
  claim @has_true_new_outcomes(old self, passes, keeps_meaning, limits)
  claim if result == :minimal { @leaves_no_doubt(cuts, cuts.count) }

  var ending = CutEnding.minimal
  for at in 0..cuts.count {
    invariant @sample == old @sample and identical(@finding, old @finding)
    invariant @outcomes.size >= old @outcomes.size
    invariant @outcomes.get(@sample) != :was_sample or (old @outcomes).get(@sample) == :was_sample
    invariant @has_true_new_outcomes(old self, passes, keeps_meaning, limits)
    invariant if ending == :minimal { @leaves_no_doubt(cuts, at) }

    cut = cuts.make(at)
    if not @outcomes.has(cut) {
      if @tries() >= limits.max_tries { return :out_of_tries }
      outcome = @try_cut(cut, passes, keeps_meaning, limits)
      @outcomes[cut] = outcome
      if outcome == :was_sample { return none }
    }

    // A cut that's passed over leaves as much doubt as it did when it was tried.
    if @outcomes[cut] == :partly_searched { ending = :unsure }
  }

  ending
}

fn Cutting.tries(self) -> Int { @outcomes.size - 1 }

// Checks a cut alone, and makes it the sample if it shows the finding.
fn Cutting.try_cut(
  edit self,
  cut: T,
  passes: [Pass<T>],
  keeps_meaning: fn(T, T) -> Bool,
  limits: Limits<T>,
) -> Outcome {
  claim if result == :was_sample {
    @sample == cut and is_example_of(@finding, old @finding) and @is_true(passes, keeps_meaning)
  } else {
    identical(self, old self)
  }

  claim if result == :ruled_out { is_ruled_out(cut, @finding, passes, keeps_meaning, limits) }

  if not keeps_meaning(cut, cut) { return :ruled_out }
  if not limits.is_small_enough(cut) { return :partly_searched }

  report = investigate(passes, [cut], keeps_meaning, limits)
  if findings_in(report).first_where(found => shows(found, @finding)) is some(found) {
    proof reported_finding_is_true(passes, [cut], report, found, keeps_meaning)
    @sample = cut
    @finding = found
    return :was_sample
  }

  if report.coverage[0] == :complete { :ruled_out } else { :partly_searched }
}

// Whether an example from a cut can take the place of the one that's wanted.
fn shows<T: Key + Copy + Owned>(example: Finding<T>, wanted: Finding<T>) -> Bool {
  claim result == is_example_of(example, wanted)

  identity_of(example) == identity_of(wanted) and (is_decisive(example) or not is_decisive(wanted))
}

fn is_decisive<T: Key + Copy + Owned>(finding: Finding<T>) -> Bool {
  finding is :conflict(found) and found.is_decisive
}
