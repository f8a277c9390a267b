// Compares cutting with a plain version, in small random worlds. A cutter is a table of each
// value's cuts, which may be any values at all.
import fixcheck { CutEnding, CutReport, Cuts, Finding, Limits, Pass, Report, Trace, check_and_cut }
import random
import ./expectations { expect_true_break, expect_true_conflict, expect_true_loop }
import ./worlds { World, defaults, is_among, number, random_world, tight_limits, unfit }

data Case { world: World, cuts: List<List<Int>>, limits: Limits<Int> }

fn random_case(edit rng: random.Rng) -> Case {
  var world = random_world(edit rng)
  size = world.meanings.size
  for value in 0..size {
    if not world.samples.has(value) and rng.below(8) == 0 { world.meanings[value] = unfit }
  }

  small = List.filled_by(size, value => value).filter(_ => rng.below(8) > 0)
  searches = if rng.below(2) == 0 { defaults } else { tight_limits(edit rng) }
  Case {
    world,
    cuts: List.filled_by(size, _ => List.filled_by(rng.below(5), _ => rng.below(size))),
    limits: Limits { ..searches, is_small_enough: is_among(_, small), max_tries: 1 + rng.below(8) },
  }
}

fn look_up_or_panic(value: Int, case: Case, pass: Int) -> Int {
  if not case.world.agree(value, value) { panic("a pass was run on an unfit value") }
  if not case.limits.is_small_enough(value) and not case.world.samples.has(value) {
    panic("a pass was run on a value that's too large")
  }

  case.world.tables[pass][value]
}

fn Case.check_and_cut(self) -> CutReport<Int> {
  passes = List.filled_by(@world.tables.size, at => {
    Pass<Int> { name: "{at}", apply: look_up_or_panic(_, self, at) }
  })

  check_and_cut(
    passes,
    @world.samples,
    (sample, value) => @world.agree(sample, value),
    @limits,
    value => Cuts.of(@cuts[value]),
  )
}

// A finding, with what it's recognized by, and all of its steps.
data Example { sample: Int, title: Text, is_decisive: Bool = false, traces: List<Trace<Int>> }

fn example(finding: Finding<Int>) -> Example {
  match finding {
    :meaning_break(found) => {
      Example { sample: found.sample, title: "break {found.pass}", traces: [found.trace] }
    }
    :loop(found) => Example {
      sample: found.sample,
      title: "loop {Set.of(found.cycle.passes()).keys().sorted()}",
      traces: [found.lead_in, found.cycle],
    }
    :conflict(found) => Example {
      sample: found.sample,
      title: "conflict {[found.first, found.second].sorted()}",
      is_decisive: found.is_decisive,
      traces: [found.lead_in, found.after_first, found.after_second],
    }
  }
}

fn examples(report: Report<Int>) -> List<Example> {
  report.breaks.map(found => example(:meaning_break(found)))
    + report.loops.map(found => example(:loop(found)))
    + report.conflicts.map(found => example(:conflict(found)))
}

// The report of a cut, if it's fit and small enough to have one.
fn Case.alone(self, cut: Int) -> Report<Int>? {
  if not @world.agree(cut, cut) or not @limits.is_small_enough(cut) { return none }
  World { ..@world, samples: [cut] }.check(@limits)
}

fn Case.shown(self, cut: Int, wanted: Example) -> Example? {
  examples(try @alone(cut)).first_where(found => {
    found.title == wanted.title and (found.is_decisive or not wanted.is_decisive)
  })
}

fn Case.cut_down(self, original: Example) -> (Example, CutEnding) {
  var best = original, samples: List<Int> = [@world.samples[original.sample]], tried = List<Int>()
  loop {
    cuts = @cuts[samples[samples.size - 1]]
    cut = cuts.first_where(cut => cut != samples[0] and not tried.has(cut)) else break
    if tried.size == @limits.max_tries { return (best, :out_of_tries) }
    tried.push(cut)
    found = @shown(cut, best) else continue
    best = Example { ..found, sample: original.sample }
    samples.push(cut)
  }

  is_minimal = @cuts[samples[samples.size - 1]].all(cut => {
    not @world.agree(cut, cut)
      or samples.has(cut)
      or (@alone(cut) is some(report)
        and report.coverage == [:complete]
        and @shown(cut, best) is none)
  })

  (best, if is_minimal { :minimal } else { :unsure })
}

test "each reproducer is the one that the rules give, and really happens" (seed: u64) {
  var rng = random.new(seed)
  for _ in 0..10 {
    case = random_case(edit rng)
    checked = case.check_and_cut()
    report = case.world.check(case.limits)
    originals = examples(report)
    expect examples(checked.report) == originals and checked.reproducers.size == originals.size
    expect checked.report.describe(value => "{value}") == report.describe(value => "{value}")

    for at, reproducer in checked.reproducers {
      (best, ending) = case.cut_down(originals[at])
      expect example(reproducer.finding) == best and reproducer.ending == ending
      expect reproducer.sample == best.sample and reproducer.value == best.traces[0].start
      expect reproducer.passes
        == Set.of(best.traces.flat_map(trace => trace.passes()))
          .keys()
          .sorted_by(name => number(name))

      match reproducer.finding {
        :meaning_break(found) => expect_true_break(case.world, reproducer.value, found)
        :loop(found) => expect_true_loop(case.world, reproducer.value, found)
        :conflict(found) => expect_true_conflict(case.world, reproducer.value, found)
      }
    }
  }
}
