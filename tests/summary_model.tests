// Compares the summary with a plain version, in small random worlds.
import fixcheck { Known, Report }
import random
import ./worlds { defaults, random_world, tight_limits }

// The same for two findings just when they match.
fn title(known: Known) -> (Text, List<Text>) {
  match known {
    :meaning_break(pass) => ("break", [pass])
    :loop(passes) => ("loop", Set.of(passes).keys().sorted())
    :conflict(first, second) => ("conflict", [first, second].sorted())
  }
}

fn findings(report: Report<Int>) -> List<Known> {
  report.breaks.map(found => Known.meaning_break(found.pass))
    + report.loops.map(found => Known.loop(found.cycle.passes()))
    + report.conflicts.map(found => Known.conflict(found.first, found.second))
}

fn plain_summary(report: Report<Int>, known: [Known]) -> Text {
  var new = Map<Text, Int>(), known_count = 0
  for found in findings(report) {
    if known.map(title).has(title(found)) {
      known_count += 1
    } else {
      new.increment(title(found).0)
    }
  }

  counts = new.map((kind, count) => if count == 1 { "1 {kind}" } else { "{count} {kind}s" })
  var line = "New: {counts.join(", ")}."
  if counts.is_empty() {
    is_cut_short = report.coverage.any(coverage => coverage is :partial(_))
    failed = report.suggestion.runs.count(run => {
      run.ending is :looped(_) | :broke_meaning | :gave_up(_)
    })

    samples = if failed == 1 { "1 sample" } else { "{failed} samples" }
    line = if failed == 0 {
      if is_cut_short { "Nothing new, but the search was cut short." } else { "All clear." }
    } else if is_cut_short {
      "Nothing new, but the search was cut short and the suggested order fails on {samples}."
    } else {
      "Nothing new, but the suggested order fails on {samples}."
    }
  }

  if known_count > 0 { line.add(" {known_count} known.") }
  line
}

// A world has at most four passes, so some of these names aren't real.
fn random_known(edit rng: random.Rng) -> Known {
  match rng.below(3) {
    0 => :meaning_break("{rng.below(5)}")
    1 => :loop(List.filled_by(rng.below(5), _ => "{rng.below(5)}"))
    else => :conflict("{rng.below(5)}", "{rng.below(5)}")
  }
}

test "each finding is counted once, and as new unless it's listed" (seed: u64) {
  var rng = random.new(seed)
  for _ in 0..10 {
    world = random_world(edit rng)
    report = world.check(if rng.below(2) == 0 { defaults } else { tight_limits(edit rng) })
    var known = List.filled_by(rng.below(12), _ => random_known(edit rng))
    known.extend(findings(report).filter(_ => rng.below(2) == 0))
    rng.shuffle(edit known)

    text = report.describe(value => "{value}")
    expect report.summary(known) == plain_summary(report, known)
    expect report.summary([]) == plain_summary(report, [])
    expect report.summary(findings(report)) == plain_summary(report, findings(report))
    expect report.describe(value => "{value}") == text
  }
}
