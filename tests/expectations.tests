// What a report has to say about a world, by the model in worlds.tests.
import fixcheck { Conflict, Interaction, Limits, Loop, MeaningBreak, Report, Trace, Trial }
import ./worlds { World, number }

// Checks a world, and expects all that should hold whatever the limits are.
pub fn expect_agreement(world: World, limits: Limits<Int>) {
  report = world.check(limits)
  expect_only_truths(world, report)
  expect_covered_findings(world, report)
  expect_good_orders(world, limits, report)
  if report.coverage.all(coverage => coverage == :complete) { expect_every_finding(world, report) }
}

pub fn expect_only_truths(world: World, report: Report<Int>) {
  for found in report.enables + report.undoes {
    (sample, start) = (world.samples[found.sample], found.lead_in.end())
    expect world.replays(sample, sample, found.lead_in)
      and world.replays(sample, start, found.trace)
    expect found.trace.passes() == [found.first, found.second]
    match found.relation {
      :enables => expect world.tables[number(found.second)][start] == start
      :undoes => expect found.trace.end() == start
    }
  }

  for found in report.loops { expect_true_loop(world, world.samples[found.sample], found) }
  for found in report.conflicts {
    expect_true_conflict(world, world.samples[found.sample], found)
  }

  for found in report.breaks { expect_true_break(world, world.samples[found.sample], found) }

  expect_honest_orders(world, report)
  expect_runs_among_findings(world, report.suggestion, report)
  if report.workaround is some(workaround) {
    expect_runs_among_findings(world, workaround.trial, report)
  }
}

pub fn expect_true_loop(world: World, sample: Int, found: Loop<Int>) {
  start = found.lead_in.end()
  expect world.replays(sample, sample, found.lead_in)
  expect world.replays(sample, start, found.cycle) and found.cycle.end() == start
  expect found.cycle.steps.size > 0
}

pub fn expect_true_conflict(world: World, sample: Int, found: Conflict<Int>) {
  expect world.replays(sample, sample, found.lead_in)
  for (pass, side) in [(found.first, found.after_first), (found.second, found.after_second)] {
    expect world.replays(sample, found.lead_in.end(), side) and world.is_final(side.end())
    expect side.steps[0].pass == pass and world.agree(sample, side.end())
  }

  expect found.first != found.second and found.after_first.end() != found.after_second.end()
  if found.is_decisive {
    expect world.part_for_good(sample, found.after_first.after(1), found.after_second.after(1))
  }
}

pub fn expect_true_break(world: World, sample: Int, found: MeaningBreak<Int>) {
  steps = found.trace.steps
  expect world.replays(sample, sample, found.trace) and steps.last()?.pass == found.pass
  expect steps.find_where(step => not world.agree(sample, step.value)) == steps.size - 1
}

// A report never shows something in a run that its findings leave out.
fn expect_runs_among_findings(world: World, trial: Trial<Int>, report: Report<Int>) {
  for sample, run in trial.runs {
    passes = run.trace.passes()
    expect not passes.any(pass => report.idle_passes.has(pass))
    if run.ending is :looped(from) {
      expect passes[from..].all(pass => report.loops.any(found => {
        found.cycle.passes().has(pass)
          and world.has_loop(world.samples[sample], pass_set(found.cycle))
      }))
    }

    if run.ending is :broke_meaning {
      expect report.breaks.any(found => {
        found.pass == passes.last()
          and (found.trace.steps.size, found.sample) <= (passes.size, sample)
      })
    }
  }
}

fn expect_honest_orders(world: World, report: Report<Int>) {
  suggested = numbers(report.suggestion)
  expect world.orders().has(suggested)
  if report.suggestion.is_sufficient() {
    expect world.rounds(suggested) is some(rounds) and report.suggestion.rounds() == rounds
  }

  if report.workaround is some(workaround) {
    kept = numbers(workaround.trial)
    expect workaround.trial.is_sufficient() and world.rounds(kept) is not none
    expect (kept + workaround.left_out.map(name => number(name))).sorted() == suggested.sorted()
  }
}

pub fn expect_good_orders(world: World, limits: Limits<Int>, report: Report<Int>) {
  suggested = numbers(report.suggestion)
  for at, sample in world.samples {
    rounds = if report.suggestion.runs[at].ending is :settled(n) { some(Int(n)) } else { none }
    expect rounds == world.rounds_within(limits, suggested, sample)
  }

  cost = world.cost(limits, suggested)
  listed = suggested.sorted()
  expect suggested == listed or cost < world.cost(limits, listed)

  all = world.orders()
  if all.size <= limits.max_orders { expect report.is_best_order }
  if report.is_best_order { expect all.all(order => cost <= world.cost(limits, order)) }

  kept = report.workaround.map(workaround => numbers(workaround.trial)) else []
  if cost.0 == 0 { expect report.workaround is none }
  for pass in listed {
    if cost.0 == 0 or kept.has(pass) { continue }
    for at in 0..=kept.size { expect world.cost(limits, inserted(kept, at, pass)).0 > 0 }
  }
}

pub fn expect_every_finding(world: World, report: Report<Int>) {
  var enables = Set<(Int, Int)>(), undoes = Set<(Int, Int)>(), conflicts = Set<(Int, Int)>()
  var looping = Set<Int>(), breaking = Set<Int>(), used = Set<Int>()
  for sample in world.samples {
    for value in world.reached(sample, sample) {
      for a, first in world.tables {
        next = first[value]
        if next == value { continue }
        used.add(a)
        if not world.agree(sample, next) {
          breaking.add(a)
          continue
        }

        if world.reached(sample, next).has(value) { looping.add(a) }
        for b, second in world.tables {
          if second[value] == value and second[next] != next { enables.add((a, b)) }
          if second[next] == value { undoes.add((a, b)) }
          if a < b and second[value] != value and world.part_for_good(sample, next, second[value]) {
            conflicts.add((a, b))
          }
        }
      }
    }
  }

  // A conflict that's in doubt is a choice between leaving a loop and staying in it, and the two
  // ways out that it shows have no result in common.
  for found in report.conflicts {
    if found.is_decisive { continue }
    sample = world.samples[found.sample]
    (start, steps) = (found.lead_in.end(), found.after_second.steps)
    expect steps.find_where(step => not world.reached(sample, step.value).has(start)) is some(out)
      and out > 0
      and world.part_for_good(sample, found.after_first.after(1), steps[out].value)
  }

  decisive = report.conflicts.filter(found => found.is_decisive)
  expect Set.of(report.enables.map(each => (number(each.first), number(each.second)))) == enables
  expect Set.of(report.undoes.map(each => (number(each.first), number(each.second)))) == undoes
  expect Set.of(decisive.map(each => (number(each.first), number(each.second)))) == conflicts
  expect report.conflicts.is_empty() == world.samples.all(sample => world.results(sample).size < 2)
  expect Set.of(report.loops.flat_map(each => each.cycle.passes()).map(number)) == looping
  expect Set.of(report.breaks.map(each => number(each.pass))) == breaking
  expect report.idle_passes.size == world.tables.size - used.size
  expect report.idle_passes.all(name => not used.has(number(name)))
}

// Whatever shows within the changes that `coverage` says were all tried is reported, by an example
// that's no longer, and if it's as long, from no later a sample.
pub fn expect_covered_findings(world: World, report: Report<Int>) {
  text = report.describe(value => "{value}")
  for at, sample in world.samples {
    expect text.contains("Sample {at} was only partly") == (report.coverage[at] != :complete)
    covered = if report.coverage[at] is :partial(changes) { changes } else { Int.max_value() }
    for value, distance in world.distances(sample) {
      for pass, results in world.tables {
        if distance + 1 > covered or world.agree(sample, results[value]) { continue }
        expect report.breaks.any(found => {
          number(found.pass) == pass
            and (found.trace.steps.size, found.sample) <= (distance + 1, at)
        })
      }
    }

    for value, distance in world.distances(sample) {
      for a, first in world.tables {
        next = first[value]
        if distance + 1 > covered or next == value { continue }
        expect not report.idle_passes.has("{a}")
        if not world.agree(sample, next) { continue }
        for b, second in world.tables {
          if distance + 2 > covered or second[next] == next { continue }
          if second[value] == value { expect has_pair(report.enables, a, b, (distance, at)) }
          if second[next] == value { expect has_pair(report.undoes, a, b, (distance, at)) }
        }
      }
    }
  }

  loops = report.loops.map(found => pass_set(found.cycle))
  for found in report.undoes { expect loops.has(pass_set(found.trace)) }

  expect are_distinct(report.conflicts.map(found => [found.first, found.second].sorted()))
  expect are_distinct(loops)
  expect are_distinct(report.breaks.map(found => found.pass))
  expect report.breaks.map(found => (found.trace.steps.size, found.sample)).is_sorted()
  expect report.loops.map(found => found.cycle.steps.size).is_sorted()
  expect report.conflicts.map(found => not found.is_decisive).is_sorted()
}

fn are_distinct<K: Key + Copy>(keys: [K]) -> Bool { Set.of(keys).size == keys.size }

fn has_pair(found: [Interaction<Int>], first: Int, second: Int, longest: (Int, Int)) -> Bool {
  found.any(each => {
    (number(each.first), number(each.second)) == (first, second)
      and (each.lead_in.steps.size, each.sample) <= longest
  })
}

pub fn inserted(order: [Int], at: Int, pass: Int) -> List<Int> {
  var longer = copy order
  longer.insert(at, pass)
  longer
}

pub fn numbers(trial: Trial<Int>) -> List<Int> { trial.names().map(name => number(name)) }

pub fn pass_set(trace: Trace<Int>) -> List<Int> {
  Set.of(trace.passes().map(number)).keys().sorted()
}
