// Compares the checker with brute force, in small random worlds.
import fixcheck { Limits, Pass, check, try_order }
import random
import ./expectations {
  expect_agreement, expect_covered_findings, expect_every_finding, expect_good_orders,
  expect_only_truths, inserted, numbers, pass_set,
}
import ./fixtures { any_size }
import ./worlds { World, defaults, is_among, number, random_world, tight_limits }

test "with room to search, everything is found and the best order is suggested" (seed: u64) {
  var rng = random.new(seed)
  for _ in 0..10 {
    world = random_world(edit rng)
    report = world.check(defaults)
    expect report.coverage.all(coverage => coverage == :complete) and report.is_best_order
    expect_only_truths(world, report)
    expect_every_finding(world, report)
    expect_covered_findings(world, report)
    expect_good_orders(world, defaults, report)

    fewest = world.orders().filter_map(order => world.rounds(order)).min()
    expect report.suggestion.rounds() == fewest

    kept = report.workaround.map(workaround => numbers(workaround.trial)) else []
    for pass in 0..world.tables.size {
      if fewest is not none or kept.has(pass) { continue }
      for at in 0..=kept.size { expect world.rounds(inserted(kept, at, pass)) is none }
    }
  }
}

test "adding samples never hides a loop of one that was completely searched" (seed: u64) {
  var rng = random.new(seed)
  for _ in 0..10 {
    world = random_world(edit rng)
    limits = if rng.below(2) == 0 { defaults } else { tight_limits(edit rng) }
    together = world.check(limits)
    for at, sample in world.samples {
      if together.coverage[at] != :complete { continue }
      for alone in World { ..world, samples: [sample] }.check(limits).loops {
        // The example that stands for it is no longer, and if it's as long, from no later a sample.
        expect together.loops.any(found => {
          pass_set(found.cycle) == pass_set(alone.cycle)
            and (found.cycle.steps.size, found.lead_in.steps.size, found.sample)
              <= (alone.cycle.steps.size, alone.lead_in.steps.size, at)
        })
      }
    }
  }
}

test "a workaround only leaves out passes that loop or break meaning" (seed: u64) {
  var rng = random.new(seed)
  for _ in 0..10 {
    report = random_world(edit rng).check(defaults)
    for name in report.workaround.map(workaround => workaround.left_out) else [] {
      expect report.breaks.any(found => found.pass == name)
        or report.loops.any(found => found.cycle.passes().has(name))
    }
  }
}

fn tight_cases(seed: u64) -> List<(World, Limits<Int>)> {
  var rng = random.new(seed), cases = List<(World, Limits<Int>)>()
  for _ in 0..10 {
    world = random_world(edit rng)
    limits = tight_limits(edit rng)
    cases.push((world, limits))

    // With no break to end its paths, the same world is more likely to reach the limits.
    cases.push((World { ..world, meanings: world.meanings.map(_ => 0) }, limits))
  }

  cases
}

test "under tight limits, nothing false is reported and no gap is hidden" (seed: u64) {
  for (world, limits) in tight_cases(seed) { expect_agreement(world, limits) }
}

fn is_at_most(value: Int, largest: Int) -> Bool { value <= largest }

test "where some values are too large, nothing false is reported and no gap is hidden" (seed: u64) {
  var rng = random.new(seed)
  for _ in 0..10 {
    world = random_world(edit rng)
    largest = rng.below(world.meanings.size)
    limits = Limits<Int> { ..tight_limits(edit rng), is_small_enough: is_at_most(_, largest) }
    expect_agreement(world, limits)
  }
}

// Few random worlds have a result that only the workaround reaches, so this draws many.
fn many_worlds(seed: u64) -> List<World> {
  var rng = random.new(seed)
  List.filled_by(200, _ => random_world(edit rng))
}

const least_search = Limits { ..defaults, max_explored: 1, max_followed: 1, max_orders: 1 }

fn expect_conflict_for_two_results(world: World) {
  report = world.check(least_search)
  workaround = report.workaround else return
  for sample, run in report.suggestion.runs {
    ends = [run, workaround.trial.runs[sample]].filter_map(each => {
      if each.ending is :settled(_) and world.is_final(each.trace.end()) {
        each.trace.end()
      } else {
        none
      }
    })

    if Set.of(ends).size > 1 { expect not report.conflicts.is_empty() }
  }
}

test "a sample that's shown with two final results always gives a conflict" (seed: u64) {
  for world in many_worlds(seed) { expect_conflict_for_two_results(world) }
}

// Each of the next four tests has a seed that once found a bug. It spells out the world that showed
// the bug, and fails if the seed stops drawing it. So if you change how worlds or limits are drawn,
// have these tests try their own worlds directly.

fn expect_agreement_by_seed(seed: u64, including: (World, Limits<Int>)) {
  cases = tight_cases(seed)
  expect cases.has(including)
  for (world, limits) in cases { expect_agreement(world, limits) }
}

test "a search that's completed just as max_followed runs out still judges every choice" {
  world = World {
    tables: [[0, 3, 8, 3, 4, 9, 1, 7, 9, 9], [4, 2, 4, 3, 4, 9, 1, 8, 2, 0]],
    meanings: List.filled(10, 0),
    samples: [6, 3],
  }

  limits = Limits { ..defaults, max_steps: 6, max_explored: 3, max_followed: 1, max_orders: 5 }
  expect_agreement_by_seed(9848400199052378098, including: (world, limits))
}

test "a choice whose paths were only partly searched isn't called decisive" {
  world = World {
    tables: [[5, 2, 2, 3, 4, 5, 6, 7], [0, 4, 2, 6, 4, 1, 6, 0], [0, 2, 2, 0, 3, 2, 6, 7]],
    meanings: List.filled(8, 0),
    samples: [7, 0],
  }

  limits = Limits { ..defaults, max_steps: 6, max_explored: 2, max_followed: 1, max_orders: 7 }
  expect_agreement_by_seed(88549128568752256, including: (world, limits))
}

test "a pass that only has work in the workaround isn't called idle" {
  world = World {
    tables: [
      [7, 1, 4, 3, 4, 5, 6, 2],
      [2, 3, 2, 5, 4, 5, 6, 1],
      [1, 2, 2, 3, 3, 0, 1, 4],
      [4, 3, 0, 4, 4, 1, 4, 7],
    ],
    meanings: [0, 0, 0, 0, 0, 1, 0, 0],
    samples: [6, 3],
  }

  limits = Limits { ..defaults, max_steps: 7, max_explored: 1, max_followed: 3, max_orders: 4 }
  expect_agreement_by_seed(13229608867337423023, including: (world, limits))
}

test "a result that only the workaround reaches gives a conflict" {
  worlds = many_worlds(2301205462978208374)
  expect worlds.has(World {
    tables: [[1, 5, 2, 5, 4, 4, 6], [3, 2, 2, 1, 4, 3, 6]],
    meanings: List.filled(7, 0),
    samples: [4, 0, 3],
  })

  for world in worlds { expect_conflict_for_two_results(world) }
}

// A value that knows which sample it came from, so that a pass can tell that it's broken.
data Tagged { sample: Int, value: Int }

fn look_up_or_panic(tagged: Tagged, world: World, pass: Int) -> Tagged {
  if not world.agree(tagged.sample, tagged.value) { panic("a pass was run on a broken value") }
  Tagged { ..tagged, value: world.tables[pass][tagged.value] }
}

test "no search, trial or replay runs a pass on a value that has lost its meaning" (seed: u64) {
  var rng = random.new(seed)
  for _ in 0..10 {
    world = random_world(edit rng)
    samples = world.samples.map(sample => Tagged { sample, value: sample })
    passes = List.filled_by(world.tables.size, at => {
      Pass<Tagged> { name: "{at}", apply: look_up_or_panic(_, world, at) }
    })

    chosen = if rng.below(2) == 0 { defaults } else { tight_limits(edit rng) }
    limits = Limits<Tagged> {
      max_steps: chosen.max_steps,
      is_small_enough: any_size,
      max_explored: chosen.max_explored,
      max_followed: chosen.max_followed,
      max_orders: chosen.max_orders,
    }

    _ = check(passes, samples, (a, b) => world.agree(a.value, b.value), limits)
    _ = try_order(passes, samples, (a, b) => world.agree(a.value, b.value), limits)
  }
}

test "coverage is complete if the limits have room for just the values that keep meaning" (
  seed: u64,
) {
  var rng = random.new(seed)
  for _ in 0..10 {
    world = World { ..random_world(edit rng), samples: [0] }
    distances = world.distances(0)
    report = world.check(Limits {
      max_steps: max(1, distances.values().max() else panic("the sample is among them")),
      is_small_enough: is_among(_, distances.keys()),
      max_explored: distances.size,
      max_followed: 1,
    })

    expect report.coverage == [:complete]
    expect_every_finding(world, report)
  }
}

// A world whose values have two parts, each with its own passes. `is_first` says whose each pass
// is.
fn side_by_side(first: World, second: World, is_first: [Bool]) -> World {
  width = second.meanings.size
  size = first.meanings.size * width
  World {
    tables: List.filled_by(is_first.size, at => {
      pass = is_first[..at].count(other => other == is_first[at])
      List.filled_by(size, value => {
        (a, b) = (value / width, value % width)
        if is_first[at] {
          first.tables[pass][a] * width + b
        } else {
          a * width + second.tables[pass][b]
        }
      })
    }),
    meanings: first.meanings.flat_map(a => second.meanings.map(b => 2 * a + b)),
    samples: [first.samples[0] * width + second.samples[0]],
  }
}

// Few random worlds have a result that depends on where a loop is left, so this looks for them.
fn world_with_results(edit rng: random.Rng, has_loop: Bool) -> World {
  loop {
    world = random_world(edit rng)
    sample = world.samples[0]
    if not has_loop and world.results(sample).size > 0 { return world }
    if world.results(sample).size > 1 and not world.has_decisive_choice(sample) { return world }
  }
}

test "unrelated passes neither hide a conflict nor get the blame for it" (seed: u64) {
  var rng = random.new(seed)
  first = world_with_results(edit rng, has_loop: true)
  second = world_with_results(edit rng, has_loop: rng.below(2) == 0)
  var is_first = first.tables.map(_ => true) + second.tables.map(_ => false)
  rng.shuffle(edit is_first)

  report = side_by_side(first, second, is_first).check(Limits { ..defaults, max_orders: 1 })
  sides =
    report.conflicts.map(found => (is_first[number(found.first)], is_first[number(found.second)]))
  expect sides.all(((one, other)) => one == other)
  expect sides.has((true, true))
  expect sides.has((false, false)) == (second.results(second.samples[0]).size > 1)
}
