// Compares the checker with brute force, in small random worlds. A value is a number, a pass is a
// table of its results, and a pass's name is its position.
import fixcheck {
  Conflict, Interaction, Limits, Loop, MeaningBreak, Pass, Report, Trace, Trial, check, try_order,
}
import random
import ./fixtures { any_size, every_order }

pub const defaults = Limits<Int> { is_small_enough: any_size }

pub data World { tables: List<List<Int>>, meanings: List<Int>, samples: List<Int> }

pub fn random_world(edit rng: random.Rng) -> World {
  size = 2 + rng.below(9)
  busyness = 1 + rng.below(4)
  is_all_sound = rng.below(2) == 0
  World {
    tables: List.filled_by(1 + rng.below(4), _ => {
      List.filled_by(size, value => if rng.below(6) < busyness { rng.below(size) } else { value })
    }),
    meanings: List.filled_by(size, _ => if is_all_sound or rng.below(5) > 0 { 0 } else { 1 }),
    samples: List.filled_by(1 + rng.below(3), _ => rng.below(size)),
  }
}

fn look_up(value: Int, results: [Int]) -> Int { results[value] }

pub fn World.check(self, limits: Limits<Int>) -> Report<Int> {
  passes = List.filled_by(@tables.size, at => {
    Pass<Int> { name: "{at}", apply: look_up(_, @tables[at]) }
  })

  check(passes, @samples, (sample, value) => @agree(sample, value), limits)
}

pub fn number(name: Str) -> Int { name.to_int() else panic("not a pass: {name}") }

// The meaning of a value that differs even from itself.
pub const unfit = -1

pub fn World.agree(self, a: Int, b: Int) -> Bool {
  @meanings[a] == @meanings[b] and @meanings[a] != unfit
}

fn World.is_final(self, value: Int) -> Bool { @tables.all(results => results[value] == value) }

// The values that `start` leads to while keeping the sample's meaning. If it has lost that meaning
// itself, there are none.
fn World.reached(self, sample: Int, start: Int) -> List<Int> {
  if not @agree(sample, start) { return [] }
  var values: List<Int> = [start]
  for _ in @meanings {
    for value in copy values {
      for results in @tables {
        if @agree(sample, results[value]) { values.push_unique(results[value]) }
      }
    }
  }

  values
}

// The fewest changes that lead from a sample to each value, while keeping its meaning.
fn World.distances(self, sample: Int) -> Map<Int, Int> {
  var distances = Map.of_pairs([(sample, 0)])
  for distance in 1..@meanings.size {
    for value in distances.keys() {
      for results in @tables {
        next = results[value]
        if distances.has(next) or not @agree(sample, next) { continue }
        distances[next] = distance
      }
    }
  }

  distances
}

fn World.ends(self, sample: Int, start: Int) -> List<Int> {
  @reached(sample, start).filter(value => @is_final(value))
}

fn World.results(self, sample: Int) -> List<Int> { @ends(sample, sample) }

// Whether the sample leads to a loop that uses each of these passes, and no other.
fn World.has_loop(self, sample: Int, passes: [Int]) -> Bool {
  alone = World { ..self, tables: passes.map(pass => @tables[pass]) }
  @reached(sample, sample).any(start => alone.tables.all(results => {
    alone.reached(sample, start).any(value => {
      results[value] != value and alone.reached(sample, results[value]).has(start)
    })
  }))
}

// Whether the trace starts here, and each of its steps is a change that its pass makes to a value
// that has the sample's meaning.
fn World.replays(self, sample: Int, start: Int, trace: Trace<Int>) -> Bool {
  var value = start
  for step in trace.steps {
    if not @agree(sample, value) { return false }
    if step.value == value or step.value != @tables[number(step.pass)][value] { return false }
    value = step.value
  }

  trace.start == start
}

// The rounds that an order needs for every sample, or none if it fails one.
fn World.rounds(self, order: [Int]) -> Int? {
  var most = 0
  for sample in @samples {
    var value = sample, rounds = 0
    while order.any(pass => @tables[pass][value] != value) {
      if rounds > @meanings.size { return none }
      for pass in order {
        value = @tables[pass][value]
        if not @agree(sample, value) { return none }
      }

      rounds += 1
    }

    most = max(most, rounds)
  }

  most
}

// The rounds that an order needs for one sample, or none if it fails or goes beyond the limits.
fn World.rounds_within(self, limits: Limits<Int>, order: [Int], sample: Int) -> Int? {
  var value = sample, rounds = 0, steps = 0
  while order.any(pass => @tables[pass][value] != value) {
    for pass in order {
      if @tables[pass][value] == value { continue }
      value = @tables[pass][value]
      steps += 1
      if steps > limits.max_steps or not @agree(sample, value) { return none }
      if not limits.is_small_enough(value) { return none }
    }

    rounds += 1
  }

  rounds
}

// What orders are ranked by: unsettled samples, the most rounds for one, and the total rounds.
fn World.cost(self, limits: Limits<Int>, order: [Int]) -> (Int, Int, Int) {
  rounds = @samples.filter_map(sample => @rounds_within(limits, order, sample))
  (@samples.size - rounds.size, rounds.max() else 0, rounds.sum())
}

fn World.orders(self) -> List<List<Int>> { every_order(List.filled_by(@tables.size, pass => pass)) }

fn inserted(order: [Int], at: Int, pass: Int) -> List<Int> {
  var longer = copy order
  longer.insert(at, pass)
  longer
}

fn numbers(trial: Trial<Int>) -> List<Int> { trial.names().map(name => number(name)) }

fn pass_set(trace: Trace<Int>) -> List<Int> { Set.of(trace.passes().map(number)).keys().sorted() }

fn expect_only_truths(world: World, report: Report<Int>) {
  for found in report.enables + report.undoes {
    (sample, start) = (world.samples[found.sample], found.lead_in.end())
    expect world.replays(sample, sample, found.lead_in)
      and world.replays(sample, start, found.trace)
    expect found.trace.passes() == [found.first, found.second]
    match found.relation {
      :enables => expect world.tables[number(found.second)][start] == start
      :undoes => expect found.trace.end() == start
    }
  }

  for found in report.loops { expect_true_loop(world, world.samples[found.sample], found) }
  for found in report.conflicts {
    expect_true_conflict(world, world.samples[found.sample], found)
  }

  for found in report.breaks { expect_true_break(world, world.samples[found.sample], found) }

  expect_honest_orders(world, report)
  expect_runs_among_findings(world, report.suggestion, report)
  if report.workaround is some(workaround) {
    expect_runs_among_findings(world, workaround.trial, report)
  }
}

pub fn expect_true_loop(world: World, sample: Int, found: Loop<Int>) {
  start = found.lead_in.end()
  expect world.replays(sample, sample, found.lead_in)
  expect world.replays(sample, start, found.cycle) and found.cycle.end() == start
  expect found.cycle.steps.size > 0
}

pub fn expect_true_conflict(world: World, sample: Int, found: Conflict<Int>) {
  expect world.replays(sample, sample, found.lead_in)
  for (pass, side) in [(found.first, found.after_first), (found.second, found.after_second)] {
    expect world.replays(sample, found.lead_in.end(), side) and world.is_final(side.end())
    expect side.steps[0].pass == pass and world.agree(sample, side.end())
  }

  expect found.first != found.second and found.after_first.end() != found.after_second.end()
  if found.is_decisive {
    expect world.part_for_good(sample, found.after_first.after(1), found.after_second.after(1))
  }
}

pub fn expect_true_break(world: World, sample: Int, found: MeaningBreak<Int>) {
  steps = found.trace.steps
  expect world.replays(sample, sample, found.trace) and steps.last()?.pass == found.pass
  expect steps.find_where(step => not world.agree(sample, step.value)) == steps.size - 1
}

// A report never shows something in a run that its findings leave out.
fn expect_runs_among_findings(world: World, trial: Trial<Int>, report: Report<Int>) {
  for sample, run in trial.runs {
    passes = run.trace.passes()
    expect not passes.any(pass => report.idle_passes.has(pass))
    if run.ending is :looped(from) {
      expect passes[from..].all(pass => report.loops.any(found => {
        found.cycle.passes().has(pass)
          and world.has_loop(world.samples[sample], pass_set(found.cycle))
      }))
    }

    if run.ending is :broke_meaning {
      expect report.breaks.any(found => {
        found.pass == passes.last()
          and (found.trace.steps.size, found.sample) <= (passes.size, sample)
      })
    }
  }
}

fn expect_honest_orders(world: World, report: Report<Int>) {
  suggested = numbers(report.suggestion)
  expect world.orders().has(suggested)
  if report.suggestion.is_sufficient() {
    expect world.rounds(suggested) is some(rounds) and report.suggestion.rounds() == rounds
  }

  if report.workaround is some(workaround) {
    kept = numbers(workaround.trial)
    expect workaround.trial.is_sufficient() and world.rounds(kept) is not none
    expect (kept + workaround.left_out.map(name => number(name))).sorted() == suggested.sorted()
  }
}

fn expect_good_orders(world: World, limits: Limits<Int>, report: Report<Int>) {
  suggested = numbers(report.suggestion)
  for at, sample in world.samples {
    rounds = if report.suggestion.runs[at].ending is :settled(n) { some(Int(n)) } else { none }
    expect rounds == world.rounds_within(limits, suggested, sample)
  }

  cost = world.cost(limits, suggested)
  listed = suggested.sorted()
  expect suggested == listed or cost < world.cost(limits, listed)

  all = world.orders()
  if all.size <= limits.max_orders { expect report.is_best_order }
  if report.is_best_order { expect all.all(order => cost <= world.cost(limits, order)) }

  kept = report.workaround.map(workaround => numbers(workaround.trial)) else []
  if cost.0 == 0 { expect report.workaround is none }
  for pass in listed {
    if cost.0 == 0 or kept.has(pass) { continue }
    for at in 0..=kept.size { expect world.cost(limits, inserted(kept, at, pass)).0 > 0 }
  }
}

fn expect_every_finding(world: World, report: Report<Int>) {
  var enables = Set<(Int, Int)>(), undoes = Set<(Int, Int)>(), conflicts = Set<(Int, Int)>()
  var looping = Set<Int>(), breaking = Set<Int>(), used = Set<Int>()
  for sample in world.samples {
    for value in world.reached(sample, sample) {
      for a, first in world.tables {
        next = first[value]
        if next == value { continue }
        used.add(a)
        if not world.agree(sample, next) {
          breaking.add(a)
          continue
        }

        if world.reached(sample, next).has(value) { looping.add(a) }
        for b, second in world.tables {
          if second[value] == value and second[next] != next { enables.add((a, b)) }
          if second[next] == value { undoes.add((a, b)) }
          if a < b and second[value] != value and world.part_for_good(sample, next, second[value]) {
            conflicts.add((a, b))
          }
        }
      }
    }
  }

  // A conflict that's in doubt is a choice between leaving a loop and staying in it, and the two
  // ways out that it shows have no result in common.
  for found in report.conflicts {
    if found.is_decisive { continue }
    sample = world.samples[found.sample]
    (start, steps) = (found.lead_in.end(), found.after_second.steps)
    expect steps.find_where(step => not world.reached(sample, step.value).has(start)) is some(out)
      and out > 0
      and world.part_for_good(sample, found.after_first.after(1), steps[out].value)
  }

  decisive = report.conflicts.filter(found => found.is_decisive)
  expect Set.of(report.enables.map(each => (number(each.first), number(each.second)))) == enables
  expect Set.of(report.undoes.map(each => (number(each.first), number(each.second)))) == undoes
  expect Set.of(decisive.map(each => (number(each.first), number(each.second)))) == conflicts
  expect report.conflicts.is_empty() == world.samples.all(sample => world.results(sample).size < 2)
  expect Set.of(report.loops.flat_map(each => each.cycle.passes()).map(number)) == looping
  expect Set.of(report.breaks.map(each => number(each.pass))) == breaking
  expect report.idle_passes.size == world.tables.size - used.size
  expect report.idle_passes.all(name => not used.has(number(name)))
}

// Whatever shows within the changes that `coverage` says were all tried is reported, by an example
// that's no longer, and if it's as long, from no later a sample.
fn expect_covered_findings(world: World, report: Report<Int>) {
  text = report.describe(value => "{value}")
  for at, sample in world.samples {
    expect text.contains("Sample {at} was only partly") == (report.coverage[at] != :complete)
    covered = if report.coverage[at] is :partial(changes) { changes } else { Int.max_value() }
    for value, distance in world.distances(sample) {
      for pass, results in world.tables {
        if distance + 1 > covered or world.agree(sample, results[value]) { continue }
        expect report.breaks.any(found => {
          number(found.pass) == pass
            and (found.trace.steps.size, found.sample) <= (distance + 1, at)
        })
      }
    }

    for value, distance in world.distances(sample) {
      for a, first in world.tables {
        next = first[value]
        if distance + 1 > covered or next == value { continue }
        expect not report.idle_passes.has("{a}")
        if not world.agree(sample, next) { continue }
        for b, second in world.tables {
          if distance + 2 > covered or second[next] == next { continue }
          if second[value] == value { expect has_pair(report.enables, a, b, (distance, at)) }
          if second[next] == value { expect has_pair(report.undoes, a, b, (distance, at)) }
        }
      }
    }
  }

  loops = report.loops.map(found => pass_set(found.cycle))
  for found in report.undoes { expect loops.has(pass_set(found.trace)) }

  expect are_distinct(report.conflicts.map(found => [found.first, found.second].sorted()))
  expect are_distinct(loops)
  expect are_distinct(report.breaks.map(found => found.pass))
  expect report.breaks.map(found => (found.trace.steps.size, found.sample)).is_sorted()
  expect report.loops.map(found => found.cycle.steps.size).is_sorted()
  expect report.conflicts.map(found => not found.is_decisive).is_sorted()
}

fn are_distinct<K: Key + Copy>(keys: [K]) -> Bool { Set.of(keys).size == keys.size }

fn has_pair(found: [Interaction<Int>], first: Int, second: Int, longest: (Int, Int)) -> Bool {
  found.any(each => {
    (number(each.first), number(each.second)) == (first, second)
      and (each.lead_in.steps.size, each.sample) <= longest
  })
}

fn World.has_decisive_choice(self, sample: Int) -> Bool {
  @reached(sample, sample).any(value => {
    choices = @tables.map(results => results[value]).filter(next => next != value)
    choices.any(a => choices.any(b => @part_for_good(sample, a, b)))
  })
}

fn World.part_for_good(self, sample: Int, a: Int, b: Int) -> Bool {
  (after_a, after_b) = (@ends(sample, a), @ends(sample, b))
  after_a.size > 0 and after_b.size > 0 and not after_a.any(end => after_b.has(end))
}

test "with room to search, everything is found and the best order is suggested" (seed: u64) {
  var rng = random.new(seed)
  for _ in 0..10 {
    world = random_world(edit rng)
    report = world.check(defaults)
    expect report.coverage.all(coverage => coverage == :complete) and report.is_best_order
    expect_only_truths(world, report)
    expect_every_finding(world, report)
    expect_covered_findings(world, report)
    expect_good_orders(world, defaults, report)

    fewest = world.orders().filter_map(order => world.rounds(order)).min()
    expect report.suggestion.rounds() == fewest

    kept = report.workaround.map(workaround => numbers(workaround.trial)) else []
    for pass in 0..world.tables.size {
      if fewest is not none or kept.has(pass) { continue }
      for at in 0..=kept.size { expect world.rounds(inserted(kept, at, pass)) is none }
    }
  }
}

test "adding samples never hides a loop of one that was completely searched" (seed: u64) {
  var rng = random.new(seed)
  for _ in 0..10 {
    world = random_world(edit rng)
    limits = if rng.below(2) == 0 { defaults } else { tight_limits(edit rng) }
    together = world.check(limits)
    for at, sample in world.samples {
      if together.coverage[at] != :complete { continue }
      for alone in World { ..world, samples: [sample] }.check(limits).loops {
        // The example that stands for it is no longer, and if it's as long, from no later a sample.
        expect together.loops.any(found => {
          pass_set(found.cycle) == pass_set(alone.cycle)
            and (found.cycle.steps.size, found.lead_in.steps.size, found.sample)
              <= (alone.cycle.steps.size, alone.lead_in.steps.size, at)
        })
      }
    }
  }
}

test "a workaround only leaves out passes that loop or break meaning" (seed: u64) {
  var rng = random.new(seed)
  for _ in 0..10 {
    report = random_world(edit rng).check(defaults)
    for name in report.workaround.map(workaround => workaround.left_out) else [] {
      expect report.breaks.any(found => found.pass == name)
        or report.loops.any(found => found.cycle.passes().has(name))
    }
  }
}

test "under tight limits, nothing false is reported and no gap is hidden" (seed: u64) {
  try_tight_limits(seed)
}

test "a search that's completed just as max_followed runs out still judges every choice" {
  try_tight_limits(9848400199052378098)
}

test "a choice whose paths were only partly searched isn't called decisive" {
  try_tight_limits(88549128568752256)
}

test "a pass that only has work in the workaround isn't called idle" {
  try_tight_limits(13229608867337423023)
}

fn try_tight_limits(seed: u64) {
  var rng = random.new(seed)
  for _ in 0..10 {
    world = random_world(edit rng)
    limits = tight_limits(edit rng)
    expect_agreement(world, limits)

    // With no break to end its paths, the same world is more likely to reach the limits.
    expect_agreement(World { ..world, meanings: world.meanings.map(_ => 0) }, limits)
  }
}

test "a sample that's shown with two final results always gives a conflict" (seed: u64) {
  try_least_search(seed)
}

test "a result that only the workaround reaches gives a conflict" {
  try_least_search(2301205462978208374)
}

// Few random worlds have a result that only the workaround reaches, so this tries many.
fn try_least_search(seed: u64) {
  var rng = random.new(seed)
  limits = Limits { ..defaults, max_explored: 1, max_followed: 1, max_orders: 1 }
  for _ in 0..200 {
    world = random_world(edit rng)
    report = world.check(limits)
    workaround = report.workaround else continue
    for sample, run in report.suggestion.runs {
      ends = [run, workaround.trial.runs[sample]].filter_map(each => {
        if each.ending is :settled(_) and world.is_final(each.trace.end()) {
          each.trace.end()
        } else {
          none
        }
      })

      if Set.of(ends).size > 1 { expect not report.conflicts.is_empty() }
    }
  }
}

fn is_at_most(value: Int, largest: Int) -> Bool { value <= largest }

test "the same holds where some values are too large to run passes on" (seed: u64) {
  var rng = random.new(seed)
  for _ in 0..10 {
    world = random_world(edit rng)
    largest = rng.below(world.meanings.size)
    limits = Limits<Int> { ..tight_limits(edit rng), is_small_enough: is_at_most(_, largest) }
    expect_agreement(world, limits)
  }
}

pub fn tight_limits(edit rng: random.Rng) -> Limits<Int> {
  Limits {
    ..defaults,
    max_steps: 1 + rng.below(8),
    max_explored: 1 + rng.below(4),
    max_followed: 1 + rng.below(4),
    max_orders: 1 + rng.below(8),
  }
}

fn expect_agreement(world: World, limits: Limits<Int>) {
  report = world.check(limits)
  expect_only_truths(world, report)
  expect_covered_findings(world, report)
  expect_good_orders(world, limits, report)
  if report.coverage.all(coverage => coverage == :complete) { expect_every_finding(world, report) }
}

// A value that knows which sample it came from, so that a pass can tell that it's broken.
data Tagged { sample: Int, value: Int }

fn look_up_or_panic(tagged: Tagged, world: World, pass: Int) -> Tagged {
  if not world.agree(tagged.sample, tagged.value) { panic("a pass was run on a broken value") }
  Tagged { ..tagged, value: world.tables[pass][tagged.value] }
}

test "no search, trial or replay runs a pass on a value that has lost its meaning" (seed: u64) {
  var rng = random.new(seed)
  for _ in 0..10 {
    world = random_world(edit rng)
    samples = world.samples.map(sample => Tagged { sample, value: sample })
    passes = List.filled_by(world.tables.size, at => {
      Pass<Tagged> { name: "{at}", apply: look_up_or_panic(_, world, at) }
    })

    chosen = if rng.below(2) == 0 { defaults } else { tight_limits(edit rng) }
    limits = Limits<Tagged> {
      max_steps: chosen.max_steps,
      is_small_enough: any_size,
      max_explored: chosen.max_explored,
      max_followed: chosen.max_followed,
      max_orders: chosen.max_orders,
    }

    _ = check(passes, samples, (a, b) => world.agree(a.value, b.value), limits)
    _ = try_order(passes, samples, (a, b) => world.agree(a.value, b.value), limits)
  }
}

pub fn is_among(value: Int, values: [Int]) -> Bool { values.has(value) }

test "coverage is complete if the limits have room for just the values that keep meaning" (
  seed: u64,
) {
  var rng = random.new(seed)
  for _ in 0..10 {
    world = World { ..random_world(edit rng), samples: [0] }
    distances = world.distances(0)
    report = world.check(Limits {
      max_steps: max(1, distances.values().max() else panic("the sample is among them")),
      is_small_enough: is_among(_, distances.keys()),
      max_explored: distances.size,
      max_followed: 1,
    })

    expect report.coverage == [:complete]
    expect_every_finding(world, report)
  }
}

// A world whose values have two parts, each with its own passes. `is_first` says whose each pass
// is.
fn side_by_side(first: World, second: World, is_first: [Bool]) -> World {
  width = second.meanings.size
  size = first.meanings.size * width
  World {
    tables: List.filled_by(is_first.size, at => {
      pass = is_first[..at].count(other => other == is_first[at])
      List.filled_by(size, value => {
        (a, b) = (value / width, value % width)
        if is_first[at] {
          first.tables[pass][a] * width + b
        } else {
          a * width + second.tables[pass][b]
        }
      })
    }),
    meanings: first.meanings.flat_map(a => second.meanings.map(b => 2 * a + b)),
    samples: [first.samples[0] * width + second.samples[0]],
  }
}

// Few random worlds have a result that depends on where a loop is left, so this looks for them.
fn world_with_results(edit rng: random.Rng, has_loop: Bool) -> World {
  loop {
    world = random_world(edit rng)
    sample = world.samples[0]
    if not has_loop and world.results(sample).size > 0 { return world }
    if world.results(sample).size > 1 and not world.has_decisive_choice(sample) { return world }
  }
}

test "unrelated passes neither hide a conflict nor get the blame for it" (seed: u64) {
  var rng = random.new(seed)
  first = world_with_results(edit rng, has_loop: true)
  second = world_with_results(edit rng, has_loop: rng.below(2) == 0)
  var is_first = first.tables.map(_ => true) + second.tables.map(_ => false)
  rng.shuffle(edit is_first)

  report = side_by_side(first, second, is_first).check(Limits { ..defaults, max_orders: 1 })
  sides =
    report.conflicts.map(found => (is_first[number(found.first)], is_first[number(found.second)]))
  expect sides.all(((one, other)) => one == other)
  expect sides.has((true, true))
  expect sides.has((false, false)) == (second.results(second.samples[0]).size > 1)
}
