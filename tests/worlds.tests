// Small worlds, and a model that works out by brute force what happens in one. A value is a number,
// a pass is a table of its results, and a pass's name is its position.
//
// The model mustn't use the package's code, or one slip would change both. Only `World.check` calls
// the package, to get the report that's compared with the model.
import fixcheck { Limits, Pass, Report, Trace, check }
import random
import ./fixtures { any_size, every_order }

pub const defaults = Limits<Int> { is_small_enough: any_size }

pub fn is_among(value: Int, values: [Int]) -> Bool { values.has(value) }

pub data World { tables: List<List<Int>>, meanings: List<Int>, samples: List<Int> }

// Four tests in model.tests rely on what this and `tight_limits` draw from certain seeds.
pub fn random_world(edit rng: random.Rng) -> World {
  size = 2 + rng.below(9)
  busyness = 1 + rng.below(4)
  is_all_sound = rng.below(2) == 0
  World {
    tables: List.filled_by(1 + rng.below(4), _ => {
      List.filled_by(size, value => if rng.below(6) < busyness { rng.below(size) } else { value })
    }),
    meanings: List.filled_by(size, _ => if is_all_sound or rng.below(5) > 0 { 0 } else { 1 }),
    samples: List.filled_by(1 + rng.below(3), _ => rng.below(size)),
  }
}

pub fn tight_limits(edit rng: random.Rng) -> Limits<Int> {
  Limits {
    ..defaults,
    max_steps: 1 + rng.below(8),
    max_explored: 1 + rng.below(4),
    max_followed: 1 + rng.below(4),
    max_orders: 1 + rng.below(8),
  }
}

fn look_up(value: Int, results: [Int]) -> Int { results[value] }

pub fn World.check(self, limits: Limits<Int>) -> Report<Int> {
  passes = List.filled_by(@tables.size, at => {
    Pass<Int> { name: "{at}", apply: look_up(_, @tables[at]) }
  })

  check(passes, @samples, (sample, value) => @agree(sample, value), limits)
}

pub fn number(name: Str) -> Int { name.to_int() else panic("not a pass: {name}") }

// The meaning of a value that differs even from itself.
pub const unfit = -1

pub fn World.agree(self, a: Int, b: Int) -> Bool {
  @meanings[a] == @meanings[b] and @meanings[a] != unfit
}

pub fn World.is_final(self, value: Int) -> Bool { @tables.all(results => results[value] == value) }

// The values that `start` leads to while keeping the sample's meaning. If it has lost that meaning
// itself, there are none.
pub fn World.reached(self, sample: Int, start: Int) -> List<Int> {
  if not @agree(sample, start) { return [] }
  var values: List<Int> = [start]
  for _ in @meanings {
    for value in copy values {
      for results in @tables {
        if @agree(sample, results[value]) { values.push_unique(results[value]) }
      }
    }
  }

  values
}

// The fewest changes that lead from a sample to each value, while keeping its meaning.
pub fn World.distances(self, sample: Int) -> Map<Int, Int> {
  var distances = Map.of_pairs([(sample, 0)])
  for distance in 1..@meanings.size {
    for value in distances.keys() {
      for results in @tables {
        next = results[value]
        if distances.has(next) or not @agree(sample, next) { continue }
        distances[next] = distance
      }
    }
  }

  distances
}

pub fn World.ends(self, sample: Int, start: Int) -> List<Int> {
  @reached(sample, start).filter(value => @is_final(value))
}

pub fn World.results(self, sample: Int) -> List<Int> { @ends(sample, sample) }

// Whether the sample leads to a loop that uses each of these passes, and no other.
pub fn World.has_loop(self, sample: Int, passes: [Int]) -> Bool {
  alone = World { ..self, tables: passes.map(pass => @tables[pass]) }
  @reached(sample, sample).any(start => alone.tables.all(results => {
    alone.reached(sample, start).any(value => {
      results[value] != value and alone.reached(sample, results[value]).has(start)
    })
  }))
}

// Whether the trace starts here, and each of its steps is a change that its pass makes to a value
// that has the sample's meaning.
pub fn World.replays(self, sample: Int, start: Int, trace: Trace<Int>) -> Bool {
  var value = start
  for step in trace.steps {
    if not @agree(sample, value) { return false }
    if step.value == value or step.value != @tables[number(step.pass)][value] { return false }
    value = step.value
  }

  trace.start == start
}

// The rounds that an order needs for every sample, or none if it fails one.
pub fn World.rounds(self, order: [Int]) -> Int? {
  var most = 0
  for sample in @samples {
    var value = sample, rounds = 0
    while order.any(pass => @tables[pass][value] != value) {
      if rounds > @meanings.size { return none }
      for pass in order {
        value = @tables[pass][value]
        if not @agree(sample, value) { return none }
      }

      rounds += 1
    }

    most = max(most, rounds)
  }

  most
}

// The rounds that an order needs for one sample, or none if it fails or goes beyond the limits.
pub fn World.rounds_within(self, limits: Limits<Int>, order: [Int], sample: Int) -> Int? {
  var value = sample, rounds = 0, steps = 0
  while order.any(pass => @tables[pass][value] != value) {
    for pass in order {
      if @tables[pass][value] == value { continue }
      value = @tables[pass][value]
      steps += 1
      if steps > limits.max_steps or not @agree(sample, value) { return none }
      if not limits.is_small_enough(value) { return none }
    }

    rounds += 1
  }

  rounds
}

// What orders are ranked by: unsettled samples, the most rounds for one, and the total rounds.
pub fn World.cost(self, limits: Limits<Int>, order: [Int]) -> (Int, Int, Int) {
  rounds = @samples.filter_map(sample => @rounds_within(limits, order, sample))
  (@samples.size - rounds.size, rounds.max() else 0, rounds.sum())
}

pub fn World.orders(self) -> List<List<Int>> {
  every_order(List.filled_by(@tables.size, pass => pass))
}

pub fn World.has_decisive_choice(self, sample: Int) -> Bool {
  @reached(sample, sample).any(value => {
    choices = @tables.map(results => results[value]).filter(next => next != value)
    choices.any(a => choices.any(b => @part_for_good(sample, a, b)))
  })
}

pub fn World.part_for_good(self, sample: Int, a: Int, b: Int) -> Bool {
  (after_a, after_b) = (@ends(sample, a), @ends(sample, b))
  after_a.size > 0 and after_b.size > 0 and not after_a.any(end => after_b.has(end))
}
