// Searches for a good order. An order is a list of the passes' positions, and the caller says what
// each one costs.
import graph
import random

// How an order did on the samples. Less is better, and earlier fields count for more.
pub data Cost { unsettled: Int = 0, most_rounds: Int = 0, total_rounds: Int = 0 }
pub Cost is Ordered

// Whether one round settles every sample, which no order can beat.
fn Cost.is_ideal(self) -> Bool { @unsettled == 0 and @most_rounds <= 1 }

pub data Candidate { order: List<Int>, cost: Cost }

pub data Choice {
  order: List<Int>,
  cost: Cost,
  // Whether no other order costs less.
  is_best: Bool,
}

// Each pair in `enables` is a pass and one that it gives work to.
pub fn choose_order(
  count: Size,
  enables: [(Int, Int)],
  max_orders: Int,
  cost_of: fn([Int]) -> Cost,
) -> Choice {
  best = improve(List.filled_by(count, pass => pass), enables, max_orders, cost_of)
  is_best = best.cost.is_ideal() or has_at_most_orders(count, max_orders)
  Choice { order: best.order, cost: best.cost, is_best }
}

// The choice once an order that costs less has been found some other way.
pub fn Choice.replaced_by(self, order: [Int], cost: Cost) -> Choice {
  Choice { order, cost, is_best: @is_best or cost.is_ideal() }
}

// Looks for a better order of the same passes, and keeps `start` if it finds none.
pub fn improve(
  start: [Int],
  enables: [(Int, Int)],
  max_orders: Int,
  cost_of: fn([Int]) -> Cost,
) -> Candidate {
  original = Candidate { order: start, cost: cost_of(start) }
  if original.cost.is_ideal() { return original }

  var best = original
  best.consider(enablers_first(start, enables), cost_of)
  if has_at_most_orders(start.size, max_orders) {
    var order = start.sorted()
    for _ in 0..max_orders {
      best.consider(order, cost_of)
      if best.cost.is_ideal() or not next_permutation(edit order) { break }
    }
  } else {
    wander(edit best, max_orders, cost_of)
  }

  if best.cost == original.cost { return original }
  restore_listed_order(edit best, cost_of)
  best
}

// Switches to another order, unless that costs more.
fn Candidate.consider(edit self, order: [Int], cost_of: fn([Int]) -> Cost) -> ignorable Bool {
  cost = cost_of(order)
  if cost > @cost { return false }
  self = Candidate { order, cost }
  true
}

// Puts each pass after those that give it work, apart from passes that give each other work.
fn enablers_first(passes: [Int], enables: [(Int, Int)]) -> List<Int> {
  waits_for = enables.filter_map(((first, second)) => {
    if passes.has(first) and passes.has(second) { (second, first) } else { none }
  })

  graph.strongly_connected_components(passes, waits_for).flat_map(group => group.sorted())
}

fn has_at_most_orders(count: Size, limit: Int) -> Bool {
  var orders = 1
  for factor in 1..=count { orders = orders.checked_mul(factor) else return false }
  orders <= limit
}

// Steps to the next order in dictionary order. Returns false if this is the last.
fn next_permutation(edit order: List<Int>) -> Bool {
  for pivot in reverse 0..order.size - 1 {
    if order[pivot] > order[pivot + 1] { continue }
    var successor = order.size - 1
    while order[successor] < order[pivot] { successor -= 1 }
    order.swap(pivot, successor)
    order[pivot + 1..].reverse()
    return true
  }

  false
}

// Moves one pass at a time. Moves that make no difference are kept too, since an improvement may
// take several. The seed is fixed, so that the same input always gets the same suggestion.
fn wander(edit best: Candidate, tries: Int, cost_of: fn([Int]) -> Cost) {
  var rng = random.new(1)
  for _ in 0..tries {
    if best.cost.is_ideal() { return }
    var order = copy best.order
    pass = order.remove(rng.below(order.size))
    order.insert(rng.below(order.size + 1), pass)
    best.consider(order, cost_of)
  }
}

// Takes back the moves that gained nothing, so that the maintainer has less to change.
fn restore_listed_order(edit best: Candidate, cost_of: fn([Int]) -> Cost) {
  for last in 1..best.order.size {
    for at in reverse 0..last {
      if best.order[at] < best.order[at + 1] { break }
      var order = copy best.order
      order.swap(at, at + 1)
      if not best.consider(order, cost_of) { break }
    }
  }
}
