// Searches for a good order. An order is a list of the passes' positions, and the caller says what
// each one costs.
import graph
import random

// How an order did on the samples. Less is better, and earlier fields count for more.
pub data Cost { unsettled: Int = 0, most_rounds: Int = 0, total_rounds: Int = 0 }
pub Cost is Ordered

// Whether one round settles every sample, which no order can beat.
fn Cost.is_ideal(self) -> Bool { @unsettled == 0 and @most_rounds <= 1 }

type Candidate { order: List<Int>, cost: Cost }

pub data Choice {
  order: List<Int>,
  // Whether no other order costs less.
  is_best: Bool,
  // If the order leaves a sample unsettled, some of its passes in an order that doesn't.
  shorter: List<Int>?,
}

// Each pair in `enables` is a pass and one that it gives work to.
pub fn choose_order(
  count: Size,
  enables: [(Int, Int)],
  max_orders: Int,
  cost_of: fn([Int]) -> Cost,
) -> Choice {
  listed = List.filled_by(count, pass => pass)
  listed_cost = cost_of(listed)
  var best = Candidate { order: listed, cost: listed_cost }
  if not best.cost.is_ideal() { best.consider(enablers_first(listed, enables), cost_of) }

  can_try_all = has_at_most_orders(count, max_orders)
  if can_try_all {
    var order = copy listed
    while not best.cost.is_ideal() and next_permutation(edit order) {
      best.consider(order, cost_of)
    }
  } else {
    wander(edit best, max_orders, cost_of)
  }

  if best.cost == listed_cost {
    best.order = listed
  } else {
    restore_listed_order(edit best, cost_of)
  }

  var shorter: List<Int>? = none
  if best.cost.unsettled > 0 {
    kept = keep_what_settles(best.order, cost_of)

    // Building an order up can find a place for every pass where moving them around didn't.
    if kept.size == count { best.consider(kept, cost_of) } else if kept.size > 0 { shorter = kept }
  }

  Choice { order: best.order, is_best: can_try_all or best.cost.is_ideal(), shorter }
}

// Builds an order that settles every sample, by adding passes until none of the rest fits anywhere.
// One that didn't fit is tried again later, since another may have cleared its way.
fn keep_what_settles(passes: [Int], cost_of: fn([Int]) -> Cost) -> List<Int> {
  var kept = List<Int>(), waiting = copy passes
  loop {
    size_before = kept.size
    waiting.retain(pass => not insert_if_it_settles(edit kept, pass, cost_of))
    if kept.size == size_before { return kept }
  }
}

fn insert_if_it_settles(edit order: List<Int>, pass: Int, cost_of: fn([Int]) -> Cost) -> Bool {
  for at in reverse 0..=order.size {
    order.insert(at, pass)
    if cost_of(order).unsettled == 0 { return true }
    _ = order.remove(at)
  }

  false
}

// Switches to another order, unless that costs more.
fn Candidate.consider(edit self, order: [Int], cost_of: fn([Int]) -> Cost) -> ignorable Bool {
  cost = cost_of(order)
  if cost > @cost { return false }
  self = Candidate { order, cost }
  true
}

// Puts each pass after those that give it work, apart from passes that give each other work.
fn enablers_first(listed: [Int], enables: [(Int, Int)]) -> List<Int> {
  waits_for = enables.map(((first, second)) => (second, first))
  graph.strongly_connected_components(listed, waits_for).flat_map(group => group.sorted())
}

fn has_at_most_orders(count: Size, limit: Int) -> Bool {
  var orders = 1
  for factor in 1..=count { orders = orders.checked_mul(factor) else return false }
  orders <= limit
}

// Steps to the next order in dictionary order. Returns false if this is the last.
fn next_permutation(edit order: List<Int>) -> Bool {
  for pivot in reverse 0..order.size - 1 {
    if order[pivot] > order[pivot + 1] { continue }
    var successor = order.size - 1
    while order[successor] < order[pivot] { successor -= 1 }
    order.swap(pivot, successor)
    order[pivot + 1..].reverse()
    return true
  }

  false
}

// Moves one pass at a time. Moves that make no difference are kept too, since an improvement may
// take several. The seed is fixed, so that the same input always gets the same suggestion.
fn wander(edit best: Candidate, tries: Int, cost_of: fn([Int]) -> Cost) {
  var rng = random.new(1)
  for _ in 0..tries {
    if best.cost.is_ideal() { return }
    var order = copy best.order
    pass = order.remove(rng.below(order.size))
    order.insert(rng.below(order.size + 1), pass)
    best.consider(order, cost_of)
  }
}

// Takes back the moves that gained nothing, so that the maintainer has less to change.
fn restore_listed_order(edit best: Candidate, cost_of: fn([Int]) -> Cost) {
  for last in 1..best.order.size {
    for at in reverse 0..last {
      if best.order[at] < best.order[at + 1] { break }
      var order = copy best.order
      order.swap(at, at + 1)
      if not best.consider(order, cost_of) { break }
    }
  }
}
