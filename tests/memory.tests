// A check's memory shouldn't grow with its values times its results.
import fixcheck { Limits, Pass, check }
import tasks
import ./fixtures { any_size }

// The search from 0 has to be complete, and find that there are several results, within 32 MB.
fn expect_to_fit(passes: [Pass<Int>]) {
  limits = Limits<Int> {
    is_small_enough: any_size,
    max_steps: 10_000,
    max_explored: 10_000,
    max_orders: 1,
  }

  tasks.isolated(limits: tasks.Limits { memory: 32 << 20 }, () => {
    report = check(passes, [0], (_, _) => true, limits)
    expect report.coverage == [:complete] and not report.conflicts.is_empty()
  })
}

// A negative number is final.
fn finished(n: Int) -> Int {
  if n >= 0 { -1 - n } else { n }
}

fn flipped(n: Int, bit: Int) -> Int {
  if n >= 0 { n ^ (1 << bit) } else { n }
}

test "a large loop with many ways out fits in memory" {
  flips = List.filled_by(11, bit => Pass<Int> { name: "flip {bit}", apply: flipped(_, bit) })
  expect_to_fit([Pass<Int> { name: "finish", apply: finished }].list() + flips)
}

// How the first values are linked. From the last of them, a tree of choices leads to the results.
type Approach = path | ring | two_way_path | ladder

const approach_size = 2048

fn approached(n: Int, approach: Approach, is_second: Bool) -> Int {
  if n >= approach_size { return n }
  if not is_second { return n + 1 }
  match approach {
    :path => n
    :ring => if n == approach_size - 1 { 0 } else { n }
    :two_way_path => max(n - 1, 0)
    :ladder => min(n + 2, approach_size)
  }
}

fn branched(n: Int, side: Int) -> Int {
  node = n - approach_size + 1
  if 1 <= node < 2048 { n + node + side } else { n }
}

test "many values with the same many results fit in memory, however they're linked" {
  approach = each(Approach.all)
  expect_to_fit([
    Pass { name: "first", apply: approached(_, approach, false) },
    Pass { name: "second", apply: approached(_, approach, true) },
    Pass { name: "left", apply: branched(_, 0) },
    Pass { name: "right", apply: branched(_, 1) },
  ])
}
