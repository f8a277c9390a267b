// A check's memory shouldn't grow with its values times its results.
import fixcheck { Limits, Pass, check }
import tasks

// The search from 0 has to be complete, and find that there are several results, within 32 MB.
fn expect_to_fit(passes: [Pass<Int>]) {
  limits = Limits<Int> { max_steps: 10_000, max_explored: 10_000, max_orders: 1 }
  tasks.isolated(limits: tasks.Limits { memory: 32 << 20 }, () => {
    report = check(passes, [0], (_, _) => true, limits)
    expect report.coverage == [:complete] and not report.conflicts.is_empty()
  })
}

// A negative number is final.
fn finished(n: Int) -> Int {
  if n >= 0 { -1 - n } else { n }
}

fn flipped(n: Int, bit: Int) -> Int {
  if n >= 0 { n ^ (1 << bit) } else { n }
}

test "a large loop with many ways out fits in memory" {
  flips = List.filled_by(11, bit => Pass<Int> { name: "flip {bit}", apply: flipped(_, bit) })
  expect_to_fit([Pass<Int> { name: "finish", apply: finished }].list() + flips)
}
