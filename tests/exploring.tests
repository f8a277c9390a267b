import fixcheck { Limits, Pass, check }
import ./fixtures { any_meaning, any_size, defaults, is_short, rule }

test "passes that only reach a few values are covered completely, even if they loop" {
  report = check([rule("ab", "a", "b"), rule("ba", "b", "a")], ["ab", "x"], any_meaning, defaults)
  expect report.coverage == [:complete, :complete]
}

test "a pass is idle only if it changes neither a sample nor anything made from one" {
  passes = [rule("ab", "a", "b"), rule("xy", "x", "y"), rule("bc", "b", "c")]
  expect check(passes, ["a"], any_meaning, defaults).idle_passes == ["xy"]
}

test "coverage says how long the sequences are that were all tried" {
  passes = [rule("a", "a", "A"), rule("b", "b", "B"), rule("c", "c", "C")]
  expect check(passes, ["abc"], any_meaning, Limits { ..defaults, max_explored: 1 }).coverage
    == [:partial(1)]
  expect check(passes, ["abc"], any_meaning, Limits { ..defaults, max_explored: 8 }).coverage
    == [:complete]
}

test "endless growth ends the search, which is then partial" {
  expect check([rule("grow", "a", "ab")], ["a"], any_meaning, defaults).coverage == [:partial(201)]

  limits = Limits<Text> { is_small_enough: is_short }
  expect check([rule("double", "a", "aa")], ["a"], any_meaning, limits).coverage == [:partial(7)]
}

fn scaled(n: Int, times: Int, plus: Int, over: Int) -> Int { (n * times + plus) / over }

test "endless passes end the search, even if each value that they make is near the sample" {
  // A round takes n to n + 1, but doubling gets to any n in a few dozen steps.
  passes: List<Pass<Int>> = [
    Pass { name: "double", apply: scaled(_, 2, 0, 1) },
    Pass { name: "add_one", apply: scaled(_, 1, 1, 1) },
    Pass { name: "halve", apply: scaled(_, 1, 1, 2) },
  ]

  limits = Limits<Int> { max_steps: 50, is_small_enough: any_size }
  report = check(passes, [1], (_, _) => true, limits)
  expect report.coverage[0] is :partial(_) and not report.suggestion.is_sufficient()
}

test "the default limits are those that README.md lists" {
  expect (defaults.max_steps, defaults.max_explored, defaults.max_followed, defaults.max_orders)
    == (200, 1000, 20_000, 1000)
}

test "two passes can't share a name" {
  passes = [rule("tidy", "a", "b"), rule("tidy", "b", "c")]
  expect check(passes, ["a"], any_meaning, defaults) fails :duplicate_name("tidy")
  expect check(passes[..1], [], any_meaning, defaults) fails :no_samples
}
