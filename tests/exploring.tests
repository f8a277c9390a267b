import fixcheck { Limits, check }
import ./fixtures { any_meaning, is_short, rule }

test "passes that only reach a few values are covered completely, even if they loop" {
  report = check([rule("ab", "a", "b"), rule("ba", "b", "a")], ["ab", "x"], any_meaning)
  expect report.coverage == [:complete, :complete]
}

test "a pass is idle only if it changes neither a sample nor anything made from one" {
  passes = [rule("ab", "a", "b"), rule("xy", "x", "y"), rule("bc", "b", "c")]
  expect check(passes, ["a"], any_meaning).idle_passes == ["xy"]
}

test "coverage says how long the sequences are that were all tried" {
  passes = [rule("a", "a", "A"), rule("b", "b", "B"), rule("c", "c", "C")]
  expect check(passes, ["abc"], any_meaning, Limits<Text> { max_explored: 1 }).coverage
    == [:partial(1)]
  expect check(passes, ["abc"], any_meaning, Limits<Text> { max_explored: 8 }).coverage
    == [:complete]
}

test "endless growth ends the search, which is then partial" {
  expect check([rule("grow", "a", "ab")], ["a"], any_meaning).coverage == [:partial(201)]

  limits = Limits<Text> { is_small_enough: is_short }
  expect check([rule("double", "a", "aa")], ["a"], any_meaning, limits).coverage == [:partial(7)]
}

test "two passes can't share a name" {
  passes = [rule("tidy", "a", "b"), rule("tidy", "b", "c")]
  expect check(passes, ["a"], any_meaning) fails :duplicate_name("tidy")
  expect check(passes[..1], [], any_meaning) fails :no_samples
}
