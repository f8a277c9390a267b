import fixcheck { Limits, try_order }
import ./fixtures { any_meaning, defaults, is_short, rule, same_digits }

test "an order takes more rounds if a pass runs before the one that gives it work" {
  ab = rule("ab", "a", "b")
  bc = rule("bc", "b", "c")
  expect try_order([ab, bc], ["a", "c"], any_meaning, defaults).rounds() == 1
  expect try_order([bc, ab, bc], ["a", "c"], any_meaning, defaults).rounds() == 1

  trial = try_order([bc, ab], ["a", "c"], any_meaning, defaults)
  expect trial.is_sufficient() and trial.rounds() == 2 and trial.names() == ["bc", "ab"]
  expect trial.runs.map(run => run.ending) == [:settled(2), :settled(0)]
  expect trial.runs[0].trace.passes() == ["ab", "bc"] and trial.runs[0].trace.end() == "c"
}

test "a round whose passes cancel out hasn't settled" {
  trial = try_order([rule("ab", "a", "b"), rule("ba", "b", "a")], ["x", "b"], any_meaning, defaults)
  expect not trial.is_sufficient() and trial.rounds() is none
  expect trial.runs.map(run => run.ending) == [:settled(0), :looped(1)]
  expect trial.runs[1].trace.passes() == ["ba", "ab", "ba"]
}

test "a value that comes back in the middle of a round can still settle" {
  order = [rule("ab", "a", "b"), rule("ba", "b", "a"), rule("ac", "a", "c")]
  expect try_order(order, ["a"], any_meaning, defaults).rounds() == 1
}

test "a run stops at the first step that breaks meaning, even if a later one would mend it" {
  order = [rule("ab", "a", "b"), rule("hide", "b1", "c"), rule("restore", "c", "d1")]
  trial = try_order(order, ["a1"], same_digits, defaults)
  expect not trial.is_sufficient() and trial.runs[0].ending == :broke_meaning
  expect trial.runs[0].trace.passes() == ["ab", "hide"]
}

test "a run may make exactly max_steps changes" {
  shrink = [rule("shrink", "ab", "b")]
  limits = Limits { ..defaults, max_steps: 3 }
  trial = try_order(shrink, ["aaab", "aaaab"], any_meaning, limits)
  expect trial.runs.map(run => run.ending) == [:settled(3), :gave_up(:too_many_steps)]
  expect not trial.is_sufficient()
}

test "a value that keeps doubling is given up when it's too large" {
  limits = Limits<Text> { is_small_enough: is_short }
  trial = try_order([rule("double", "a", "aa")], ["a"], any_meaning, limits)
  expect trial.runs[0].ending == :gave_up(:too_large) and trial.runs[0].trace.end().size == 128
}

test "input that could only mislead is refused" {
  order = [rule("ab", "a", "b")]
  expect try_order(order, [], any_meaning, defaults) fails :no_samples
  expect try_order(order, ["a", ""], (_, value) => value != "", defaults) fails :rejected_sample(1)
}
