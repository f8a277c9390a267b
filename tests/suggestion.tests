import fixcheck { Limits, Pass, check }
import ./fixtures { any_meaning, capitalizers, defaults, rule, same_digits }

fn one(text: Text) -> Text { text.replace("a", "b").replace("y", "z") }
fn other(text: Text) -> Text { text.replace("b", "c").replace("x", "y") }

// An "a" settles in one round in this order, and an "x" in the opposite order.
fn opposed_passes() -> List<Pass<Text>> {
  [Pass { name: "one", apply: one }, Pass { name: "other", apply: other }]
}

test "a listed order that can't be beaten is kept" {
  report = check([rule("xy", "x", "y"), rule("ab", "a", "b")], ["ax"], any_meaning, defaults)
  expect report.suggestion.names() == ["xy", "ab"] and report.is_best_order
}

test "a long chain that's listed backward is put in order" {
  passes = List.filled_by(30, n => rule("{n}", "<{n}>", "<{n + 1}>"))
  report = check(passes.reversed(), ["<0>"], any_meaning, defaults)
  expect report.suggestion.names() == passes.map(pass => pass.name)
  expect report.suggestion.rounds() == 1 and report.is_best_order
}

test "the order steers every sample clear of loops and broken meaning" {
  traps = [rule("ab", "a", "b"), rule("ba", "b", "a"), rule("drop", "x1", "x")].list()
  ways_out = [rule("bz", "b", "z"), rule("xy", "x", "y")].list()

  // With the bystanders, there are too many orders to try them all.
  passes = traps + capitalizers(each("", "cdefghijklmnopqrstuvw")) + ways_out
  report = check(passes, ["a", "x1"], same_digits, defaults)
  expect report.suggestion.rounds() == 1 and report.loops.size == 1 and report.breaks.size == 1
  expect report.suggestion.runs.map(run => run.trace.end()) == ["z", "y1"]
}

test "an order that settles all but one sample isn't sufficient" {
  passes = [rule("xy", "x", "y"), rule("ab", "a", "b"), rule("ba", "b", "a")]
  report = check(passes, ["x", "a", "y"], any_meaning, defaults)
  expect not report.suggestion.is_sufficient() and report.is_best_order
  expect report.suggestion.names() == ["xy", "ab", "ba"]
  expect report.suggestion.runs.map(run => run.ending) == [:settled(1), :looped(0), :settled(0)]
}

test "a search that couldn't try every order says so, and moves nothing without a reason" {
  passes = capitalizers("cdefgh") + [rule("ab", "a", "b"), rule("ba", "b", "a")]
  report = check(passes, ["a"], any_meaning, defaults)
  expect not report.suggestion.is_sufficient() and not report.is_best_order
  expect report.suggestion.names() == passes.map(pass => pass.name)
}

test "a sufficient order isn't called the best while a better one may be untried" {
  passes = opposed_passes()
  report = check(passes, ["a", "x"], any_meaning, Limits { ..defaults, max_orders: 1 })
  expect report.suggestion.rounds() == 2 and not report.is_best_order
  expect report.describe(text => text).contains("Not every order was tried (max_orders)")
  expect check(passes, ["a", "x"], any_meaning, Limits { ..defaults, max_orders: 2 }).is_best_order
}

test "of two orders that need as many rounds, the one that suits more samples is suggested" {
  passes = opposed_passes()
  expect check(passes, ["a", "x", "xx"], any_meaning, defaults).suggestion.names()
    == ["other", "one"]
  expect check(passes, ["a", "aa", "x"], any_meaning, defaults).suggestion.names()
    == ["one", "other"]
}

test "what an order runs into is reported, even if the search of the sample missed it" {
  passes = [
    rule("ab", "a", "b"),
    rule("bc", "b", "c"),
    rule("drop", "b1", ""),
    rule("ca", "c", "a"),
  ]
  report = check(passes, ["a1"], same_digits, Limits { ..defaults, max_explored: 1 })
  expect report.breaks.map(found => found.trace.passes()) == [["ab", "drop"]]
  expect report.idle_passes.is_empty()
}

test "an earlier sample's example is preferred, even if only an order ran into it" {
  // These use up the search of the first sample.
  decoys = [rule("xz", "x", "z"), rule("ay", "a", "y"), rule("ax", "a", "x")].list()
  ways_in = [rule("ab", "a", "b"), rule("cb", "c", "b")].list()
  limits = Limits { ..defaults, max_explored: 1, max_followed: 1 }

  breaking = decoys + ways_in + [rule("drop", "b1", "")]
  expect check(breaking, ["a1", "c1"], same_digits, limits).breaks.map(found => found.sample) == [0]

  looping = decoys + ways_in + [rule("bd", "b", "d"), rule("db", "d", "b")]
  expect check(looping, ["a", "c"], any_meaning, limits).loops.map(found => found.sample) == [0]
}

test "a second result is reported, even if only an order ran into it" {
  // These use up the search, and all end at "y".
  decoys = [rule("ay", "a", "y"), rule("ax", "a", "x"), rule("xz", "x", "z"), rule("zy", "z", "y")]

  // No order suits the second sample, so every order is tried.
  passes = decoys.list() + [rule("ab", "a", "b"), rule("wrong", "2", "3")]
  limits = Limits { ..defaults, max_explored: 1, max_followed: 1 }
  expect check(passes, ["a"], same_digits, limits).conflicts.is_empty()

  conflicts = check(passes, ["a", "2"], same_digits, limits).conflicts
  expect conflicts.map(found => (found.first, found.second, found.is_decisive))
    == [("ay", "ab", false)]
}

test "with no passes, every sample is already settled" {
  report = check(capitalizers(""), ["a"], any_meaning, defaults)
  expect report.suggestion.rounds() == 0 and report.coverage == [:complete]
}

test "the suggested order can be tried on other samples" {
  report = check([rule("bc", "b", "c"), rule("ab", "a", "b")], ["a"], any_meaning, defaults)
  expect fixcheck.try_order(report.suggestion.order, ["ba", "aa"], any_meaning, defaults).rounds()
    == 1
}
