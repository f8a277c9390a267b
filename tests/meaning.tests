import fixcheck { check }
import ./fixtures { defaults, rule, same_digits }

test "a pass that's only wrong after another is blamed, and the ones around it aren't" {
  passes = [rule("tidy", "c", "d"), rule("drop", "b1", "c"), rule("ab", "a", "b")]
  report = check(passes, ["c2", "a1"], same_digits, defaults)
  expect report.breaks.map(found => (found.pass, found.sample)) == [("drop", 1)]
  expect report.breaks[0].trace.passes() == ["ab", "drop"] and report.breaks[0].trace.end() == "c"
}

test "a break counts even if a later pass mends it, and the mended value isn't trusted" {
  passes = [rule("hide", "a1", "b"), rule("restore", "b", "c1"), rule("drop", "c1", "d")]
  expect check(passes, ["a1"], same_digits, defaults).breaks.map(found => found.pass) == ["hide"]
}

test "the break that takes the fewest steps comes first" {
  passes = [rule("ab", "a", "b"), rule("late", "b1", ""), rule("early", "x2", "")]
  expect check(passes, ["a1", "x2"], same_digits, defaults).breaks.map(found => found.pass)
    == ["early", "late"]
}

test "a pass's shortest break is kept, from the earliest sample that has one" {
  passes = [rule("ab", "a", "b"), rule("drop", "b1", "")]
  report = check(passes, ["a1", "b1", "b1-", "a1-"], same_digits, defaults)
  expect report.breaks.map(found => (found.sample, found.trace.passes())) == [(1, ["drop"])]
}

test "two passes that make the same bad value are both blamed" {
  passes = [rule("one", "a1", "a"), rule("other", "1", "")]
  expect check(passes, ["a1"], same_digits, defaults).breaks.map(found => found.pass)
    == ["one", "other"]
}

test "meaning is compared with the sample, so small drifts add up" {
  report = check([rule("trim", "ab", "b")], ["aaaab"], (sample, value) => {
    sample.size - value.size <= 2
  }, defaults)

  expect report.breaks.map(found => found.trace.steps.size) == [3]
}

test "the meaning check may have side effects, as one that runs a program would" {
  var asked = Set<Text>()
  report = check([rule("ab", "a", "b"), rule("xy", "x", "y")], ["ax"], (_, value) => {
    asked.add(value)
    Clock.now() > Moment.epoch()
  }, defaults)

  expect report.breaks.is_empty() and asked.keys().sorted() == ["ax", "ay", "bx", "by"]
}
