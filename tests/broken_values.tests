// A path ends at the first value that fails the meaning check for its sample.
import fixcheck { Limits, Pass, Report, check }
import ./fixtures { has_no_bang, pairs, rule, same_digits, up_to_1000_bytes }

const limits = up_to_1000_bytes

fn blamed(report: Report<Text>) -> List<Text> {
  report.breaks.map(found => found.trace.passes().join(" "))
}

fn without_zeros(text: Text) -> Text { "{text.to_int() else panic("not a number: {text}")}" }

test "a pass that would panic on a broken value never sees it, and its maker is blamed" {
  passes = [rule("garble", "1", "?"), Pass<Text> { name: "tidy", apply: without_zeros }]
  report = check(passes, ["01"], (sample, value) => sample.to_int() == value.to_int(), limits)
  expect blamed(report) == ["garble"] and report.conflicts.is_empty()
  expect report.coverage == [:complete] and report.workaround?.left_out == ["garble"]
}

fn is_number(text: Text) -> Bool { text.to_int() is not none }

fn is_small_number(text: Text) -> Bool { without_zeros(text).size <= 9 }

test "the size test has no say about a broken value, whether it would refuse it or panic" {
  passes = [rule("garble", "1", "?"), Pass<Text> { name: "tidy", apply: without_zeros }]
  strict = each(
    Limits<Text> { is_small_enough: is_number },
    Limits<Text> { is_small_enough: is_small_number },
  )

  report = check(passes, ["01"], (sample, value) => sample.to_int() == value.to_int(), strict)
  expect blamed(report) == ["garble"] and report.coverage == [:complete]
}

test "passes that would only fight over broken values are idle" {
  passes = [rule("garble", "x", "!a"), rule("ab", "!a", "!b"), rule("ba", "!b", "!a")]
  report = check(passes, ["x"], has_no_bang, limits)
  expect blamed(report) == ["garble"] and report.loops.is_empty()
  expect report.enables.is_empty() and report.undoes.is_empty()
  expect report.idle_passes == ["ab", "ba"] and report.coverage == [:complete]
}

test "a loop is reported beside a break, and a pass can enable the one that breaks meaning" {
  passes = [rule("ab", "a", "b"), rule("ba", "b", "a"), rule("garble", "a", "!")]
  report = check(passes, ["a"], has_no_bang, limits)
  expect report.loops is [found]
    and found.cycle.start == "a"
    and found.cycle.steps.map(step => step.value) == ["b", "a"]
  expect blamed(report) == ["garble"] and pairs(report.enables).has("ba garble")
  expect report.coverage == [:complete]
}

test "a choice is decisive if its sides could only meet by way of a broken value" {
  passes = [
    rule("p", "s", "m"),
    rule("q", "s", "y"),
    rule("finish", "m", "x"),
    rule("spoil", "m", "!"),
    rule("repair", "!", "y"),
  ]

  report = check(passes, ["s"], has_no_bang, limits)
  [found] = report.conflicts else panic("there are {report.conflicts.size} conflicts")
  expect (found.first, found.second) == ("p", "q") and found.is_decisive
  expect found.after_first.end() == "x" and found.after_second.end() == "y"
  expect blamed(report) == ["p spoil"] and report.idle_passes == ["repair"]
}

test "a value that's broken for one sample is still searched for another" {
  passes = [rule("bump", "1", "2"), rule("ab", "2a", "2b"), rule("ac", "2a", "2c")]
  report = check(passes, ["1a", "2a"], same_digits, limits)
  expect report.breaks.map(found => (found.pass, found.sample)) == [("bump", 0)]
  expect report.enables.is_empty() and report.coverage == [:complete, :complete]
  expect report.conflicts.map(found => (found.first, found.second, found.sample, found.is_decisive))
    == [("ab", "ac", 1, true)]
}
