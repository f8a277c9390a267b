import fixcheck { check }
import ./fixtures { any_meaning, defaults, rule }

test "a loop is shown with the steps that lead to it" {
  passes = [rule("xa", "x", "a"), rule("ab", "a", "b"), rule("bc", "b", "c"), rule("ca", "c", "a")]
  report = check(passes, ["-", "x"], any_meaning, defaults)
  expect report.loops.size == 1 and report.undoes.is_empty()

  found = report.loops[0]
  expect found.sample == 1 and found.lead_in.passes() == ["xa"]
  expect found.cycle.start == "a" and found.cycle.steps.map(step => step.value) == ["b", "c", "a"]
}

test "passes that take turns while the value grows aren't a loop" {
  report = check([rule("ab", "a", "b"), rule("ba", "b", "a-")], ["a"], any_meaning, defaults)
  expect report.loops.is_empty()
}

test "two paths to the same value aren't a loop" {
  report = check([rule("ab", "a", "b"), rule("xy", "x", "y")], ["ax"], any_meaning, defaults)
  expect report.loops.is_empty()
}

test "separate fights are reported separately, and once for all the samples" {
  passes = [rule("ab", "a", "b"), rule("xy", "x", "y"), rule("ba", "b", "a"), rule("yx", "y", "x")]
  report = check(passes, ["ax", "by", "aa"], any_meaning, defaults)
  expect report.loops.map(found => found.cycle.passes().join(" ")) == ["ab ba", "xy yx"]
}

test "a loop is reported even if another pass offers a way out" {
  passes = [rule("ac", "a", "c"), rule("ab", "a", "b"), rule("ba", "b", "a")]
  expect check(passes, ["a"], any_meaning, defaults).loops.map(found => found.cycle.steps.size)
    == [2]
}

test "the shortest loop of some passes is kept, and then the one that's nearest its sample" {
  passes = [rule("xa", "x", "a"), rule("ab", "a", "b"), rule("ba", "b", "a")]
  expect check(passes, ["x", "a", "b"], any_meaning, defaults).loops.map(found => found.sample)
    == [1]

  rotate = fixcheck.Pass<Text> { name: "rotate", apply: rotated }
  report = check([rotate], ["abc", "ab", "abcd"], any_meaning, defaults)
  expect report.loops.map(found => found.sample) == [1]
}

test "within one sample, a pass's nearest loop is kept, though a later one may be shorter" {
  passes = [fixcheck.Pass<Text> { name: "rotate", apply: rotated }, rule("cut", "cde", "")]
  expect check(passes, ["abcde"], any_meaning, defaults).loops.map(found => found.cycle.steps.size)
    == [5]
}

fn rotated(text: Text) -> Text { "{text[1..]}{text[..1]}" }
