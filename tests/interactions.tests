import fixcheck { check }
import ./fixtures { any_meaning, defaults, pairs, rule }

test "a pass enables one that had nothing to do before it" {
  passes = [rule("bc", "b", "c"), rule("ab", "a", "b"), rule("cd", "c", "d")]
  report = check(passes, ["a"], any_meaning, defaults)
  expect pairs(report.enables) == ["ab bc", "bc cd"] and report.undoes.is_empty()

  later = report.enables[1]
  expect later.lead_in.start == "a" and later.lead_in.passes() == ["ab"]
  expect later.trace.start == "b" and later.trace.end() == "d"
}

test "passes that both have work from the start don't enable each other" {
  report = check([rule("ab", "a", "b"), rule("xy", "x", "y")], ["ax"], any_meaning, defaults)
  expect report.enables.is_empty()
}

test "a pass undoes another only if the very same value comes back" {
  add_space = rule("add", ",x", ", x")
  report = check([add_space, rule("drop", ", x", ",x")], [",x"], any_meaning, defaults)
  expect pairs(report.undoes) == ["add drop", "drop add"]
  expect check([add_space, rule("drop", ", x", ",y")], [",x"], any_meaning, defaults).undoes
    .is_empty()
}

fn reversed(text: Text) -> Text { text.split(' ').list().reversed().join(" ") }

test "a pass can undo itself" {
  report = check([fixcheck.Pass { name: "flip", apply: reversed }], ["a b"], any_meaning, defaults)
  expect pairs(report.undoes) == ["flip flip"] and report.enables.is_empty()
}

test "the example comes from the sample that shows it soonest" {
  passes = [rule("ab", "a", "b"), rule("bc", "b", "c"), rule("cd", "c", "d")]
  report = check(passes, ["a", "b", "bb"], any_meaning, defaults)
  expect pairs(report.enables) == ["ab bc", "bc cd"]
  expect report.enables.map(found => found.sample) == [0, 1]
}
