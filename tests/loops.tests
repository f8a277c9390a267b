import fixcheck { Known, Loop, Pass, check, check_and_cut }
import ./fixtures {
  any_meaning, defaults, drop_character, every_order, has_no_bang, rule, up_to_1000_bytes,
}

test "a loop is shown with the steps that lead to it" {
  passes = [rule("xa", "x", "a"), rule("ab", "a", "b"), rule("bc", "b", "c"), rule("ca", "c", "a")]
  report = check(passes, ["-", "x"], any_meaning, defaults)
  expect report.loops.size == 1 and report.undoes.is_empty()

  found = report.loops[0]
  expect found.sample == 1 and found.lead_in.passes() == ["xa"]
  expect found.cycle.start == "a" and found.cycle.steps.map(step => step.value) == ["b", "c", "a"]
}

test "passes that take turns while the value grows aren't a loop" {
  report = check([rule("ab", "a", "b"), rule("ba", "b", "a-")], ["a"], any_meaning, defaults)
  expect report.loops.is_empty()
}

test "two paths to the same value aren't a loop" {
  report = check([rule("ab", "a", "b"), rule("xy", "x", "y")], ["ax"], any_meaning, defaults)
  expect report.loops.is_empty()
}

test "separate fights are reported separately, and once for all the samples" {
  passes = [rule("ab", "a", "b"), rule("xy", "x", "y"), rule("ba", "b", "a"), rule("yx", "y", "x")]
  report = check(passes, ["ax", "by", "aa"], any_meaning, defaults)
  expect report.loops.map(found => found.cycle.passes().join(" ")) == ["ab ba", "xy yx"]
}

test "a loop is reported even if another pass offers a way out" {
  passes = [rule("ac", "a", "c"), rule("ab", "a", "b"), rule("ba", "b", "a")]
  expect check(passes, ["a"], any_meaning, defaults).loops.map(found => found.cycle.steps.size)
    == [2]
}

test "the shortest loop of some passes is kept, and then the one that's nearest its sample" {
  passes = [rule("xa", "x", "a"), rule("ab", "a", "b"), rule("ba", "b", "a")]
  expect check(passes, ["x", "a", "b"], any_meaning, defaults).loops.map(found => found.sample)
    == [1]

  rotate = Pass<Text> { name: "rotate", apply: rotated }
  report = check([rotate], ["abc", "ab", "abcd"], any_meaning, defaults)
  expect report.loops.map(found => found.sample) == [1]
}

test "within one sample, a pass's nearest loop is kept, though a later one may be shorter" {
  passes = [Pass<Text> { name: "rotate", apply: rotated }, rule("cut", "cde", "")]
  expect check(passes, ["abcde"], any_meaning, defaults).loops.map(found => found.cycle.steps.size)
    == [5]
}

fn rotated(text: Text) -> Text { "{text[1..]}{text[..1]}" }

fn pass_sets(loops: [Loop<Text>]) -> List<Text> {
  loops.map(found => Set.of(found.cycle.passes()).keys().sorted().join(" ")).sorted()
}

test "a sample's loop is listed, though each of its passes also loops in another sample" {
  passes = [
    rule("zed", "za", "zb"),
    rule("one", "b1", "a1"),
    rule("two", "b2", "a2"),
    rule("ab", "a", "b"),
  ]

  known: List<Known> = [:loop(["ab", "one"]), :loop(["zed", "two"])]
  for samples in every_order<Text>(["a1", "zb2", "a2"]) {
    checked = check_and_cut(passes, samples, any_meaning, defaults, drop_character)
    expect pass_sets(checked.report.loops) == ["ab one", "ab two", "two zed"]
    expect checked.report.summary(known) == "New: 1 loop. 2 known."
    expect checked.report.summary(known + [:loop(["ab", "two"])])
      == "Nothing new, but the suggested order fails on 3 samples. 3 known."

    cut_down = checked.reproducers.filter_map(reproducer => {
      if reproducer.finding is :loop(found) { found } else { none }
    })

    expect pass_sets(cut_down) == ["ab one", "ab two", "two zed"]
  }
}

// Replaces the first letter of a pair with the second, by the first pair that has any work.
fn replaced_by_either(text: Text, one: Str, other: Str) -> Text {
  pair = if text.contains(one[..1]) { one } else { other }
  text.replace(pair[..1], pair[1..])
}

test "two passes that undo one another are a loop, though each has a nearer one" {
  passes = [
    Pass<Text> { name: "ab", apply: replaced_by_either(_, "ab", "xy") },
    rule("ba", "b", "a"),
    rule("cd", "c", "d"),
    Pass<Text> { name: "dc", apply: replaced_by_either(_, "dc", "yx") },
  ]

  samples: List<Text> = each("a c x", "acx").words().map(word => copy word)
  report = check(passes, samples, any_meaning, defaults)
  expect pass_sets(report.loops) == ["ab ba", "ab dc", "cd dc"]
  expect report.summary([:loop(["ab", "ba"]), :loop(["cd", "dc"])]) == "New: 1 loop. 2 known."
}

// Each loop as its way in, and then its steps.
fn spelled_out(loops: [Loop<Text>]) -> List<Text> {
  loops.map(found => {
    steps = found.cycle.steps.map(step => "{step.pass} {step.value}")
    "after [{found.lead_in.passes().join(", ")}] from {found.cycle.start}: {steps.join(", ")}"
  })
}

test "loops of one length come nearest first, and ties are in the order that they were found" {
  passes = [
    Pass<Text> { name: "ab", apply: replaced_by_either(_, "ab", "xy") },
    rule("ba", "b", "a"),
    rule("cd", "c", "d"),
    Pass<Text> { name: "dc", apply: replaced_by_either(_, "dc", "yx") },
  ]

  report = check(passes, ["acx"], has_no_bang, up_to_1000_bytes)
  expect spelled_out(report.loops) == [
    "after [] from acx: ab bcx, ba acx",
    "after [] from acx: cd adx, dc acx",
    "after [ab] from bcx: ab bcy, dc bcx",
  ]

  expect report.describe(text => text).contains("\nWithout ba, dc: ab, cd\n")
  expect report.workaround?.trial.rounds() == 2
}

test "a loop of three passes is left out while each is in a loop of two, and listed once one isn't" {
  passes = [
    rule("ab", "a", "b"),
    rule("ba", "b", "a"),
    rule("bc", "b", "c"),
    rule("cb", "c", "b"),
    rule("ca", "c", "a"),
    rule("ac", "a", "c"),
  ]

  known: List<Known> = [:loop(["ab", "ba"]), :loop(["ac", "ca"]), :loop(["bc", "cb"])]
  report = check(passes, ["a"], has_no_bang, up_to_1000_bytes)
  expect report.loops.map(found => found.cycle.passes().join(" ")) == ["ab ba", "ac ca", "bc cb"]
  expect report.summary(known) == "Nothing new, but the suggested order fails on 1 sample. 3 known."

  without_ac = check(passes[..5], ["a"], has_no_bang, up_to_1000_bytes)
  expect without_ac.summary(known) == "New: 1 loop. 2 known."
  expect spelled_out(without_ac.loops).last() == "after [ab, bc] from c: ca a, ab b, bc c"
}

test "a pass that undoes itself is one loop, though the order fails on each copy of the sample" {
  swap = Pass<Text> { name: "swap", apply: replaced_by_either(_, "ab", "ba") }
  report = check([swap, rule("xy", "x", "y")], ["ax", "ax"], has_no_bang, up_to_1000_bytes)
  expect report.loops is [found] and found.sample == 0 and found.cycle.passes() == ["swap", "swap"]

  text = report.describe(value => value)
  expect text.contains("\nswap undoes swap.\n") and text.contains("\nWithout swap: xy\n")
  expect text.contains("\n  sample 0 loops\n  sample 1 loops\n")
  expect report.summary([:loop(["swap"])])
    == "Nothing new, but the suggested order fails on 2 samples. 1 known."
}
