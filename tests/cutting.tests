// Each finding is cut down to a small reproducer.
import fixcheck { CutEnding, CutReport, Cuts, Limits, Pass, Reproducer, check_and_cut }
import ./fixtures {
  capitalizers, drop_character, fight, has_no_bang, rule, same_digits, up_to_1000_bytes,
}

const limits = up_to_1000_bytes

fn cut(passes: [Pass<Text>], samples: [Text]) -> CutReport<Text> {
  check_and_cut(passes, samples, has_no_bang, limits, drop_character)
}

fn only(checked: CutReport<Text>) -> Reproducer<Text> {
  [found] = checked.reproducers else panic("there are {checked.reproducers.size} reproducers")
  found
}

test "a loop is cut down, and names its original sample and just its own passes" {
  found = only(cut(fight() + [rule("up", "x", "X")], ["q", "xay"]))
  expect (found.sample, found.value, found.ending) == (1, "a", :minimal)
  expect found.passes == ["ab", "ba"]
  expect found.finding is :loop(example) and example.sample == 1 and example.lead_in.start == "a"
}

fn with_tries(max_tries: Int) -> (Text, CutEnding) {
  passes = fight() + [rule("up", "x", "X")]
  few = Limits<Text> { ..limits, max_tries }
  found = only(check_and_cut(passes, ["q", "xay"], has_no_bang, few, drop_character))
  (found.value, found.ending)
}

test "cutting only runs out of tries if a cut is left untried" {
  expect with_tries(4) == ("a", :minimal)
  expect with_tries(3) == ("a", :out_of_tries)
  expect with_tries(1) == ("ay", :out_of_tries)
}

test "each break is cut separately, and keeps its own pass" {
  checked = cut([rule("spoil", "ab", "!"), rule("wreck", "b", "!")], ["cab"])
  expect checked.report.breaks.map(found => found.pass) == ["spoil", "wreck"]
  expect checked.reproducers.map(found => (found.passes.join(" "), found.value, found.ending))
    == [("spoil", "ab", :minimal), ("wreck", "b", :minimal)]
}

fn joined(text: Text) -> Text {
  if text.has('k') { text } else { text.replace("m", "y") }
}

test "a cut is judged by all the passes, and not only those in the finding" {
  passes = [rule("p", "s", "m"), rule("q", "s", "y"), Pass<Text> { name: "join", apply: joined }]
  found = only(cut(passes, ["ks"]))
  expect (found.value, found.ending) == ("ks", :minimal) and found.passes == ["p", "q"]
  expect found.finding is :conflict(example) and example.is_decisive
}

test "a doubted conflict becomes decisive once its sample is small enough to search" {
  passes = [rule("ab", "a", "b"), rule("ac", "a", "c")].list() + capitalizers("mnopqrstuvwxyz")
  checked = cut(passes, ["amnopqrstuvwxyz"])
  expect checked.report.conflicts is [doubted] and not doubted.is_decisive
  expect checked.report.coverage is [:partial(_)]

  found = only(checked)
  expect (found.value, found.ending) == ("a", :minimal) and found.passes == ["ab", "ac"]
  expect found.finding is :conflict(example)
    and example.is_decisive
    and example.after_first.end() == "b"
    and example.after_second.end() == "c"
}

fn is_balanced(text: Str) -> Bool {
  var depth = 0
  for byte in text.bytes {
    depth += Int(byte == '(') - Int(byte == ')')
    if depth < 0 { return false }
  }

  depth == 0
}

fn bumped(text: Text) -> Text {
  if not is_balanced(text) { panic("the brackets of {text} don't balance") }
  text.replace("1", "2")
}

test "no pass is run on an unfit cut, and meaning is judged against the cut" {
  checked = check_and_cut(
    [Pass<Text> { name: "bump", apply: bumped }],
    ["(17)"],
    (sample, value) => is_balanced(value) and same_digits(sample, value),
    limits,
    drop_character,
  )

  expect (only(checked).value, only(checked).ending) == ("(1)", :minimal)
}

test "a cut that can only be partly searched leaves the reproducer unsure" {
  found = only(cut([rule("spoil", "ab", "!"), rule("grow", "a", "aa")], ["ab"]))
  expect (found.value, found.ending) == ("ab", :unsure)
}

fn itself_then_reversed(text: Text) -> Cuts<Text> {
  Cuts.of([text, text.bytes.reversed().utf8_lossy()])
}

test "cutting stops if the cutter offers the same value, or an earlier one" {
  found = only(check_and_cut(fight(), ["ax"], has_no_bang, limits, itself_then_reversed))
  expect (found.value, found.ending) == ("xa", :minimal)
}

test "cutting stops if the cutter offers larger values" {
  found = only(check_and_cut(fight(), ["a"], has_no_bang, limits, text => Cuts.of([text + text])))
  expect (found.value, found.ending) == ("a".repeat(512), :unsure)
}

test "it fails when a check would" {
  expect cut(fight(), []) fails :no_samples
  expect cut(fight(), ["a", "!"]) fails :rejected_sample(1)
  expect cut(fight() + fight(), ["a"]) fails :duplicate_name("ab")
}

fn offered(text: Str, pairs: [(Str, Str)]) -> Cuts<Text> {
  Cuts.of(pairs.filter(pair => pair.0 == text).map(pair => "{pair.1}"))
}

test "a conflict stays decisive, whether it began so or became so" {
  passes = [rule("ab", "a", "b"), rule("ac", "a", "c")].list() + capitalizers("mnopqrstuvwxyz")
  (wide, also_wide) = ("amnopqrstuvwxyz", "mnopqrstuvwxyza")
  sample: Text = each("a", wide)
  found = only(check_and_cut(passes, [sample], has_no_bang, limits, text => {
    offered(text, [(wide, "a"), ("a", also_wide)])
  }))

  expect (found.value, found.ending) == ("a", :unsure)
  expect found.finding is :conflict(example) and example.is_decisive
}

test "a cut shows a conflict between the same two passes in either order" {
  passes = [
    rule("ab", "a", "b"),
    rule("back", "kb", "ka"),
    rule("ax", "a", "x"),
    rule("by", "b", "y"),
  ]
  checked = cut(passes, ["ka"])
  expect checked.report.conflicts is [original]
    and (original.first, original.second) == ("ax", "ab")
  expect checked.reproducers is [_, found]
    and found.value == "a"
    and found.finding is :conflict(example)
    and (example.first, example.second) == ("ab", "ax")
}

test "a partly searched cut that's passed over still leaves the reproducer unsure" {
  passes = fight() + [rule("grow", "g", "gg")]
  two_tries = Limits<Text> { ..limits, max_tries: 2 }
  found = only(check_and_cut(passes, ["ax"], has_no_bang, two_tries, text => {
    offered(text, [("ax", "g"), ("ax", "a"), ("a", "g"), ("a", "ax"), ("a", "a")])
  }))

  expect (found.value, found.ending) == ("a", :unsure)
}

fn is_never_asked(_text: Text) -> Bool { panic("the size test was asked about an unfit cut") }

test "an unfit cut isn't measured, and uses a try" {
  one_try = Limits<Text> { is_small_enough: is_never_asked, max_tries: 1 }
  passes = [rule("spoil", "a", "!")]
  cuts: List<Text> = ["!", "!!"]
  (count, ending) = each((1, CutEnding.minimal), (2, CutEnding.out_of_tries))
  found = only(check_and_cut(passes, ["a"], has_no_bang, one_try, _ => Cuts.of(cuts[..count])))
  expect found.ending == ending
}

fn counted_up(text: Text) -> Cuts<Text> {
  number = text[1..].to_int() else panic("no number in {text}")
  Cuts.of(["a{number + 1}"])
}

test "1,000 cuts are tried by default, however many more would show the finding" {
  found = only(check_and_cut(fight(), ["a0"], has_no_bang, limits, counted_up))
  expect (found.value, found.ending) == ("a1000", :out_of_tries)
}
