import fixcheck { Limits, Pass, check }
import random
import ./fixtures {
  any_meaning, defaults, every_order, has_no_bang, is_short, rule, same_digits, up_to_1000_bytes,
}

test "of two passes that always fight, one is left out" {
  passes = [rule("ab", "a", "b"), rule("ba", "b", "a"), rule("xy", "x", "y")]
  report = check(passes, ["ax", "b"], any_meaning, defaults)
  workaround = report.workaround else panic("no workaround")
  expect not report.suggestion.is_sufficient() and workaround.left_out == ["ba"]
  expect workaround.trial.names() == ["ab", "xy"] and workaround.trial.is_sufficient()
}

test "a pass is kept if a later one clears its way" {
  passes = [rule("drop", "x1", ""), rule("xy", "x", "y"), rule("wrong", "2", "3")]
  workaround = check(passes, ["x12"], same_digits, defaults).workaround else panic("no workaround")
  expect workaround.left_out == ["wrong"] and workaround.trial.names() == ["xy", "drop"]
}

test "there's none if every pass can stay, or if none can" {
  expect check([rule("ab", "a", "b")], ["a"], any_meaning, defaults).workaround is none

  report = check([rule("wrong", "2", "3")], ["2"], same_digits, defaults)
  expect report.workaround is none and not report.suggestion.is_sufficient()
}

test "an order that turns out to have room for every pass becomes the suggestion" {
  passes = [
    rule("drop", "x1", ""),
    rule("ab", "a", "b"),
    rule("cd", "c", "d"),
    rule("xy", "x", "y"),
  ]
  report = check(passes, ["x1"], same_digits, Limits { ..defaults, max_orders: 1 })
  expect report.suggestion.is_sufficient() and report.workaround is none
}

test "a faulty pass is kept if reordering the sound ones clears its way" {
  passes = [rule("drop", "b1", ""), rule("ab", "a", "b"), rule("ac", "a", "c")]
  report = check(passes, ["a1"], same_digits, Limits { ..defaults, max_orders: 1 })
  expect report.suggestion.is_sufficient() and report.workaround is none
}

test "where a shorter order stops isn't taken for a final result" {
  passes = [rule("ab", "a", "b"), rule("grow", "b", "b-")]
  report = check(passes, ["a"], any_meaning, Limits { ..defaults, max_steps: 5 })
  expect report.conflicts.is_empty() and report.workaround?.left_out == ["grow"]
}

test "the passes that are kept are put in a good order" {
  passes = [rule("bc", "b", "c"), rule("ab", "a", "b"), rule("grow", "x", "x-")]
  workaround = check(passes, ["ax"], any_meaning, defaults).workaround else panic("no workaround")
  expect workaround.trial.names() == ["ab", "bc"] and workaround.trial.rounds() == 1
}

fn shorten(text: Text, ratio: F64) -> Text {
  if ratio < 0.5 { text.first_bytes(1) } else { text }
}

test "passes are told apart by name, since one that stores a NaN isn't equal to itself" {
  odd = fixcheck.Pass<Text> { name: "shorten", apply: shorten(_, 0.0 / 0.0) }
  report = check([odd, rule("wrong", "2", "3")], ["a2"], same_digits, defaults)
  expect report.workaround?.left_out == ["wrong"]
}

test "the pass at fault is left out, and not one that only gives it work" {
  enabler = rule("xa", "x", "a")
  wrong = check([rule("wrong", "a1", "a2"), enabler], ["x1"], same_digits, defaults)
  expect wrong.workaround?.left_out == ["wrong"]

  fight = check([rule("ab", "a", "b"), rule("ba", "b", "a"), enabler], ["x"], any_meaning, defaults)
  expect fight.workaround?.left_out == ["ba"]

  growth = check([rule("grow", "a", "a-"), enabler], ["x"], any_meaning, defaults)
  expect growth.workaround?.left_out == ["grow"]
}

test "a pass that breaks meaning is left out sooner than one that only fights" {
  passes = [rule("wrong", "b1", "b2"), rule("ab", "a", "b"), rule("ba", "b", "a")]
  expect check(passes, ["a1", "b"], same_digits, defaults).workaround?.left_out == ["wrong", "ba"]
}

test "a runaway is left out, though a wrong pass ends every order before it can show" {
  passes = [
    rule("grow", "b", "bb"),
    rule("ab", "a", "b"),
    rule("cb", "c", "b"),
    rule("db", "d", "b"),
    rule("spoil", "s", "!"),
  ]

  report = check(passes, ["acds"], has_no_bang, up_to_1000_bytes)
  expect report.describe(text => text).contains("\nWithout grow, spoil: ab, cb, db\n")

  for listed in every_order(passes) {
    workaround =
      check(listed, ["acds"], has_no_bang, up_to_1000_bytes).workaround else panic("no workaround")
    expect workaround.left_out.sorted() == ["grow", "spoil"]
    expect workaround.trial.runs[0].trace.end() == "bbbs" and workaround.trial.rounds() == 1
  }
}

test "a runaway is left out, though a faster one always reaches the limit first" {
  passes = [rule("grow", "b", "bb"), rule("ab", "a", "b"), rule("dots", ".", "....")]
  report = check(passes, ["a."], has_no_bang, up_to_1000_bytes)
  expect report.describe(text => text).contains("\nWithout grow, dots: ab\n")
}

test "runaways that hide one another are all left out" {
  growers = List.filled_by(4, n => rule("grow {n}", "b", "b".repeat(n + 2)))
  passes = growers + [rule("ab", "a", "b"), rule("spoil", "s", "!")]
  report = check(passes, ["as"], has_no_bang, up_to_1000_bytes)
  expect report.workaround?.trial.names() == ["ab"]
}

test "a runaway that was hidden takes its turn among the passes that loop" {
  passes = [rule("ab", "a", "b"), rule("ba", "b", "a"), rule("grow", "b", "bb")].list()
  report = check(passes + [rule("spoil", "s", "!")], ["as"], has_no_bang, up_to_1000_bytes)
  expect report.workaround?.left_out == ["ba", "grow", "spoil"]
}

test "a pass that only clears up after a runaway doesn't lose its place to another" {
  passes = [rule("grow", "b", "bb"), rule("ab", "a", "b"), rule("feed", ".", ".a")].list()
  wrong = [rule("spoil", "s", "!")].first_items(each(0, 1))
  report = check(passes + wrong, ["a.s"], has_no_bang, up_to_1000_bytes)
  expect report.workaround?.trial.names() == ["ab"]
}

type Fault = wrong | fight | growth | doubling

// Passes that go wrong once they're given the `mark`. Leaving out any one of them is enough.
fn Fault.passes(self, mark: Str = "!", spare: Str = "?") -> List<Pass<Text>> {
  match self {
    :wrong => [rule("wrong {mark}", mark, "1")]
    :fight => [rule("ask {mark}", mark, spare), rule("shout {mark}", spare, mark)]
    :growth => [rule("grow {mark}", mark, "{mark}-")]
    :doubling => [rule("double {mark}", mark, mark.repeat(2))]
  }
}

test "sound passes are all kept, however they're listed" (fault: Fault, seed: u64) {
  var rng = random.new(seed)
  links = 1 + rng.below(4)
  chain = List.filled_by(links, n => rule("link {n}", "{"abcd"[n..n + 1]}>", "{"bcde"[n..n + 1]}>"))

  // This starts the chain again for each ".", so sound passes have work in several rounds too.
  var passes = chain + [rule("eat", "{"bcde"[links - 1..links]}>.", "!a>")] + fault.passes()
  rng.shuffle(edit passes)

  limits = Limits<Text> {
    max_steps: 60,
    max_explored: 20,
    max_orders: 6,
    is_small_enough: is_short,
  }

  workaround = check(passes, ["a>.."], same_digits, limits).workaround else panic("no workaround")
  expect workaround.left_out is [name] and fault.passes().any(pass => pass.name == name)
}

type Faults = List<Fault> where 2 <= it.size <= 4

test "sound passes are all kept, whichever faults come together" (faults: Faults, seed: u64) {
  var rng = random.new(seed), passes = List<Pass<Text>>(), sample = ""
  groups = List.filled_by(faults.size, at => {
    mark = ["A", "B", "C", "D"][at]
    faulty = faults[at].passes(mark, spare: mark.lower_ascii())
    passes.extend(faulty)

    // The mark is either in the sample, or made by sound passes.
    sources = ["mn", "op", "qr", "st"][at].char_list().first_items(rng.below(3)).list()
    passes.extend(sources.map(source => rule("sound {source}", "{source}", mark)))
    sample.add(if sources.is_empty() { mark } else { sources.map(each => "{each}").join("") })
    faulty.map(pass => pass.name)
  })

  rng.shuffle(edit passes)
  limits = Limits { ..up_to_1000_bytes, max_explored: 5, max_followed: 5, max_orders: 6 }
  report = check(passes, [sample], same_digits, limits)

  // There's no workaround if every pass has to be left out.
  left_out = report.workaround?.left_out else passes.map(pass => pass.name)
  expect left_out.size == faults.size
  expect groups.all(names => names.count(name => left_out.has(name)) == 1)
}
