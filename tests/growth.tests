// However fast passes make a value grow, the size test stops them in time for a report.
import fixcheck { Limits, Pass, check, try_order }
import random
import tasks
import ./fixtures { has_no_bang, rule, up_to_1000_bytes }

fn fits(text: Text, bytes: Int) -> Bool { text.size <= bytes }

test "a pass that keeps doubling quotes is given up as too large" {
  report = check([rule("escape", "'", "''")], ["it's"], has_no_bang, up_to_1000_bytes)
  expect not report.suggestion.is_sufficient() and report.coverage == [:partial(10)]

  run = report.suggestion.runs[0]
  expect run.ending == :gave_up(:too_large) and run.trace.steps.size == 10
}

test "a sample may fail the size test, but what's made from it may not" {
  limits = Limits<Text> { is_small_enough: fits(_, 3) }
  shrunk = check([rule("drop", "aaaa", "b")], ["aaaa"], has_no_bang, limits)
  expect shrunk.coverage == [:complete] and shrunk.summary([]) == "All clear."

  large = check([rule("drop", "aaaa", "bbbb")], ["aaaa"], has_no_bang, limits)
  expect large.suggestion.runs[0].ending == :gave_up(:too_large)
  expect large.coverage == [:partial(1)] and large.workaround is none
  expect large.summary([])
    == "Nothing new, but the search was cut short and the suggested order fails on 1 sample."
}

fn multiplied(text: Text, from: Str, to: Str, bytes: Int) -> Text {
  if not fits(text, bytes) { panic("a pass was run on {text.size} bytes") }
  text.replace(from, to)
}

fn random_letters(edit rng: random.Rng, count: Int) -> Text {
  List.filled_by(count, _ => ["a", "b", "c"][rng.below(3)]).join("")
}

test "passes that multiply a value are never run on one that's too large" (seed: u64) {
  var rng = random.new(seed)
  bytes = 3 + rng.below(200)
  passes = List.filled_by(1 + rng.below(3), at => {
    from = random_letters(edit rng, 1)
    to = from + random_letters(edit rng, 1 + rng.below(4))
    Pass<Text> { name: "{at}", apply: multiplied(_, from, to, bytes) }
  })

  // Each pass puts back the letter that it replaces, so it always has more work.
  limits = Limits<Text> { is_small_enough: fits(_, bytes), max_explored: 20, max_followed: 200 }
  tasks.isolated(limits: tasks.Limits { memory: 32 << 20 }, () => {
    report = check(passes, ["abc"], (_, _) => true, limits)
    expect report.coverage[0] is :partial(_) and report.suggestion.runs[0].ending is :gave_up(_)
    expect try_order(passes, ["abc"], (_, _) => true, limits).runs[0].ending is :gave_up(_)
  })
}
