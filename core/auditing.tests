import ../fixcheck { check, try_order }
import ../tests/fixtures { any_meaning, defaults, rule }

type Forgery =
  | open_loop
  | empty_loop
  | invented_step
  | wrong_sample
  | unfinished_choice
  | missing_pass

test "a report is only confirmed as long as it's true" {
  passes = [
    rule("ab", "a", "b"),
    rule("ba", "b", "a"),
    rule("xy", "x", "y"),
    rule("xz", "x", "z"),
    rule("zw", "z", "w"),
  ]
  samples: List<Text> = ["a", "x"]
  var report = check(passes, samples, any_meaning, defaults)
  expect is_confirmed(report, passes, samples)

  match each(Forgery.all) {
    :open_loop => report.loops[0].cycle.steps.truncate(1)
    :empty_loop => report.loops[0].cycle.steps.clear()
    :invented_step => report.loops[0].cycle.steps[0].pass = "xy"
    :wrong_sample => report.conflicts[0].sample = 0
    :unfinished_choice => report.conflicts[0].after_second.steps.truncate(1)
    :missing_pass => report.suggestion.order[4] = passes[0]
  }

  expect not is_confirmed(report, passes, samples)
}

test "a report whose orders reach two results is only confirmed if it lists a conflict" {
  passes = [rule("ab", "a", "b"), rule("ac", "a", "c"), rule("xy", "x", "y"), rule("yx", "y", "x")]
  samples: List<Text> = ["a", "x"]
  var report = check(passes, samples, any_meaning, defaults)
  report.conflicts.clear()
  expect is_confirmed(report, passes, samples)

  // With no passes, "a" settles at a value that isn't final.
  edit workaround = report.workaround else panic("no workaround")
  kept = each(0, 1)
  workaround.trial = try_order(passes[1..1 + kept], samples, any_meaning, defaults)
  expect is_confirmed(report, passes, samples) == (kept == 0)
}
