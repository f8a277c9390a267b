import ../fixcheck { check }
import ../tests/fixtures { defaults }

fn replaced(text: Text, from: Str, to: Str) -> Text { text.replace(from, to) }

fn rule(from: Str, to: Str) -> Pass<Text> { Pass { name: from + to, apply: replaced(_, from, to) } }

type Forgery =
  | open_loop
  | empty_loop
  | invented_step
  | wrong_sample
  | unfinished_choice
  | missing_pass

test "a report is only confirmed as long as it's true" {
  passes = [rule("a", "b"), rule("b", "a"), rule("x", "y"), rule("x", "z"), rule("z", "w")]
  samples: List<Text> = ["a", "x"]
  var report = check(passes, samples, (_, _) => true, defaults)
  expect is_confirmed(report, passes, samples)

  match each(Forgery.all) {
    :open_loop => report.loops[0].cycle.steps.truncate(1)
    :empty_loop => report.loops[0].cycle.steps.clear()
    :invented_step => report.loops[0].cycle.steps[0].pass = "xy"
    :wrong_sample => report.conflicts[0].sample = 0
    :unfinished_choice => report.conflicts[0].after_second.steps.truncate(1)
    :missing_pass => report.suggestion.order[4] = passes[0]
  }

  expect not is_confirmed(report, passes, samples)
}
