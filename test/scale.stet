// Checks 40 passes on 1,000 samples that each give a few of them work, and then on samples that no
// search could finish. It fails if a report isn't what it should be.
import fixcheck { Limits, Pass, Report }
import random

fn replaced(text: Text, from: Str, to: Str) -> Text { text.replace(from, to) }

fn rule(from: Str, to: Str) -> Pass<Text> { Pass { name: from, apply: replaced(_, from, to) } }

// Eighteen chains of two passes, each listed backward, then a fight and a conflict.
fn passes() -> List<Pass<Text>> {
  var all = List<Pass<Text>>()
  for n in 0..18 {
    all.extend([rule("<b{n}>", "<c{n}>"), rule("<a{n}>", "<b{n}>")])
  }

  all + [rule("<up>", "<down>"), rule("<down>", "<up>"), rule("<x", "<y"), rule("x>", "z>")]
}

// A text's meaning is how many tags it has.
fn has_same_tags(sample: Text, value: Text) -> Bool { sample.count("<") == value.count("<") }

fn is_short(text: Text) -> Bool { text.size <= 1000 }

fn timed_check(title: Str, passes: [Pass<Text>], samples: [Text]) -> Report<Text> {
  started = Clock.monotonic()
  report = fixcheck.check(passes, samples, has_same_tags, Limits { is_small_enough: is_short })
  Console.print("{title}: {(Clock.monotonic() - started).ms()} ms")
  report
}

data WrongReport { text: Text }

fn confirm(report: Report<Text>, conflicts: Int, left_out: Int, breaks: Int = 0) {
  is_right = report.loops.size == 1
    and report.breaks.size == breaks
    and report.conflicts.size == conflicts
    and report.workaround is some(workaround)
    and workaround.left_out.size == left_out
    and workaround.trial.rounds() == 1

  if not is_right { fail WrongReport { text: report.describe(text => text) } }
}

fn main() {
  var rng = random.new(1)
  ordinary = List.filled_by(1000, _ => List.filled_by(4, _ => "<a{rng.below(18)}>").join(" "))
  confirm(timed_check("1,000 small samples", passes(), ordinary + ["<up>", "<x>"]), 1, 1)

  with_wrong_pass = passes() + [rule("<c7>", "")]
  confirm(
    timed_check("100 with a wrong pass", with_wrong_pass, ordinary[..100] + ["<up>"]),
    0,
    2,
    breaks: 1,
  )

  everything = List.filled_by(18, n => "<a{n}>").join(" ")
  wide = List.filled_by(10, n => "{n} <x> {everything}") + ["<up>"]
  confirm(timed_check("10 samples with 3^18 combinations", passes(), wide), 1, 1)

  growing = List.filled_by(10, n => "{n} <more> {everything}") + ["<up>"]
  with_growth = passes() + [rule("<more>", "<more>.")]
  confirm(timed_check("10 samples that grow forever", with_growth, growing), 0, 2)
}
