// Cuts down a loop in a text of 5,000 lines. It fails if a reproducer isn't what it should be, or
// takes 10 seconds or 200 MB.
import fixcheck { CutReport, Limits, Pass }
import tasks

fn replaced(text: Text, from: Str, to: Str) -> Text { text.replace(from, to) }

fn is_small_enough(text: Text) -> Bool { text.size <= 1_000_000 }

data WrongResult { text: Text }

// With `needs_every_line`, a text that lacks one is unfit, so every try is used on a large cut.
fn timed_cut(title: Str, needs_every_line: Bool) -> CutReport<Text> {
  passes: List<Pass<Text>> = [
    Pass { name: "xy", apply: replaced(_, "x", "y") },
    Pass { name: "yx", apply: replaced(_, "y", "x") },
  ]

  sample =
    List.filled_by(5000, at => if at + 1 == 3210 { "x\n" } else { "line {at + 1}\n" }).join("")
  started = Clock.monotonic()
  checked = tasks.isolated(limits: tasks.Limits { cpu: :total(10s), memory: 200_000_000 }, () => {
    fixcheck.check_and_cut(
      passes,
      [sample],
      (_, value) => not value.has('!') and (value.size == sample.size or not needs_every_line),
      Limits { is_small_enough },
      fixcheck.drop_lines,
    )
  })

  Console.print("{title}: {(Clock.monotonic() - started).ms()} ms")
  checked
}

fn main() {
  checked = timed_cut("one line that loops", needs_every_line: false)
  text = checked.describe(value => value)
  is_right = checked.reproducers is [found]
    and (found.value, found.ending) == ("x\n", :minimal)
    and not text.contains("line")

  if not is_right { fail WrongResult { text } }

  uncut = timed_cut("no line can go", needs_every_line: true)
  if uncut.reproducers.map(found => found.ending) != [:out_of_tries] {
    fail WrongResult { text: uncut.describe(value => "{value.size} bytes") }
  }
}
