import fixcheck { Cuts, drop_lines }

fn listed(cuts: Cuts<Text>) -> List<Text> { List.filled_by(cuts.count, at => cuts.make(at)) }

expect listed(Cuts<Text>.of(["b", "a", "b"])) == ["b", "a", "b"]

expect listed(drop_lines("a\nb\nc")) == ["c", "a\nb\n", "b\nc", "a\nc", "a\nb\n"]
expect listed(drop_lines("")).is_empty()
expect listed(drop_lines("a")) == [""]
expect listed(drop_lines("\n")) == [""]
expect listed(drop_lines("a\nb\n")) == ["b\n", "a\n"]

test "only a line feed ends a line" { expect listed(drop_lines("a\rb\r\né")) == ["é", "a\rb\r\n"] }

test "each length of run is half the one before, rounded up" {
  cuts = listed(drop_lines("1\n2\n3\n4\n5\n")).map(cut => cut.replace("\n", ""))
  expect cuts == ["45", "123", "345", "125", "1234", "2345", "1345", "1245", "1235", "1234"]
}

fn run_lengths(longer: Int) -> List<Int> {
  half = (longer + 1) / 2
  if half <= 1 { [1] } else { [half].list() + run_lengths(half) }
}

test "a text's cuts are its lines without each run in turn, however many there are" {
  var lines = List.filled_by(each(0..40), n => if n % 3 == 1 { "\n" } else { "é{n}\n" })
  if each(false, true) { lines.push("last") }

  var expected = List<Text>()
  for length in run_lengths(lines.size) {
    runs = lines.chunks(length).map(run => run.join(""))
    for at in 0..runs.size { expected.push(runs[..at].join("") + runs[at + 1..].join("")) }
  }

  expect listed(drop_lines(lines.join(""))) == expected
}
