// What a cutter offers, and a cutter for text.

// The smaller values to try in place of one, in order. Each is only made when its turn comes, since
// all the cuts of a large value may not fit in memory. They're counted beforehand, so that a cutter
// can't go on forever offering values that are passed over.
pub data Cuts<T: Key + Copy + Owned> {
  count: Size,
  // Makes the cut at a position in `0..count`.
  make: fn(Size) -> T,
}

// Offers values that have been made already.
pub fn Cuts.of(values: [T]) -> Cuts<T> { Cuts { count: values.size, make: item_at(_, values) } }

fn item_at<T: Key + Copy + Owned>(position: Size, values: [T]) -> T { values[position] }

// The bytes that a run of lines takes up.
data Span { from: Int, to: Int }

pub fn drop_lines(text: Str) -> Cuts<Text> {
  edges = line_edges(text)
  line_count = edges.size - 1
  var runs = List<Span>(), length = line_count
  while length > 0 {
    length = length.ceil_div(2)
    for first in 0..line_count by length {
      runs.push(Span { from: edges[first], to: edges[min(first + length, line_count)] })
    }

    if length == 1 { break }
  }

  Cuts { count: runs.size, make: without_run(_, text, runs) }
}

// Where each line starts, and then where the text ends.
fn line_edges(text: Str) -> List<Int> {
  var edges: List<Int> = [0]
  for at, byte in text.bytes {
    if byte == '\n' or at == text.size - 1 { edges.push(at + 1) }
  }

  edges
}

fn without_run(position: Size, text: Str, runs: [Span]) -> Text {
  run = runs[position]
  text[..run.from] + text[run.to..]
}
