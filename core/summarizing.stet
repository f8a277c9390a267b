// Sums a report up in one line, which counts the findings that its user doesn't know of yet.
import ./reports { Report }

// A finding that the user has chosen to live with, in whichever sample it shows.
// - meaning_break: a break by this pass.
// - loop: a loop of just these passes, in any order, not counting those on the way to it.
// - conflict: a conflict between these two, in either order, whether it's decisive or doubted.
pub type Known = meaning_break(Text) | loop(List<Text>) | conflict(Text, Text)

// How many of a report's findings are new, by kind, and how many are known.
data Tally { breaks: Int, loops: Int, conflicts: Int, known: Int }

pub fn summarize<T: Key + Copy + Owned>(report: Report<T>, known: [Known]) -> Text {
  counts = tally(report, known)
  var new = List<Text>()
  if counts.breaks > 0 { new.push(counts.breaks.with_noun("break")) }
  if counts.loops > 0 { new.push(counts.loops.with_noun("loop")) }
  if counts.conflicts > 0 { new.push(counts.conflicts.with_noun("conflict")) }

  verdict = if not new.is_empty() {
    "New: {new.join(", ")}."
  } else if report.coverage.all(coverage => coverage == :complete) {
    "All clear."
  } else {
    // What wasn't searched may hold a new finding.
    "Nothing new, but the search was cut short."
  }

  if counts.known == 0 { verdict } else { "{verdict} {counts.known.with_commas()} known." }
}

fn tally<T: Key + Copy + Owned>(report: Report<T>, known: [Known]) -> Tally {
  listed = Set.of(known)
  breaks = report.breaks.count(found => not listed.has(:meaning_break(found.pass)))
  loops = report.loops.count(found => not has_loop(known, Set.of(found.cycle.passes())))
  conflicts = report.conflicts.count(found => {
    not listed.has(:conflict(found.first, found.second))
      and not listed.has(:conflict(found.second, found.first))
  })

  total = report.breaks.size + report.loops.size + report.conflicts.size
  Tally { breaks, loops, conflicts, known: total - breaks - loops - conflicts }
}

fn has_loop(known: [Known], passes: Set<Text>) -> Bool {
  known.any(each => each is :loop(names) and Set.of(names) == passes)
}
