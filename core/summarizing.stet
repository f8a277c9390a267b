// Sums a report up in one line, which counts the findings that its user doesn't know of yet.
import ./conflicts { Conflict }
import ./identity { Identity, PassPair, PassSet }
import ./loops { Loop, looping_passes }
import ./meaning { MeaningBreak }
import ./reports { Report }
import ./rules { uses_pass }

// A finding that the user has chosen to live with, in whichever sample it shows.
// - meaning_break: a break by this pass.
// - loop: a loop of just these passes, in any order, not counting those on the way to it.
// - conflict: a conflict between these two, in either order, whether it's decisive or doubted.
pub type Known = meaning_break(Text) | loop(List<Text>) | conflict(Text, Text)

// How many of a report's findings are new, by kind, and how many are known.
data Tally { breaks: Int, loops: Int, conflicts: Int, known: Int }

pub fn summarize<T: Key + Copy + Owned>(report: Report<T>, known: [Known]) -> Text {
  // A new finding, a search that was cut short or an order that fails can't pass for a clean build.
  claim result.starts_with("New: ") == not lists_every_finding(known, report)
  claim result.starts_with("All clear.")
    == (lists_every_finding(known, report)
      and (every each in report.coverage { each == :complete })
      and every run in report.suggestion.runs { run.ending is :settled(_) })

  counts = tally(report, known)
  var new = List<Text>()
  if counts.breaks > 0 { new.push(counts.breaks.with_noun("break")) }
  if counts.loops > 0 { new.push(counts.loops.with_noun("loop")) }
  if counts.conflicts > 0 { new.push(counts.conflicts.with_noun("conflict")) }

  verdict = if not new.is_empty() {
    "New: {new.join(", ")}."
  } else if doubts(report) is some(reasons) {
    "Nothing new, but {reasons}."
  } else {
    "All clear."
  }

  if counts.known == 0 { verdict } else { "{verdict} {counts.known.with_commas()} known." }
}

// Why a report with no new finding still isn't all clear, or none if it is.
fn doubts<T: Key + Copy + Owned>(report: Report<T>) -> Text? {
  claim (result is none)
    == (report.suggestion.is_sufficient() and every each in report.coverage { each == :complete })

  var reasons = List<Text>()
  if report.coverage.any(each => each != :complete) { reasons.push("the search was cut short") }

  failures = report.suggestion.runs.count(run => run.ending is not :settled(_))
  if failures > 0 {
    reasons.push("the suggested order fails on {failures.with_noun("sample")}")
  }

  if reasons.is_empty() { none } else { reasons.join(" and ") }
}

fn tally<T: Key + Copy + Owned>(report: Report<T>, known: [Known]) -> Tally {
  claim result.breaks == report.breaks.count(found => not lists_break(known, found))
  claim result.loops == report.loops.count(found => not lists_loop(known, found))
  claim result.conflicts == report.conflicts.count(found => not lists_conflict(known, found))
  claim result.breaks + result.loops + result.conflicts + result.known
    == report.breaks.size + report.loops.size + report.conflicts.size
  claim (result.breaks + result.loops + result.conflicts == 0) == lists_every_finding(known, report)

  listed = identities(known)
  breaks = report.breaks.count(found => not listed.has(:meaning_break(found.pass)))
  loops = report.loops.count(found => not listed.has(:loop(looping_passes(found))))
  conflicts = report.conflicts.count(found => {
    not listed.has(:conflict(PassPair.of(found.first, found.second)))
  })

  total = report.breaks.size + report.loops.size + report.conflicts.size
  Tally { breaks, loops, conflicts, known: total - breaks - loops - conflicts }
}

fn identities(known: [Known]) -> Set<Identity> {
  claim every identity: Identity {
    result.has(identity) == any each in known { identity_named_by(each) == identity }
  }

  claim every passes: PassSet {
    result.has(:loop(passes)) == any each in known {
      each is :loop(names) and every name: Text { names.has(name) == passes.has(name) }
    }
  }

  var listed = Set<Identity>()
  for each in known { listed.put(identity_named_by(each)) }
  listed
}

fn identity_named_by(known: Known) -> Identity {
  match known {
    :meaning_break(pass) => :meaning_break(pass)
    :loop(passes) => :loop(PassSet.of(passes))
    :conflict(one, other) => :conflict(PassPair.of(one, other))
  }
}

// The terms that the claims above are written in.

spec fn lists_break<T: Key + Copy + Owned>(known: [Known], found: MeaningBreak<T>) -> Bool {
  any each in known { each is :meaning_break(pass) and pass == found.pass }
}

spec fn lists_loop<T: Key + Copy + Owned>(known: [Known], found: Loop<T>) -> Bool {
  any each in known {
    each is :loop(names) and every name: Text { names.has(name) == uses_pass(found.cycle, name) }
  }
}

spec fn lists_conflict<T: Key + Copy + Owned>(known: [Known], found: Conflict<T>) -> Bool {
  any each in known {
    each is :conflict(one, other)
      and ((one, other) == (found.first, found.second)
        or (other, one) == (found.first, found.second))
  }
}

spec fn lists_every_finding<T: Key + Copy + Owned>(known: [Known], report: Report<T>) -> Bool {
  (every found in report.breaks { lists_break(known, found) })
    and (every found in report.loops { lists_loop(known, found) })
    and every found in report.conflicts { lists_conflict(known, found) }
}
