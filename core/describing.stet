// Writes a report as text for a person to read.
import ./conflicts { Conflict }
import ./reports { Report }
import ./rewriting { Trace }
import ./trials { Ending, Trial }

pub fn describe<T: Key + Copy + Owned>(report: Report<T>, show: fn(T) -> Text) -> Text {
  var paragraphs = List<Text>()
  for found in report.breaks {
    paragraphs.push(
      "{found.pass} breaks the meaning of sample {found.sample}:\n{steps(found.trace, show)}"
    )
  }

  for found in report.loops {
    place = place_in(found.sample, found.lead_in)
    paragraphs.push("A loop {place}:\n{steps(found.cycle, show)}")
  }

  for found in report.conflicts { paragraphs.push(describe_conflict(found, show)) }

  pairs = (report.undoes + report.enables).map(found => match found.relation {
    :enables => "{found.first} enables {found.second}.\n"
    :undoes => "{found.second} undoes {found.first}.\n"
  })

  paragraphs.push(pairs.join(""))
  paragraphs.push(describe_orders(report))
  paragraphs.push(describe_gaps(report))
  paragraphs.filter(paragraph => not paragraph.is_empty()).join("\n")
}

fn steps<T: Key + Copy + Owned>(trace: Trace<T>, show: fn(T) -> Text) -> Text {
  var text = "  {show(trace.start)}\n"
  for step in trace.steps { text.add("  -> {show(step.value)}  [{step.pass}]\n") }
  text
}

fn place_in<T: Key + Copy + Owned>(sample: Int, lead_in: Trace<T>) -> Text {
  if lead_in.steps.is_empty() { return "in sample {sample}" }
  "in sample {sample}, after {lead_in.passes().join(", ")}"
}

fn describe_conflict<T: Key + Copy + Owned>(found: Conflict<T>, show: fn(T) -> Text) -> Text {
  place = place_in(found.sample, found.lead_in)
  doubt = if found.is_decisive { "" } else { ", though a later choice may be the cause" }
  heading = "{found.first} and {found.second} lead to different results {place}{doubt}:\n"
  "{heading}{steps(found.after_first, show)}or\n{steps(found.after_second, show)}"
}

fn describe_orders<T: Key + Copy + Owned>(report: Report<T>) -> Text {
  var text = "Suggested order: {describe_trial(report.suggestion)}"
  if not report.is_best_order {
    text.add("Not every order was tried (max_orders), so there may be a better one.\n")
  }

  if report.workaround is some(workaround) {
    text.add("\nWithout {workaround.left_out.join(", ")}: {describe_trial(workaround.trial)}")
  }

  text
}

fn describe_trial<T: Key + Copy + Owned>(trial: Trial<T>) -> Text {
  var text = "{trial.names().join(", ")}\n"
  if trial.rounds() is some(rounds) {
    text.add(
      "It's sufficient: every sample settles within {rounds.with_noun("round", "rounds")}.\n"
    )
    return text
  }

  text.add("It isn't sufficient:\n")
  for sample, run in trial.runs {
    if failure(run.ending) is some(what) { text.add("  sample {sample} {what}\n") }
  }

  text
}

table failure(ending: Ending) -> Str? {
  :settled(_)               => none
  :looped(_)                => "loops"
  :broke_meaning            => "loses its meaning"
  :gave_up(:too_many_steps) => "was still changing at the limit (max_steps)"
  :gave_up(:too_large)      => "grew too large (is_small_enough)"
}

fn describe_gaps<T: Key + Copy + Owned>(report: Report<T>) -> Text {
  var text = ""
  for sample, coverage in report.coverage {
    if coverage is :partial(length) {
      changes = length.with_noun("change", "changes")
      text.add("Sample {sample} was only partly searched beyond {changes}.\n")
    }
  }

  if not report.idle_passes.is_empty() {
    text.add("Never seen to change anything: {report.idle_passes.join(", ")}\n")
  }

  text
}
