// Writes a report as text for a person to read.
import ./findings { Finding, findings_in }
import ./reports { Report }
import ./reproducers { CutEnding, CutReport }
import ./rewriting { Trace }
import ./trials { Ending, Trial }

pub fn describe<T: Key + Copy + Owned>(report: Report<T>, show: fn(T) -> Text) -> Text {
  examples = findings_in(report).map(found => {
    heading(found, "sample {found.sample()}") + describe_example(found, show)
  })

  with_examples(report, examples)
}

pub fn describe_cut<T: Key + Copy + Owned>(checked: CutReport<T>, show: fn(T) -> Text) -> Text {
  examples = checked.reproducers.map(found => {
    heading(found.finding, "sample {found.sample} (cut down)")
      + describe_lead_in(found.finding, show)
      + describe_example(found.finding, show)
      + caveat(found.ending)
  })

  with_examples(checked.report, examples)
}

// The report's text, given a paragraph for each break, loop and conflict.
fn with_examples<T: Key + Copy + Owned>(report: Report<T>, examples: [Text]) -> Text {
  var paragraphs = copy examples
  pairs = (report.undoes + report.enables).map(found => match found.relation {
    :enables => "{found.first} enables {found.second}.\n"
    :undoes => "{found.second} undoes {found.first}.\n"
  })

  paragraphs.push(pairs.join(""))
  paragraphs.push(describe_orders(report))
  paragraphs.push(describe_gaps(report))
  paragraphs.filter(paragraph => not paragraph.is_empty()).join("\n")
}

fn steps<T: Key + Copy + Owned>(trace: Trace<T>, show: fn(T) -> Text) -> Text {
  var text = "  {show(trace.start)}\n"
  for step in trace.steps { text.add("  -> {show(step.value)}  [{step.pass}]\n") }
  text
}

fn heading<T: Key + Copy + Owned>(finding: Finding<T>, sample: Str) -> Text {
  match finding {
    :meaning_break(found) => "{found.pass} breaks the meaning of {sample}:\n"
    :loop(found) => "A loop {place_in(sample, found.lead_in)}:\n"
    :conflict(found) => {
      place = place_in(sample, found.lead_in)
      doubt = if found.is_decisive { "" } else { ", though a later choice may be the cause" }
      "{found.first} and {found.second} lead to different results {place}{doubt}:\n"
    }
  }
}

fn place_in<T: Key + Copy + Owned>(sample: Str, lead_in: Trace<T>) -> Text {
  if lead_in.steps.is_empty() { return "in {sample}" }
  "in {sample}, after {lead_in.passes().join(", ")}"
}

// The steps from the sample to a loop or a choice, if there are any.
fn describe_lead_in<T: Key + Copy + Owned>(finding: Finding<T>, show: fn(T) -> Text) -> Text {
  lead_in = match finding {
    :meaning_break(_) => return ""
    :loop(found) => found.lead_in
    :conflict(found) => found.lead_in
  }

  if lead_in.steps.is_empty() { "" } else { "{steps(lead_in, show)}then\n" }
}

fn describe_example<T: Key + Copy + Owned>(finding: Finding<T>, show: fn(T) -> Text) -> Text {
  match finding {
    :meaning_break(found) => steps(found.trace, show)
    :loop(found) => steps(found.cycle, show)
    :conflict(found) => "{steps(found.after_first, show)}or\n{steps(found.after_second, show)}"
  }
}

table caveat(ending: CutEnding) -> Str {
  :minimal      => ""
  :unsure       => "Cutting is unsure that this is minimal, since a cut was only partly searched.\n"
  :out_of_tries => "Cutting ran out of tries (max_tries), so this may not be minimal.\n"
}

fn describe_orders<T: Key + Copy + Owned>(report: Report<T>) -> Text {
  var text = "Suggested order: {describe_trial(report.suggestion)}"
  if not report.is_best_order {
    text.add("Not every order was tried (max_orders), so there may be a better one.\n")
  }

  if report.workaround is some(workaround) {
    text.add("\nWithout {workaround.left_out.join(", ")}: {describe_trial(workaround.trial)}")
  }

  text
}

fn describe_trial<T: Key + Copy + Owned>(trial: Trial<T>) -> Text {
  var text = "{trial.names().join(", ")}\n"
  if trial.rounds() is some(rounds) {
    text.add(
      "It's sufficient: every sample settles within {rounds.with_noun("round", "rounds")}.\n"
    )
    return text
  }

  text.add("It isn't sufficient:\n")
  for sample, run in trial.runs {
    if failure(run.ending) is some(what) { text.add("  sample {sample} {what}\n") }
  }

  text
}

table failure(ending: Ending) -> Str? {
  :settled(_)               => none
  :looped(_)                => "loops"
  :broke_meaning            => "loses its meaning"
  :gave_up(:too_many_steps) => "was still changing at the limit (max_steps)"
  :gave_up(:too_large)      => "grew too large (is_small_enough)"
}

fn describe_gaps<T: Key + Copy + Owned>(report: Report<T>) -> Text {
  var text = ""
  for sample, coverage in report.coverage {
    if coverage is :partial(length) {
      changes = length.with_noun("change", "changes")
      text.add("Sample {sample} was only partly searched beyond {changes}.\n")
    }
  }

  if not report.idle_passes.is_empty() {
    text.add("Never seen to change anything: {report.idle_passes.join(", ")}\n")
  }

  text
}
