import fixcheck { Limits, Pass, Report, check }
import ./fixtures { any_meaning, capitalizers, defaults, has_no_bang, rule, up_to_1000_bytes }

fn pairs(report: Report<Text>) -> List<Text> {
  report.conflicts.map(found => "{found.first} {found.second}")
}

test "both sides of a conflict are followed to their ends" {
  passes = [rule("xa", "x", "a"), rule("ab", "a", "b"), rule("ac", "a", "c"), rule("cd", "c", "d")]
  report = check(passes, ["x"], any_meaning, defaults)
  expect pairs(report) == ["ab ac"]

  found = report.conflicts[0]
  expect found.is_decisive and found.lead_in.end() == "a"
  expect found.after_first.end() == "b" and found.after_second.end() == "d"
}

test "choices that meet again later aren't a conflict" {
  passes = [rule("ab", "a", "b"), rule("ac", "a", "c"), rule("cd", "c", "d"), rule("db", "d", "b")]
  expect check(passes, ["a"], any_meaning, defaults).conflicts.is_empty()
}

test "a choice that loops or grows forever has no final result to differ" {
  competing = [rule("ab", "a", "b"), rule("ac", "a", "c")].list()
  looping = competing + [rule("cd", "c", "d"), rule("dc", "d", "c")]
  expect check(looping, ["a"], any_meaning, defaults).conflicts.is_empty()
  report = check(competing + [rule("grow", "c", "c-")], ["a"], any_meaning, defaults)
  expect report.conflicts.is_empty()
}

test "a bystander isn't blamed for the conflict of two other passes" {
  passes = [rule("xy", "x", "y"), rule("ab", "a", "b"), rule("ac", "a", "c"), rule("pq", "p", "q")]
  expect pairs(check(passes, ["xap", "a"], any_meaning, defaults)) == ["ab ac"]
}

test "two ways out of a loop are reported, though no one choice decides between them" {
  passes = [rule("ab", "a", "b"), rule("ba", "b", "a"), rule("ax", "a", "x"), rule("by", "b", "y")]
  report = check(passes, ["a"], any_meaning, defaults)
  expect pairs(report) == ["ax ab"] and not report.conflicts[0].is_decisive
  expect report.conflicts[0].after_first.end() == "x"
  expect report.conflicts[0].after_second.end() == "y"
}

// These passes make about a million combinations, so the search can't simply try them all.
const letters = "abcdefghijklmnopqrst"

test "a conflict is found when its ends lie far beyond the sequences that were all tried" {
  passes = capitalizers(letters) + [rule("plus", "?", "+"), rule("minus", "?", "-")]
  report = check(passes, ["?{letters}"], any_meaning, Limits { ..defaults, max_explored: 50 })
  expect report.coverage == [:partial(2)] and pairs(report) == ["plus minus"]
  expect report.conflicts[0].is_decisive
  expect report.conflicts[0].after_second.end() == "-ABCDEFGHIJKLMNOPQRST"
}

test "a conflict is found when it only arises late in the listed order" {
  late = [rule("ask", "ABCDEFGH", "?"), rule("plus", "?", "+"), rule("minus", "?", "-")]
  report = check(capitalizers(letters) + late, [letters], any_meaning, Limits {
    ..defaults,
    max_explored: 50,
  })

  expect pairs(report) == ["plus minus"] and report.conflicts[0].is_decisive
}

test "choices that couldn't be followed to their ends aren't called a conflict" {
  passes = [rule("left", "?", "<aaaa"), rule("right", "?", ">aaaa"), rule("eat", "a.", ".")]
  expect pairs(check(passes, ["?."], any_meaning, Limits { ..defaults, max_steps: 5 }))
    == ["left right"]

  report = check(passes, ["?."], any_meaning, Limits { ..defaults, max_steps: 4 })
  expect report.conflicts.is_empty() and report.coverage == [:partial(5)]
}

test "choices aren't called decisive when the search missed the end that they share" {
  competing = [
    rule("drop_d", "d", ""),
    rule("drop_c", "c", ""),
    rule("drop_ca", "ca", ""),
    rule("da", "d", "a"),
    rule("cd", "c", "d"),
  ]

  // After either drop_c or drop_ca, the sample can still end with an "a".
  passes = competing.list() + capitalizers(each("", "mnopqrstuvwxyz"))
  report = check(passes, ["cca mnopqrstuvwxyz"], any_meaning, defaults)
  expect not report.conflicts.is_empty()
  expect not report.conflicts.any(found => {
    found.is_decisive and found.first == "drop_c" and found.second == "drop_ca"
  })
}

test "a choice is decisive if all that follows it was seen, though the rest of the search wasn't" {
  passes = [rule("ab", "a", "b"), rule("ac", "a", "c"), rule("grow", "a", "a-")]
  report = check(passes, ["a"], any_meaning, Limits { ..defaults, max_steps: 5 })
  expect report.coverage == [:partial(6)] and pairs(report) == ["ab ac", "ab grow", "ac grow"]
  expect report.conflicts.map(found => found.is_decisive) == [true, false, false]
}

test "a decisive choice is preferred to a nearer one that's in doubt" {
  // The "x" can grow forever, until "clear" removes it.
  passes = [
    rule("ab", "a", "b"),
    rule("ac", "a", "c"),
    rule("clear", "x.", ""),
    rule("grow", "x", "xx"),
  ]

  report = check(passes, ["ax."], any_meaning, Limits { ..defaults, max_steps: 4 })
  expect pairs(report) == ["ab ac"] and report.conflicts[0].is_decisive
  expect report.conflicts[0].lead_in.passes() == ["clear"]
}

test "bystanders at the edge of a search aren't blamed for a conflict" {
  passes = capitalizers("abcdef") + [rule("plus", "?", "+"), rule("minus", "?", "-")]
  limits = Limits { ..defaults, max_explored: each(2..40) }
  expect pairs(check(passes, ["?abcdef"], any_meaning, limits)) == ["plus minus"]

  // This search is too small to compare any two choices, so it only shows the two results.
  report = check(passes, ["?abcdef"], any_meaning, Limits { ..defaults, max_explored: 1 })
  expect report.conflicts.map(found => found.is_decisive) == [false]
}

test "a pair's conflict comes from the sample that shows it soonest" {
  passes = [rule("xa", "x", "a"), rule("ab", "a", "b"), rule("ac", "a", "c")]
  expect check(passes, ["x", "a", "aa"], any_meaning, defaults).conflicts.map(found => found.sample)
    == [1]
}

// From "a", these loop until they leave by "x" or by "y".
fn loop_with_two_ways_out() -> List<Pass<Text>> {
  [rule("ax", "a", "x"), rule("ab", "a", "b"), rule("ba", "b", "a"), rule("by", "b", "y")]
}

test "two ways out of a loop aren't hidden by another conflict in the same sample" {
  passes = loop_with_two_ways_out() + [rule("pq", "p", "q"), rule("pr", "p", "r")]
  report = check(passes, ["ap"], any_meaning, defaults)
  expect report.coverage == [:complete] and pairs(report) == ["pq pr", "ax ab"]
}

test "where a loop is left is reported, even if each place also has a conflict of its own" {
  passes = loop_with_two_ways_out() + [rule("aw", "a", "w"), rule("bz", "b", "z")]
  expect pairs(check(passes, ["a"], any_meaning, defaults))[..3] == ["ax aw", "by bz", "ax ab"]
}

test "a bystander isn't blamed for two ways out of a loop" {
  var passes = loop_with_two_ways_out()
  passes.insert(each(0..=4), rule("mn", "m", "n"))
  expect pairs(check(passes, ["am"], any_meaning, defaults)) == ["ax ab"]
}

fn replaced_once(text: Text, from: Str, to: Str) -> Text {
  (before, rest) = text.cut_text(from)
  after = rest else return text
  "{before}{to}{after}"
}

test "a sample that the suggestion and the workaround take to different results has a conflict" {
  rewrites = [("c", ""), ("d", "cc"), ("b", "de"), ("ea", "e"), ("d", "dc"), ("ce", "d")]
  passes = List.filled_by(rewrites.size, at => {
    Pass<Text> { name: "p{at}", apply: replaced_once(_, rewrites[at].0, rewrites[at].1) }
  })

  limits = Limits { ..up_to_1000_bytes, max_steps: 30, max_explored: 5 }
  report = check(passes, ["abebb", "dcceb"], has_no_bang, limits)
  workaround = report.workaround else panic("no workaround")
  expect report.coverage.all(coverage => coverage is :partial(_))
  expect report.suggestion.runs[1].trace.end() == ""
    and workaround.trial.runs[1].trace.end() == "ee"

  expect not report.conflicts.is_empty()
  for found in report.conflicts {
    for end in [found.after_first.end(), found.after_second.end()] {
      expect passes.all(pass => pass.apply(end) == end)
    }
  }
}
