// A report is summed up in one line, which leaves out the findings that are known.
import fixcheck { Known, Limits, Pass, Report, check, check_and_cut }
import ./fixtures { capitalizers, drop_character, fight, has_no_bang, rule, up_to_1000_bytes }

const limits = up_to_1000_bytes

fn report_on(passes: [Pass<Text>], samples: [Text]) -> Report<Text> {
  check(passes, samples, has_no_bang, limits)
}

test "passes that enable one another aren't counted, nor is a known finding that isn't there" {
  report = report_on([rule("ab", "a", "b"), rule("bc", "b", "c")], ["a"])
  expect report.enables.size == 1
  expect report.summary([]) == "All clear."
  expect report.summary([:meaning_break("gone")]) == "All clear."
}

test "a known break counts once, however often it's listed" {
  report = report_on([rule("spoil", "ab", "!"), rule("wreck", "b", "!")], ["cab"])
  expect report.summary([]) == "New: 2 breaks."
  expect report.summary([:meaning_break("spoil")]) == "New: 1 break. 1 known."
  expect report.summary([:meaning_break("spoil"), :meaning_break("wreck"), :meaning_break("spoil")])
    == "Nothing new, but the suggested order fails on 1 sample. 2 known."
}

test "a known loop matches just its own set of passes, without those on the way to it" {
  report = report_on([rule("xa", "x", "a")].list() + fight(), ["x"])
  expect report.summary([:loop(["ba", "ab", "ba"])])
    == "Nothing new, but the suggested order fails on 1 sample. 1 known."
  expect report.summary([:loop(["xa", "ab", "ba"])]) == "New: 1 loop."
  expect report.summary([:loop(["ab"])]) == "New: 1 loop."
  expect report.summary([:loop([])]) == "New: 1 loop."
  expect report.summary([:conflict("ab", "ba")]) == "New: 1 loop."
}

test "a known conflict matches just its own pair, in either order" {
  report = report_on([rule("ab", "a", "b"), rule("ac", "a", "c"), rule("ad", "a", "d")], ["a"])
  expect report.summary([]) == "New: 3 conflicts."
  expect report.summary([:conflict("ac", "ab")]) == "New: 2 conflicts. 1 known."
  expect report.summary([:conflict("ab", "ac"), :conflict("ac", "ab")])
    == "New: 2 conflicts. 1 known."
  expect report.summary([:conflict("ab", "ab"), :loop(["ab", "ac"])]) == "New: 3 conflicts."
}

test "breaks come before loops and conflicts, with or without reproducers" {
  passes = [
    rule("ab", "a", "b"),
    rule("ac", "a", "c"),
    rule("xy", "x", "y"),
    rule("yx", "y", "x"),
    rule("spoil", "s", "!"),
  ]

  samples: List<Text> = ["a", "x", "s", "aa"]
  checked = check_and_cut(passes, samples, has_no_bang, limits, drop_character)
  for report in [report_on(passes, samples), checked.report] {
    expect report.summary([]) == "New: 1 break, 1 loop, 1 conflict."
    expect report.summary([:loop(["xy", "yx"])]) == "New: 1 break, 1 conflict. 1 known."
  }
}

test "a doubted conflict can be known" {
  report = report_on(fight() + [rule("ac", "a", "c"), rule("bd", "b", "d")], ["a"])
  expect report.conflicts is [doubted] and not doubted.is_decisive
  expect report.summary([:conflict("ab", "ac")]) == "New: 1 loop. 1 known."
  expect report.summary([:conflict("ab", "ac"), :loop(["ab", "ba"])]) == "All clear. 2 known."
}

test "a search that was cut short before it reached a break isn't all clear" {
  passes = [rule("grow", "a", "a-"), rule("spoil", "--------", "!")]
  report = check(passes, ["q", "a"], has_no_bang, Limits<Text> { ..limits, max_steps: 3 })
  expect report.coverage is [:complete, :partial(_)]
  expect report.summary([])
    == "Nothing new, but the search was cut short and the suggested order fails on 1 sample."
  expect report_on(passes, ["q", "a"]).summary([]) == "New: 1 break."
}

test "a search that was cut short only changes the line if nothing is new" {
  report = report_on(fight() + [rule("grow", "x", "xx")], ["x", "a"])
  expect report.coverage is [:partial(_), :complete]
  expect report.summary([]) == "New: 1 loop."
  expect report.summary([:loop(["ab", "ba"])])
    == "Nothing new, but the search was cut short and the suggested order fails on 2 samples."
      + " 1 known."
}

test "orders that weren't tried don't keep a report from being all clear" {
  one_order = Limits<Text> { ..limits, max_orders: 1 }
  failing = check(fight() + [rule("xy", "x", "y")], ["ax"], has_no_bang, one_order)
  expect not failing.is_best_order
  expect failing.summary([:loop(["ab", "ba"])])
    == "Nothing new, but the suggested order fails on 1 sample. 1 known."

  // This takes two rounds, so another order might do better.
  passes = [rule("ac", "a", "c"), rule("eat", "x.", "x")].list() + fight()
  sufficient = check(passes, ["ax.."], has_no_bang, one_order)
  expect not sufficient.is_best_order
  expect sufficient.summary([:loop(["ab", "ba"])]) == "All clear. 1 known."
}

test "a pass that never stops changes the line, though the search was cut short already" {
  passes = capitalizers("abcdefghijklmn")
  expect report_on(passes, ["abcdefghijklmn."]).summary([])
    == "Nothing new, but the search was cut short."
  expect report_on(passes + [rule("dots", ".", "..")], ["abcdefghijklmn."]).summary([])
    == "Nothing new, but the search was cut short and the suggested order fails on 1 sample."
}

test "a known break or loop that leaves no value final isn't all clear, despite a workaround" {
  competing = [rule("ab", "a", "b"), rule("ac", "a", "c")].list()
  broken = report_on(competing + [rule("spoil", "x", "!")], ["ax"])
  expect broken.conflicts.is_empty() and broken.workaround is not none
  expect broken.summary([]) == "New: 1 break."
  expect broken.summary([:meaning_break("spoil")])
    == "Nothing new, but the suggested order fails on 1 sample. 1 known."

  looping = report_on(competing + [rule("xy", "x", "y"), rule("yx", "y", "x")], ["ax", "q", "y"])
  expect looping.summary([:loop(["xy", "yx"])])
    == "Nothing new, but the suggested order fails on 2 samples. 1 known."
}

test "a known loop is all clear only if the suggested order avoids it" {
  known: List<Known> = [:loop(["ab", "ba"])]
  expect report_on([rule("ac", "a", "c")].list() + fight(), ["a"]).summary(known)
    == "All clear. 1 known."
  expect report_on(fight(), ["a"]).summary(known)
    == "Nothing new, but the suggested order fails on 1 sample. 1 known."
}

test "large counts have commas, whether they're new or known" {
  passes = List.filled_by(46, at => rule("{at}", "a", "{at}"))
  report = check(passes, ["a"], has_no_bang, Limits<Text> { ..limits, max_orders: 1 })
  expect report.summary([]) == "New: 1,035 conflicts."
  expect report.summary(report.conflicts.map(found => Known.conflict(found.second, found.first)))
    == "All clear. 1,035 known."

  expect report_on(fight(), List.filled(1000, "a")).summary([:loop(["ab", "ba"])])
    == "Nothing new, but the suggested order fails on 1,000 samples. 1 known."
}

test "a known conflict hides an earlier choice that shares a result, until it's mended" {
  (ab, bc, bd) = (rule("ab", "a", "b"), rule("bc", "b", "c"), rule("bd", "b", "d"))
  known: List<Known> = [:conflict("bc", "bd")]
  before = report_on([ab, bc, bd], ["a"])
  expect before.suggestion.runs[0].trace.end() == "c"
  expect before.summary(known) == "All clear. 1 known."

  ad = rule("ad", "a", "d")
  after = report_on([ad, ab, bc, bd], ["a"])
  expect after.suggestion.runs[0].trace.end() == "d"
  expect after.summary(known) == "All clear. 1 known."

  mended = report_on([ad, ab, bc], ["a"])
  expect mended.summary(known) == "New: 1 conflict."
  expect mended.conflicts is [found] and (found.first, found.second) == ("ad", "ab")
}
