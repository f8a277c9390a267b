// A report is summed up in one line, which leaves out the findings that are known.
import fixcheck { Known, Limits, Pass, Report, check, check_and_cut }
import ./fixtures { drop_character, has_no_bang, rule, up_to_1000_bytes }

const limits = up_to_1000_bytes

fn report_on(passes: [Pass<Text>], samples: [Text]) -> Report<Text> {
  check(passes, samples, has_no_bang, limits)
}

fn fight() -> List<Pass<Text>> { [rule("ab", "a", "b"), rule("ba", "b", "a")] }

test "passes that enable one another aren't counted, nor is a known finding that isn't there" {
  report = report_on([rule("ab", "a", "b"), rule("bc", "b", "c")], ["a"])
  expect report.enables.size == 1
  expect report.summary([]) == "All clear."
  expect report.summary([:meaning_break("gone")]) == "All clear."
}

test "a known break counts once, however often it's listed" {
  report = report_on([rule("spoil", "ab", "!"), rule("wreck", "b", "!")], ["cab"])
  expect report.summary([]) == "New: 2 breaks."
  expect report.summary([:meaning_break("spoil")]) == "New: 1 break. 1 known."
  expect report.summary([:meaning_break("spoil"), :meaning_break("wreck"), :meaning_break("spoil")])
    == "All clear. 2 known."
}

test "a known loop matches just its own set of passes, without those on the way to it" {
  report = report_on([rule("xa", "x", "a")].list() + fight(), ["x"])
  expect report.summary([:loop(["ba", "ab", "ba"])]) == "All clear. 1 known."
  expect report.summary([:loop(["xa", "ab", "ba"])]) == "New: 1 loop."
  expect report.summary([:loop(["ab"])]) == "New: 1 loop."
  expect report.summary([:loop([])]) == "New: 1 loop."
  expect report.summary([:conflict("ab", "ba")]) == "New: 1 loop."
}

test "a known conflict matches just its own pair, in either order" {
  report = report_on([rule("ab", "a", "b"), rule("ac", "a", "c"), rule("ad", "a", "d")], ["a"])
  expect report.summary([]) == "New: 3 conflicts."
  expect report.summary([:conflict("ac", "ab")]) == "New: 2 conflicts. 1 known."
  expect report.summary([:conflict("ab", "ac"), :conflict("ac", "ab")])
    == "New: 2 conflicts. 1 known."
  expect report.summary([:conflict("ab", "ab"), :loop(["ab", "ac"])]) == "New: 3 conflicts."
}

test "breaks come before loops and conflicts, with or without reproducers" {
  passes = [
    rule("ab", "a", "b"),
    rule("ac", "a", "c"),
    rule("xy", "x", "y"),
    rule("yx", "y", "x"),
    rule("spoil", "s", "!"),
  ]

  samples: List<Text> = ["a", "x", "s", "aa"]
  checked = check_and_cut(passes, samples, has_no_bang, limits, drop_character)
  for report in [report_on(passes, samples), checked.report] {
    expect report.summary([]) == "New: 1 break, 1 loop, 1 conflict."
    expect report.summary([:loop(["xy", "yx"])]) == "New: 1 break, 1 conflict. 1 known."
  }
}

test "a doubted conflict can be known" {
  report = report_on(fight() + [rule("ac", "a", "c"), rule("bd", "b", "d")], ["a"])
  expect report.conflicts is [doubted] and not doubted.is_decisive
  expect report.summary([:conflict("ab", "ac")]) == "New: 1 loop. 1 known."
  expect report.summary([:conflict("ab", "ac"), :loop(["ab", "ba"])]) == "All clear. 2 known."
}

test "a search that was cut short before it reached a break isn't all clear" {
  passes = [rule("grow", "a", "a-"), rule("spoil", "--------", "!")]
  report = check(passes, ["q", "a"], has_no_bang, Limits<Text> { ..limits, max_steps: 3 })
  expect report.coverage is [:complete, :partial(_)]
  expect report.summary([]) == "Nothing new, but the search was cut short."
  expect report_on(passes, ["q", "a"]).summary([]) == "New: 1 break."
}

test "a search that was cut short only changes the line if nothing is new" {
  report = report_on(fight() + [rule("grow", "x", "xx")], ["x", "a"])
  expect report.coverage is [:partial(_), :complete]
  expect report.summary([]) == "New: 1 loop."
  expect report.summary([:loop(["ab", "ba"])])
    == "Nothing new, but the search was cut short. 1 known."
}

test "orders that weren't tried don't keep a report from being all clear" {
  passes = fight() + [rule("xy", "x", "y")]
  report = check(passes, ["ax"], has_no_bang, Limits<Text> { ..limits, max_orders: 1 })
  expect not report.is_best_order
  expect report.summary([:loop(["ab", "ba"])]) == "All clear. 1 known."
}

test "large counts have commas, whether they're new or known" {
  passes = List.filled_by(46, at => rule("{at}", "a", "{at}"))
  report = check(passes, ["a"], has_no_bang, Limits<Text> { ..limits, max_orders: 1 })
  expect report.summary([]) == "New: 1,035 conflicts."
  expect report.summary(report.conflicts.map(found => Known.conflict(found.second, found.first)))
    == "All clear. 1,035 known."
}
