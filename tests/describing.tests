import fixcheck { Limits, Problem, check }
import ./fixtures { any_meaning, defaults, is_short, rule }

test "passes that get along only get their order" {
  report = check([rule("ab", "a", "b")], ["a"], any_meaning, defaults)
  expect report.describe(text => text)
    == "Suggested order: ab\nIt's sufficient: every sample settles within 1 round.\n"
}

test "the text says what wasn't searched, and which limit stopped each sample" {
  passes = [rule("grow", "a", "a-"), rule("double", "b", "bbbbbbbbbb"), rule("xy", "x", "y")]
  limits = Limits<Text> { max_steps: 5, is_small_enough: is_short }
  expect check(passes, ["a", "b"], any_meaning, limits).describe(text => text) == """
    Suggested order: grow, double, xy
    It isn't sufficient:
      sample 0 was still changing at the limit (max_steps)
      sample 1 grew too large (is_small_enough)

    Without grow, double: xy
    It's sufficient: every sample settles within 0 rounds.

    Sample 0 was only partly searched beyond 6 changes.
    Sample 1 was only partly searched beyond 3 changes.
    Never seen to change anything: xy

    """
}

test "a conflict that isn't decisive is shown with its doubt" {
  passes = [rule("ab", "a", "b"), rule("ba", "b", "a"), rule("ax", "a", "x"), rule("by", "b", "y")]
  text = check(passes, ["a"], any_meaning, defaults).describe(value => value)
  expect text.contains("different results in sample 0, though a later choice may be the cause:")
}

expect "{Problem.no_samples}" == "there are no samples to try the passes on"
expect "{Problem.rejected_sample(2)}" == "the meaning check says that sample 2 differs from itself"
expect "{Problem.duplicate_name("tidy")}" == "two passes are named tidy"
