import fixcheck { Limits, Problem, check, check_and_cut }
import ./fixtures {
  any_meaning, capitalizers, defaults, drop_character, has_no_bang, is_short, rule,
  up_to_1000_bytes,
}

test "passes that get along only get their order" {
  report = check([rule("ab", "a", "b")], ["a"], any_meaning, defaults)
  expect report.describe(text => text)
    == "Suggested order: ab\nIt's sufficient: every sample settles within 1 round.\n"
}

test "the text says what wasn't searched, and which limit stopped each sample" {
  passes = [rule("grow", "a", "a-"), rule("double", "b", "bbbbbbbbbb"), rule("xy", "x", "y")]
  limits = Limits<Text> { max_steps: 5, is_small_enough: is_short }
  expect check(passes, ["a", "b"], any_meaning, limits).describe(text => text) == """
    Suggested order: grow, double, xy
    It isn't sufficient:
      sample 0 was still changing at the limit (max_steps)
      sample 1 grew too large (is_small_enough)

    Without grow, double: xy
    It's sufficient: every sample settles within 0 rounds.

    Sample 0 was only partly searched beyond 6 changes.
    Sample 1 was only partly searched beyond 3 changes.
    Never seen to change anything: xy

    """
}

test "a conflict that isn't decisive is shown with its doubt" {
  passes = [rule("ab", "a", "b"), rule("ba", "b", "a"), rule("ax", "a", "x"), rule("by", "b", "y")]
  text = check(passes, ["a"], any_meaning, defaults).describe(value => value)
  expect text.contains("different results in sample 0, though a later choice may be the cause:")
}

test "each reproducer replaces its long example, with every step from its own sample" {
  passes = [
    rule("ready", "r", "s"),
    rule("sx", "s", "x"),
    rule("sy", "s", "y"),
    rule("enter", "e", "a"),
    rule("ab", "a", "b"),
    rule("ba", "b", "a"),
    rule("spoil", "k", "!"),
  ]

  checked = check_and_cut(passes, ["-r-", "-e-", "-k-"], has_no_bang, defaults, drop_character)
  (_, after_examples) = checked.report.describe(text => text).cut_text("-y-  [sy]\n")
  rest = after_examples else panic("the report's text has no conflict")
  expect rest.starts_with("\nba undoes ab.\n")
  expect checked.describe(text => "<{text}>") == """
    spoil breaks the meaning of sample 2 (cut down):
      <k>
      -> <!>  [spoil]

    A loop in sample 1 (cut down), after enter:
      <e>
      -> <a>  [enter]
    then
      <a>
      -> <b>  [ab]
      -> <a>  [ba]

    sx and sy lead to different results in sample 0 (cut down), after ready:
      <r>
      -> <s>  [ready]
    then
      <s>
      -> <x>  [sx]
    or
      <s>
      -> <y>  [sy]
    {rest}
    """
}

test "with nothing to cut down, the text is the plain report's" {
  passes = [rule("bc", "b", "c"), rule("ab", "a", "b")]
  checked = check_and_cut(passes, ["a", ""], has_no_bang, up_to_1000_bytes, drop_character)
  expect checked.reproducers.is_empty()
  expect checked.describe(text => text) == checked.report.describe(text => text)
  expect checked.describe(text => text) == """
    ab enables bc.

    Suggested order: ab, bc
    It's sufficient: every sample settles within 1 round.

    """
}

test "the text says if cutting is unsure, or ran out of tries" {
  passes = [rule("spoil", "ab", "!"), rule("grow", "a", "aa")]
  (max_tries, caveat) = each(
    (2, "Cutting is unsure that this is minimal, since a cut was only partly searched."),
    (1, "Cutting ran out of tries (max_tries), so this may not be minimal."),
  )

  limits = Limits<Text> { ..up_to_1000_bytes, max_tries }
  text = check_and_cut(passes, ["ab"], has_no_bang, limits, drop_character).describe(value => value)
  expect text.starts_with(
    "spoil breaks the meaning of sample 0 (cut down):\n  ab\n  -> !  [spoil]\n{caveat}\n\n"
  )
}

test "a conflict that cutting made decisive is shown without its doubt" {
  passes = [rule("ab", "a", "b"), rule("ac", "a", "c")].list() + capitalizers("mnopqrstuvwxyz")
  checked = check_and_cut(passes, ["amnopqrstuvwxyz"], any_meaning, defaults, drop_character)
  expect checked
    .describe(text => text)
    .starts_with("ab and ac lead to different results in sample 0 (cut down):\n  a\n")
}

expect "{Problem.no_samples}" == "there are no samples to try the passes on"
expect "{Problem.rejected_sample(2)}" == "the meaning check says that sample 2 differs from itself"
expect "{Problem.duplicate_name("tidy")}" == "two passes are named tidy"
