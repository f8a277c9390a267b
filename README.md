# fixcheck
This Stet package checks how your rewriting passes behave together. Cleanup rules and optimization passes can each be correct, and still undo one another, give results that depend on their order, or never settle. fixcheck runs them in many orders on your samples, reports what goes wrong, and suggests an order that settles. It can also cut each finding down to a small reproducer, and sum a report up in one line for a build log.

## Checking your passes
Add the package to your project with `stet add PATH/TO/THIS/FOLDER tools/fixcheck`. Then call `check` with four things:
- **Your passes.** Each has a name and a function, which returns its argument where it has nothing to do.
- **Some sample values.** A value can be of any type that can be a Map's key, such as a text or a syntax tree, so store a float as its bits.
- **A meaning check,** which says whether a value still means what its sample does. It's always given the sample and a later value, never two neighboring steps, so small drifts add up. It may have side effects, but should always give the same answer for the same values.
- **Limits,** which have to include a size test, so that a value can't grow until it fills the memory.

Save this program as src/main.stet, and run it with `stet run`.

```stet
import tools/fixcheck { Limits, Pass }

fn replaced(text: Text, from: Str, to: Str) -> Text { text.replace(from, to) }
fn is_short(text: Text) -> Bool { text.size <= 10_000 }

fn main() {
  passes: List<Pass<Text>> = [
    Pass { name: "trim_lines", apply: replaced(_, " \n", "\n") },
    Pass { name: "expand_tabs", apply: replaced(_, "\t", " ") },
  ]

  samples: List<Text> = ["one\t\ntwo\n", "three \n"]
  report = fixcheck.check(
    passes,
    samples,
    (sample, value) => sample.words().list() == value.words().list(),
    Limits<Text> { is_small_enough: is_short },
  )

  Console.print(report.describe(text => text))
}
```
It prints this:
```
expand_tabs enables trim_lines.

Suggested order: expand_tabs, trim_lines
It's sufficient: every sample settles within 1 round.
```
For a larger example, run `stet run demo/main.stet` in this folder. It checks a small optimizer that has a loop, a conflict and a wrong pass, and demo/expected.txt is what it prints.

`check` fails if there are no samples, if the meaning check says that a sample differs from itself, or if two passes have the same name.

## The report
`describe` writes a report as text, and your code can also read its fields. Its *findings* are its breaks, loops and conflicts. Each names a sample by its index, and has the steps and values that show it.

A value is *final* if no pass changes it, and *broken* if it fails the meaning check for its sample. **A path ends at its first broken value.** The step that made that value is blamed, and no pass is run on it. So a broken value is never a final result, or part of a loop or a conflict, or on the way to one.

- **`breaks`** has each pass that was the first on some path to break meaning. The one with the shortest path comes first.
- **`loops`** has sequences that return to the value that they started from, with one for each set of passes. Every pass that was seen to loop is in at least one, and each pair in `undoes` has a loop of just those passes. A set that a completely searched sample gives alone is listed whatever other samples are checked with it.
- **`conflicts`** has pairs of passes that compete for a value and lead to different final results. `is_decisive` says that all that can follow both choices was seen, and no steps that keep meaning lead from both to the same result. Otherwise the conflict is *doubted*. A later choice may then be the real cause, and if the search was partial, a pass that's named may be a bystander.
- **`enables`** has the pairs in which the second pass had nothing to do until the first one ran. The first one's result keeps meaning, though the second may then break it.
- **`undoes`** has the pairs in which the second pass restored exactly what the first one was given.
- **`coverage`** says how well each sample was searched. It's `:complete` if every pass was tried on every value that can be reached while keeping meaning. It's `:partial(n)` if a limit was reached, and sequences of more than n changes were only partly tried. **An empty list of findings only rules something out where coverage is complete.**
- **`idle_passes`** names the passes that no sample was seen to give any work. That includes those that would only have work on broken values.
- **`suggestion`** has the best `order` of all the passes that was found, and its `runs` on the samples. `is_best_order` says whether it's certain that no order does better.
- **`workaround`** is offered if the suggestion isn't sufficient. It's an order that works with some passes `left_out`, and it leaves out faulty passes before sound ones. Which passes run away is a guess, from what they were doing when a run reached a limit.

### Sufficient orders
An order is run round after round, until none of its passes changes the value. It's *sufficient* if that happens for every sample, and every step keeps the sample's meaning. It may still include a pass from `breaks`, if that does no harm to these samples in this order. Ask the suggestion `is_sufficient()` and `rounds()`. If an order has to settle in one go, check that `rounds()` is at most 1.

To test an order of your own, say in a regression test, call `try_order` with the same arguments as `check`. It fails for the same samples as `check` does, but it lets you list a pass more than once.

## One line for a build log
A report's `summary` takes the findings that you've chosen to live with, and returns one line, without a line feed, that says whether anything else was found.

```stet
import tools/fixcheck { Known, Limits, Pass }

fn replaced(text: Text, from: Str, to: Str) -> Text { text.replace(from, to) }
fn is_short(text: Text) -> Bool { text.size <= 10_000 }

fn main() {
  passes: List<Pass<Text>> = [
    Pass { name: "expand_tabs", apply: replaced(_, "\t", "  ") },
    Pass { name: "use_tabs", apply: replaced(_, "  ", "\t") },
    Pass { name: "join_lines", apply: replaced(_, "\n", "") },
  ]

  samples: List<Text> = ["\tone", "one\ntwo"]
  report = fixcheck.check(
    passes,
    samples,
    (sample, value) => sample.words().list() == value.words().list(),
    Limits<Text> { is_small_enough: is_short },
  )

  Console.print(report.summary([]))

  var known: List<Known> = [:loop(["expand_tabs", "use_tabs"])]
  Console.print(report.summary(known))

  known.push(:meaning_break("join_lines"))
  Console.print(report.summary(known))
}
```
```
New: 1 break, 1 loop.
New: 1 break. 1 known.
Nothing new, but the suggested order fails on 2 samples. 2 known.
```
A known finding matches in any sample:
- `:meaning_break(pass)` matches a break by that pass.
- `:loop(passes)` matches a loop of just that set of passes, not counting those on the way to it. Their order and repeats make no difference.
- `:conflict(one, other)` matches a conflict between those two, in either order, whether it's decisive or doubted.

The report's other breaks, loops and conflicts are *new*, and are counted in that order. Each finding counts once, however often it's listed, and an entry that matches nothing is ignored. After `check_and_cut`, call `checked.report.summary(known)`.

**It only says "All clear." if nothing is new, every sample's coverage is complete and the suggestion is sufficient.** The suggested order *fails on* a sample if its run loops, breaks meaning or gives up, even by a known finding. A workaround doesn't count. If nothing is new, the line is one of these, followed by any known count, and `describe` names the samples:
- "All clear."
- "Nothing new, but the search was cut short."
- "Nothing new, but the suggested order fails on 1 sample."
- "Nothing new, but the search was cut short and the suggested order fails on 2 samples."

### What "All clear." doesn't rule out
The summary only speaks of what the report lists. Even with complete coverage, that may not be every loop and conflict:
- A loop of more than two steps may be left out, if its passes are all in other listed loops of its own sample.
- A conflict needs two final values. If a loop or a wrong pass always has work in a sample, no value is final, so that sample shows no conflicts. Listing the loop or the break as known doesn't change that, but the suggested order fails on that sample, so the summary isn't "All clear."
- A known conflict can hide an earlier choice that shares one of its results. Two choices that share a result aren't listed until the later conflict that decides it is mended. So a new pass can change what a sample settles at without changing the summary.
- Reordering the passes can change which findings are listed, so adopting the suggested order may bring up a new one.

## Small reproducers
A finding in a real file is mostly lines that no pass touched. `check_and_cut` takes what `check` takes and a *cutter*, which offers smaller values in place of one, its *cuts*. It fails when `check` would. It returns the same `report`, and `reproducers` for its breaks, loops and conflicts, in that order.

```stet
import tools/fixcheck { Limits, Pass }

fn replaced(text: Text, from: Str, to: Str) -> Text { text.replace(from, to) }
fn is_short(text: Text) -> Bool { text.size <= 10_000 }

fn main() {
  passes: List<Pass<Text>> = [
    Pass { name: "expand_tabs", apply: replaced(_, "\t", "  ") },
    Pass { name: "use_tabs", apply: replaced(_, "  ", "\t") },
  ]

  samples: List<Text> = ["total = 0\n", "total = 0\nfor n in ns:\n\ttotal += n\nprint(total)\n"]
  checked = fixcheck.check_and_cut(
    passes,
    samples,
    (sample, value) => sample.words().list() == value.words().list(),
    Limits<Text> { is_small_enough: is_short },
    fixcheck.drop_lines,
  )

  Console.print(checked.describe(text => text.replace("\t", "\\t").replace("\n", "\\n")))
}
```
```
A loop in sample 1 (cut down):
  \ttotal += n\n
  ->   total += n\n  [expand_tabs]
  -> \ttotal += n\n  [use_tabs]

use_tabs undoes expand_tabs.
expand_tabs undoes use_tabs.
expand_tabs enables use_tabs.
use_tabs enables expand_tabs.

Suggested order: expand_tabs, use_tabs
It isn't sufficient:
  sample 1 loops

Without use_tabs: expand_tabs
It's sufficient: every sample settles within 1 round.
```
Each finding is cut separately, starting from its sample. The first cut that shows the finding becomes the sample, and its own cuts are tried next. A cut *shows* it if checking that cut alone, with all the passes and the same limits, reports a break by the same pass, a loop of the same set of passes, or a conflict between the same two. A doubted conflict may become decisive, and once it's decisive it has to stay so.

**Meaning is judged against the cut,** and not the original. A cut is *unfit* if your meaning check says that it differs from itself, so have it refuse a value that doesn't parse. Otherwise, one that fails the size test counts as partly searched. No pass is run on either. A cut is passed over if it's the original sample, or was already tried for this finding.

A `Reproducer` has these fields:
- **`sample`** is the index of the original sample.
- **`value`** is the cut-down sample, or the original if no cut showed the finding.
- **`finding`** is a `:meaning_break`, `:loop` or `:conflict`. It holds an example like the report's, with its steps from `value`.
- **`passes`** names the passes in those steps, once each, in the order that you gave them. The other passes still had a say in what's final or decisive.
- **`ending`** is `:out_of_tries` if `max_tries` left one of the value's cuts untried. It's `:minimal` if each of those cuts is unfit, or has been this finding's sample, or was searched completely and doesn't show the finding. Otherwise it's `:unsure`, since a cut was only partly searched.

Like "All clear.", "minimal" only speaks of what a report lists, so [the same limits](#what-all-clear-doesnt-rule-out) apply to it.

`drop_lines` offers a text without each run of lines in turn. The runs are half of its lines at first, then half as long each time, rounded up, and at last single lines. A cutter of your own can return `Cuts.of(values)`. If all of a value's cuts would take too much memory at once, return `Cuts { count, make: cut_at(_, value) }`, which makes each one from its position when its turn comes.

## Limits
Passes may go on rewriting forever, so each search has limits that you can change.

| Field of `Limits` | Default | What it limits |
|-|-|-|
| `max_steps` | 200 | The changes along one path. |
| `is_small_enough` | **required** | The results that passes are run on. Without it, a pass that keeps doubling a value would fill the memory before `max_steps`. If your values can't grow, give a test that accepts everything. |
| `max_explored` | 1,000 | The values near a sample that every pass is tried on. If that runs out, there's a second search along the listed order's path. |
| `max_followed` | 20,000 | The further values that each search makes as it follows choices to their ends. |
| `max_orders` | 1,000 | The orders that the search for a suggestion tries, which is all of them for up to six passes. |
| `max_tries` | 1,000 | The cuts that `check_and_cut` tries for each finding, fit or not, apart from those that it passes over. |

**A sufficient order can be missed where not every order is tried,** as when many separate choices all have to go the right way. `is_best_order` is then false, and the summary isn't "All clear."

With 40 cheap passes, 1,000 small samples take under a second. A small sample that reaches the limits takes 0.1 to 0.4 seconds.

**The limits count values, and not bytes.** A search keeps every value that it makes, which can be 40,000 or more. For a 50 KB text that's 2 GB, so use small samples, or lower `max_explored` and `max_followed`. Each try at cutting can cost as much as a check of one sample, and the cuts that were tried are kept until that finding is done, which is 50 MB for 1,000 cuts of such a text.

## What's proved, checked and tested
### Proved
Stet's prover checks the statements below, within these bounds:
- They're about calls that return. Nothing is proved about time, the size of a value, or panics.
- They're proved for passes, a meaning check and a cutter that are arbitrary tables of numbers (proved.stet), and for those of the demo and of the programs in test/.
- They don't cover a meaning check or a cutter that has side effects.

**Orders.** These hold for `try_order`'s order, the suggestion and the workaround.
- If an order is called sufficient, running it `rounds()` times takes every sample to a value that none of its passes changes. Every step on the way passes your meaning check.
- If it settles every sample within the limits, and keeps its meaning, it's called sufficient. That doesn't say that `check` finds such an order whenever there is one.
- A run shows exactly the changes that its order makes, up to where it stops.
- A run that gives up went beyond the limit that it names.
- A run that's said to loop ends at exactly the earlier value that it names, and would never settle.

**Breaks and conflicts.**
- Each of `breaks` really happens to its sample.
- In a break, and in a run that ends as `broke_meaning`, the last step fails your meaning check and every earlier step passes it.
- After the two choices of a decisive conflict, no passes can reach the same final value by steps that keep meaning. That holds even if the search was cut short.

**Complete coverage.** These hold for each sample whose coverage is complete.
- No sequence of passes that keeps its meaning gives work to one of `idle_passes`.
- Every pass that can be the first to break its meaning is in `breaks`.
- If it has two final results that keep its meaning, the report has at least one conflict, though that may be from another sample. Finding the right pairs, and finding loops, is only tested.

**Summaries.**
- The line starts with "New: " just when one of the report's findings isn't listed as known.
- It starts with "All clear." just when all of them are listed, every sample's coverage is complete and the suggestion is sufficient.
- Each finding is counted exactly once, and as new unless it's listed. Writing those counts into the line is only tested, and so is what follows "Nothing new, but".

**Reproducers.**
- `check_and_cut` fails just when `check` does. It returns the same report, with one reproducer for each finding, in order.
- Each reproducer blames the same pass, has a loop of the same set of passes, or has a conflict between the same two that's no less decisive.
- What's said above of breaks and of decisive conflicts holds for a reproducer's own `value`, with all the passes.
- If a reproducer is called minimal, a chain of cuts leads to it from the original sample. Each of its own cuts is in that chain, or is unfit, or passes the size test and was searched completely, with a report that doesn't list the finding.

**Stopping.**
- `check`, `try_order`, `check_and_cut` and `summary` come to an end, whatever values the cutter offers. That's only proved for the tables, since your own functions might not return.
- Whatever the passes do, the searches of one sample make no more values than the limits allow. With n passes, that's `2 * (n * max_explored + max_followed) + 3 * (max_steps + 1)`.

### Checked on every call
`check` replays its report with your passes, and would panic if one of these were false:
- Each loop is reached from its sample, makes at least one change, and returns to exactly the value that it started from.
- Both sides of each conflict are reached from its sample, and end at different values that no pass changes.
- The suggestion names every pass, and none of them changes a value that it settled on.
- If the suggestion and the workaround settle one sample at different values that no pass changes, the report has at least one conflict, even if the search was cut short.

It's proved that a report gets past that replay exactly when these hold, and that every reproducer's loop or conflict meets them from its own `value`.

### Only tested
These are tested by examples, and against brute force in small random worlds, with generous limits and with tight ones:
- No pass is run on a broken value, in a search, a trial or a replay, and no loop or conflict includes one.
- A search with enough room for the values that keep meaning is complete, and then finds every looping pass, idle pass and decisive pair.
- Adding samples never hides a loop of a completely searched sample, and each pair in `undoes` is listed as a loop.
- In a complete search, unrelated passes that can reach a final value neither hide a conflict nor get the blame for one.
- `enables`, `undoes` and the lengths in partial `coverage` are right.
- The best order is found, and `is_best_order` is right.
- The workaround is sufficient, has no room for another pass, and leaves out the passes at fault, even where one fault hides another.
- The right examples are kept, in the right order.
- Cutting takes the first cut that shows the finding, keeps to `max_tries`, and runs no pass on a cut that's unfit or too large.
- A reproducer's `passes` are right, and it's unsure or out of tries only when it should be.
- The whole text of a summary is right, and taking one leaves the report's text as it was.

`max_orders`, `drop_lines` and the text of `describe` are tested by examples. Random passes that multiply a value are tested to stop at the size test. The scripts in test/ run the programs on this page, cut down 5,000 lines within 10 seconds and 200 MB, and check that a call without a size test doesn't compile.

## Working on the package
AGENTS.md says where the code and the tests go, and how to run them. NOTES.md has the rules that must always hold, and the finer ones that this page leaves out.
