# Notes

## Open questions
None.

## Rules that must always hold
1. A reported loop really happens, and returns to exactly the value that it started from.
2. Two passes are said to have different final results only when both paths reach values that no pass changes, and those values differ.
3. An order is called sufficient only if it settles every sample, and keeps its meaning on the way.
4. The pass that's blamed for breaking meaning is the first on its path to do so.
5. A search that was cut short never looks like one that found nothing.
6. Passes that never stop rewriting don't keep the checker from stopping. That includes a pass that doubles a value which the size test limits, so `check` and `try_order` both require that test.
7. A conflict is called decisive only if no final value can be reached after both of its choices by steps that keep meaning.
8. An order that settles every sample within the limits, and keeps its meaning, is called sufficient.
9. No pass is run on a value that has lost the meaning of the sample that it came from, whether in a search, a trial of an order or a replay.
10. Every pass that can be the first to break meaning is blamed wherever coverage is complete.
11. Every reproducer really shows its finding from its own sample, and keeps every rule that a report's findings keep. Meaning is judged against that sample. Final values and decisive conflicts are judged by all the passes, and not only those that it names.
12. A reproducer is called minimal only if each of its cuts is unfit, or has been this finding's sample, or was searched completely and doesn't show the finding.
13. Cutting stops even if a cutter offers the same value, a larger one, or an earlier one again.
14. No pass is run on a cut that's unfit, or that fails the size test.
15. A summary counts each of the report's breaks, loops and conflicts exactly once, and as new unless it's listed as known.
16. Listing a finding as known changes only the summary, and not the report, its text or its reproducers.
17. Adding samples never hides a loop of a completely searched sample.
18. "All clear." appears only if nothing is new, every sample was completely searched, and the suggested order is sufficient.
19. If a report shows two final results for one sample, it lists a conflict.

## Other rules that a user would notice
- An order is repeated until it settles, which is when none of its passes changes the value. To ask that it settle in one go, check that `rounds()` is at most 1.
- A sufficient order keeps meaning at every step, so one that settles on a wrong value isn't sufficient.
- The suggestion leaves out no pass. If no order of all the passes is found to be sufficient, a shorter one is offered separately, as a workaround.
- Two choices that share some results aren't listed as a conflict. The later choices that decide the result are, so mending those may bring another pair to light.
- The meaning check is always given the sample and a later value, never two neighboring steps, so small drifts add up.
- A round whose passes cancel out is a loop, even though a driver that compares whole rounds would stop there.
- A choice that never reaches a final value isn't a conflict. It shows up as a loop, as a break, or as partial coverage.
- A value that only a wrong pass changes isn't final, since that pass still has work there.
- Beyond `max_explored`, choices are followed in the listed order. Where that order breaks meaning, a conflict further on may only show once the wrong pass is mended.
- If the result depends on where a loop is left, the conflict names a pass that leaves it and one that stays in it, and isn't decisive. In each loop, only the nearest way out by each pass is tried.
- A sample that's seen to have two final results always gives a conflict, even if no one choice is decisive. That counts where each order that's tried settles, including those for a workaround, but a value that a left-out pass would change isn't final.
- A search that's cut short lists the conflicts that it doubts, and marks them as not decisive. Those are two choices that it tried every pass after and found no common end for. Both results are real, but a pass that's named may be a bystander.
- One example is kept for each pair of passes, each breaking pass and each set of looping passes. Shorter ones are preferred, and then earlier samples. A decisive conflict is preferred to a shorter one that isn't.
- Within one sample, each pass's nearest loop is looked at. Two steps that undo one another further on are only the example if that sample lists no other loop of the same passes, so the example may not be the shortest.
- Orders are ranked by unsettled samples, then by the most rounds that a sample needs, then by total rounds. The listed order is kept unless another does better.
- A workaround finds room for the sound passes first, then for those that loop or seem to run away, and last for those that break meaning. Within each group it follows the suggestion, so of two that fight, the earlier one gets the first chance. It may not be the largest set that works.
- A pass seems to run away if it made the value too large, or was at work in the second half of a run that reached `max_steps`. Only the runs of partly searched samples count, since a complete search shows that nothing runs away.
- The orders that are tried for a workaround can show a fault that another one hid. If it's in a pass that was kept, the workaround is built again with that pass in its later group. That isn't done for a pass that only seemed to run away along with one that was left out.
- `max_orders` limits each search for a better order. Tidying the winner and building a workaround try more orders.
- `is_small_enough` isn't asked about the original samples, or about broken values or unfit cuts. The meaning check comes first, so a value that's broken and also beyond a limit counts as broken, and a cut that's unfit and also too large counts as unfit.
- A cut that's passed over keeps its earlier outcome, so one that was only partly searched makes a later sample unsure too. It uses no try, and never makes cutting run out of tries.
- A doubted conflict that becomes decisive partway through cutting has to stay so, and a later cut that only doubts it doesn't keep the reproducer from being minimal.
- A reproducer that has both an untried cut and a partly searched one is out of tries.
- A reproducer's passes include those on the way to its loop or its choice, and those on both sides of a conflict. Only the passes in the loop itself decide whether a cut shows the same loop.
- The cutter for text ends a line only at a line feed, so a carriage return is part of its line.
- Reaching `max_orders` or `max_tries` doesn't count as a search that was cut short in a summary, since neither hides a finding where coverage is complete.
- A summary that counts something new says nothing of the coverage or the suggested order.
- A summary writes a count of 1,000 or more with commas, as the report's text does.
- The same input always gives the same report.
