# Notes

## Open questions
None.

## Rules that must always hold
1. A reported loop really happens, and returns to exactly the value that it started from.
2. Adding samples never hides a loop of a completely searched sample.
3. Two passes are said to have different final results only when both paths reach values that no pass changes, and those values differ.
4. A conflict is called decisive only if no final value can be reached after both of its choices by steps that keep meaning.
5. If a sample is seen to have two final results, the report lists a conflict, even if no one choice is decisive. That counts where each order that's tried settles, including those for a workaround, but a value that a left-out pass would change isn't final.
6. The pass that's blamed for breaking meaning is the first on its path to do so. Wherever coverage is complete, every pass that can be the first is blamed.
7. An order is called sufficient only if it settles every sample, and keeps its meaning on the way. One that does so within the limits is always called sufficient.
8. A search that was cut short never looks like one that found nothing.
9. Checking and cutting always stop, even if passes never stop rewriting, or a cutter offers the same value, a larger one, or an earlier one again. That includes a pass that doubles a value which the size test limits, so every call requires that test.
10. No pass is run on a value that has lost the meaning of the sample that it came from, whether in a search, a trial of an order or a replay. Nor is one run on a cut that's unfit, or that fails the size test.
11. Every reproducer really shows its finding from its own sample, and keeps every rule that a report's findings keep. Meaning is judged against that sample. Final values and decisive conflicts are judged by all the passes, and not only those that it names.
12. A reproducer is called minimal only if each of its cuts is unfit, or has been this finding's sample, or was searched completely and doesn't show the finding.
13. A summary counts each of the report's breaks, loops and conflicts exactly once, and as new unless it's listed as known. Listing one as known changes only the summary, and not the report, its text or its reproducers.
14. "All clear." appears only if nothing is new, every sample was completely searched, and the suggested order is sufficient.

## Other rules that a user would notice
### Findings
- The same input always gives the same report.
- `is_small_enough` isn't asked about the original samples, or about broken values or unfit cuts. The meaning check comes first, so a value that's broken and also beyond a limit counts as broken.
- One example is kept for each pair of passes, each breaking pass and each set of looping passes. Shorter ones are preferred, and then earlier samples. A decisive conflict is preferred to a shorter one that isn't.
- Within one sample, each pass's nearest loop is looked at. Two steps that undo one another further on are only the example if that sample lists no other loop of the same passes, so the example may not be the shortest.
- A choice that never reaches a final value shows up as a loop, as a break, or as partial coverage. A value that only a wrong pass changes isn't final.
- If the result depends on where a loop is left, the conflict names a pass that leaves it and one that stays in it, and isn't decisive. In each loop, only the nearest way out by each pass is tried.
- Beyond `max_explored`, choices are followed in the listed order. Where that order breaks meaning, a conflict further on may only show once the wrong pass is mended.
- A search that's cut short doubts two choices, and lists them as a conflict that isn't decisive, if it tried every pass after them and found no common end.

### Orders
- A round whose passes cancel out is a loop, even though a driver that compares whole rounds would stop there.
- Orders are ranked by unsettled samples, then by the most rounds that a sample needs, then by total rounds. The listed order is kept unless another does better.
- `max_orders` limits each search for a better order. Tidying the winner and building a workaround try more orders.
- A workaround finds room for the sound passes first, then for those that loop or seem to run away, and last for those that break meaning. Within each group it follows the suggestion, so of two that fight, the earlier one gets the first chance. It may not be the largest set that works.
- A pass seems to run away if it made the value too large, or was at work in the second half of a run that reached `max_steps`. Only the runs of partly searched samples count, since a complete search shows that nothing runs away.
- The orders that are tried for a workaround can show a fault that another one hid. If it's in a pass that was kept, the workaround is built again with that pass in its later group. That isn't done for a pass that only seemed to run away along with one that was left out.

### Cutting
- A cut that's passed over keeps its earlier outcome, so one that was only partly searched makes a later sample unsure too. It never makes cutting run out of tries.
- Once a conflict has become decisive, a later cut that only doubts it doesn't keep the reproducer from being minimal.
- A reproducer's passes include those on the way to its loop or its choice, and those on both sides of a conflict. Only the passes in the loop itself decide whether a cut shows the same loop.
- The cutter for text ends a line only at a line feed, so a carriage return is part of its line.

### Summaries
- Reaching `max_orders` or `max_tries` doesn't count as a search that was cut short, since neither hides a finding where coverage is complete.
- A summary that counts something new says nothing of the coverage or the suggested order.
- A count of 1,000 or more is written with commas.
