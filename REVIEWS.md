# Reviews
Here `name: a→b` is a pass that replaces each "a" in a text with "b". A value keeps its meaning if it has no "!", the size test allows 1,000 bytes, and the other limits are the defaults.

## 2027-01-09, at a320c69
### Bug: a loop that was found is dropped, and the summary says "All clear."
**Input.** The passes are `zed: za→zb`, `one: b1→a1`, `two: b2→a2` and `ab: a→b`, in that order. The known findings are a loop of `ab` and `one`, and a loop of `zed` and `two`. The samples are "a1", "zb2" and "a2".

**Right answer.** "New: 1 loop. 2 known." The last sample goes "a2" → "b2" → "a2" by `ab` and `two`, and that set of passes isn't known. NOTES.md says that one example is kept for "each set of looping passes". Its exception is for loops within one sample, and this is the only loop that "a2" has.

**What it did.** It says "All clear. 2 known.", with complete coverage, and `loops` has only the two known ones. The same report's suggestion says "sample 2 loops". Checking "a2" alone gives "New: 1 loop.", and just moving it to the front of the samples gives "New: 1 loop. 2 known."

README.md only promises that each looping pass is in some loop, which holds here. But a build that relies on the summary passes with a loop that nobody listed. In about 100,000 random worlds with complete coverage, and all of the report's findings listed as known, 8,861 had a sample that gave a new loop when it was checked alone.

### For the owner to decide
These follow the rules as they're written, but could hurt someone who only reads the summary.
1. **A known loop or break hides every conflict in its sample, if it leaves no value final.** `ab: a→b` and `ac: a→c` on "ax" give "New: 1 conflict." Add `spoil: x→!` and list its break as known, and the line is "All clear. 1 known." It's the same with a known loop of `xy: x→y` and `yx: y→x`. SPEC.md doesn't let that be called a conflict. Should the line say that a sample has no final value, so that its conflicts couldn't be looked for?
2. **The line stays the same when no order works any more.** Fourteen passes that each capitalize one letter of "abcdefghijklmn." give "Nothing new, but the search was cut short.", and a sufficient order. Ten such passes are enough to get that line. Add `dots: .→..`, which never stops, and no order is sufficient, but the line is the same. Likewise `ac: a→c`, `ab: a→b` and `ba: b→a` on "a", with the loop known, give "All clear. 1 known." both with `ac`, when an order is sufficient, and without it, when none is. Should the line say so?
3. **Listing the same passes in another order can change which findings are listed.** With every finding known and coverage complete, reversing the passes gave a new conflict in 1,379 of those worlds, and only new loops in 11,786 more. So adopting the suggested order can fail a build, and the first line missed something real.

### What else was tried, with no bug found
- 200,000 random worlds of up to 9 passes and 4 samples, half with tight limits and half with nearly all at their largest, through `check_and_cut` and `describe`. None panicked. Each workaround was sufficient and had no room for another pass, no random order beat one that was called the best, and the breaks and looping passes in the suggestion's runs were all reported.
- 50,000 pairs of unrelated worlds, side by side. Neither got the blame for the other's findings, and where both could settle, the conflicts were just those of each alone.
- No passes, an empty or repeated sample, an empty name, a name with a line feed, and cutting text with CR LF, non-ASCII letters or 20,000 identical lines.
- Up to 20 pairs of passes in which the first breaks meaning unless the second has run. A sufficient order was always found.
- Size. With a loop and 1,000 small samples, 42 passes took 1 s, 202 took 7 s and 402 took 25 s. Twenty partly searched samples with 202 passes took 21 s and 450 MB. A 50 KB sample with 16 passes took 1 s and 345 MB. Cutting 20 conflicts out of 100 lines took 9 s.
