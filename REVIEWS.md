# Reviews
Here `name: a→b` is a pass that replaces each "a" in a text with "b". A value keeps its meaning if it has no "!", the size test allows 1,000 bytes, and the other limits are the defaults.

## 2027-01-09, at a320c69
### Bug: a loop that was found is dropped, and the summary says "All clear."
**Input.** The passes are `zed: za→zb`, `one: b1→a1`, `two: b2→a2` and `ab: a→b`, in that order. The known findings are a loop of `ab` and `one`, and a loop of `zed` and `two`. The samples are "a1", "zb2" and "a2".

**Right answer.** "New: 1 loop. 2 known." The last sample goes "a2" → "b2" → "a2" by `ab` and `two`, and that set of passes isn't known. NOTES.md says that one example is kept for "each set of looping passes". Its exception is for loops within one sample, and this is the only loop that "a2" has.

**What it did.** It says "All clear. 2 known.", with complete coverage, and `loops` has only the two known ones. The same report's suggestion says "sample 2 loops". Checking "a2" alone gives "New: 1 loop.", and just moving it to the front of the samples gives "New: 1 loop. 2 known."

README.md only promises that each looping pass is in some loop, which holds here. But a build that relies on the summary passes with a loop that nobody listed. In about 100,000 random worlds with complete coverage, and all of the report's findings listed as known, 8,861 had a sample that gave a new loop when it was checked alone.

### For the owner to decide
These follow the rules as they're written, but could hurt someone who only reads the summary.
1. **A known loop or break hides every conflict in its sample, if it leaves no value final.** `ab: a→b` and `ac: a→c` on "ax" give "New: 1 conflict." Add `spoil: x→!` and list its break as known, and the line is "All clear. 1 known." It's the same with a known loop of `xy: x→y` and `yx: y→x`. SPEC.md doesn't let that be called a conflict. Should the line say that a sample has no final value, so that its conflicts couldn't be looked for?
2. **The line stays the same when no order works any more.** Fourteen passes that each capitalize one letter of "abcdefghijklmn." give "Nothing new, but the search was cut short.", and a sufficient order. Ten such passes are enough to get that line. Add `dots: .→..`, which never stops, and no order is sufficient, but the line is the same. Likewise `ac: a→c`, `ab: a→b` and `ba: b→a` on "a", with the loop known, give "All clear. 1 known." both with `ac`, when an order is sufficient, and without it, when none is. Should the line say so?
3. **Listing the same passes in another order can change which findings are listed.** With every finding known and coverage complete, reversing the passes gave a new conflict in 1,379 of those worlds, and only new loops in 11,786 more. So adopting the suggested order can fail a build, and the first line missed something real.

### What else was tried, with no bug found
- 200,000 random worlds of up to 9 passes and 4 samples, half with tight limits and half with nearly all at their largest, through `check_and_cut` and `describe`. None panicked. Each workaround was sufficient and had no room for another pass, no random order beat one that was called the best, and the breaks and looping passes in the suggestion's runs were all reported.
- 50,000 pairs of unrelated worlds, side by side. Neither got the blame for the other's findings, and where both could settle, the conflicts were just those of each alone.
- No passes, an empty or repeated sample, an empty name, a name with a line feed, and cutting text with CR LF, non-ASCII letters or 20,000 identical lines.
- Up to 20 pairs of passes in which the first breaks meaning unless the second has run. A sufficient order was always found.
- Size. With a loop and 1,000 small samples, 42 passes took 1 s, 202 took 7 s and 402 took 25 s. Twenty partly searched samples with 202 passes took 21 s and 450 MB. A 50 KB sample with 16 passes took 1 s and 345 MB. Cutting 20 conflicts out of 100 lines took 9 s.

## 2027-01-09, second review, at 5d9172c
The code hasn't changed since the review above, so its bug and its questions are still open.

### Bug 1: the workaround keeps a runaway pass, and leaves out every sound one
**Input.** The passes are `grow: b→bb`, `ab: a→b`, `cb: c→b`, `db: d→b` and `spoil: s→!`, in that order, on "acds".

**Right answer.** "Without grow, spoil: ab, cb, db", which settles at "bbbs" in one round. README.md says that a workaround "leaves out faulty passes before sound ones". NOTES.md says that it finds room for the sound passes first, and that a pass seems to run away "if it made the value too large", which only `grow` does.

**What it did.** It says "Without ab, cb, db, spoil: grow", and "It's sufficient: every sample settles within 0 rounds." So the maintainer is told to drop three good passes and keep the one that doubles a value forever, and nothing says that `grow` is at fault. Without `spoil`, or with `grow` listed after `db`, it's rightly left out.

A second runaway has the same effect as the wrong pass. `grow: b→bb`, `ab: a→b` and `dots: .→....` on "a." give "Without ab, dots: grow", and not "Without grow, dots: ab".

### Bug 2, minor: a report shows two final results for a sample, and no conflict
**Input.** Here each pass replaces only the first match. They're `p0: c→` (nothing), `p1: d→cc`, `p2: b→de`, `p3: ea→e`, `p4: d→dc` and `p5: ce→d`, on "abebb" and "dcceb", with `max_steps` 30 and `max_explored` 5.

**Right answer.** At least one conflict. NOTES.md says that "a sample that's seen to have two final results always gives a conflict".

**What it did.** For "dcceb", the suggestion's run settles at the empty text and the workaround's at "ee". None of the six passes changes either value, but `conflicts` is empty. Coverage is rightly partial. This came up in 2 of 60,000 random worlds with tight limits, and in none of 3,000 with the default ones.

### For the owner to decide
1. **A known conflict can hide a new pass that changes the result.** `ab: a→b`, `bc: b→c` and `bd: b→d` on "a", with the conflict between `bc` and `bd` known, settle at "c" and give "All clear. 1 known." Put `ad: a→d` first, and they settle at "d", with the same line and complete coverage. NOTES.md says that two choices which share a result aren't listed until the later conflict is mended, but a known conflict never is. Should `ad` and `ab` count as new?
2. **A sufficient order can be missed when several choices all have to go the right way.** Take eight groups of `a0;→c0;`, `a0;→b0;` and `c0;→!`, numbered 0 to 7, on "a0;a1;a2;a3;a4;a5;a6;a7;". Putting each group's second pass first is sufficient. The suggestion isn't, and the workaround drops eight passes. Seven groups work. The report does say that not every order was tried. Is that enough?

### What else was tried, with no bug found
- Adding the package to a new project and releasing that, with a meaning check and a cutter that both have side effects.
- 5,000 random worlds of 7 or 8 passes. Trying every order never found a sufficient one that the default search had missed. In 8,764 small worlds whose listed order kept meaning but didn't settle, the suggestion never broke meaning.
- 402 worlds with a loop or a conflict, with 14 unrelated passes added before or after them to make the search partial. Each that had a conflict still had one, and no added pass was named in a loop or a conflict.
- Integers as values, a tree 5,000 deep, and cutting a 150-line file whose brackets have to balance.
- Size. With `max_explored` raised, complete searches of up to 250,000 values took under 2 s. With 40 passes, one of which always adds a line feed, 100 small samples took 26 s. Cutting is slow where most cuts are only partly searched: about 25 tangled passes on at most 40 letters took 2 and 3 minutes for 39 and 36 conflicts, and one with 92 conflicts was stopped after 8 minutes. README.md's cost for each try allows for that.
