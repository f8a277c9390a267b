# Notes

## Open questions about the spec
- **Does an order settle in one go, or by being repeated?** We repeat it, as linters and optimizers do, until a whole round changes nothing. The report says how many rounds that took, and the search prefers the fewest. To ask for one go, check that `rounds <= 1`.
- **Is an order sufficient if it settles on a wrong value?** The spec only asks that it settle. We also ask that every step keep the sample's meaning, since nobody should be told to use an order that breaks their code.
- **May a suggested order leave passes out?** No. If no order of all the passes is found to be sufficient, a shorter one is offered separately, as a workaround.

## Rules that must always hold
1. A reported loop really happens, and returns to exactly the value that it started from.
2. Two passes are said to have different final results only when both paths reach values that no pass changes, and those values differ.
3. An order is called sufficient only if it settles every sample, and keeps its meaning on the way.
4. The pass that's blamed for breaking meaning is the first on its path to do so.
5. A search that was cut short never looks like one that found nothing.
6. Passes that never stop rewriting don't keep the checker from stopping.
