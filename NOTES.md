# Notes

## Open questions
- **Is the tightest core always the one with the least determinant?** With many columns, that core often holds the very clump that the spec wants exposed. So one start's refined core is passed over if another's finds its rows over 1.5 times as far, in total squared distance, as it finds the other's. Among the rest, the least determinant wins.
- **May half of the rows be bad?** The spec speaks of a majority, so a bad share of 0.5 or more is refused.
- **What is the cutoff?** The spec doesn't say. The caller may give a distance or a rate of false alarms, and the default is a rate of 2.5%.
- **What is a distance from a flat core?** A row off the plane is infinitely far, and a row on it is measured within the plane.
- **Is a core with no more rows than columns flat?** Any such rows lie in a plane, which says nothing about them, so the input is refused.

## Rules that must always hold
1. The core holds exactly the stated number of my rows, and none of them twice.
2. Refinement never increases the core's covariance determinant beyond rounding.
3. A row is flagged exactly when its distance passes the cutoff.
4. A core that lies flat in a plane is reported with that plane's equation, and every core row satisfies it.
5. The center, the covariance and the distances all describe the core that is reported.
6. Wild rows within the bad share can't drag the center away just by being large, as long as the core is bigger than their number plus that of the columns.
