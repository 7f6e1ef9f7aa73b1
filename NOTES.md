# Notes

## Open questions
None.

## Rules that must always hold
1. The core holds exactly the stated number of my rows, and none of them twice.
2. Refinement never increases the core's covariance determinant beyond rounding.
3. A row is flagged exactly when its distance passes its own cutoff.
4. A core that lies flat in a plane is reported with that plane's equation, and every core row satisfies it. A row that obeys the reported equations, or does so but for rounding, isn't put off them.
5. The center, the covariance and the distances all describe the core that is reported, with the rounding in its balances counted as 0.
6. Wild rows within the bad share can't drag the center away just by being large, as long as the core is bigger than their number plus that of the columns. That goes for a column that's 0 in every good row too, where a value of size 1e15 or more is wild, whatever its units. Rounding in good rows doesn't let a wild row into the core.
7. A column that an outlier has is its suspect exactly when the row, without that column, is within its own cutoff.
8. Rows with gaps never change the fit, or the results of any other row.
9. A row with its estimates filled in obeys the reported equations, and is at its reported distance, but for rounding.
10. With a count, the report is just what I'd get by giving its cutoff as a distance.
11. A larger count never unflags a row.

## Other rules
- A bad share of 0.5 or more is refused, and so is a core with no more rows than columns, since any such rows lie in a plane.
- The cutoff is a distance, a rate of false alarms or a count of rows, and the default is a rate of 2.5%.
- A count's cutoff is the least distance, from 0 up, that no more than that many complete rows pass. Those that are infinitely far use up the count, and if they outnumber it, the cutoff is the greatest finite distance of a complete row. Only distances that are exactly equal tie. Rows with gaps don't use up a count.
- A row that's off a plane is infinitely far, and a row on the planes is measured within them.
- Refinement doesn't stop early. It runs until no step tightens the core, which can take thousands of steps if the rows are evenly spread.
- One start's refined core is passed over, as hiding a clump, if another's finds its rows over 1.5 times as far, in total squared distance, as it finds the other's. Among the rest, the least determinant wins. Only cores whose planes determine the same columns are compared in these ways, and one with more planes always wins.
- When rows tie for the last place in the core, the earlier ones get it. Row order can also matter above 2,000 rows, where one start uses a sample.
- No start takes a wild row, which is one over 1,000 times as far from the columns' medians as a core has to reach. That holds even if it would make a flat core with some good rows.
- If most of a column agrees with its median but for rounding, the starts take those values to be the median. Rounding here is 1e-13 of the median, or else 1e-14 of the largest column's median, up to 1e-5 of the column's own. Anything more is a real difference.
- A column that's nearly always one value, 0 or any other, counts toward how far a core has to reach. Its scale is the least gap between that value and another, or 0. So if its other values and the far rows together outnumber the bad share, a far row may not be wild, and huge values may get into the core and go unflagged. That's an exception to rule 6.
- A column is taken to be 0 in every good row if it has enough zeros to fill a core. If it has a value of size 1e15 or more, its values from 1e12 up are wild too, since they would draw that one in. If such rows outnumber the bad share, none is wild by its size alone.
- A balance's plane has a tolerance of 0 unless a complete row shows rounding there. A row with gaps has its balance cleared by the complete rows' limit or by its own values, with the center standing in for those that it lacks.
- Callers don't name fill values, for now.
- The center and covariance come from the core alone, with no later refit to the unflagged rows.
- The covariance is scaled as if the rows outside the core were a normal distribution's tails. The more of them are really bad, the wider it errs, and the fewer the false alarms.
- The cutoff for a rate allows for the table's size, so it's above the chi-squared one in a short table. At 2.5%, simulated clean tables of 10 to 2,000 rows and 1 to 50 columns had 0.7% to 3% flagged, but 5% with a core of 12 rows in 10 columns, and 11% with a core of 55 rows in 50 columns. A rate above the bad share can fall well short there: in 100 rows of 20 columns, 50% flagged 24% with a bad share of 0.25, and 10% flagged 2% with one of 0.02.
- A core row is flagged like any other if it's past the cutoff.
- A core is flat when an equation holds to about 14 digits of its terms. Values that were rounded more than that make a thin core, with finite distances and no plane.
- A plane's tolerance is about 1.6e-13 of the size of its terms, and up to 4e-12 for a million rows. It widens if a core row needs more. Any row may also miss by up to a sixteenth more, and by 1.6e-13 of its own terms, measured from the center, or by as much as the core's rounding could have tilted the plane that far out.
- An equation leaves out a column whose term is under the rounding, or which the other columns can stand in for to within four times the core's noise. Its other factors are fitted without that column.
- An equation is written with exactly its plane's numbers, and rows are measured and filled in by those. A coefficient that's within rounding of a round number is that number, and the constant has no more digits than the rows support.
- A core is refused as swamped if a plane's tolerance is over a tenth of its terms' typical spread, unless the core's rows meet the equation to 12 digits of their own terms. A column that's 0 but for its fill values gives no such scale, so too many of those can still give a false plane, with a huge tolerance.
- A core that's only just flat is kept, though the rows nearest to it may differ, if those would make a thin core.
- Each plane gives one column in terms of earlier ones that no plane determines. So after `end = start + wait`, `elapsed = end - start` reads `elapsed = wait`. A plane's column gets no share of the distance of a row that's on the plane.
- Such a plane is allowed the last bit of the large columns, so its tolerance is about 6e-6 with times near 1.8e9. That's only if the core needs it or some row of the table shows that rounding, so an exact `cost = 2 * wait` keeps its own tolerance. A plane that's widened in this way is never the one that's swamped, and a row may miss it by a sixteenth of its tolerance more for each standard deviation that the row is out.
- Rounding that's carried in this way explains at most 1/256 of a column's spread. None is carried to a wait that varies only past the times' 14th digit, since it isn't in their equation.
- A column's share is the size of its term in the squared distance, over the total of those sizes. A term counts for no more than the greater of that column's squared distance alone, and what the row's squared distance loses without it, once the columns that planes determine are left out. For a row that's off some planes, the terms are those of their equations, with no such cap, and each plane counts equally. A column with no share isn't listed.
- A row's distance without a column is by the reported center and covariance with that column struck out. Nothing is refitted or rescaled, and the struck value's size makes no difference. In a table of one column, it's 0.
- With a flat core, that distance is infinite if the other values still break an equation among the other columns, and is otherwise measured within the planes. An equation that comes from combining two planes has both of their tolerances.
- Suspects come with the least distance first, and at a tie the earlier column. Distances that agree to 13 digits are a tie, and are given as the same number.
- A table with gaps is refused for too few complete rows only if nothing else is wrong with the input. At a tie for the most gaps, the earlier column is named.
- For a rate, the cutoff of a row with gaps goes by how many of its values the planes leave free. It allows for the row's having no part in the fit, so it can be above a complete row's in a short table. With no free values it's 0, and the row is at 0 unless it breaks an equation.
- At 2.5%, simulated tables of 6 to 2,000 complete rows and 1 to 50 columns had 0.7% to 4% of their clean rows with gaps flagged, and mostly 2% to 3%, if the core had at least twice as many rows as columns. With less, it was up to 15%.
- A gap in an equation is estimated from the plane that fixes it most exactly for that row. The filled row may miss another plane by as much as both of their tolerances, and a far one by as much as rounding could have tilted them, which can reach the 10th digit of its terms. A plane doesn't fix a gap by a term that could be only rounding. So if a column that the row has is a copy of the missing one but for rounding, the row is held to the equation by that copy.
- A row may miss a combined equation by the rounding of all of its given terms in the planes that were combined, even those that cancel.
- The shares of a row with gaps go by the planes as they'd be written for its columns alone. If those are too loose to show its miss, they go by the combined equation that does.
