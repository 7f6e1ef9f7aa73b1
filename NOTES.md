# Notes

## Open questions
None.

## Rules that must always hold
1. The core holds exactly the stated number of my rows, and none of them twice.
2. Refinement never increases the core's covariance determinant beyond rounding.
3. A row is flagged exactly when its distance passes its own cutoff.
4. A core that lies flat in a plane is reported with that plane's equation, and every core row satisfies it. A row that obeys the reported equations, or does so but for rounding, isn't put off them.
5. The center, the covariance and the distances all describe the core that is reported, with the rounding in its balances counted as 0.
6. Wild rows within the bad share can't drag the center away just by being large, as long as the core is bigger than their number plus that of the columns. That goes for a column that's 0 in every good row too, where a value of size 1e15 or more is wild, whatever its units. Rounding in good rows doesn't let a wild row into the core. There are two exceptions:
   - A column that's nearly always one value, 0 or any other, counts toward how far a core has to reach. Its scale is the least difference between that value and another, or 0. So if its other values and the far rows together outnumber the bad share, huge values may get into the core and go unflagged.
   - Rounding that's been scaled up, as in `1000 * end - 1000 * start`, may not be recognized, and can let a wild row in.
7. A column that an outlier has is its suspect exactly when the row, without that column, is within its own cutoff.
8. Rows with gaps never change the fit, or the results of any other row.
9. A row with its estimates filled in obeys the reported equations, and is at its reported distance, but for rounding.
10. With a count, the report is just what I'd get by giving its cutoff as a distance.
11. A larger count never unflags a row.

## Other rules

### The core
- One start's refined core is passed over, as hiding a clump, if another's finds its rows over 1.5 times as far, in total squared distance, as it finds the other's. Among the rest, the least determinant wins. Only cores whose planes determine the same columns are compared in these ways.
- The earlier rows win a tie for the last place in a core, but a core is kept if that wouldn't tighten it. Row order can also matter above 2,000 rows, where one start uses a sample.
- No start takes a wild row, even if it would make a flat core with some good rows. A row is wild if it's over 1,000 times as far from the columns' medians as a core has to reach.
- A column is taken to be 0 in every good row if it has enough zeros to fill a core. If it has a value of size 1e15 or more, its values from 1e12 up are wild too, since they would draw that one in. If such rows outnumber the bad share, none is wild by its size alone.
- If most of a column agrees with its median but for rounding, the starts take those values to be the median. Rounding here is 1e-13 of the median, or else 1e-14 of the largest column's median, up to 1e-5 of the column's own.
- The covariance is scaled as if the rows outside the core were a normal distribution's tails. The more of them are really bad, the wider it errs, and the fewer the false alarms.

### Balances
- A column is a balance if most of its values are 0, or are what a subtraction leaves: under 0.001, with at most 21 significant bits.
- A value there counts as 0 if it's under 0.001 and is 1e-18 to 1e-14 of another value in its row. So does any other value in that column that's under both of those upper limits. The balance's plane has a tolerance of 0 unless a complete row shows such rounding.
- A row with gaps has its balance cleared by the complete rows' limit or by its own values, with the center standing in for those that it lacks.

### Cutoffs
- A rate's cutoff allows for the table's size, so it's above the chi-squared one in a short table. For a row with gaps, it goes by how many of its values the planes leave free. It also allows for that row's having no part in the fit, so it can be above a complete row's. With no free values it's 0, and the row is at 0 unless it breaks an equation.
- A count may be 0 or more than the number of rows, but not negative, and it takes no longer than a distance. If the complete rows that are infinitely far outnumber it, the cutoff is the greatest finite distance of a complete row. Only distances that are exactly equal tie.

### Planes
- Values that were rounded too much to be flat make a thin core, with finite distances and no plane. A core that's only just flat is kept, even if the rows nearest to it differ and would make a thin one.
- Each plane gives one column in terms of earlier ones that no plane determines, so after `end = start + wait`, `elapsed = end - start` reads `elapsed = wait`. It's fitted without any column whose term is under the rounding, or which the others can stand in for to within four times the core's likely rounding.
- Rows are measured and filled in by exactly the numbers that an equation is written with. A coefficient that's within rounding of a round number is that number, and the constant has no more digits than the rows support.
- A plane's tolerance is about 1.6e-13 of the size of its terms, or up to 4e-12 for a million rows, and it widens if a core row needs more. Any row may also miss by up to a sixteenth more, and by 1.6e-13 of its own terms, measured from the center, or by as much as the core's rounding could have tilted the plane that far out.
- A plane such as `elapsed = wait` is allowed the last bit of the large columns that it's tied to, for a tolerance of about 6e-6 with times near 1.8e9, and a row may miss it by a sixteenth more for each standard deviation that the row is out. That's only if the core needs it or some row shows that rounding, so an exact `cost = 2 * wait` keeps its own tolerance. Such carried rounding explains at most 1/256 of a column's spread, and none is carried to a wait that varies only past the times' 14th digit.
- An equation that comes from combining planes has all of their tolerances. A row may also miss it by the rounding of all of its given terms in those planes, even those that cancel.
- A core is refused as swamped if a plane's tolerance is over a tenth of its terms' typical spread, unless the core's rows meet the equation to 12 digits of their own terms, or the tolerance comes from carried rounding.

### Shares, suspects and estimates
- A column's share is the size of its term in the squared distance, over the total of those sizes. A term counts for no more than the greater of that column's squared distance alone, and what the row's squared distance loses without it. Columns that planes determine are left out of this, and a column with no share isn't listed.
- For a row that's off some planes, the terms are those of their equations, with no such cap, and each plane counts equally.
- The shares of a row with gaps go by the planes as they'd be written for its columns alone. If those are too loose to show its miss, they go by the combined equation that does.
- A row's distance without a column is the one that it would have with a gap there, so nothing is refitted or rescaled, and the value's size makes no difference. Suspects' distances that agree to 13 digits are a tie, and are given as the same number.
- A gap in an equation is estimated from the plane that fixes it most exactly for that row. The filled row may miss another plane by both of their tolerances, or by as much as rounding could have tilted them. A plane doesn't fix a gap by a term that could be only rounding, so if the row has a copy of the missing column but for rounding, it's held to the equation by that copy.
