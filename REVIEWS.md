# Reviews

## 2027-01-08, at 5e11c28

### What I tried
All of it went through a caller of `find_with_gaps`, which hands a complete table to `find`.
- 25,000 small tables with planes, ties, gaps and spoiled values, against exact fractions, with each kind of cutoff. Distances and suspects agreed to three digits, leaving aside suspects right at the cutoff. Seven estimates didn't, as in bug 2.
- 20,000 more with values from 5e-324 to 1.7e308. None panicked or gave a NaN, copies of a row tied, and both rules for a count held.
- 6,000 logs of times in shuffled columns, planted planes and clumps, extreme rates, and counts from 0 to 2^63 - 1.
- Up to a million rows or 300 columns, also sorted, tied or identical. A count took as long as a distance.

### Bugs

**1. Rounding in a balance column puts good rows infinitely far, and hides the real outlier.**

The columns are goods, shipping, total and balance, where the caller works out `balance = total - (goods + shipping)` in F64. The first three are (52.5, 3.1, 55.6), (53.1, 8.3, 61.4), (59.3, 4.1, 63.4), (41.3, 5.9, 47.2), (45.8, 2.5, 48.3), (30.9, 5.6, 36.5), (11.5, 2.6, 14.1), (15.5, 4.2, 19.7), (14.7, 8.1, 22.8), (20.6, 8.5, 29.1), (34.5, 2.3, 36.8) and (500, 5, 505). Every total is right, so the balance is 0, but for -7.1e-15, 7.1e-15 and 3.6e-15 in rows 1, 3 and 8. The bad share is 0.25, with the default cutoff.
- **Right:** no row is off a plane, by rule 4 of NOTES.md ("A row that obeys the planes but for rounding isn't put off them"), and row 11 is flagged. With balances of exactly 0, or without that column, only row 11 is flagged, at 26.5.
- **Seen:** it reports `balance = 0` with a tolerance of 0, though it allows `total = goods + shipping` 6e-11. Only rows 1, 3 and 8 are flagged, as infinitely far. Row 11 is in the core, at 1.9, and moves the center of goods from 35 to 86. With a share of 0.4 and a count of 3, the same rows use up the count, and row 11 goes unflagged at 18.6. In 201 such orders in cents, 39 good rows were infinitely far.

**2. A wrong value in a column that isn't in an equation puts an estimate off its plane.**

The columns are start, end and due, in seconds, with `due = end + 30.1`. Add 1,800,000,000 to each of (37908.4, 37914.5, 37944.6), (50382, 50385.7, 50415.8), (43720.6, 43723.6, 43753.7), (46846.1, 46846.2, 46876.3), (42940.8, 42949.3, 42979.4), (74553.9, 74557.3, 74587.4), (24941.2, 24949.4, 24979.5) and (23323.4, 23323.6, 23353.7). Then add the row (0, 1800000505, none), whose start was never set. The bad share is 0.15.
- **Right:** the estimate is 1800000535.1. The report's one plane is `due = end + 30.1`, with a tolerance of 0.0006, and by rule 9 a filled row is on it.
- **Seen:** 1800000527.58, which misses by 7.5 seconds, or 13,000 tolerances. With a start of 1e37, it's 4.2e28. The row is flagged, at a finite distance.
- The start often shows in the equation too. Of 300 such logs of 20 rows, with starts spread over a day and waits under 10 seconds, 264 had one like `due = 9.194869961610269e-9 * start + 0.9999999908035628 * end + 30.10282`, and their estimates were also over a second out.

### For the owner to decide
README.md or NOTES.md names each of these gaps, but they could hurt a user.
- **With gaps, a count can be exceeded many times over,** though the ticket asks both calls for no more than the count. In 100,000 clean normal rows, a count of 20 flagged 172 when one column of ten was 90% missing, 1,842 when it was 99% missing, and 1,273 when 10% of the values in 50 columns were. Adding (25, 10, none) to the ticket's case 1 makes a count of 1 flag two rows. Keeping to the count needs an exception to rule 8.
- **A nearly constant column can let huge values in unflagged.** Take 20 rows and a share of 0.2. Column 0 is 59, 36, 43, 54, 40, 49, 52, 42, 37, 52, 60, 44, 47, 66, 44, 45, 74, 35, 58 and 1e6. Column 1 is 900.01, 1100, 1250, 1400 and then always 900. Column 2 is 4, but 1e6 in row 18. Only rows 0 to 3 are flagged, and the center is (62547, 900, 62504). The ticket accepts this for a column that's nearly always 0, and README.md doesn't warn of other values.
- **With many columns, a clump well under a quarter of the rows masks itself.** In 1,000 independent normal rows with a share of 0.25, I put a clump with a tenth of their spread 10 standard deviations out in one column. A clump of 100 rows in 50 columns, and one of 200 in 20, got wholly into the core. None of it was flagged, and 105 and 157 good rows were. At 20 standard deviations both were found.
- **Short tables can miss a plane.** With 20 rows of 3 columns, a share of 0.1 and two slightly wrong totals, 17 of 100 tables got no plane. With a share of 0.25, 1 did.
- **Rounding can split a tie under a count.** With the ticket's case 3 in hundredths, rows 0 and 6 are equally far, but a count of 4 flags row 6 and not row 0. In tenths, a count of 10 flags the row at the center, at 1.4e-16.
- **Evenly spread rows are slow.** A million uniform values in one column took 46 seconds with a share of 0.49.
