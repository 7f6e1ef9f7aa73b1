# Reviews

## 2027-01-08, at 5e11c28

### What I tried
All of it went through a caller of `find_with_gaps`, which hands a complete table to `find`.
- 25,000 small tables with planes, ties, gaps and spoiled values, against exact fractions, with each kind of cutoff. Distances and suspects agreed to three digits, leaving aside suspects right at the cutoff. Seven estimates didn't, as in bug 2.
- 20,000 more with values from 5e-324 to 1.7e308. None panicked or gave a NaN, copies of a row tied, and both rules for a count held.
- 6,000 logs of times in shuffled columns, planted planes and clumps, extreme rates, and counts from 0 to 2^63 - 1.
- Up to a million rows or 300 columns, also sorted, tied or identical. A count took as long as a distance.

### Bugs

**1. Rounding in a balance column puts good rows infinitely far, and hides the real outlier.**

The columns are goods, shipping, total and balance, where the caller works out `balance = total - (goods + shipping)` in F64. The first three are (52.5, 3.1, 55.6), (53.1, 8.3, 61.4), (59.3, 4.1, 63.4), (41.3, 5.9, 47.2), (45.8, 2.5, 48.3), (30.9, 5.6, 36.5), (11.5, 2.6, 14.1), (15.5, 4.2, 19.7), (14.7, 8.1, 22.8), (20.6, 8.5, 29.1), (34.5, 2.3, 36.8) and (500, 5, 505). Every total is right, so the balance is 0, but for -7.1e-15, 7.1e-15 and 3.6e-15 in rows 1, 3 and 8. The bad share is 0.25, with the default cutoff.
- **Right:** no row is off a plane, by rule 4 of NOTES.md ("A row that obeys the planes but for rounding isn't put off them"), and row 11 is flagged. With balances of exactly 0, or without that column, only row 11 is flagged, at 26.5.
- **Seen:** it reports `balance = 0` with a tolerance of 0, though it allows `total = goods + shipping` 6e-11. Only rows 1, 3 and 8 are flagged, as infinitely far. Row 11 is in the core, at 1.9, and moves the center of goods from 35 to 86. With a share of 0.4 and a count of 3, the same rows use up the count, and row 11 goes unflagged at 18.6. In 201 such orders in cents, 39 good rows were infinitely far.

**2. A wrong value in a column that isn't in an equation puts an estimate off its plane.**

The columns are start, end and due, in seconds, with `due = end + 30.1`. Add 1,800,000,000 to each of (37908.4, 37914.5, 37944.6), (50382, 50385.7, 50415.8), (43720.6, 43723.6, 43753.7), (46846.1, 46846.2, 46876.3), (42940.8, 42949.3, 42979.4), (74553.9, 74557.3, 74587.4), (24941.2, 24949.4, 24979.5) and (23323.4, 23323.6, 23353.7). Then add the row (0, 1800000505, none), whose start was never set. The bad share is 0.15.
- **Right:** the estimate is 1800000535.1. The report's one plane is `due = end + 30.1`, with a tolerance of 0.0006, and by rule 9 a filled row is on it.
- **Seen:** 1800000527.58, which misses by 7.5 seconds, or 13,000 tolerances. With a start of 1e37, it's 4.2e28. The row is flagged, at a finite distance.
- The start often shows in the equation too. Of 300 such logs of 20 rows, with starts spread over a day and waits under 10 seconds, 264 had one like `due = 9.194869961610269e-9 * start + 0.9999999908035628 * end + 30.10282`, and their estimates were also over a second out.

### For the owner to decide
README.md or NOTES.md names each of these gaps, but they could hurt a user.
- **With gaps, a count can be exceeded many times over,** though the ticket asks both calls for no more than the count. In 100,000 clean normal rows, a count of 20 flagged 172 when one column of ten was 90% missing, 1,842 when it was 99% missing, and 1,273 when 10% of the values in 50 columns were. Adding (25, 10, none) to the ticket's case 1 makes a count of 1 flag two rows. Keeping to the count needs an exception to rule 8.
- **A nearly constant column can let huge values in unflagged.** Take 20 rows and a share of 0.2. Column 0 is 59, 36, 43, 54, 40, 49, 52, 42, 37, 52, 60, 44, 47, 66, 44, 45, 74, 35, 58 and 1e6. Column 1 is 900.01, 1100, 1250, 1400 and then always 900. Column 2 is 4, but 1e6 in row 18. Only rows 0 to 3 are flagged, and the center is (62547, 900, 62504). The ticket accepts this for a column that's nearly always 0, and README.md doesn't warn of other values.
- **With many columns, a clump well under a quarter of the rows masks itself.** In 1,000 independent normal rows with a share of 0.25, I put a clump with a tenth of their spread 10 standard deviations out in one column. A clump of 100 rows in 50 columns, and one of 200 in 20, got wholly into the core. None of it was flagged, and 105 and 157 good rows were. At 20 standard deviations both were found.
- **Short tables can miss a plane.** With 20 rows of 3 columns, a share of 0.1 and two slightly wrong totals, 17 of 100 tables got no plane. With a share of 0.25, 1 did.
- **Rounding can split a tie under a count.** With the ticket's case 3 in hundredths, rows 0 and 6 are equally far, but a count of 4 flags row 6 and not row 0. In tenths, a count of 10 flags the row at the center, at 1.4e-16.
- **Evenly spread rows are slow.** A million uniform values in one column took 46 seconds with a share of 0.49.

## 2027-01-08, a second review, at a8f4699

### What I tried
I looked mostly at tables like a business's, through a caller of `find_with_gaps`.
- 15,000 invoices, ledgers, payrolls and logs with known equations, rounded taxes, gaps, wrong values and unusual but right rows. They gave bug 2 below, and more cases of the first review's bug 2, now with a tax as the unrelated column.
- 12,000 mixes of ratings, quantities, rates and skewed amounts, with far rows planted. They gave bug 1. Nothing panicked.
- Rates from 0.01% to 20% with shares from 0 to 0.49, on normal tables. None flagged more than its rate, beyond chance.
- Rows of -999 or in the wrong units, up to 40% of a table. They all stayed out of the core.
- Times for 270 planes with gaps, rings, grids and 1,000 columns. The longest was 25 seconds.
- README.md's three examples, from another project after `stet add`. They print what it says.

### Bugs

**1. The last bit of one good value lets a wild row into the core, unflagged.**

The columns are goods, tax rate and weight, where the caller works out the rate as tax / goods. The rows are (83, 0.07, 3), (72, 0.07, 6), (14, 0.07, 2), (28, 0.19, 9), (57, 0.19, 7), (12, 2.28 / 12, 6), (72, 0.19, 5), (62, 0.19, 3), (34, 0.19, 6), (94, 0.19, 3), (64, 0.19, 7) and (21, 0.19, 1e9). In F64, row 5's rate is 0.18999999999999997. The bad share is 0.25, with the default cutoff.
- **Right:** row 11 stays out of the core and is flagged, by rule 6 of NOTES.md. With exactly 0.19 in row 5, it's the only outlier, at 5.6e8, and the center's weight is 5.4.
- **Seen:** row 11 is in the core and unflagged, at 1.96, and the center's weight is 111,111,116. Only rows 0 to 2 are flagged, for being off `rate = 0.19`.
- It happens in long tables too. With 1,000 rows, 230 at the lower rate and 50 wild, wild rows got into the core in 20 tables of 20, and in none once the rates were rounded to two places.
- This is close to the first review's nearly constant column, and to the open question in NOTES.md. But the ticket only excuses a column that's nearly always 0, and here rounding alone decides the answer.

**2. A row that meets the reported equation exactly is called infinitely far off it, if the table has a rounded tax.**

The columns are opening, amount, tax and closing, where `closing = opening + amount`, and the tax is a fifth of the amount, to the cent. The rows are (7157.98, 14.44, 2.89, 7172.42), (3350.82, 19.02, 3.8, 3369.84), (6197.54, 12.45, 2.49, 6209.99), (1092.65, 11.85, 2.37, 1104.5), (3005.54, 14.09, 2.82, 3019.63), (4703.51, 16.7, 3.34, 4720.21), (6179.5, 16.36, 3.27, 6195.86) and (5000, 100, 20, 5100). The bad share is 0.15.
- **Right:** row 7 is at 41.43, by rule 4. The report's one plane is `closing = opening + amount`, which that row misses by exactly 0. It does get 41.43 if the tax is the last column.
- **Seen:** it's infinitely far, with closing and opening to blame, as if the account didn't add up. So it's flagged even with a distance of 1,000 or a count of 0. With the former it has three suspects, each expected to have the value that it already has. An added row (5000, 100, none, 5100) is infinitely far too, and gets no estimate.
- It's common. Beside 30 rows with amounts from 2 to 20, a right row with an amount of 1,000 was infinitely far in 710 tables of 1,000. Beside 500 rows, one of 10,000 was in 225 of 300. Without the tax column, none was.

### For the owner to decide
Each of these follows from a rule or a gap that README.md or NOTES.md gives, but could hurt a user.
- **Two closely related columns take the blame for a third column's outlier.** Take goods, its 19% tax and weight: (45.6, 8.66, 4), (51.2, 9.73, 4), (25.7, 4.88, 6), (27.4, 5.21, 6), (24.6, 4.67, 6), (37, 7.03, 4), (54.3, 10.32, 4), (39, 7.41, 6), (53.5, 10.17, 6) and (29.8, 5.66, 15), with a share of 0.1. Row 9 is at 10.9, and at 0.8 without its weight. Yet goods and tax get 49% each, and weight 2%, or 96% without the tax column. With a weight 10 standard deviations out in 200 rows, another column came first in 262 tables of 300, and in 291 beside start and end times. The suspects were right. The shares follow NOTES.md's formula, but SPEC.md asks for the columns that contribute most, and README.md's first example prints the first as the cause.
- **Long tables miss a plane too, if the amounts are skewed.** I drew 1,000 orders with lognormal goods and shipping (medians 100 and 8, sigma 1), and made some totals 5 too high. With 20% wrong and a share of 0.25, 19 tables of 20 got no plane, and in those only 24% of the wrong totals were flagged. With 10% wrong and a share of 0.15, 5 of 20 got none, and all 20 with a sigma of 1.5.
- **Times in microseconds can hide a slow request.** Row i starts at 1.8e15 + 1e6 * i, and ends 20, 35, 12, 28, 41, 17, 30, 24, 38 and 500 later, all of which an F64 holds exactly. With a share of 0.1, the rule of 14 digits gives `end = start + 30` with a tolerance of 576, and nothing is flagged. With 1.8e15 taken off, row 9 is flagged at 43. README.md could say to subtract such an origin.
