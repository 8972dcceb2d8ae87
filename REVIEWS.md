# Reviews

## 2027-01-07, at 8e3a81b: no bug found

### What was tried
All of it ran the built program against local servers.
- About 2,000 random fleets of three ships, half with wrong readings and missing records. Each ship's report and exit code were compared with cutting up the fleet's report, and the lists were shuffled and records repeated. For the sound half, hours, due times, bookings, held room and workshop totals were compared with a model written for this review. All agreed.
- Names with spaces, slashes, `%`, accents and control characters. Times from the year 0 to 9999, with offsets, fractions and a leap second. Numbers at and past their limits, and bad options and settings.
- Answers that were cut short, doubled, compressed, redirected, dropped, refused or never sent. Tokens, and a full disk.
- 20,000 parts with ten years of hourly readings, with 4,000 calls a ship, and with random readings. None took over 4 seconds.

### Gaps for the owner to decide
These follow README.md and NOTES.md, so they aren't counted as bugs, but each could hurt a user. It's now hour 0, and Alba calls at Vigo at 100, Cork at 200 and Oslo at 300.

In 1 to 5, P1 was overhauled and fitted at the first reading, and the engine really ran nonstop. So P1 reaches its limit at hour 150 and belongs at Vigo. **The program books it past its limit, and exits with 0.**

1. **One more wrong reading clears "hours in doubt".** P1's limit is 950. Counter A reads 1000 at -800, -700 and -600, and 1500 at -300, which is flagged. Then 160 arrives for -200, a slip for 1600. It's taken for a new counter, so the flag goes, and P1 stays at Oslo with 600 hours of its 800. Both readings are still under "Records to check". README.md names two other ways for a doubt to end uncorrected, and both were seen too, but it doesn't name this one. Should a reading that goes back end a doubt?
2. **Two low readings in a row.** The limit is 450. A reads 1000 at -300, 110 at -200 and 120 at -100, for 1100 and 1200. P1 is at Cork with 210 hours of its 300, and the 110 is listed to check. If those readings are Brae's and P1 came to Alba at -100, **`--ship Alba` shows no warning at all**. That bears on the open question in NOTES.md: should a ship see the readings to check that its parts were aged by?
3. **The new counter is read before the old one's last reading.** The limit is 650. A reads 1000 at -500, -400 and -300, B reads 0 at -1, and A reads 1500 at 0. P1 is at Oslo with 300 hours of its 500, and nothing is listed, though A gained 500 hours in 300.
4. **A counter is replaced under the same name.** The limit is 450. A reads 100 at -300, 0 at -200, and 101 at -100, rounded up. The 0 is taken for a slip and listed, and P1 is at Oslo with 101 hours of its 300.
5. **The latest reading is an old value sent again.** The limit is 450. A reads 1000 at -300 and at 0. P1 is at Oslo with no hours, and nothing is listed. The readings alone can't tell that from an idle engine.
6. **A misspelled ship hides a part from its chief engineer.** P1's only swap fits it to `ALBA/main`. The fleet's report flags it, but `--ship Alba` prints only the first line and exits with 0.
7. **A call that's sent again with a new time offers its hours twice.** Cork is listed at 200 and at 201, each for 24 hours and with 8 workshop hours. Two jobs of 8 hours are both booked, and the exit code is 0.
8. **A job can be flagged for room though all would fit,** as in README.md's example of 4, 8 and 8 hours. That errs on the safe side.

One more isn't written down anywhere: **with `--ship` given twice, the last wins without a word.** `--ship Alba --ship Cara` prints Cara's report and exits with 0, though Alba has an overdue part. The first line does name Cara.
