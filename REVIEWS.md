# Reviews

Gaps 1, 7, 9 and 10 below, and the repeated `--ship`, have since been fixed. The owner has settled the rest as the program answers them.

## 2027-01-07, at 8e3a81b: no bug found

### What was tried
All of it ran the built program against local servers.
- About 2,000 random fleets of three ships, half with wrong readings and missing records. Each ship's report and exit code were compared with cutting up the fleet's report, and the lists were shuffled and records repeated. For the sound half, hours, due times, bookings, held room and workshop totals were compared with a model written for this review. All agreed.
- Names with spaces, slashes, `%`, accents and control characters. Times from the year 0 to 9999, with offsets, fractions and a leap second. Numbers at and past their limits, and bad options and settings.
- Answers that were cut short, doubled, compressed, redirected, dropped, refused or never sent. Tokens, and a full disk.
- 20,000 parts with ten years of hourly readings, with 4,000 calls a ship, and with random readings. None took over 4 seconds.

### Gaps for the owner to decide
These follow README.md and NOTES.md, so they aren't counted as bugs, but each could hurt a user. It's now hour 0, and Alba calls at Vigo at 100, Cork at 200 and Oslo at 300.

In 1 to 5, P1 was overhauled and fitted at the first reading, and the engine really ran nonstop. So P1 reaches its limit at hour 150 and belongs at Vigo. **The program books it past its limit, and exits with 0.**

1. **One more wrong reading clears "hours in doubt".** P1's limit is 950. Counter A reads 1000 at -800, -700 and -600, and 1500 at -300, which is flagged. Then 160 arrives for -200, a slip for 1600. It's taken for a new counter, so the flag goes, and P1 stays at Oslo with 600 hours of its 800. Both readings are still under "Records to check". README.md names two other ways for a doubt to end uncorrected, and both were seen too, but it doesn't name this one. Should a reading that goes back end a doubt?
2. **Two low readings in a row.** The limit is 450. A reads 1000 at -300, 110 at -200 and 120 at -100, for 1100 and 1200. P1 is at Cork with 210 hours of its 300, and the 110 is listed to check. If those readings are Brae's and P1 came to Alba at -100, **`--ship Alba` shows no warning at all**. That bears on the open question in NOTES.md: should a ship see the readings to check that its parts were aged by?
3. **The new counter is read before the old one's last reading.** The limit is 650. A reads 1000 at -500, -400 and -300, B reads 0 at -1, and A reads 1500 at 0. P1 is at Oslo with 300 hours of its 500, and nothing is listed, though A gained 500 hours in 300.
4. **A counter is replaced under the same name.** The limit is 450. A reads 100 at -300, 0 at -200, and 101 at -100, rounded up. The 0 is taken for a slip and listed, and P1 is at Oslo with 101 hours of its 300.
5. **The latest reading is an old value sent again.** The limit is 450. A reads 1000 at -300 and at 0. P1 is at Oslo with no hours, and nothing is listed. The readings alone can't tell that from an idle engine.
6. **A misspelled ship hides a part from its chief engineer.** P1's only swap fits it to `ALBA/main`. The fleet's report flags it, but `--ship Alba` prints only the first line and exits with 0.
7. **A call that's sent again with a new time offers its hours twice.** Cork is listed at 200 and at 201, each for 24 hours and with 8 workshop hours. Two jobs of 8 hours are both booked, and the exit code is 0.
8. **A job can be flagged for room though all would fit,** as in README.md's example of 4, 8 and 8 hours. That errs on the safe side.

One more isn't written down anywhere: **with `--ship` given twice, the last wins without a word.** `--ship Alba --ship Cara` prints Cara's report and exits with 0, though Alba has an overdue part. The first line does name Cara.

## 2027-01-07, at 3a1799c: a second review, and no bug found

### What was tried
All of it ran the built program against local servers, and went where the first review hadn't.
- 60,000 random histories of one counter, read from minutes to 30 hours apart, in tenths or whole hours. Some had wrong values, with or without corrections. Hours were compared with what really ran, which found gap 9. Apart from corrected histories, no part that README.md's tested rules cover lost over an hour unflagged, except on whole-hour counters. There rounding and a wrong value add up, and the worst loss was 1.9 hours.
- 20,000 month limits, at month ends, on leap days and with offsets, against Python's calendar. All agreed.
- Addresses with a path or a query, both servers on one host with their own tokens, and https. Ship and engine names such as `..`, `a?b` and the empty one.
- Other spellings of JSON numbers and times, repeated keys, odd unknown fields, and lists that were missing, null or empty.
- Chunked answers, those with no length, and connections closed between calls. A fleet of 100 ships where up to every call failed once. A closed standard output.
- Speed, with many stays, counters, ships or faulty records. See the last list.

### Gaps for the owner to decide
These follow the written rules too. The calls are as above. In each, P1's limit is 450, it was overhauled and fitted to Alba/main at -300, and the engine really ran nonstop. So it has 300 hours and belongs at Vigo. **The program lists it too late or at no port, and exits with 0.**

9. **Correcting every wrong reading, as README.md says to, can turn a right answer into a wrong one.** A reads 900 at -1000, 1200 at -300 (for 1000) and 13000 at 0 (for 1300). P1 is at Vigo with 300 hours, and is flagged as in doubt. The ship then sends both right values, with the same times. The flag clears, and P1 moves to Oslo with 100 hours. The right 1000 is set aside as mistyped, on the word of the 13000, which is set aside too. Both are listed to check, but the wrong 1200 is used and isn't listed. Removing the 13000 from the server gives the right answer. Should a reading that has been corrected still count against the one before it?
10. **A replaced counter that's still reported overrules the new one.** At -300, A reads 1000 and its replacement B reads 0. B reads 300 at 0. A, now stopped, is reported again as 1000 at -250 and -50. Each reading is just what its counter showed, yet P1 is at Oslo with 100 hours, though B measured 300. **Nothing is listed.** README.md assumes that no reading misses any running, but of two counters in use at once it only says that the hours may be too high. Should they be listed to check?
11. **A misspelled serial is taken for a scrapped part.** The fitting at -300 and a removal at -100 both say `p1`, and P1 is fitted again at -100. It's at Oslo with 100 hours, and `p1` appears nowhere in the report.
12. **A missing fitting puts a running part in storage.** If P1's fitting was never entered, it's in storage with no hours, and is in no ship's report. If `/swaps` answers with an empty list, that goes for every part, even one that's past its calendar limit.
13. **A misspelled optional field drops a limit.** With `hours_limit: 450` and `month_limit: 60`, P1 is due after the voyage plan, in five years. The only sign is a `-` under "Limit".
14. **The planned hours per day are never compared with the counter.** A reads 0 at -300 and 300 at 0. With both rates given as 6, P1 is at Oslo. With both as 0, it's due "not while idle". Nothing is listed.

Smaller things:
- **With a token, a plain `http://` address on another machine is refused,** with exit code 2. That's safe, but README.md doesn't say so, and the message tells the user to call `web.any_plaintext_address`.
- **The 30 seconds are for a whole answer.** One that arrives steadily over 35 seconds fails three times, and the exit code is 3. The message speaks of "10 s by default".
- **Very dense readings are slow if parts have been in many engines.** README.md's large fleet has each part in ten engines since its overhaul. It took 3 seconds with daily readings, 15 with one every four hours, and 124 seconds and 3 GB with hourly ones. If every part was overhauled two years ago, the hourly run takes 19 seconds. It isn't counted as a bug, since SPEC.md's readings are sporadic.
