# Notes

## Open questions about the spec
- **What do the two servers send?** The spec gives no API, so README.md defines one.
- **How much has an engine run where no counter says?** That's since its latest reading, before its first, and between one counter's last reading and the next counter's first. We assume it ran the whole time, as the spec takes the higher age for swaps. An engine that's seldom read or run gets its jobs early.
- **What's a suitable port?** One that services that kind of part, where the ship stays long enough for the work, and where the work can start strictly before the limit. Jobs at one call are taken to run side by side.
- **What about a job that falls due after the voyage plan ends?** Its last port isn't known yet. If it's due within a margin of the plan's end, 30 days by default, it's placed or flagged like any other. Otherwise it's listed as due later, and isn't flagged.
- **Does the calendar limit run in storage?** We assume so: it counts from the last overhaul, wherever the part is.

## Rules that must always hold
1. A part is never shown younger than it could really be. If a swap falls between readings, it gets the higher possible age.
2. A part gains hours only while it's fitted.
3. Replacing a counter never resets a part's age, and the order in which reports arrive makes no difference.
4. A job is never forecast later than the first of its hour limit and its calendar limit.
5. A job is listed under the last suitable port call before its limit. If there's none, it's flagged.
6. No part goes missing from the report. One whose records contradict each other is flagged, and if a server can't be read there's no report at all.
7. One reading that's set aside as too low leaves every part's hours, due time and port as if it had never been sent. README.md gives the rule and its limit.

## Other rules
- Only a part's next overhaul is forecast, and it's assumed to stay where it is until then.
- After the voyage plan ends, an engine runs at the higher of its sea and port rates.
- A month limit ends on the same day of the month, or on the last day of a shorter one. It can be up to 1,200 months.
- Hours are shown rounded up to a tenth. Names and kinds are compared exactly.
- A part in storage is listed with its age and any due date, but gets no port and raises no flag, even if it's overdue.
- A counter that goes back is taken for a new one, unless the next reading shows that the low one was mistyped. A reading from the future, or one that gains more hours than have passed, is set aside. These are listed under "Records to check", and raise no flag. A gain up to an hour over is taken for rounding and isn't listed, and of several such readings in a row only the first is, even with a mistyped low one among them.
- Repeated readings and swaps count once. Of swaps at the same time, removals come first.
- A part can't be forecast if, since its overhaul, it was fitted while already fitted or removed from where it wasn't. Nor can it if it was fitted to two engines at once, has a swap or an overhaul in the future, or is now in an engine that the fleet doesn't list.
- Past time in an engine that the fleet doesn't list counts as nonstop running, and that engine is listed under "Records to check".
- A serial that's missing from the list of parts is flagged if it was last fitted, and is taken as scrapped if it was last removed.
- Two ships, two engines of a ship or two parts with the same name make a server's answer invalid, as does a call that ends before it starts.
- A request that times out after 30 seconds or finds the server unavailable is tried three times in all.
