# Notes

## Rules that must always hold
README.md gives the details and limits of rules 7 to 9.

1. A part is never shown younger than it could really be, going by the readings that are used. It gets the higher possible age if a swap falls between readings, or if a counter has several values at the times of two successive readings that are used.
2. A part gains hours only while it's fitted.
3. The order in which reports arrive, and of the servers' lists, makes no difference to the report.
4. A job is never forecast later than the first of its hour limit and its calendar limit.
5. No job is booked past its limit. It's listed under the last of its choices, and is only moved if no later choice has room for it. It's only flagged for room if no choice has any, and it's flagged for having no port if it has no choices. A late job never displaces one on time.
6. No part goes missing from the fleet's report, or from that of a ship that it may be aboard. One whose records contradict each other is flagged, and if a server can't be read there's no report at all.
7. One reading that's set aside as too low leaves every part's hours, due time and port as if it had never been sent, unless rule 1 counts it as one of several values.
8. A part that's affected by a counter in doubt is always named under "FLAGGED: hours in doubt", and the exit code is then 1. That goes for the fleet's report, and for that of the ship that it's now on. No other part is named there.
9. Replacing a counter never resets a part's age or ends a doubt, and nor does a guess that it was replaced. A replaced counter that stands still is never taken for an idle engine.
10. If an engine's readings are sound, they're all used as they stand, and none is listed or flagged.
11. No call is given more work, booked and held together, than it offers. A ship's engines and kinds share its calls' hours, and ships never share.
12. Every row of a ship's report is in the fleet's report too, with the same cells and under the same heading. Each job has its row in just one ship's report.

## Other rules

### Readings
- A gain up to an hour over the clock is taken for rounding. That reading is used and isn't listed, but the counter's next one takes its place, unless it goes back or is set aside.
- A low reading gets no allowance for rounding. So if a replacement has no new name, its first reading may be taken for a slip and its parts lose hours.
- Of several high readings in a row only the first is listed, even with a mistyped low one among them.
- However low a counter's last reading is, it isn't taken for a new counter if the new one was read first. So it ends a doubt.
- If a counter is put back under its old name, nothing is listed unless it repeats its previous value.
- Of two counters that were first read together and last read together, the newer is the one whose name sorts last.
- A replaced counter's "previous value" is any that it has at the time of its previous reading, whether or not that's used. Of several values for one moment, only the highest can be a repeat.
- A hidden repeat is any reading after the replacement that would be used, and has the value of the last one used. The rules for low and high readings do see it, so it can end a doubt.
- If a doubt has stayed and a later one of that counter's ends, the row shows the earlier reading again.
- A part that's removed at a counter's first reading, or is fitted or overhauled at the one in doubt, has spent no time between them.

### Parts and swaps
- Of swaps at the same time, removals come first.
- A part can't be forecast if, since its overhaul, it was fitted while already fitted or removed from where it wasn't. Nor can it if it was fitted to two engines at once, has a swap or an overhaul in the future, or is now in an engine that the fleet doesn't list. Nor if, since it was last fitted, it has only been removed from other engines, however long ago that was. Adding the missing swap clears that.
- A serial that's missing from the list of parts is flagged if it hasn't been removed from the engine that it was last fitted to, or has a swap in the future. Otherwise it's taken as scrapped.
- Past time in an engine that the fleet doesn't list counts as nonstop running, and that engine is listed under "Records to check".
- A part in storage is listed with its hours and any due date, but gets no port.
- Hours are shown rounded up to a tenth.

### Due times and ports
- Only a part's next overhaul is forecast, and it's assumed to stay where it is until then.
- After the voyage plan ends, an engine runs at the higher of its sea and port rates.
- The calendar limit counts from the last overhaul, wherever the part is. It ends on the same day of the month, or on the last day of a shorter month, and can be up to 1,200 months.
- Work has to start strictly before the limit. Jobs at one call run side by side, so only its workshop hours limit how many it takes.
- Of two calls that arrive together, the later is the one that leaves last, and then the one whose port's name sorts last.
- A call that's sent twice with no limit is one choice, even if the copies list different services.
- Parts that are past their hour limits all count as due now, so room is held for them by serial, and after any part whose calendar limit has passed.

### One ship's report
- A counter in doubt flags its own ship's report, even if every part that it names has left the ship.
- Another ship's readings under "Records to check" are left out, even if a part aboard ran on that counter, since they're for that ship to check.

### The servers
- Two ships, two engines of a ship or two parts with the same name make a server's answer invalid, as does a call that ends before it starts.
- Calls that clash make it invalid even if they're over. Their times are compared to the second, and a copy is a call with the same port, arrival and departure.
- A server's answer has no size limit.
