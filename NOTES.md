# Notes

## Open questions about the spec
- **What do the two servers send?** The spec gives no API, so README.md defines one.
- **How much has an engine run where no counter says?** That's since its latest reading, before its first, and between one counter's last reading and the next counter's first. We assume it ran the whole time, as the spec takes the higher age for swaps. An engine that's seldom read or run gets its jobs early.
- **What's a suitable port?** One that services that kind of part, where the ship stays long enough for the work, and where the work can start strictly before the limit. Jobs at one call are taken to run side by side.
- **What about a job that falls due after the voyage plan ends?** Its last port isn't known yet. If it's due within a margin of the plan's end, 30 days by default, it's placed or flagged like any other. Otherwise it's listed as due later, and isn't flagged.
- **Does the calendar limit run in storage?** We assume so: it counts from the last overhaul, wherever the part is.

## Rules that must always hold
1. A part is never shown younger than it could really be. If a swap falls between readings, it gets the higher possible age.
2. A part gains hours only while it's fitted.
3. Replacing a counter never resets a part's age, and the order in which reports arrive makes no difference.
4. A job is never forecast later than the first of its hour limit and its calendar limit.
5. A job is listed under the last suitable port call before its limit. If there's none, it's flagged.
6. No part goes missing from the report. One whose records contradict each other is flagged, and if a server can't be read there's no report at all.
