# Reviews

## 2027-01-07, at cae87da
**No bug found,** beyond the known gaps that are listed below for the owner.

### What was tried
On the built server:
- About 90,000 random requests of every kind, through 1,000 kills or stops, each followed by a new plan and time zone. Every reply matched a separate model of README.md and NOTES.md.
- Odd temperatures, requests, tokens and plans, floods from a stranger, and a second server on the same port or data.
- 16 callers sending `READ` and `MISSED` at once, with the server killed or stopped while busy. After each restart, a study's counts matched the tank's list.
- Data that was cut short, damaged, linked, replaced while in use, or shared with the build from before `MISSED`. Nothing was lost without an error or a warning.
- A million tags, 100 studies and 60,000 listed fish, all then reported missed. The slowest verdict took 29 ms, a restart 2 s, and memory peaked at 800 MB. With 10,000 groups in every study, a verdict took 22 ms.

Disk faults, clock jumps and long waits were tried in simulation.

### For the owner to decide
README.md or NOTES.md allows each of these, but each was seen and could hurt. The worst is first. They use the example plan, and `B1` is short for `3DD.00000000B1`.

1. **Should `MISSED` say which diversion it's about?** Take 1 tank place and a daily quota of 1. `B1` is diverted, reported missed, and diverted again. Once the gap has gone by, a resend of the first report is accepted, and `B2` gets `DIVERT`. So the real tank and the study have two fish, while `STUDY` says `today=1/1`. The ticket says "only once, however often it's sent".
2. **Should a mistaken `MISSED` be repairable?** `B1` is diverted, and `READ B1 25` withdraws that. `MISSED B1` is accepted at once, though the fish may be on its way to the tank. If the crew then finds it, `HANDLED B1` gives no warning and leaves `season=0/730`, so the study can take one more than its quota.
3. **Should a passage outlast reads that were lost?** Take an interval of 2. In each case below, a fish that never left gets `PASS not_wanted` and then `DIVERT`, so it counts twice. Rule 4 in NOTES.md promises more than this, though the lines under "Other rules" allow it.
   - Reads at 0 s and 40 s, the second getting `RETRY`, then a restart, and a read at 70 s. If the verdict was `DIVERT`, a `MISSED` at 70 s is accepted too.
   - A read at 0 s, an outage from 25 s to 65 s, which is shorter than the gap, and another read.
   - With a gap of an hour, three reads 40 minutes apart, the second getting `RETRY`, and a cleanup 10 minutes before the third.
4. **Should a wrong clock still be trusted?** `B1` is diverted, and 130 minutes later it's reported `HANDLED` with the clock 4 days behind. Once the clock is put right, it gets `DIVERT` with no rest. And a fish that's diverted with the clock 10 days ahead still gets `DIVERT` hours after that's put right, while `MISSED` is refused.
5. **Is it right to refuse `MISSED` for a fish that lingers?** One that was read every 30 s held its place and its credit through two hours of reports. Only `HANDLED` cleared it, and its study kept the credit.
6. **Should a warm read withdraw a `DIVERT` even if it can't be saved or parsed?** `READ B1 25` on a full disk gets `RETRY`, and `25.12345` or `NaN` gets `ERROR bad_temperature`. The next cool read gets `DIVERT` again. The `ERROR` has no tag, so a controller that goes by the latest reply for a tag would keep diverting in the meantime.
7. **Should late or excess reads be dropped?** Three reads that queued while the server was suspended all got `DIVERT` when it resumed, and used up the day's quota. With a 50 ms sync, one fish that was read 36 times a second got 10 of 20 other fish a `RETRY`.
