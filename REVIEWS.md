# Reviews

Everything below has since been fixed, or settled by the owner. README.md and NOTES.md say what holds today.

## 2027-01-08, at 2aa5498
**One bug found.** The cases begin on empty data with the example plan, and `B1` is short for `3DD.00000000B1`.

### Bug: a stalled disk credits every fish that was waiting, and can split a passage
**Input.** Have one write of the built server take 4 s, and then succeed:

    strace -f -o /dev/null -p PID -e inject=pwrite64:delay_enter=4s:when=1

Send `READ B1 14.5`, `READ B2 14.5` and `READ B3 14.5` a second apart, without waiting for replies.

**The right answer** is a late `DIVERT` for `B1`, `RETRY` for the other two, and `today=1/3`. NOTES.md says that "a stalled disk credits at most the one fish that was being written", and that's what happens if `fdatasync` is delayed instead. README.md allows late judging only if the server is suspended (the last review's gap 7) or is recovering from a failed write. Here it's neither.

**What it did.** All three got `DIVERT` at 4 s, leaving `TANK 3/4` and `today=3/3`. So fish that had gone by used up the day's quota, and held three places.

It also showed in these ways:
- **With a stalled sync.** Use `inject=fsync:delay_enter=8s:when=1`, and repeat `READ C1 14.5` until a reply is a second late. That took 61,233 reads, when the store rewrote its log. The three reads above then all got `DIVERT`, 5 to 7 s late.
- **A passage counts twice, against rule 4.** Give `genetics` an interval of 2, delay the write by 70 s, and read `B1` at 0, 20, 40 and 60 s. Each should get `PASS not_wanted` or `RETRY`. The first got that `PASS`, and the rest `DIVERT`.
- **`MISSED` is accepted while a `DIVERT` stands.** Take a gap of 5 s, delay the write by 8 s, and send `READ B1 14.5` and, 2 s later, `MISSED B1`. The report should get `RETRY` or `REFUSED`. The server sent `DIVERT B1 genetics` and `MISSED B1` together, so the gate was told to take a fish that had no place or credit.

### What else was tried
The last review only simulated disk faults and long waits, so these were on the built server. None showed a bug.
- Failed writes, syncs, reads and opens, a full or read-only disk, a limit on file size, and little memory.
- A kill or an error at each sync and truncation of a rewrite of the log, and 27 copies of the data that were taken while it was busy. No `DIVERT` that had been sent was lost.
- An hour of 38 reads a second, with one fish lingering throughout, a cleanup of 300,000 passages, and then a kill. The counts were exact, no read got `RETRY`, and the slowest verdict took 54 ms.
- A passage and `MISSED` across the station's midnight, with hours from 23:59 until 24:00.
- The order of one fish's requests under overload, a log that nobody reads, callers that leave before their reply, IPv6, and data from the first finished build (887080f).

### For the owner to decide
README.md or NOTES.md allows each of these, but each was seen and could hurt. They're in addition to the last review's seven.

1. **Should `HANDLED` say whether the fish was listed?** `B1` is diverted, and the crew mistypes it as `HANDLED 81`, which is in no group. That gets the usual reply. `B1` is now listed but not in the tank, so it looks like a missed fish. After `MISSED B1`, it gets `DIVERT` with no rest.
2. **Should a `HANDLED` that got `RETRY` protect its fish?** `HANDLED B1`, for a fish that was handled elsewhere, gets `RETRY`, and its next read gets `DIVERT`. Resending the report, which README.md calls safe, then gives `TANK 0/4` while the fish is on its way in.
3. **Should a place be held for a study whose fish are all resting?** With 2 places, report `A1` to `A4` as handled, and divert `B1`. `B2` gets `PASS room_held`, though `telemetry` can get no fish for 72 hours.
4. **Should the server start without its data?** With a mistyped `DATA`, it logs a warning and starts empty, so it has no rests, counts or listed fish. `DATA_THERE=1` makes it refuse, but README.md doesn't mention that.

## 2027-01-07, at cae87da
**No bug found,** beyond the known gaps that are listed below for the owner.

### What was tried
On the built server:
- About 90,000 random requests of every kind, through 1,000 kills or stops, each followed by a new plan and time zone. Every reply matched a separate model of README.md and NOTES.md.
- Odd temperatures, requests, tokens and plans, floods from a stranger, and a second server on the same port or data.
- 16 callers sending `READ` and `MISSED` at once, with the server killed or stopped while busy. After each restart, a study's counts matched the tank's list.
- Data that was cut short, damaged, linked, replaced while in use, or shared with the build from before `MISSED`. Nothing was lost without an error or a warning.
- A million tags, 100 studies and 60,000 listed fish, all then reported missed. The slowest verdict took 29 ms, a restart 2 s, and memory peaked at 800 MB. With 10,000 groups in every study, a verdict took 22 ms.

Disk faults, clock jumps and long waits were tried in simulation.

### For the owner to decide
README.md or NOTES.md allows each of these, but each was seen and could hurt. The worst is first. They use the example plan, and `B1` is short for `3DD.00000000B1`.

1. **Should `MISSED` say which diversion it's about?** Take 1 tank place and a daily quota of 1. `B1` is diverted, reported missed, and diverted again. Once the gap has gone by, a resend of the first report is accepted, and `B2` gets `DIVERT`. So the real tank and the study have two fish, while `STUDY` says `today=1/1`. The ticket says "only once, however often it's sent".
2. **Should a mistaken `MISSED` be repairable?** `B1` is diverted, and `READ B1 25` withdraws that. `MISSED B1` is accepted at once, though the fish may be on its way to the tank. If the crew then finds it, `HANDLED B1` gives no warning and leaves `season=0/730`, so the study can take one more than its quota.
3. **Should a passage outlast reads that were lost?** Take an interval of 2. In each case below, a fish that never left gets `PASS not_wanted` and then `DIVERT`, so it counts twice. Rule 4 in NOTES.md promises more than this, though the lines under "Other rules" allow it.
   - Reads at 0 s and 40 s, the second getting `RETRY`, then a restart, and a read at 70 s. If the verdict was `DIVERT`, a `MISSED` at 70 s is accepted too.
   - A read at 0 s, an outage from 25 s to 65 s, which is shorter than the gap, and another read.
   - With a gap of an hour, three reads 40 minutes apart, the second getting `RETRY`, and a cleanup 10 minutes before the third.
4. **Should a wrong clock still be trusted?** `B1` is diverted, and 130 minutes later it's reported `HANDLED` with the clock 4 days behind. Once the clock is put right, it gets `DIVERT` with no rest. And a fish that's diverted with the clock 10 days ahead still gets `DIVERT` hours after that's put right, while `MISSED` is refused.
5. **Is it right to refuse `MISSED` for a fish that lingers?** One that was read every 30 s held its place and its credit through two hours of reports. Only `HANDLED` cleared it, and its study kept the credit.
6. **Should a warm read withdraw a `DIVERT` even if it can't be saved or parsed?** `READ B1 25` on a full disk gets `RETRY`, and `25.12345` or `NaN` gets `ERROR bad_temperature`. The next cool read gets `DIVERT` again. The `ERROR` has no tag, so a controller that goes by the latest reply for a tag would keep diverting in the meantime.
7. **Should late or excess reads be dropped?** Three reads that queued while the server was suspended all got `DIVERT` when it resumed, and used up the day's quota. With a 50 ms sync, one fish that was read 36 times a second got 10 of 20 other fish a `RETRY`.
