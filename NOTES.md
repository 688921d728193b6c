# Notes

## Open questions
None.

## Rules that must always hold
1. A fish that's resting after an accepted `HANDLED`, or is still listed in the tank, is never diverted again. A `HANDLED` that got `RETRY` may not protect its fish.
2. No read is ever answered `DIVERT` unless its own temperature is known, and is from -2 °C up to the limit.
3. No fish is sent to a full tank.
4. A passage counts once, and the only change that its verdict can make is from `DIVERT` to `PASS`, for the water. While the server runs, no disk fault makes a passage count twice. After a restart, its gap runs from its last saved read. The crew's handling of the fish ends it at once.
5. No study gets more than its quota, for a day or for the season.
6. No study uses up its sample early in the run: it never gains a fish that puts it over tonight's target. Its `timing` says when the run is, and without one the run is even through its season.
7. A fish is diverted only for studies that asked for its release group, and the reply names exactly the studies that were credited.
8. A study with `hours` never gains a fish outside them, or beyond what has been released by that minute.
9. `MISSED` is about the fish's present listing. It takes back only that diversion's credit, at most once, and can't be undone.
10. A refused report changes nothing.
11. `MISSED` never frees a fish's place during the passage in which it was diverted. So it's refused while a `DIVERT` stands, and after a withdrawal until that passage is over.
12. A stalled disk credits at most the one fish that was being written.

## Other rules
- An interval is a number of fish and not a time, so the sample follows the size of the run.
- A new `timing` or `hours` applies at once to the counts that a study has. If it's then ahead, it keeps its fish and waits.
- The other days that a day's share allows for include later ones, if the clock was set back. Setting it back within a study's hours takes back what was released since.
- A new passage is judged by the day and the minute at which its turn to be saved comes. So a fish whose reads got `RETRY` until a study's hours ended isn't taken for that study.
- A fish counts toward the interval of each study that's in season and samples its group, even if it passes for warm water or a full tank. A recently handled fish doesn't count. A study that misses its turn takes the next fish that it can, and its interval starts again from there.
- A fish that has rested can be sampled again, even by the same study.
- A fish stays listed in the tank until the crew reports it, however long that takes, and even if the gate missed it. Its studies keep their credit unless the report is `MISSED`. The crew can also report a fish that was handled somewhere else. A repeated `HANDLED` starts the rest again.
- `MISSED` is judged by whether the fish's passage was still going when the server received the report, counting reads that got `RETRY`. If it's accepted, the finished `DIVERT` is forgotten, so neither a longer gap nor a clock that's set back can revive it. A later passage doesn't hold up the report, and keeps its `PASS` to its end.
- A study's counts go with its name, and outlast a change of plan. So a new season needs a new name or a new data folder. If a quota or the tank is cut below what's already used, nothing more is added to it. A new gap, rest or interval also applies to those that have begun, and a new water limit to the next read of a passage. Daily counts go with their date, whatever the offset.
- The server trusts its clock, whichever way it moves, and the station's offset doesn't follow daylight saving. A jump forward is time gone by. Setting the clock back renews no quota, and shortens no rest or passage. A rest begins no earlier than the fish's last handling, or its last read that's still stored. A passage's gap runs from the latest time of any of its reads, and a read that seems earlier than that is part of it. But once the clock has shown an hour's silence, the passage may be forgotten for good.
- If a passage's gap has run out by a restart, a fish that's still there is judged again: it can't be credited twice, but it can get another verdict and count twice toward an interval.
- Every read is saved, even a repeat, and requests are saved one at a time. One that has waited over half a second for its turn gets `RETRY`, and isn't counted. The one that was being written gets its reply late, and its passage's gap still runs from the read. A read that gets `RETRY` still keeps its passage going, however long that goes on, if the fish is in a release group or on the tank's list.
- A request may have come at any time since the server last saw that none was waiting, which is up to 20 ms ago when it's idle. Its wait runs from then, and so the silence before it ends then. The silence after a read begins when the server receives it.
- A warm read that can't be saved gets `RETRY` and withdraws nothing, so the fish's next read in safe water can still get `DIVERT`.
- A water limit below -2 is accepted, and then no fish is diverted.
- The token comes from the variable STATION_TOKEN. The server won't start unless it has 16 to 473 bytes of UTF-8 and no space. Whoever has it may send any request.
- Names have up to 32 lower-case letters, digits and hyphens. Quotas, intervals and the tank go up to a million, and a rest is from an hour to 366 days.
