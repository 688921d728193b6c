# Notes

## Open questions
None.

## Rules that must always hold
1. A fish that's resting after an accepted `HANDLED`, or is still listed in the tank, is never diverted again. A `HANDLED` that got `RETRY` may not protect its fish.
2. No read is ever answered `DIVERT` unless its own temperature is known, and is from -2 °C up to the limit.
3. No fish is sent to a full tank.
4. A passage counts once, and the only change that its verdict can make is from `DIVERT` to `PASS`, for the water. The crew's handling of the fish ends it at once. While the server runs, no disk fault makes it count twice. After a restart, its gap runs from its last saved read, and if that has run out, a fish that's still there is judged again. That fish can't be credited twice, but it can get another verdict and count twice toward an interval.
5. No study gets more than its quota, for a day or for the season.
6. No study uses up its sample early in the run: it never gains a fish that puts it over tonight's target. Its `timing` says when the run is, and without one the run is even through its season.
7. A fish is diverted only for studies that asked for its release group, and the reply names exactly the studies that were credited.
8. A study with `hours` never gains a fish outside them, or beyond what has been released by that minute.
9. `MISSED` is about the fish's present listing. It never frees the fish's place during the passage in which it was diverted, even if the `DIVERT` was withdrawn. That's judged as of when the server received the report, counting reads that got `RETRY`. A refused report changes nothing. An accepted one takes back only that diversion's credit, at most once, and can't be undone: neither a longer gap nor a clock that's set back revives the `DIVERT`. A later passage keeps its `PASS` to its end.
10. A stalled disk credits at most the one fish that was being written.

## Other rules

### Sampling
- A fish counts toward a study's interval even if it passes for warm water or a full tank. A study that misses its turn takes the next fish that it can.
- A fish that has rested can be sampled again, even by the same study.
- A repeated `HANDLED` starts the rest again.
- A new passage is judged by the day and the minute at which its turn to be saved comes. So a fish whose reads got `RETRY` until a study's hours ended isn't taken for that study.

### The plan and the token
- Names have up to 32 lower-case letters, digits and hyphens. Quotas, intervals and the tank go up to a million, and a rest is from an hour to 366 days.
- A water limit below -2 is accepted, and then no fish is diverted.
- A study's counts go with its name, and outlast a change of plan. So a new season needs a new name or a new data folder.
- A new plan applies at once. If a study or the tank is then over a quota, a target, what its hours have released or its places, it keeps its fish and gets no more until it's under. A new gap, rest or interval applies to those that have begun, and a new water limit to the next read of a passage.
- The server won't start unless its token has 16 to 473 bytes. Whoever has the token may send any request.

### The clock
- The station's offset doesn't follow daylight saving.
- Setting the clock back renews no quota, and shortens no rest or passage. A rest begins no earlier than the fish's last handling, or its last read that's still stored. A passage's gap runs from the latest time of any of its reads, and a read that seems earlier than that is part of it. But once the clock has shown an hour's silence, the passage may be forgotten for good.
- If the clock was set back, the other days that a day's share allows for include later ones. Setting it back within a study's hours takes back what was released since.

### Requests that wait or can't be saved
- A request may have come at any time since the server last saw that none was waiting, which is up to 20 ms ago when it's idle. Its wait runs from then, and so the silence before it ends then. The silence after a read begins when the server receives it.
- A request that gets `RETRY` for having waited too long isn't carried out. The one that was being written gets its reply late, and its passage's gap still runs from the read.
- A read that gets `RETRY` still keeps its passage going, however long that goes on, if the fish is in a release group or on the tank's list.
- A warm read that can't be saved withdraws nothing, so the fish's next read in safe water can still get `DIVERT`.
