# Notes

## Open questions
- **What if the water gets too warm in the middle of a passage?** The spec says both that every fish then passes and that repeated reads get the same verdict. Here a passage is judged once, at its first read, so the gate never swings on a fish that's going through it. The fish that takes the tank's last place needs the same reading. But a passage has no longest time, so a fish that stays at the antenna is still told `DIVERT` hours later, in warm water. The alternative is for warm water to override a repeat.
- **Is a sampling interval a number of fish, or a time?** Here it's a number of fish, as in "every fifth", so the sample follows the size of the run.
- **What is a shortfall measured against?** Here it's an even pace from a study's first day to its last, and a study may not get ahead of that pace. So a study whose dates outlast its run ends short.
- **Should a study get its credit back if the gate misses the fish?** Here it doesn't, since the server can't see the gate. The crew frees the fish's place by reporting it as handled, so they have to check `TANK` against the real tank. Otherwise missed fish fill it, and sampling stops.
- **How long should a passage last if the clock is set far back?** Here it lasts until the clock catches up, or the fish is handled, so that it can't count twice. The price is that a fish that was read while the clock ran a day fast keeps that verdict for a day, even a `DIVERT`, and even if it really comes by again in warm water.
- **What if the clock jumps forward?** Here that's time gone by, so it can end a rest or split a passage. The server can't tell a wrong clock from one that's being put right, so set the clock before starting it.
- **What if the server is down or frozen while fish go by?** A request carries no time, so here a read happens when the server receives it. An outage longer than the gap therefore ends every passage, and a fish that's still there is judged again: it can't be credited twice, but it can get another verdict and count twice toward an interval. Reads that queued up during a freeze are judged late, and can take quota and places for fish that have gone. The server freezes if it's suspended, or if the disk is slow while it recovers from a failed write. The alternative is for the controller to send each read's time.
- **How often does a controller repeat a read?** Here every read is saved, one at a time, so all of them together have to come more slowly than the disk syncs. With a sync of 50 ms, one fish that's read 40 times a second gets about half of the other fish a `RETRY`. The alternative is to answer repeats without saving them, and a crash could then end a passage early.
- **Should a plan that looks mistaken be refused?** Here `max_water_celsius` can be 70, as if it were Fahrenheit, and a study can have no groups. That study never gets a fish, but a place is still held for it.

## Rules that must always hold
1. A fish that was handled recently, or is still listed in the tank, is never diverted again.
2. No passage is diverted if it begins when the water is too warm, or its temperature is unknown.
3. No fish is sent to a full tank.
4. Repeated reads of one passage get the same verdict and count once, even if some couldn't be saved, or across a crash that's shorter than the gap. Only the crew's handling of the fish ends a passage early.
5. No study gets more than its quota, for a day or for the season.
6. No study uses up its sample early in the run.
7. A fish is diverted only for studies that asked for its release group, and the reply names exactly the studies that were credited.

## Other rules
- A fish counts toward the interval of each study that's in season and samples its group, even if it passes for warm water or a full tank. A recently handled fish doesn't count. A study that misses its turn takes the next fish that it can, and its interval starts again from there.
- A fish that has rested can be sampled again, even by the same study.
- A fish stays listed in the tank until the crew reports it, however long that takes. They can also report a fish that was handled somewhere else. A repeated report starts the rest again.
- A study's counts go with its name, and outlast a change of plan. So a new season needs a new name or a new data folder. If a quota or the tank is cut below what's already used, nothing more is added to it. A new gap, rest or interval also applies to those that have begun. Daily counts go with their date, so a new offset that changes today's date brings that date's quota.
- Time is the server's clock, and the station's offset doesn't follow daylight saving. Setting the clock back renews no quota, and shortens no rest or passage. A rest begins no earlier than the fish's last handling, or its last read that's still stored. A passage's gap runs from the latest time of any of its reads, and a read that seems earlier than that is part of it. But once the clock has shown an hour's silence, the passage may be forgotten for good.
- Requests are saved one at a time. One that has waited half a second for its turn gets `RETRY`, and isn't counted. So a stalled disk credits at most the one fish that was being written, whose verdict comes late. A read that gets `RETRY` still keeps its passage going, if the fish is in a release group, but a restart forgets that read and a cleanup doesn't see it.
- The token comes from the variable STATION_TOKEN. The server won't start unless it has 16 to 473 bytes of UTF-8 and no space. Whoever has it may send any request.
- Names have up to 32 lower-case letters, digits and hyphens. Quotas, intervals and the tank go up to a million, and a rest is from an hour to 366 days.
