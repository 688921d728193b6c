# Salmon sorting gate

This is a UDP server for a counting station on a fish ladder, where several research teams each want a few of the tagged salmon that pass. When an antenna reads a tag, the gate's controller asks the server whether to let the fish pass or divert it into the holding tank. The reply gives the gate's position, and the studies that are credited with the fish.

The station's operator writes a plan, which has the tank's size, the release groups and what each study wants. The server shares the fish among those studies, and spreads each sample across the run. It lets a fish pass if the water is too warm, the tank is full or the fish was recently handled. The crew tells it when a fish has been put back in the river, or never reached the tank.

## Running it
Run these commands in bash, from this folder. The example plan's seasons are in 2027, so the `sed` line makes a copy in which they cover every date.

    stet build
    sed -E 's/2027-01-01/0001-01-01/; s/2027-(06-30|12-31)/9999-12-31/' plan.example.json > tmp/plan.json
    export STATION_TOKEN=$(python3 -c 'import secrets; print(secrets.token_hex(16))')
    DATA=$(mktemp -d) tmp/main --listen 127.0.0.1:7400 --plan tmp/plan.json &

Once the server says that it's listening, play the parts of the controller and the crew. Each comment shows the reply, and the last line stops the server.

    exec 3<>/dev/udp/127.0.0.1/7400
    ask() { echo "$STATION_TOKEN $*" >&3; timeout 2 dd bs=64k count=1 status=none <&3; }
    ask READ 3DD.00000000A1 14.5    # DIVERT 3DD.00000000A1 genetics
    ask READ 3DD.00000000A2 14.5    # DIVERT 3DD.00000000A2 genetics,telemetry
    ask READ 3DD.00000000B1 22.0    # PASS 3DD.00000000B1 too_warm
    ask HANDLED 3DD.00000000A1      # HANDLED 3DD.00000000A1
    ask READ 3DD.00000000A1 14.5    # PASS 3DD.00000000A1 recently_handled
    kill $!

The server saves its data in the folder that `DATA` names, or in ./data. The example uses a new, temporary folder each time, but a real station needs one that lasts.

**After the first start, set `DATA_THERE=1`.** The server then refuses to start if that folder has no data. Otherwise a mistyped `DATA` or a missing disk starts it empty, with no rests, counts or listed fish.

| Exit code | Meaning |
|-|-|
| 0 | The server was told to stop, by SIGTERM or SIGINT, and did so cleanly |
| 1 | Something failed that isn't listed below. For example, the address was already in use |
| 2 | An argument, the token or the plan is wrong, or `DATA_THERE` is set and there's no data |
| 3 | Another server is using the data |
| 4 | The data is damaged |

Stet's runtime has three more: 101 after a bug outside any request, 102 if memory ran out, and 143 if a shutdown interrupted a write.

## The plan
[plan.example.json](plan.example.json) shows every field that's required. Only `timing` and `hours` are optional. If the plan breaks a rule below, the server says what's wrong and exits with 2. To change the plan, restart the server.

| Field | Meaning |
|-|-|
| `tank_places` | How many fish the tank holds |
| `max_water_celsius` | Anything above this is too warm. It can be up to 30 |
| `rest_hours` | How long a fish is left alone after it's handled |
| `passage_gap_seconds` | Reads of a tag at most this far apart are one passage. It can be up to an hour |
| `utc_offset_minutes` | The station's time zone, whose midnight renews the daily quotas |
| `groups` | Each release group's tags. A tag can be in only one, and a group can be empty |
| `studies` | Up to 100, each with the fields below |
| a study's `groups` | The release groups that it samples. They need at least one tag between them |
| `first_day`, `last_day` | Its season, including both |
| `season_quota`, `daily_quota` | The most fish that it may have in all, and on one day |
| `interval` | With 5, it takes at most every fifth fish of its groups |
| `timing` | How much of the run should have passed by the end of certain days. Without it, the pace is even |
| `hours` | When it takes fish, in the station's time. Without them, it takes each day's fish as soon as they come |

### Pacing a study
A study can have either of these fields, or both:

    "timing": [{"day": "2027-01-07", "percent": 10}, {"day": "2027-01-10", "percent": 80}],
    "hours": {"from": "08:00", "until": "14:00"}

**`timing`** has up to 366 points. Their days must be in the season, each later than the one before. Percents are whole numbers from 0 to 100 that never go down, and a point on `last_day` must be 100. The run is at 0% at the end of the day before `first_day`, and 100% at the end of `last_day`. Between neighbouring points, those two included, it rises by the same amount each day.

To take `timing` from past years' counts:
1. For each year, add up the daily counts of the study's groups from the start of its season, and divide each day's running total by the season's total. Use all the fish that were counted, and not just those that were sampled.
2. For each date, average those shares over the years, so that one large run doesn't outweigh the rest. Round to a whole percent.
3. Write them with this season's dates. A point a week will do where the run is slow or steady, but give more where it picks up and tails off.

Then check that `daily_quota` covers the steepest day's share of `season_quota`, or the study will fall behind at the peak and make it up with later fish. If the run comes early or late, edit the fields and restart.

**`hours`** are both `HH:MM`, and `from` must be earlier than `until`, which may be `24:00`. They include `from` and not `until`. A day's fish are released evenly through them, but the first is released in their first minute. So **a study with only a fish or two a day still leans toward the start of its hours.** From 08:00 until 14:00, a single fish is released at 08:00, and a second at 11:00.

## The protocol
A request is one datagram of up to 512 bytes: the token (UTF-8, with no spaces), a space, and then one of these. Anything longer, or without the token, gets no reply. The token isn't encrypted, so keep the server on the station's own network.

| Request | Reply |
|-|-|
| `READ tag celsius`, from the gate controller. It sends `-` if it has no water temperature | `DIVERT tag study,study` or `PASS tag reason` |
| `HANDLED tag`, from the crew, as they put a fish back in the river. It frees the fish's place, if it had one, and starts its rest | `HANDLED tag`, or `HANDLED tag unlisted` if the fish wasn't on the tank's list |
| `MISSED tag`, from the crew, for a fish that's listed in the tank but isn't there. It frees the fish's place, and takes back its credit | `MISSED tag` or `REFUSED tag` |
| `TANK`, or `TANK tag` to go on after that tag | `TANK 2/4`, and then a line `tag study,study` for each of up to 16 fish |
| `STUDY name` | `STUDY name 2027-03-01 today=2/3 season=2/730 shortfall=118`. For a study with `hours`, it ends with ` ready=N`: how many more fish it may have at this minute, whatever its interval or the tank. That's 0 if it isn't open |

A tag is written as `3DD.003BC95F21`, in either case, and a temperature has up to four decimals. If a `READ` has a good tag, anything after it but one good temperature, even nothing, is taken as `-`. Any other malformed request gets `ERROR` and one of `bad_request`, `bad_tag` or `unknown_study`.

A verdict is on disk before it's sent. A `READ`, `HANDLED` or `MISSED` gets `RETRY tag` if it can't be saved, or if it waited over half a second for its turn. `RETRY` means that the request may not have been saved. After that or a lost reply, it's safe to send it again. A `DIVERT` can be withdrawn, so a controller should let a fish pass unless the latest reply for that tag is `DIVERT`. It should stop asking once the fish has gone by.

## For the crew: which report to send
| When | Send | What it does |
|-|-|-|
| You've handled a fish, here or anywhere else, and are putting it back | `HANDLED tag` | It leaves the list and starts its rest. Its studies keep their credit |
| `TANK` lists a fish that never reached the tank | `MISSED tag` | It leaves the list with no rest, so it can be sampled if it comes back. Its studies lose their credit |

**See a `HANDLED` accepted before you let the fish go.** One that got `RETRY` or no reply may not protect its fish, so send it again.

**If the reply to `HANDLED` ends with `unlisted`, check the tag and `TANK`.** It's expected for a fish that was handled elsewhere, or a report that you sent again. But if you mistyped, the wrong tag has begun a rest, and your fish is still listed and will look missed. Report it again with the right tag.

After `MISSED`, each study that was credited with the fish has one fewer for the season, and for the day on which it was credited, even if that study has left the plan. Shortfalls and `ready` follow from the new counts, and intervals stay as they are.

`REFUSED` means that this report changed nothing. Look at `TANK` to see why:
- **The fish isn't listed.** Check the tag. If it's right, the fish has already been cleared, perhaps by your own report that got `RETRY` or no reply.
- **It's listed, and the passage in which it was diverted isn't over,** so it may be on its way in, even if the `DIVERT` was withdrawn. A later passage doesn't hold up a report. Wait until it's been away from the antennas for longer than `passage_gap_seconds`, look in the tank, and report it again.
- **It was listed before the server was upgraded to take `MISSED`.** The old data doesn't say on which day it was credited, so it's always refused. Clear it with `HANDLED`, and its studies keep their credit.

A `MISSED` can't be undone, and is about the fish's present listing. The fish may have come back and been diverted since you looked, so look again before you resend one much later.

## How a fish is judged
A new passage passes for the first of these reasons that applies, and otherwise is diverted and credited to every study that's due it.

| Reason | When |
|-|-|
| `recently_handled` | The fish is resting, or is still listed in the tank |
| `unknown_tag` | It's in no release group |
| `no_temperature` | The controller sent none that can be read, or it's below -2 °C, which means a broken probe |
| `too_warm` | The water is above the limit |
| `tank_full` | There's no free place |
| `not_wanted` | No study is due it |
| `room_held` | The free places are all held for other studies |

- A study's **target** is the share of its run that should have passed by tonight, times its season's quota, rounded up. Its **shortfall** is that less what it has, and never below 0.
- With `hours`, the **day's share** is the target less the fish that it took on other days, but at least 0 and at most its daily quota. In minute m of hours that last W minutes, counting from 1, share × m / W fish have been **released**, rounded up. So a turn that it misses stays available until its hours end.
- A study is **open** if it's in season, has a shortfall and has some of today's quota left. With `hours`, it must also be within them, and have fewer fish today than have been released. It's **due** a fish of its groups if it's open and its interval has gone by.
- One place is **held** for each open study whose shortfall, as a share of its season's quota, is greater than that of every study that's due this fish. At most half the tank is held.

A repeated read gets its passage's verdict, with one exception. If that's `DIVERT`, and `no_temperature` or `too_warm` applies to this read, the `DIVERT` is **withdrawn**: the fish passes for that reason for the rest of the passage, even if the water cools or the server restarts. It may already be through the gate, so it keeps its place until the crew reports it, and every study's counts and interval stay as they were. A full tank, another fish's read and the end of a study's hours withdraw no `DIVERT`, and a `PASS` never changes within a passage.

## Limits for the operator
- **Fit a study's dates and `timing` to its run.** It can't get ahead of its target, so one that expects fish after the run is over ends short.
- **Have the crew check `TANK` against the real tank.** The server can't see the gate, so a fish that the gate missed stays credited and holds its place until they report it as `MISSED`. Otherwise missed fish fill the list, and sampling stops.
- **Back up the data before upgrading to a build with `MISSED`,** if you might go back. It opens older data, but an older build won't open what it has saved. Fish that are listed at the upgrade can only be cleared as `HANDLED`.
- **Set the clock before starting the server,** which trusts it whichever way it moves. A jump forward can end a rest or split a passage. After a jump back, a passage lasts until the clock catches up or its fish is handled, and `MISSED` is refused for that long if the fish was diverted in it.
- **Daily counts go with their date.** A new `utc_offset_minutes` that changes today's date brings that date's quota.
- **A stalled disk gets requests a `RETRY`,** so only the fish that was being written can be credited late. Most stalls freeze the server, and it then can't tell when the waiting requests came. So all of them may get `RETRY`, and a waiting read keeps alive the passage that its fish had when the stall began, as if the fish had stayed until the stall's end. If so many wait that the socket loses some, every passage is kept alive in that way. A suspended server does the same when it resumes.
- **After a restart, a passage's gap runs from its last saved read.** So an outage longer than `passage_gap_seconds` ends every passage, and a shorter one can.
- **Have a controller ask about one tag at most twice a second.** Every read is saved, one at a time, so reads that come faster than the disk syncs get other fish a `RETRY`.

## What's proved
A proved rule has been shown to hold for every input, while a tested one has only been tried on examples. In short, these are proved:

- **The fish are protected.** No read gets `DIVERT` unless its water is known to be safe. No new passage is diverted if the tank is full, or if the fish is resting or still listed in the tank.
- **The studies get only their share.** A study never gains a fish that puts it over a quota or ahead of its pace, or that comes outside its hours.
- **A repeated read counts for nothing.** It gets its passage's verdict again, except that unsafe water withdraws a `DIVERT`.
- **A missed fish is taken back fairly.** Just its own studies lose it, at most once for each diversion, and never during the passage that diverted it.
- **Only those with the token are heard.** A request without it is neither carried out nor answered.

It's only tested that the plan's file is read correctly, that verdicts outlast crashes and disk faults, and that a passage holds together while the disk is stalled. [What's only tested](#whats-only-tested) has the whole list.

The proofs are about the server's own list, counts and clock. It can't see the real tank, so a mistaken `MISSED` can put the tank or a study over its limit. A wrong clock can cut a rest short.

The rest of this section says exactly what's proved.

### The plan
In any plan that's accepted, every study has at least one tag in its groups.

### Verdicts
These hold for every plan, state and read.
- A new passage gets the verdict that "How a fish is judged" gives. That includes the reason, each target and shortfall, what a study's hours have released, the held places, and the station's day and minute (in the years 0 to 9999).
- No read, first or repeated, gets `DIVERT` unless its own temperature is known, and is from -2 °C up to the limit. Under no plan is that above 30 °C.
- No new passage is diverted if the fish is resting or in the tank, or if the tank has no place for it.
- A new passage that's diverted is for exactly the studies that are due the fish, and never for none. Each gains one fish, and no other study does.
- A study that gains a fish is still within its daily and season quotas, and tonight's target. If it has hours, that minute is one of them, and today's fish are within what they've released.
- With no `timing`, or an empty one, the target is the even pace. Hours release a fish in their first minute if the day's share has any, and all of it by their last.
- A study's interval starts again when it gains a fish. Any other new passage counts toward it once, if the study is in season, the fish is of its groups, and the fish isn't resting or in the tank. No other read counts.
- Held places never cost a study a fish that it's due if over half the tank is free, or if no study is further behind.

### Repeated reads
- A read is a repeat if it comes within the gap of the passage's last saved read. For a fish in a release group, reads that got `RETRY` keep the passage going too. But a restart forgets those, so it can split the passage and the fish is then judged again.
- A repeat gets the saved verdict, unless its water withdraws a `DIVERT`, and then that `PASS` is saved in its place. It changes neither the tank, nor any study's counts, nor another fish's passage.
- No read makes a passage end sooner, even if the clock has gone back.
- A cleanup of old passages removes only those with no saved read for over an hour, and changes nothing else. Given when a lingering fish arrived, it keeps any passage that the fish's next read would repeat.

### The crew's reports
- `HANDLED` frees the fish's place, starts its rest and ends its passage. Even if the clock has gone back, the rest begins no earlier than the fish's last saved read, unless that passage has been forgotten.
- `MISSED` is accepted exactly when the fish is listed with its day of credit, and isn't still in the passage that diverted it, withdrawn or not. Every new diversion records that day. A refused report changes nothing.
- An accepted `MISSED` takes the fish off the list. Each study that it was listed for loses one fish, for the season and for that day. No other count, interval, rest or fish changes, nor does a passage that's still going. No plan or clock can revive the old `DIVERT`.
- Each diversion's credit is taken back at most once. A resent `MISSED` is refused until the fish is diverted again, but **after that it can take back the new credit.**

### Requests
These hold for every datagram that's received.
- One that doesn't begin with the token isn't carried out or answered. A token with a space, or of the wrong size, is refused at startup.
- A fish is judged or marked as handled or missed only by a request that names it, and is judged by the temperature in that request.
- A `READ` with a good tag, whatever follows that, or a well-formed `HANDLED` or `MISSED`, is answered, to its sender, once the store has accepted the change. It gets `RETRY` instead only if that failed, or it gave up waiting for its turn.
- None of those is carried out without a check that it has waited no more than half a second, by the server's own reckoning of when it came.
- The reply to a `READ` has that fish's tag and verdict, with exactly its reason or its studies. The reply to a `HANDLED` says whether its fish was listed, and the reply to a `MISSED` whether it was accepted.

### Saved data
These hold for every change that the server can make. All but the last are also checked at each save.
- A fish that leaves the tank either begins its rest or has its credit taken back, and a handling is never forgotten or backdated. So nothing shortens a rest but a change of plan or of the clock.
- Within a second of a read of the passage that diverted it, a fish leaves the tank only to begin its rest.
- A passage is forgotten only after an hour with no saved read, or when its fish is handled or has its credit taken back.
- The time of a passage's last read never goes back. Within a second of that read, which is the shortest gap that a plan can have, its verdict changes only if a `DIVERT` is withdrawn.
- No study's count of fish taken, for a day or the season, goes down, except by exactly the credit of one fish that leaves the list.

### What the proofs assume
The proofs take the store and the other libraries at their word, including how a decimal is read. Those about verdicts start from the plan as it was loaded, and stop where a reply is handed to the socket. They don't say that a request finishes, or how soon, and they assume that no time limit runs out.

## What's only tested
Tests check each of these, and no proof covers them.
- The plan is read correctly, including its `timing` and `hours`. A good one is accepted, a bad one gets its exit code and message, and the server restarts on the same data with a changed one.
- A good token is accepted, one that isn't UTF-8 is refused, and a refused one isn't logged.
- A second server on the same data exits with 3.
- A datagram of over 512 bytes is dropped.
- `TANK` and `STUDY` get the right replies, and a malformed request gets the right `ERROR`. The sums behind `shortfall` and `ready` are proved, but not that the reply shows them.
- A verdict names no study twice.
- A `READ` or a `MISSED` is judged against the saved data, at the clock's present time.
- A listed fish is still in its studies' counts. Each `MISSED` checks that no count would go below 0.
- A verdict or a report is really in what's saved, and a verdict or a `MISSED` that was sent outlasts crashes and disk faults.
- Data from before `MISSED` opens, and its listed fish have no day of credit.
- Simultaneous reads and reports keep the rules, and a reply is sent however long the disk took.
- In a stall, the server reckons correctly when a request came, and checks its wait just before its change. Reads that waited or were lost keep a passage going. test/stalls.stet stalls the built server with strace, and is skipped where that can't attach.
- A listed fish's unsaved reads count even if it has left its group.
- Cleanups run, and each is told when every lingering fish arrived.

The verdicts are also compared with a separate, plain model on random runs, in which the clock goes back and the limits, timings and hours change.

To run the proofs, use `stet prove --thorough`, and for the tests, `stet test --thorough --scripts`. [AGENTS.md](AGENTS.md) says where things are in the code, and [NOTES.md](NOTES.md) has the rules that a change has to keep.

## Speed
With a million tags and 100 studies that all take every fish, a verdict took about 1.0 ms on the development machine. When every study also had `hours` and a `timing` of 366 points, it took about 1.3 ms. Those are the median times from request to reply, over 5,000 new fish sent one at a time on the same machine, and the slowest took 23 ms. Each verdict needs one sync, so a slower disk will add to that.
