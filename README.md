# Checkout Rush Warning
This is a full-screen terminal monitor for a supermarket's checkout supervisor. By the time a line
is long, it's too late to fetch a cashier. So the monitor follows the people who come through the
door and the sales at the registers, learns how long people shop, and projects the next half hour.
When the open lanes won't keep up, it counts down to the last moment for calling a cashier.

The first four sections are all that you need on the first day. After them come its
[limits](#limits), the [details of its rules](#how-it-decides), and what is [proved](#whats-proved)
and what is [only tested](#whats-only-tested).

## Try it
The monitor follows a text file, which is called the log. These commands build it and start it on a
new log, in which two lanes are open and 60 people have just come in. Run them from this folder, in
a terminal of at least 80 columns and 24 rows.

    stet build -o tmp/rush
    now=$(date -u +%Y-%m-%dT%H:%M:%SZ)
    printf '%s\n' "$now lane 1 open" "$now lane 2 open" "$now enter 60" > tmp/example.log
    tmp/rush tmp/example.log --lanes 6

They bring up this screen, with your own time of day. The countdown can differ by up to a minute.

```text
 Checkout Rush Warning                                             Thu 11:29:08
   ┏━┓   ┏━╸╺━┓     Call a cashier to lane 3 by 11:39
   ┗━┫ : ┗━┓┏━┛     Waits pass the 3m target at 11:42, and peak at 8m59s.
   ╺━┛   ╺━┛┗━╸     Counting began under half an hour ago: no closing advice.
 Door 0.0/min → 60 shopping → 0 in line       20 min a trip, 100% pay (assumed)
 Arrivals a minute   █ in the store  ░ yet to come in  ─ speed of open lanes
    3.0│
       │                        ▁ ▂ ▂ ▂ ▂ ▂ ▁ ▁
       │              ▂ ▄ ▅ █ █ █ █ █ █ █ █ █ █ █ ▇ ▆ ▅ ▄ ▂ ▂
    1.3│────────▂─▆─█─█─█─█─█─█─█─█─█─█─█─█─█─█─█─█─█─█─█─█─█─█─▇─▆─▅─
       │    ▂ ▆ █ █ █ █ █ █ █ █ █ █ █ █ █ █ █ █ █ █ █ █ █ █ █ █ █ █ █
       │  ▅ █ █ █ █ █ █ █ █ █ █ █ █ █ █ █ █ █ █ █ █ █ █ █ █ █ █ █ █ █
 Projected wait   ─ target
     9m│                                          ▁ ▃ ▄ ▆ ▇ █ █ █ █ █
       │                                    ▃ ▅ ▇ █ █ █ █ █ █ █ █ █ █
       │                            ▁ ▃ ▆ █ █ █ █ █ █ █ █ █ █ █ █ █ █
     3m│──────────────────────▁─▃─▆─█─█─█─█─█─█─█─█─█─█─█─█─█─█─█─█─█─
       │            ▁ ▂ ▃ ▅ ▇ █ █ █ █ █ █ █ █ █ █ █ █ █ █ █ █ █ █ █ █
        ╵now      ╵11:34    ╵11:39    ╵11:44    ╵11:49    ╵11:54    ╵11:59
 2 of 6 lanes open   without lane 1, waits would peak at 44m43s
 Lane 1   Lane 2    Lane 3    Lane 4    Lane 5   Lane 6
 open     open      closed    closed    closed   closed
 90s      90s
 a accept call  c call  o open  x closing  n head count  ? help  q quit
```

Nobody is waiting yet, but two lanes won't keep up with those 60, and there are about ten minutes
left to call a third cashier. Press `a` to accept that call, and lane 3 shows "walking". The monitor
only records the call, so you fetch the cashier yourself. Press `q` to quit.

To watch a made-up store go through its evening rush, run `tmp/rush --demo`.

## Reading the screen
The advice is at the top left. The *target* is the longest wait that you accept, and the *walk* is
the time that a called cashier takes to come. Both are three minutes unless you change them.

| Advice | What it means |
|-|-|
| A countdown | Waits will pass the target. Call a cashier to the named lane before it ends. |
| CALL NOW | There's no time to spare, so call a cashier to the named lane. |
| HOLD ON | Waits pass the target, but they'll ease before another cashier could come. |
| RUSH | Waits pass the target, and every lane already has a cashier or one on the way. |
| STEADY | Waits stay within the target for the next half hour. |
| UNSURE | Waits seem to stay within the target, but there's a doubt about the forecast. |
| QUIET | Waits would stay within the target without the named lane, so it can close. |
| SHUT | No lane is open or called, and nobody has come in or been counted for 15 minutes. |

New advice usually stays up for 60 seconds, so that you have time to act on it.

A *doubt* is a reason to think that the projected waits are too short. It shows in yellow under the
advice. While there is one, STEADY becomes UNSURE and no closing is advised, but calls still are.

| Doubt | When it shows |
|-|-|
| The log can't be read | The file is missing or unreadable. |
| The door counter is silent | The door hasn't reported for over ten minutes. |
| The door counter may be stuck | It has counted nobody for 20 minutes, though sales go on. |
| The registers are silent | There's been no sale for over ten minutes, though five shoppers were due. |
| Lane 2 is idle, so check its cashier | That lane has stopped selling, and the forecast relies on it. |
| Counting began under half an hour ago | The door counter has just started or come back. |

The rest of the screen shows the forecast itself:

- The first row has the door's pace, and how many people are estimated to be shopping and in line.
  On its right are the length of a shopping trip and the share of people who pay. They're "assumed"
  to be 20 minutes and everyone, until they've been "learned" from the log.
- The upper chart shows arrivals at the registers. It draws the people who are in the store apart
  from an allowance for those who will come in if the door keeps its pace.
- The lower chart shows the longest wait in each minute. The store is treated as having one line,
  which every open lane serves, and the waits include a margin for chance.
- Each lane is open, walking, closing or closed. An open one shows its time from one shopper to the
  next, or "idle" once it has sold nothing for over three times that long.

## Keys
| Key | What it does |
|-|-|
| `a` | Accepts the call on the screen, even before its countdown ends. |
| `1`-`9`, arrows | Chooses a lane. Eight show at a time, and the arrows scroll to the others. |
| `c` | Calls a cashier to that lane, who counts once the walk is over. |
| `o` | Marks it open, if its cashier is there already. |
| `x` | Marks it as closing, or cancels its call. |
| `n` | Asks for a head count. Type the number, and then Enter, or Escape to cancel. |
| `?`, `q` | Shows the help, or quits. |
| `b`, `+`, `-`, Space | In the demo, these send in a coachload, speed up, slow down and pause. |

An `a` that's pressed before the screen names the next lane calls nobody, and says so.

The line is only an estimate, and a *head count* corrects it. Count those who are waiting, and leave
out anyone who's being served. **Count when you check an idle lane, and every quarter of an hour in
a rush.** If you type the wrong number, count again within 60 seconds, and the first has no effect.

## Setting it up in a store
Create an empty log, have the door counter and the registers add whole lines to it, and start the
monitor on it. Then mark the lanes that have a cashier as open, since a sale doesn't open a lane.

    touch store.log
    tmp/rush store.log --lanes 8 --target 180 --walk 180 --sale 90

Those are the defaults, and the times are in seconds. `--sale` is the whole time from one shopper to
the next, which a lane uses until it has timed its own sales.

Each line of the log is an RFC 3339 time, such as `2027-01-06T17:05:00Z`, and then one of these:

| Line | Meaning |
|-|-|
| `enter`, `enter 3` | People came in. If nobody does, send `enter 0` at least every five minutes. |
| `lane 2 sale`, `lane 2 sale 95s` | A sale ended. Its length teaches the monitor that lane's speed. |
| `lane 4 call 120s`, `lane 4 open`, `lane 4 close` | This is an *order*, which the monitor adds for a key. |
| `28 waiting` | This is a head count from 0 to 999, which the monitor adds for `n`. |

Report each sale as it ends, though one that comes late still counts. The log is all that's stored.
A restart reads it again, which takes a few seconds for each year, and several screens can share it.

## Limits
### It can warn too late, or not at all
- One long pause is taken for an empty line, even if there was a line or it was counted just before.
  So is one long sale that has no length, and so is the first sale of a cashier who was away. Three
  quarters of the estimated line are then dropped, unless people were counted during that pause. A
  store whose busy lanes often pause for over a minute will be warned too late.
- A head count that was too high, and is put right after more than 60 seconds, can hide a rush.
  Those whom it took from the shoppers don't go back.
- Every open lane counts as serving, even an idle one. So QUIET may rely on a cashier who has gone,
  when every open lane is idle or the line was lately empty.
- If sales carry no length, you have to set `--sale`. Set too low, it makes the lanes seem faster
  than they are.
- A stuck door is missed for its first 20 minutes, and whenever there are under five sales in ten
  minutes. A door that counts only some people is always missed.
- A door that reports only every ten minutes gets the wrong pace, with no doubt. The forecast may
  then allow for no newcomers.
- SHUT doesn't wait for those who are still shopping, and it can show while the door is broken.
- After four hours without a sale, people and head counts are forgotten once they're four hours old,
  even if those people are still in the line.

### It can warn needlessly
- Only a sale or a head count can show that the line was empty. Until one does, the line and its
  margin are kept, and errors add up. So people who buy nothing, and registers that report late, in
  batches or not at all, can make the estimated line grow until you count it.
- People who pay sooner than expected are still expected.
- A door that's locked at closing time seems stuck while the last shoppers are paying.
- Staff who use the counted door at night bring the warning back for 15 minutes.

### It can learn the wrong figures, or none
- A store whose sales never show an empty line always says "assumed".
- A very quiet shop seems to have more people pay than it does. With a sale every 20 minutes, it
  learns that everyone does.
- A register that reports over five minutes behind another makes trips seem longer. If all are
  equally late, the figures turn rough at about 50 minutes, and then stop being learned.

### The log and the clocks need care
- Rotating the log forgets the lanes, the calls and all that was learned. Do that rarely, and only
  while the store is shut.
- An edit that keeps the log's length can be missed, so restart after one.
- Orders go by their place in the log, and not by their times.
- A line that's over a minute ahead of the clock is skipped, but an order or a head count then
  counts once its time comes. Such a head count takes over even from one that you've given since, so
  keep the screens' clocks within a minute of each other.
- Take out any line that's dated far ahead. Once its time has passed, a restart learns nothing from
  the hours before it, and may say that counting has just begun. An order that's dated hours ahead
  does the same to a running screen.
- If the registers' clocks are fast, a screen that was stopped by Ctrl-Z can see pauses that never
  were, drop the line and say STEADY. Restart it instead.
- Walks and holds go by the clock, so putting it forward shortens them.

### The screen and the keys
- Only the advice is held, so CALL NOW can stand above waits that meet the target. Near the target,
  calm advice can be up for only a few seconds.
- Only the arrows reach a lane above 9. Typing `1` and `2` chooses lane 2.
- `a` goes by what has been sent to the terminal. Over a slow connection, wait to see each call go
  in.

## How it decides
NOTES.md has the rules that must always hold, and the finer points that are left out here.

### Head counts
A head count is the line until its minute ends, and the waits and the advice start from it. Only
later arrivals, sales and signs of an empty line change it, and the margin starts again from
nothing. For 30 minutes the screen shows the latest, as "Counted 28 at 13:20", unless it says SHUT.

- If it's below the estimate, the missing people are dropped from the line.
- If it's above, the extra people are first those who were dropped in the last 30 minutes, oldest
  first, and then those still shopping. If those are too few, the door missed some, and they're
  added.
- It replaces any that's earlier in the log and dated within 60 seconds of it, before or after,
  whichever screen wrote that. Otherwise head counts go by their times, wherever they are in the
  log.

### Pauses between sales
A register times a sale from the first scan to payment, which leaves out packing up and stepping
forward. A pause runs from the end of a lane's sale to the start of its next timed sale.

- A pause of up to 60 seconds is part of serving a shopper. It counts with that next sale's length
  toward the lane's speed, and it's no sign that the line was empty.
- A longer pause means that nobody was waiting, unless a head count of one or more falls in it.
  Either way, the sale counts by its length alone.
- The first sale after a lane opens counts by its length alone too, as does one that overlaps the
  sale before it or is reported out of order. Neither shows that the line was empty.
- Sales without a length teach no speed.

### Learning
The trip and the share who pay are learned by comparing door counts with sales, in minutes when the
sales showed no line. The screen says "assumed" until 100 sales have been compared. Sales that are
up to five minutes late teach about what prompt ones do. Head counts teach nothing.

Neither figure is learned while the door is silent or seems stuck, or for 90 minutes after it starts
or comes back. The lanes' speeds still follow the sales.

### Idle lanes
An idle lane still counts toward the speed, but its cashier may have gone. So the lowest one is
named in a doubt while all of these hold:

- At least one open lane isn't idle.
- No sale that began in the last ten minutes shows an empty line, and there's been no head count of
  0 in that time.
- Without the idle lanes, the projected wait would pass the target. Cashiers on their way count.

### A stuck door
The door seems stuck while it isn't silent, it has reported for at least 20 minutes without counting
anyone, and at least five sales ended in the last ten minutes. If it counts someone in that time, it
has come back, as after a silence.

### A shut store
While the screen says SHUT, it shows no line or wait and advises nothing, but doubts and bad lines
still show. `enter 0` and a head count of 0 find nobody, and a closing lane isn't open. Nothing is
forgotten, and the usual screen is back once someone comes in or is counted waiting, or a lane is
opened or called.

### How long advice stays up
New advice is held for 60 seconds by the screen's clock. After that the screen shows what the
forecast then advises. The sentence about waits, the doubts, the numbers and the charts are never
held.

- A call for one lane is one piece of advice. If the forecast drops it, its countdown runs on, and
  `a` still accepts it. STEADY and UNSURE are one piece too, and follow the doubts.
- After an order or a head count, from any screen, the forecast's advice shows at once and the 60
  seconds start again. They start at a restart too. SHUT comes and goes at once.

Advice goes early where holding it could do harm:

- STEADY, UNSURE and QUIET go as soon as the projected wait passes the target.
- QUIET also goes if the wait would pass it without that lane, if that lane is selling and another
  is idle, or if there's a doubt.
- HOLD ON gives way to a call that's due before its 60 seconds are over.
- A countdown gives way to HOLD ON, or to another lane's that ends sooner. CALL NOW doesn't.

## What's proved
`stet prove` checks these for every input. They're about the forecast, and not about what shoppers
will really do, so the [limits](#limits) above still apply.

- **One shopper each.** However a person's trip is spread over time, it adds up to exactly the share
  of people who pay, which is from 40% to 100%. Those in line and those still shopping never
  outnumber those who came in, plus any whom a head count added. The allowance for people who are
  still outside, and a margin for chance, come on top of that.
- **Nobody is lost.** Each door count, sale and head count is kept once, in its own minute. Every
  paying shopper is either still shopping or has reached the registers. Those who reached them
  before this minute stay in the line until sales, a head count or a sign of an empty line take them
  out. Only a reported sale can be such a sign, and not if people were counted waiting in the pause
  before it. When a minute is four hours old, those who are left from it are carried over, as long
  as there's been a sale in the last four hours.
- **Head counts.** A head count stands when it's read. While its minute is kept, only one that's
  read later and dated within 60 seconds of it can replace it. It's the line until its minute ends,
  and the waits start from it, plus the margin. If it's above the estimate, the extra people are
  first those dropped in the last 30 minutes, then those still shopping, and only then new. Whoever
  it moves to the line is no longer shopping.
- **Walking time.** A call that you make is timed from no earlier than your key, and lasts the whole
  `--walk`. Until that's over, the lane adds nothing, and the projected line is what it would be
  without the call. No sale or order shortens a walk, short of canceling the call.
- **Closing.** The screen says QUIET only if another lane stays open, and the wait without the named
  one meets the target from now through the next half hour. While any open lane shows "idle", only
  an idle lane is advised to close.
- **Warning.** The screen says STEADY, UNSURE or QUIET only if the wait meets the target from now
  through the next half hour. If the wait does meet it, the forecast advises one of those, or SHUT.
  No other advice gets a calm word or color. A countdown ends at least a walk before the first
  minute that misses the target. "No lane is left" means that each has a cashier or one on the way.
- **Holding on.** The forecast advises HOLD ON only if the wait meets the target from when a cashier
  called now would arrive. That may stop being true while HOLD ON is held on the screen.
- **Held advice.** What's proved of closing, warning, idle lanes and SHUT holds for held advice too,
  against the latest forecast. Whenever the forecast says to call now, so does the screen, though it
  may name another lane that has no cashier. Advice that the forecast has dropped is gone within 60
  seconds of appearing, or as soon as the number of orders and head counts changes. While the wait
  meets the target, advice otherwise stays for its full 60 seconds, unless it would break a rule
  here, or it's QUIET and there's a doubt.
- **Accepting.** `a` calls a lane only if the advice names it, and it's the one that was found to be
  on the screen when the key was pressed. Finding that is only tested.
- **Idle lanes.** If some open lanes are idle and others aren't, and the wait would pass the target
  without the idle ones, there's a doubt and no closing is advised. The exception is when a sale or
  a head count of 0 has shown an empty line in the last ten minutes.
- **A stuck door.** While the door has been found to seem stuck, there's a doubt, and the screen
  says neither STEADY nor QUIET. Finding that is only tested.
- **Shut.** It says SHUT exactly when no lane is open or called, and neither the door nor a head
  count that stands has found anyone for 15 minutes. SHUT has no calm or warning color, and no call
  to accept.
- **What's shown.** The forecast is worked out again whenever the monitor takes in something new.
  Its speeds are those of the open lanes. Its wait for each minute is the longest in that minute,
  right to the second for waits of up to an hour.
- **Pauses.** A pause of up to 60 seconds before a timed sale counts toward that lane's speed,
  unless it's the first sale since the lane opened. Neither such a pause nor such a first sale is
  ever a sign of an empty line. A sale without a length leaves the speed alone.
- **Restarts.** An order or a head count is confirmed only once it's in the log, and reads back the
  same. Nothing else is ever saved. A restart takes each whole, valid line once and in order, and
  each lane is as its orders left it. Later reads carry on from there or start afresh, even if one
  fails partway, so no line counts twice.

The proofs suppose that the log doesn't change during one read, and that an order or a head count
was added on a line of its own. They don't cover edits to lines that were already read, a crash or a
power cut. They end before anything is drawn, and they don't rule out a panic. Indexes and overflow
are checked as the program runs.

## What's only tested
`stet test --scripts` tries the following on examples and on generated inputs.

- Learning the shopping time, the share who pay and each lane's speed, the allowance, the margin,
  how much of the line is kept after a minute that had none, and noticing a silent sensor. The tests
  use made-up crowds, and no real store's data. With the demo's crowd, following the advice keeps at
  least nine waits in ten within the target. With eight lanes and pauses that average 15 seconds, it
  does so over several days, though not on every one.
- How a trip is spread over the minutes, and so when each shopper is due at the registers.
- Which sales count by their length alone, and that a long pause does show an empty line.
- That the margin is kept while no sale is reported, and starts again at a head count.
- For head counts: which door counts, sales and signs came before one, who was dropped and when,
  that the oldest come back first, that the same share is taken from each minute, where a pause
  starts and ends, and that a slip makes no difference, nor does the place in the log of one that
  stands. The line and those shopping are compared with a slow model of these rules. Also that
  screens whose clocks are up to a minute apart agree on the latest.
- That what's carried over from one minute to the next adds up to the right line after many hours,
  and when the four hours without a sale begin and end. These are compared with the same slow model.
- That a late sale brings back a line that was dropped, and that skipped counts come back once a
  clock is put right.
- That sales which are up to five minutes late teach about what prompt ones do, that later ones
  count toward the share who pay, and when the screen says "assumed".
- Which doubt is shown, which idle lane it names, and that none is raised needlessly.
- When the door seems stuck or has come back, and that nothing is learned while it's stuck. These
  are compared with a slow model.
- How many cashiers are asked for, that calling them all at the countdown's end is enough, that the
  countdown is no shorter than it need be, and that closing is advised at all, for the highest lane
  that can go.
- That the screen keeps up with the log and the clock, draws the held advice, and keeps its hold
  from one forecast to the next. Also which advice is held while the wait is over the target, and
  that HOLD ON gives way to a countdown in time.
- What the door's and the registers' lines mean, and noticing that the log was replaced or written
  over.
- That a confirmed order or head count outlasts a power cut, a failing disk or a clock that was
  behind, that a head count shows right after Enter, and that several screens agree.
- Which lane was on the screen when `a` was pressed, in a burst of keys or while it was frozen.
- Which key does what, that an allowed order isn't refused, and how the screen is drawn.
