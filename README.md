# Checkout Rush Warning
A full-screen terminal monitor for a supermarket's checkout supervisor. It follows door counts and
completed sales, learns how long people shop, and projects the next half hour at the registers. When
the open lanes won't keep up, it counts down to the last moment for calling a cashier.

    stet build -o tmp/rush
    tmp/rush --demo

The demo is a made-up store just before its evening rush. Press `b` to send in a coachload.

| Key | What it does |
|-|-|
| `a` | Accepts the call on the screen, even before its countdown ends |
| `1`-`9`, arrows | Chooses a lane |
| `c` | Calls a cashier to that lane, who counts once the walk is over |
| `o` | Marks it open, if its cashier is there already |
| `x` | Marks it as closing, or cancels its call |
| `n` | Asks how many are waiting. Type the number, then Enter, or Escape to cancel |
| `?`, `q` | Shows help, quits |
| `b`, `+`, `-`, Space | In the demo: a coachload, faster, slower, pause |

The screen needs 80 columns and 24 rows. That shows eight lanes at a time, and the arrows scroll to
any others.

## How long advice stays up
New advice is held for 60 seconds by the screen's clock, so that there's time to act on it. After
that the screen shows what the forecast then advises. The sentence about waits, the doubts, the
numbers and the charts are never held, so **CALL NOW can stand above waits that meet the target.**

- A call for one lane is one piece of advice. If the forecast drops it, its countdown runs on, and
  `a` still accepts it. STEADY and UNSURE are one piece too, and follow the doubts.
- After an order or a head count, from any screen, the forecast's advice shows at once and the 60
  seconds start again. They start at a restart too. SHUT comes and goes at once.

Advice goes early where holding it could do harm:

- STEADY, UNSURE and "can close" go as soon as the projected wait passes the target.
- "Can close" also goes if the wait would pass it without that lane, if that lane is selling and
  another is idle, or if there's a doubt.
- HOLD ON gives way to a call that's due before its 60 seconds are over.
- A countdown gives way to HOLD ON, or to another lane's that ends sooner. CALL NOW doesn't.

## In a real store
The door counters and registers add whole lines to a text file, and the monitor follows it.

    now=$(date -u +%Y-%m-%dT%H:%M:%SZ)
    printf '%s\n' "$now lane 1 open" "$now enter 40" >> store.log
    tmp/rush store.log --lanes 6 --target 180 --walk 120

`--target` is the longest acceptable wait, and `--walk` is how long a called cashier takes to come,
both in seconds. Each line is an RFC 3339 time, and then one of these:

| Line | Meaning |
|-|-|
| `enter`, `enter 3` | People came in. When nobody does, send `enter 0` every few minutes |
| `lane 2 sale`, `lane 2 sale 95s` | A sale ended. Its length teaches the monitor that lane's speed |
| `lane 4 call 120s`, `lane 4 open`, `lane 4 close` | An order, which the monitor adds for a key |
| `28 waiting` | A head count from 0 to 999, which the monitor adds for `n` |

Report each sale as it ends, though one that comes late still counts. Only a reported sale can show
that the line was empty, by the pause or gap before it. Until one does, or you give a head count,
the line and its margin are kept, however many lanes are silent. So **people who buy nothing, or
registers that report in batches or stop reporting, can cause a needless call.**

The file is all that's stored. A restart reads it again, at about three seconds for each year, and
several screens can share it. A new log starts afresh: **rotating it forgets the lanes, the calls
and all that was learned,** so do that rarely, and only while the store is shut.

### Head counts
The line is an estimate, and `n` corrects it. Count those who are waiting, and leave out anyone
who's being served. **Count when you check an idle lane, and every quarter of an hour in a rush.**
For 30 minutes the screen shows the latest, as "Counted 28 at 13:20", unless it says SHUT.

- It's the line until that minute ends, and the waits and the advice start from it. Only later
  arrivals, sales and signs of an empty line change it. The margin starts again from nothing.
- If it's below the estimate, the missing people are dropped from the line.
- If it's above, the extra people are first those who were dropped in the last 30 minutes, oldest
  first, and then those still shopping. If those are too few, the door missed some, and they're
  added.
- To put a slip right, count again within 60 seconds. The first then has no effect at all.
- Head counts go by their times, wherever they are in the log. Nothing is learned from them.

The estimate has two limits that make it worth counting:

- **The first sale after a long silence shows an empty line,** unless a head count of one or more
  fell in that silence. So a cashier who comes back can cut the line to a quarter.
- **People are forgotten four hours after they came in,** even if they're still in the line, and so
  are head counts. A line that hasn't been empty in four hours is underestimated. A head count then
  puts the line right, but can leave too few shopping, so the waits ahead still seem too short. Each
  later count passes that shortfall on, until the line is next empty.

### Pauses between sales
A register times a sale from the first scan to payment, which leaves out packing up and stepping
forward. A pause runs from the end of a lane's sale to the start of its next timed sale.

- A pause of up to 60 seconds is part of serving a shopper. It counts with that next sale's length
  toward the lane's speed, and the lane shows that whole time. It's no sign that the line was empty.
- A longer pause means that nobody was waiting, unless a head count of one or more falls in it.
  Either way, the sale counts by its length alone.
- The first sale after a lane opens counts by its length alone too, as does one that overlaps the
  sale before it or is reported out of order. Neither shows that the line was empty.
- Sales without a length teach no speed.

So **a store whose busy lanes often pause for over a minute will be warned too late.**

`--sale` is the whole time from one shopper to the next, pause included, and is 90 seconds by
default. A lane uses it until it has timed its own sales. A store whose sales carry no length must
set it, and not too low, or its lanes will seem faster than they are.

### Idle lanes
An open lane shows "idle" once it has sold nothing for over three times its time for a shopper. It
still counts toward the speed, but its cashier may have gone. So the screen names the lowest, as in
"Lane 2 is idle, so check its cashier", while all of these hold:

- At least one open lane isn't idle.
- No sale that began in the last ten minutes shows an empty line, and there's been no head count of
  0 in that time.
- Without the idle lanes, the projected wait would pass the target. Cashiers on their way count.

STEADY then becomes UNSURE and no closing is advised. Advice to call is unchanged.

### A shut store
The store is shut while no lane is open or has a cashier on the way, and neither the door nor a head
count has found anyone for 15 minutes. `enter 0` counts nobody, and a closing lane isn't open. The
screen then says SHUT, shows no line or wait, and advises nothing. Doubts and bad lines still show.

Nothing is forgotten, and the usual screen is back once someone comes in or is counted waiting, or a
lane is opened or called. So **staff who use the counted door at night bring the warning back for 15
minutes.** **SHUT doesn't wait for those who are still shopping,** and it can also show while the
door counter is broken.

## What's proved
These are about the projection and what goes into it, and not about what shoppers will really do.

- **One shopper each.** The parts that a person is spread into add up to exactly the share of people
  who pay, which is from 40% to 100%. The estimated line and all the arrivals still to come from
  counted people never add up to more than came in, and any whom a head count added. The allowance
  for people who are still outside, and a margin for chance in the line, are added on top of that.
- **Nobody is lost.** Each count and sale is added once, to its own minute, and stays there for four
  hours. Every paying shopper of those hours is still to come, was due earlier, or was taken into
  the line by a head count. The line holds at least those who were due and hadn't paid, from the
  last minute that had no line to the start of this one. If there's been a head count since, that
  runs from the head count, and includes those it found. Only a reported sale makes a minute count
  as having had no line, and not if a head count of one or more falls in the pause on record for it.
- **Head counts.** Each is kept in its own minute for four hours. One that's followed by another
  within 60 seconds never stands, and a minute has none that stands only if all of its own were so
  followed. One that stands is the report's line until its minute ends, and the waits are projected
  from that number at that moment, plus the margin. It takes from those still shopping exactly as
  many as the line and those dropped in the last 30 minutes can't explain, and adds people only
  when those run out too. Whoever it takes is no longer shopping.
- **Walking time.** Every call that a key makes has the store's `--walk`, and is saved with a time
  no earlier than the key. The store gives each order to its own lane, and times the walk from it. A
  called lane has no speed or capacity until its walk is over, and until then the projected line is
  what it would be without the call. No sale or order shortens a walk, short of canceling the call.
- **Closing.** It's advised only if, without that lane, the wait meets the target right now and at
  every moment of the next half hour, and another lane stays open. While any open lane shows "idle",
  only an idle lane is advised to close.
- **Warning.** Unless the store is shut, the forecast advises "steady" or "close" exactly when the
  wait meets the target at every such moment, and the screen shows them only then. No other advice
  gets a calm word or color. A countdown ends at least a walk before the first minute that misses
  the target. The forecast advises "hold on" only if the wait meets the target from the moment that
  a cashier called now would arrive. The screen says "no lane is left" only if every lane has a
  cashier or one on the way.
- **Held advice.** What's proved here of closing, countdowns, idle lanes and SHUT holds for advice
  that's being held too, against the latest forecast. Whenever the forecast says to call now, so
  does the screen, though it may name another closed or closing lane. Advice that the forecast no
  longer gives is shown only if its 60 seconds are still running by the screen's clock, and the
  number of orders and head counts hasn't changed since they began. Only new advice or such a change
  starts them. While the wait meets the target, advice that's still safe stays for all of them.
- **Accepting.** `a` orders a call only if the advice that's shown is one, and only for the lane
  that its headline names.
- **Idle lanes.** If some open lanes are idle and others aren't, and the wait would pass the target
  without the idle ones, then there's a doubt and no closing is advised, unless a sale that began in
  the last ten minutes is on record as showing an empty line, or a head count of 0 stands in them.
- **Shut.** It says SHUT exactly when no lane is open or called, no count that it has taken from the
  log has anyone coming in less than 15 minutes ago, and no head count that stands has anyone
  waiting in that time. That's in none of the calm or warning colors, and there's then no call to
  accept.
- **What's shown.** The report that the screen draws is worked out again after every change to the
  store. Its speeds are those of the store's own lanes, and its waits are their longest in each
  minute, to the second for waits of up to an hour.
- **Pauses.** The store gives each sale to its own lane. When a timed sale follows a pause of up to
  60 seconds, and isn't the first since the lane opened, the lane's average takes in the pause as
  well as the sale. That sale is never read as a sign of an empty line, and nor is the first since
  the lane opened. A sale without a length leaves the lane's speed alone.
- **Restarts.** In a real store, an order or a head count is confirmed only after it has been added
  to the log, and nothing else is ever saved. Its line reads back the same, and an order stands
  until that lane's next. A restart gives the store each whole, valid line once and in order. Each
  later read carries on from where the last one stopped, or else starts again with an empty store,
  even if it fails partway. The store's door counts never hold more people than those lines do, and
  each lane is as its orders left it.

### Where the proofs stop
- A claim is about calls that return. Indexes and overflow are checked as the program runs.
- The proofs about the log suppose that the file doesn't change during one read, and that an order
  or a head count was added on a line of its own. They say nothing of a crash or a power cut.
- A line that's more than a minute ahead of the clock is skipped, even if it's an order or a head
  count. Those count once the clock reaches them.
- People are forgotten four hours after they came in, even if they were still in the line.
- A minute that's judged to have had no line may really have had one. Most of the estimated line is
  dropped then, and the waits and the advice are worked out from what's left.
- They end at the report and at the banner's word, color, lane and countdown, before anything is
  drawn.

## What's only tested
- Learning the shopping time, the share who pay and each lane's speed, the allowance, the margin,
  how much of the line is kept after a minute that had none, and noticing a silent sensor. The tests
  use made-up crowds, and no real store's data. With the demo's crowd, following the advice keeps at
  least nine waits in ten within the target. With eight lanes and pauses that average 15 seconds, it
  does so over several days, though not on every one.
- Which sales count by their length alone, and that a long pause does show an empty line.
- That the margin is kept while no sale is reported, and starts again at a head count.
- For head counts: which door counts, sales and signs came before one, who was dropped and when,
  that the oldest come back first, that the same share is taken from each minute, where a pause
  starts and ends, which of two with the same time stands, and that neither a slip nor a place in
  the log makes a difference. The line and those shopping are compared with a slow model of these
  rules.
- That a late sale brings back a line that was dropped, that late sales count toward the share who
  pay, and that skipped counts come back once a clock is put right.
- Which doubt is shown, which idle lane it names, that none is raised needlessly, and that a doubt
  turns STEADY into UNSURE.
- How many cashiers are asked for, that calling them all at the countdown's end is enough, that the
  countdown is no shorter than it need be, and that closing is advised at all, for the highest lane
  that can go.
- That the screen draws the held advice and keeps its hold from one report to the next, which advice
  is held while the wait is over the target, and that HOLD ON gives way to a countdown in time.
- What the door's and the registers' lines mean, and noticing that the log was replaced or written
  over.
- That a confirmed order or head count outlasts a power cut, a failing disk or a clock that was
  behind, that a head count shows right after Enter, and that several screens agree.
- Which key does what, that an allowed order isn't refused, and how the screen is drawn.
