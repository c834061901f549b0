# Checkout Rush Warning
A full-screen terminal monitor for a supermarket's checkout supervisor. It follows door counts and
completed sales, learns how long people shop, and projects the next half hour at the registers. When
the open lanes won't keep up, it counts down to the last moment for calling a cashier.

    stet build -o tmp/rush
    tmp/rush --demo

The demo is a made-up store just before its evening rush. Press `b` to send in a coachload.

| Key | What it does |
|-|-|
| `a` | Accepts the advised call, even before its countdown ends |
| `1`-`9`, arrows | Chooses a lane |
| `c` | Calls a cashier to that lane, who counts once the walk is over |
| `o` | Marks it open, if its cashier is there already |
| `x` | Marks it as closing, or cancels its call |
| `?`, `q` | Shows help, quits |
| `b`, `+`, `-`, Space | In the demo: a coachload, faster, slower, pause |

The screen needs 80 columns and 24 rows. That shows eight lanes at a time, and the arrows scroll to
any others.

## In a real store
The door counters and registers add whole lines to a text file, and the monitor follows it.

    now=$(date -u +%Y-%m-%dT%H:%M:%SZ)
    printf '%s\n' "$now lane 1 open" "$now enter 40" >> store.log
    tmp/rush store.log --lanes 6 --target 180 --walk 120

`--target` is the longest acceptable wait, and `--walk` is how long a called cashier takes to come,
both in seconds. Each line is an RFC 3339 time, and then one of these:

| Line | Meaning |
|-|-|
| `enter`, `enter 3` | People came in. When nobody does, send `enter 0` every few minutes |
| `lane 2 sale`, `lane 2 sale 95s` | A sale ended. Its length teaches the monitor that lane's speed |
| `lane 4 call 120s`, `lane 4 open`, `lane 4 close` | An order, which the monitor adds for a key |

Report each sale as it ends, though one that comes late still counts. Only a reported sale can show
that the line was empty, by the pause or gap before it. Until one does, the line and its margin are
kept, however many lanes are silent. So **people who buy nothing, or registers that report in
batches or stop reporting, can cause a needless call.**

The file is all that's stored. A restart reads it again, at about three seconds for each year, and
several screens can share it. A new log starts afresh: **rotating it forgets the lanes, the calls
and all that was learned,** so do that rarely, and only while the store is shut.

### Pauses between sales
A register times a sale from the first scan to payment, which leaves out packing up and stepping
forward. A pause runs from the end of a lane's sale to the start of its next timed sale.

- A pause of up to 60 seconds is part of serving a shopper. It counts with that next sale's length
  toward the lane's speed, and the lane shows that whole time. It's no sign that the line was empty.
- A longer pause means that nobody was waiting, and the sale counts by its length alone.
- The first sale after a lane opens counts by its length alone too, as does one that overlaps the
  sale before it or is reported out of order. Neither shows that the line was empty.
- Sales without a length teach no speed.

So **a store whose busy lanes often pause for over a minute will be warned too late.**

`--sale` is the whole time from one shopper to the next, pause included, and is 90 seconds by
default. A lane uses it until it has timed its own sales. A store whose sales carry no length must
set it, and not too low, or its lanes will seem faster than they are.

### Idle lanes
An open lane shows "idle" once it has sold nothing for over three times its time for a shopper. It
still counts toward the speed, but its cashier may have gone. So the screen names the lowest, as in
"Lane 2 is idle, so check its cashier", while all of these hold:

- At least one open lane isn't idle.
- No sale that began in the last ten minutes shows an empty line.
- Without the idle lanes, the projected wait would pass the target. Cashiers on their way count.

STEADY then becomes UNSURE and no closing is advised. Advice to call is unchanged.

### A shut store
The store is shut while no lane is open or has a cashier on the way, and the door has counted nobody
for 15 minutes, or never has. `enter 0` counts nobody, and a closing lane isn't open. The screen
then says SHUT, shows no line or wait, and advises nothing. Doubts and bad lines still show.

Nothing is forgotten, and the usual screen is back once someone comes in, or a lane is opened or
called. So **staff who use the counted door at night bring the warning back for 15 minutes.** It
can also say SHUT while people are still shopping, or while the door counter is broken.

## What's proved
These are about the projection and what goes into it, and not about what shoppers will really do.

- **One shopper each.** The parts that a person is spread into add up to exactly the share of people
  who pay, which is from 40% to 100%. The estimated line and all the arrivals still to come from
  counted people never add up to more than came in. The allowance for people who are still outside,
  and a margin for chance in the line, are added on top of that.
- **Nobody is lost.** Each count and sale is added once, to its own minute, and stays there for four
  hours. Every paying shopper of those hours is either still to come or was due earlier. The line
  holds at least those who were due and hadn't paid, from the last minute that had no line to the
  start of this one. Only a reported sale makes a minute count as having had no line.
- **Walking time.** Every call that a key makes has the store's `--walk`, and is saved with a time
  no earlier than the key. The store gives each order to its own lane, and times the walk from it. A
  called lane has no speed or capacity until its walk is over, and until then the projected line is
  what it would be without the call. No sale or order shortens a walk, short of canceling the call.
- **Closing.** It's advised only if, without that lane, the wait meets the target right now and at
  every moment of the next half hour, and another lane stays open. While any open lane shows "idle",
  only an idle lane is advised to close.
- **Warning.** Unless the store is shut, the advice is "steady" or "close" exactly when the wait
  meets the target at every such moment. No other advice gets a calm word or color. A countdown ends
  at least a walk before the first minute that misses the target. It says "hold on" only if the wait
  meets the target from the moment that a cashier called now would arrive, and "no lane is left"
  only if every lane has a cashier or one on the way.
- **Idle lanes.** If some open lanes are idle and others aren't, and the wait would pass the target
  without the idle ones, then there's a doubt and no closing is advised, unless a sale that began in
  the last ten minutes is on record as showing an empty line.
- **Shut.** It says SHUT exactly when no lane is open or called, and no count that it has taken from
  the log has anyone coming in less than 15 minutes ago. That's in none of the calm or warning
  colors, and there's then no call to accept.
- **What's shown.** The report that the screen draws is worked out again after every change to the
  store. Its speeds are those of the store's own lanes, and its waits are their longest in each
  minute, to the second for waits of up to an hour.
- **Pauses.** The store gives each sale to its own lane. When a timed sale follows a pause of up to
  60 seconds, and isn't the first since the lane opened, the lane's average takes in the pause as
  well as the sale. That sale is never read as a sign of an empty line, and nor is the first since
  the lane opened. A sale without a length leaves the lane's speed alone.
- **Restarts.** In a real store, an order is confirmed only after it has been added to the log, and
  nothing else is ever saved. Its line reads back as the same order, which stands until that lane's
  next. A restart gives the store each whole, valid line once and in order. Each later read carries
  on from where the last one stopped, or else starts again with an empty store, even if it fails
  partway. The store never holds more people than those lines count, and each lane is as its orders
  left it.

### Where the proofs stop
- A claim is about calls that return. Indexes and overflow are checked as the program runs.
- The proofs about the log suppose that the file doesn't change during one read, and that an order
  was added on a line of its own. They say nothing of a crash or a power cut.
- A line that's more than a minute ahead of the clock is skipped, even if it's an order. That order
  counts once the clock reaches it.
- People are forgotten four hours after they came in, even if they were still in the line.
- A minute that's judged to have had no line may really have had one. Most of the estimated line is
  dropped then, and the waits and the advice are worked out from what's left.
- They end at the report and at the banner's word, color and countdown, before anything is drawn.

## What's only tested
- Learning the shopping time, the share who pay and each lane's speed, the allowance, the margin,
  how much of the line is kept after a minute that had none, and noticing a silent sensor. The tests
  use made-up crowds, and no real store's data. With the demo's crowd, following the advice keeps at
  least nine waits in ten within the target. With eight lanes and pauses that average 15 seconds, it
  does so over several days, though not on every one.
- Which sales count by their length alone, and that a long pause does show an empty line.
- That the margin is kept while no sale is reported.
- That a late sale brings back a line that was dropped, that late sales count toward the share who
  pay, and that skipped counts come back once a clock is put right.
- Which doubt is shown, which idle lane it names, that none is raised needlessly, and that a doubt
  turns STEADY into UNSURE.
- How many cashiers are asked for, that calling them all at the countdown's end is enough, that the
  countdown is no shorter than it need be, and that closing is advised at all, for the highest lane
  that can go.
- What the door's and the registers' lines mean, and noticing that the log was replaced or written
  over.
- That a confirmed order outlasts a power cut, a failing disk or a clock that was behind, and that
  several screens agree.
- Which key does what, that an allowed order isn't refused, and how the screen is drawn.
