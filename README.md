# Checkout Rush Warning
A full-screen terminal monitor for a supermarket's checkout supervisor. It follows door counts and
completed sales, learns how long people shop, and projects the next half hour at the registers. When
the open lanes won't keep up, it counts down to the last moment for calling a cashier.

    stet build -o tmp/rush
    tmp/rush --demo

The demo is a made-up store just before its evening rush. Press `b` to send in a coachload.

| Key | What it does |
|-|-|
| `a` | Accepts the call on the screen, even before its countdown ends |
| `1`-`9`, arrows | Chooses a lane |
| `c` | Calls a cashier to that lane, who counts once the walk is over |
| `o` | Marks it open, if its cashier is there already |
| `x` | Marks it as closing, or cancels its call |
| `n` | Asks how many are waiting. Type the number, then Enter, or Escape to cancel |
| `?`, `q` | Shows help, quits |
| `b`, `+`, `-`, Space | In the demo: a coachload, faster, slower, pause |

An `a` that's pressed before the screen names the next lane calls nobody, and says so. That goes by
what has been sent to the terminal, so **over a slow connection, wait to see each call go in.**

The screen needs 80 columns and 24 rows. That shows eight lanes at a time, and the arrows scroll to
any others. **Only the arrows reach a lane above 9:** typing `1` and `2` chooses lane 2.

## How long advice stays up
New advice is held for 60 seconds by the screen's clock, so that there's time to act on it. After
that the screen shows what the forecast then advises. The sentence about waits, the doubts, the
numbers and the charts are never held, so **CALL NOW can stand above waits that meet the target.**

- A call for one lane is one piece of advice. If the forecast drops it, its countdown runs on, and
  `a` still accepts it. STEADY and UNSURE are one piece too, and follow the doubts.
- After an order or a head count, from any screen, the forecast's advice shows at once and the 60
  seconds start again. They start at a restart too. SHUT comes and goes at once.

Advice goes early where holding it could do harm:

- STEADY, UNSURE and "can close" go as soon as the projected wait passes the target.
- "Can close" also goes if the wait would pass it without that lane, if that lane is selling and
  another is idle, or if there's a doubt.
- HOLD ON gives way to a call that's due before its 60 seconds are over.
- A countdown gives way to HOLD ON, or to another lane's that ends sooner. CALL NOW doesn't.

## In a real store
The door counters and registers add whole lines to a text file, and the monitor follows it.

    now=$(date -u +%Y-%m-%dT%H:%M:%SZ)
    printf '%s\n' "$now lane 1 open" "$now enter 40" >> store.log
    tmp/rush store.log --lanes 6 --target 180 --walk 120

`--target` is the longest acceptable wait, and `--walk` is how long a called cashier takes to come,
both in seconds. Each line is an RFC 3339 time, and then one of these:

| Line | Meaning |
|-|-|
| `enter`, `enter 3` | People came in. When nobody does, send `enter 0` every few minutes |
| `lane 2 sale`, `lane 2 sale 95s` | A sale ended. Its length teaches the monitor that lane's speed |
| `lane 4 call 120s`, `lane 4 open`, `lane 4 close` | An order, which the monitor adds for a key |
| `28 waiting` | A head count from 0 to 999, which the monitor adds for `n` |

Report each sale as it ends, though one that comes late still counts. Only a reported sale can show
that the line was empty, by the pause or gap before it. Until one does, or you give a head count,
the line and its margin are kept, however many lanes are silent. So **people who buy nothing, or
registers that report in batches or stop reporting, can cause a needless call.**

The file is all that's stored. A restart reads it again, at about three seconds for each year, and
several screens can share it. A new log starts afresh: **rotating it forgets the lanes, the calls
and all that was learned,** so do that rarely, and only while the store is shut.

### Head counts
The line is an estimate, and `n` corrects it. Count those who are waiting, and leave out anyone
who's being served. **Count when you check an idle lane, and every quarter of an hour in a rush.**
For 30 minutes the screen shows the latest, as "Counted 28 at 13:20", unless it says SHUT.

- It's the line until that minute ends, and the waits and the advice start from it. Only later
  arrivals, sales and signs of an empty line change it. The margin starts again from nothing.
- If it's below the estimate, the missing people are dropped from the line.
- If it's above, the extra people are first those who were dropped in the last 30 minutes, oldest
  first, and then those still shopping. If those are too few, the door missed some, and they're
  added.
- To put a slip right, count again within 60 seconds. The first then has no effect at all. **A
  count that was too high and is put right any later can hide a rush,** since those whom it took
  from the shoppers don't go back.
- A head count also replaces any that's already in the log and dated up to a minute ahead of it, as
  from a screen whose clock is fast. **One that's further ahead counts once its time comes.**
- Otherwise head counts go by their times, wherever they are in the log. Nothing is learned from
  them.

The line is remembered for as long as sales go on. **After four hours without a sale, people are
forgotten four hours after they came in,** and so are head counts. The estimate has two limits that
make it worth counting:

- **The first sale after a long silence shows an empty line,** unless a head count of one or more
  fell in that silence. So a cashier who comes back can cut the line to a quarter.
- **While no sale shows an empty line, errors add up.** If fewer people pay than it expects, the
  estimated line goes on growing until a head count puts it right.

### Pauses between sales
A register times a sale from the first scan to payment, which leaves out packing up and stepping
forward. A pause runs from the end of a lane's sale to the start of its next timed sale.

- A pause of up to 60 seconds is part of serving a shopper. It counts with that next sale's length
  toward the lane's speed, and the lane shows that whole time. It's no sign that the line was empty.
- A longer pause means that nobody was waiting, unless a head count of one or more falls in it.
  Either way, the sale counts by its length alone.
- The first sale after a lane opens counts by its length alone too, as does one that overlaps the
  sale before it or is reported out of order. Neither shows that the line was empty.
- Sales without a length teach no speed.

So **a store whose busy lanes often pause for over a minute will be warned too late.**

`--sale` is the whole time from one shopper to the next, pause included, and is 90 seconds by
default. A lane uses it until it has timed its own sales. A store whose sales carry no length must
set it, and not too low, or its lanes will seem faster than they are.

### Late sales
The trip and the share who pay are learned by comparing door counts with sales, in minutes that had
no line. The screen says "assumed" until 100 sales have been compared, so it always does in a store
whose sales never show an empty line.

Sales that are up to five minutes late teach about what prompt ones do. So do later ones, if all the
registers are equally late, until at about 50 minutes the figures turn rough and then stop being
learned. **A register that's over five minutes behind another makes trips seem longer.** Late sales
also leave their shoppers in the estimated line until they're reported.

### Idle lanes
An open lane shows "idle" once it has sold nothing for over three times its time for a shopper. It
still counts toward the speed, but its cashier may have gone. So the screen names the lowest, as in
"Lane 2 is idle, so check its cashier", while all of these hold:

- At least one open lane isn't idle.
- No sale that began in the last ten minutes shows an empty line, and there's been no head count of
  0 in that time.
- Without the idle lanes, the projected wait would pass the target. Cashiers on their way count.

STEADY then becomes UNSURE and no closing is advised. Advice to call is unchanged.

### A stuck door
The screen says "The door counter may be stuck" while all of these hold:

- The door isn't silent, so it has reported in the last ten minutes.
- It has reported for at least 20 minutes without counting anyone.
- At least five sales ended in the last ten minutes.

STEADY then becomes UNSURE, no closing is advised, and the trip and the share who pay aren't
learned. If the door counts someone in that time, it has come back, as after a silence: there's no
closing advice for half an hour, and no learning for 90 minutes.

**The log can't tell a stuck door from closing time,** so the doubt also shows when the last
shoppers are paying behind a locked door. **It misses a stuck door for the first 20 minutes, and
whenever sales are slower than that,** and it misses one that counts only some people.

### A shut store
The store is shut while no lane is open or has a cashier on the way, and neither the door nor a head
count has found anyone for 15 minutes. `enter 0` counts nobody, and a closing lane isn't open. The
screen then says SHUT, shows no line or wait, and advises nothing. Doubts and bad lines still show.

Nothing is forgotten, and the usual screen is back once someone comes in or is counted waiting, or a
lane is opened or called. So **staff who use the counted door at night bring the warning back for 15
minutes.** **SHUT doesn't wait for those who are still shopping,** and it can also show while the
door counter is broken.

### Other limits
- **A door that reports only every ten minutes gets the wrong pace,** with no doubt, and the
  forecast may then allow for no newcomers. Have it report at least every five.
- **People who pay sooner than expected are still expected,** which can cause a needless call.
- **A very quiet shop seems to have more people pay than it does.** With a sale every 20 minutes,
  it learns that everyone does.
- **Keep the registers' clocks right.** If they're fast, a screen that was stopped by Ctrl-Z can
  see pauses that never were, drop the line and say STEADY. Restart it instead.
- **Take out any line that's dated far ahead.** Once its time has passed, a restart learns nothing
  from the hours before it, and may say that counting has just begun. An order that's dated hours
  ahead does the same to a running screen.

## What's proved
These are about the forecast, and not about what shoppers will really do. They share some limits,
which are listed after them.

- **One shopper each.** However a person's trip is spread over time, it adds up to exactly the share
  of people who pay, which is from 40% to 100%. Those in line and those still shopping never
  outnumber those who came in, plus any whom a head count added. The allowance for people who are
  still outside, and a margin for chance, come on top of that.
- **Nobody is lost.** Each door count, sale and head count is kept once, in its own minute. Every
  paying shopper is either still shopping or has reached the registers. Those who reached them
  before this minute stay in the line until sales, a head count or a sign of an empty line take them
  out. Only a reported sale can be such a sign, and not if people were counted waiting in the pause
  before it. When a minute is four hours old, those who are left from it are carried over, as long
  as there's been a sale in the last four hours.
- **Head counts.** A head count stands when it's read, and replaces any that was read before it and
  is dated up to a minute ahead. It stays until one that's read later is dated within 60 seconds of
  it. It's the line until its minute ends, and the waits start from it, plus the margin. If it's
  above the estimate, the extra people are first those dropped in the last 30 minutes, then those
  still shopping, and only then new. Whoever it moves to the line is no longer shopping.
- **Walking time.** A call that you make is timed from no earlier than your key, and lasts the whole
  `--walk`. Until that's over, the lane adds nothing, and the projected line is what it would be
  without the call. No sale or order shortens a walk, short of canceling the call.
- **Closing.** A lane "can close" only if another stays open, and the wait without it meets the
  target from now through the next half hour. While any open lane shows "idle", only an idle lane is
  advised to close.
- **Warning.** The screen says STEADY, UNSURE or "can close" only if the wait meets the target from
  now through the next half hour. If the wait does meet it, the forecast advises one of those, or
  SHUT. No other advice gets a calm word or color. A countdown ends at least a walk before the first
  minute that misses the target. "No lane is left" means that each has a cashier or one on the way.
- **Holding on.** The forecast advises HOLD ON only if the wait meets the target from when a cashier
  called now would arrive. That may stop being true while HOLD ON is held on the screen.
- **Held advice.** What's proved of closing, warning, idle lanes and SHUT holds for held advice too,
  against the latest forecast. Whenever the forecast says to call now, so does the screen, though it
  may name another lane that has no cashier. Advice that the forecast has dropped is gone within 60
  seconds of appearing, or as soon as the number of orders and head counts changes. While the wait
  meets the target, advice otherwise stays for its full 60 seconds, unless it would break a rule
  here, or it's "can close" and there's a doubt.
- **Accepting.** `a` calls a lane only if the advice names it, and it's the one that was found to be
  on the screen when the key was pressed. Finding that is only tested.
- **Idle lanes.** If some open lanes are idle and others aren't, and the wait would pass the target
  without the idle ones, there's a doubt and no closing is advised. The exception is when a sale or
  a head count of 0 has shown an empty line in the last ten minutes.
- **A stuck door.** While the door has been found to seem stuck, there's a doubt, and the screen
  says neither STEADY nor "can close". Finding that is only tested.
- **Shut.** It says SHUT exactly when no lane is open or called, and neither the door nor a head
  count that stands has found anyone for 15 minutes. SHUT has no calm or warning color, and no call
  to accept.
- **What's shown.** The forecast is worked out again whenever the monitor takes in something new.
  Its speeds are those of the open lanes. Its wait for each minute is the longest in that minute,
  right to the second for waits of up to an hour.
- **Pauses.** A pause of up to 60 seconds before a timed sale counts toward that lane's speed,
  unless it's the first sale since the lane opened. Neither such a pause nor such a first sale is
  ever a sign of an empty line. A sale without a length leaves the speed alone.
- **Restarts.** An order or a head count is confirmed only once it's in the log, and reads back the
  same. Nothing else is ever saved. A restart takes each whole, valid line once and in order, and
  each lane is as its orders left it. Later reads carry on from there or start afresh, even if one
  fails partway, so no line counts twice.

### Where the proofs stop
- **One long pause is taken for an empty line, even if there was a line** or it was counted just
  before. So is one long sale that has no length. Three quarters of the estimated line are dropped
  then, and the waits and the advice go by what's left.
- **Every open lane counts as serving, even an idle one.** So "can close" may rely on a cashier who
  has gone, when every open lane is idle or the line was lately empty.
- After four hours without a sale, people are forgotten even if they're still in the line.
- Walks and holds go by the clock, so putting it forward shortens them. A line that's more than a
  minute ahead of the clock is skipped, though an order or a head count counts once its time comes.
- Orders go by their place in the log, and not by their times.
- The proofs suppose that the log doesn't change during one read, and that an order or a head count
  was added on a line of its own. They don't cover edits to lines that were already read, a crash or
  a power cut.
- They end before anything is drawn, and don't rule out a panic. Indexes and overflow are checked as
  the program runs.

## What's only tested
- Learning the shopping time, the share who pay and each lane's speed, the allowance, the margin,
  how much of the line is kept after a minute that had none, and noticing a silent sensor. The tests
  use made-up crowds, and no real store's data. With the demo's crowd, following the advice keeps at
  least nine waits in ten within the target. With eight lanes and pauses that average 15 seconds, it
  does so over several days, though not on every one.
- How a trip is spread over the minutes, and so when each shopper is due at the registers.
- Which sales count by their length alone, and that a long pause does show an empty line.
- That the margin is kept while no sale is reported, and starts again at a head count.
- For head counts: which door counts, sales and signs came before one, who was dropped and when,
  that the oldest come back first, that the same share is taken from each minute, where a pause
  starts and ends, and that a slip makes no difference, nor does the place in the log of one that
  stands. The line and those shopping are compared with a slow model of these rules. Also that
  screens whose clocks are up to a minute apart agree on the latest.
- That what's carried over from one minute to the next adds up to the right line after many hours,
  and when the four hours without a sale begin and end. These are compared with the same slow model.
- That a late sale brings back a line that was dropped, and that skipped counts come back once a
  clock is put right.
- That sales which are up to five minutes late teach about what prompt ones do, that later ones
  count toward the share who pay, and when the screen says "assumed".
- Which doubt is shown, which idle lane it names, and that none is raised needlessly.
- When the door seems stuck or has come back, and that nothing is learned while it's stuck. These
  are compared with a slow model.
- How many cashiers are asked for, that calling them all at the countdown's end is enough, that the
  countdown is no shorter than it need be, and that closing is advised at all, for the highest lane
  that can go.
- That the screen keeps up with the log and the clock, draws the held advice, and keeps its hold
  from one forecast to the next. Also which advice is held while the wait is over the target, and
  that HOLD ON gives way to a countdown in time.
- What the door's and the registers' lines mean, and noticing that the log was replaced or written
  over. **An edit that keeps the log's length can be missed,** so restart after one.
- That a confirmed order or head count outlasts a power cut, a failing disk or a clock that was
  behind, that a head count shows right after Enter, and that several screens agree.
- Which lane was on the screen when `a` was pressed, in a burst of keys or while it was frozen.
- Which key does what, that an allowed order isn't refused, and how the screen is drawn.
