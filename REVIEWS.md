# Reviews

## 2027-01-07, at ef98714
I read all of the program, and ran the build on a terminal. I tried odd but allowed lines, a torn
last line, a link, a pipe, and logs that were rotated, written over or locked. I also tried two
screens at once, repeated keys, 999 lanes, the extremes of each option, 72,000 of the largest door
counts, and a week of an independent made-up store. Nothing panicked or was slow. A dropped call was
held for 60 seconds, and over a simulated day no dropped advice outstayed them.

The cases below use `--lanes 4`, with lanes 1 to 3 open, unless they say otherwise.

### Bugs
**1. If every register reports a few minutes late, nothing is learned, but it says "learned".**
- Input: for 12 hours, the door reports `enter 3` each minute. From minute 20, the lanes take turns
  to end a `sale 50s` every 40 seconds, so half of the people pay and nobody waits. Each sale has
  its right time, but reaches the log four minutes later, after the door's lines up to then.
- Right answer: about 50% pay, and no call. NOTES.md says that a sale that's over three minutes late
  "still counts toward the share who pay". The very same lines in time order give "50% pay
  (learned)", 30 shopping and STEADY.
- It showed "20 min a trip, 100% pay (learned)", 60 shopping, 15 in line and CALL NOW, with no
  doubt.
- The demo's crowd does the same. With 10-minute trips and 70% paying, three days teach it 9 minutes
  and 70% if sales are prompt. If they're three minutes late, it has "learned" 20 minutes and 100%.

**2. A second `a` can call a lane that the screen hasn't named.**
- Input: the default eight lanes, `enter 200` ten minutes ago, and `lane 1 open`. The screen says
  "Call a cashier to lane 2 now". Hold the log's `flock` for a second and a half, as another screen
  does while it saves to a slow disk. Press `a`, and again a second later, since nothing has
  changed.
- Right answer: only lane 2 is called. The screen named lane 2 at both presses, and rule 12 says
  that `a` only ever calls the lane that the screen names.
- The log gained `lane 2 call 180s` and `lane 3 call 180s`. Lane 3 then counts toward the speed
  after its walk, though the supervisor meant to fetch one cashier. With no lock, `aa` in one burst
  does the same, 2 ms apart.

**3. A corrected log of the same length that's copied over the old one goes unnoticed.**
- Input: the lanes opened 40 minutes ago, and nothing has been sold. The door has reported `enter 0`
  each minute, but `enter 10` twelve minutes ago. While the screen runs, change that to `enter 90`
  in a copy, and `cp` the copy over the log.
- Right answer: NOTES.md says that a replaced log is read from its first line. A second screen on
  the same file shows 65 shopping, 25 in line and CALL NOW.
- The first screen kept 7 shopping, 3 in line and "Lane 3 can close", with no warning. It still did
  a minute later, after another line had been added.

### For the owner to decide
These follow README.md or NOTES.md, and some were settled before. I saw each, and each could hurt.

- **One long pause undoes a fresh head count.** With `enter 2` each minute and three lanes making
  80-second sales without a break, I counted 20. Ten seconds later, one cashier paused. Four minutes
  on, a 60-second pause gives CALL NOW and 16 in line, but a 61-second one gives STEADY and 3. Where
  sales have no length, one 201-second sale does the same, with 1 in line instead of 12. So do two
  cashiers who come back to an uncounted line of 28. Should one lane's pause count for so much?
- **A slip that's put right after 60 seconds hides a rush.** Five minutes after `enter 90`, it
  counts down to a call, with 86 shopping. If I typed 99 three minutes ago, and 2 seventy seconds
  later, it says 0 shopping and "Lane 3 can close". Should a lower count give shoppers back?
- **"Can close" can rely on an idle lane.** With only lane 1 selling and a head count of 0 two
  minutes ago, it says "Lane 3 can close", and counts on idle lane 2. It also says so when all three
  are idle.
- **Some advice is still brief,** as the open questions in NOTES.md say. In a simulated day of
  following it, 9 of 133 pieces went early: six STEADY, one of them after a second, and three HOLD
  ON. No call did.
- **Orders go by their place in the log,** though NOTES.md says that lines may be out of order. A
  `lane 2 close` that's followed by an older `lane 2 open` leaves the lane open, and counted.
- **A door that reports every ten minutes gets the wrong pace,** with no doubt. For a steady 2 a
  minute, it shows 4.0, and five minutes later 0.0, which allows for no newcomers at all.
- **SHUT can show in a store that has shoppers.** Rotating the log in a rush turned RUSH into SHUT,
  and lost a call. It also says SHUT beside "25 shopping", 16 minutes after 40 came in to no lane.
- **After four hours without an empty line,** a true head count of 62 cut those shopping from 42 to
  19. This is already planned for a later ticket.

## 2027-01-07, second review, at a463599
The code is the same as above. I read it all, and ran the build on a terminal, where the first
review didn't go: clocks that disagree, what a restart or Ctrl-Z changes, and sensors that are wrong
without being silent. I also tried help, the head count prompt, 12 lanes, resizing down to one cell,
time zones, dates from year 0 to 9999, and logs that were doubled, reversed or sorted by source.
Nothing panicked or was slow. Learning was close to the known answer in made-up stores of 2 to 40
lanes, with trips of 4 to 58 minutes, and with or without sale lengths.

All three bugs need a line that's ahead of the screen's clock. The cases use `--lanes 4`, with lanes
1 to 3 open. In the **calm store**, the door has reported `enter 3` each minute for 12 hours or so.
From minute 20 the lanes take turns to end a `sale 50s` every 40 seconds, so half of the people pay.

### Bugs
**1. A restart loses a head count, if another screen's clock is a little fast.**
- Input: the calm store. At 09:07:53 the log gains `2 waiting`, dated 09:08:23, as from a screen
  that's 30 seconds fast. Ten seconds later I put it right with `n`, `28`, Enter. A minute after
  that, I quit and start again.
- Right answer: still 28. The screen said "Your head count of 28 is in", and rule 5 says that a
  restart loses no head count that it accepted. Clocks may be a minute ahead.
- Until I quit, it showed "Counted 28 at 09:08", 28 in line and CALL NOW. After the restart it
  showed "Counted 2 at 09:08", 3 in line and "Lane 3 can close", with no warning.

**2. Ctrl-Z for a minute can turn CALL NOW into STEADY, if the registers' clock is a little fast.**
- Input: for an hour the door has reported `enter 2` each minute. From minute 20 each lane ends a
  `sale 60s` every 90 seconds, and dates it 45 seconds ahead. I start it two minutes after a head
  count of 20. After 90 seconds, just before the next three sales, I press Ctrl-Z. I type `fg` 60
  seconds later.
- Right answer: still CALL NOW. Every pause is 30 seconds, in life and in the log, and README.md
  says that a pause of up to 60 is no sign of an empty line. A screen that was left running, and one
  started afresh, both showed 16 in line, waits of nearly nine minutes and CALL NOW.
- A minute after `fg`, it showed 3 in line and STEADY, with no doubt.

**3. One line with a wrong time makes a restart lose all that was learned since.**
- Input: the calm store. After its first hour, one extra `lane 1 sale 50s` is dated 12 hours ahead.
  All other lines are right, and in order. Restart once the clock has passed that line's time.
- Right answer: what the running screen showed, give or take one sale. It had skipped that line, and
  said "50% pay (learned)", about 30 shopping and "Lane 3 can close". So does a restart without it.
- The restart said "100% pay (assumed)", 57 shopping and UNSURE. It also said "Counting began under
  half an hour ago", though the door had never missed a minute. Where the line's time was 40 minutes
  past, it said 63 shopping and STEADY, with no doubt and no bad line.
- An order that was dated hours ahead gave the same false doubt on a running screen, when it fell
  due.

### For the owner to decide
No rule forbids these. I saw each, and each could hurt.

- **A door that's stuck at `enter 0` raises no doubt.** After 45 minutes of that, with sales going
  on as before, STEADY had become "Lane 3 can close" and a trip had gone from 20 minutes to 53. In
  another store, two hours after an eight-hour fault was over, it showed 45 shopping instead of 84.
  Should sales with nobody coming in be a doubt?
- **People who pay early are still expected.** After `enter 60` into an empty store, all 60 paid
  within 19 minutes. Six minutes later it showed 19 shopping, 11 in line and CALL NOW, with no
  doubt. Should sales beyond the line be taken from those still shopping?
- **Typing a lane above 9 acts on another.** With 12 lanes open, `1`, `2`, `x` closes lane 2. It
  does say so, and the arrows reach lane 12.
- **A very quiet shop learns that everyone pays.** With two people and one sale every 20 minutes for
  five days, it said "100% pay (learned)". Every 15 minutes gave 72%, and every 10 gave 49%.
