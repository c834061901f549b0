# Reviews

## 2027-01-07, at ef98714
I read all of the program, and ran the build on a terminal. I tried odd but allowed lines, a torn
last line, a link, a pipe, and logs that were rotated, written over or locked. I also tried two
screens at once, repeated keys, 999 lanes, the extremes of each option, 72,000 of the largest door
counts, and a week of an independent made-up store. Nothing panicked or was slow. A dropped call was
held for 60 seconds, and over a simulated day no dropped advice outstayed them.

The cases below use `--lanes 4`, with lanes 1 to 3 open, unless they say otherwise.

### Bugs
**1. If every register reports a few minutes late, nothing is learned, but it says "learned".**
- Input: for 12 hours, the door reports `enter 3` each minute. From minute 20, the lanes take turns
  to end a `sale 50s` every 40 seconds, so half of the people pay and nobody waits. Each sale has
  its right time, but reaches the log four minutes later, after the door's lines up to then.
- Right answer: about 50% pay, and no call. NOTES.md says that a sale that's over three minutes late
  "still counts toward the share who pay". The very same lines in time order give "50% pay
  (learned)", 30 shopping and STEADY.
- It showed "20 min a trip, 100% pay (learned)", 60 shopping, 15 in line and CALL NOW, with no
  doubt.
- The demo's crowd does the same. With 10-minute trips and 70% paying, three days teach it 9 minutes
  and 70% if sales are prompt. If they're three minutes late, it has "learned" 20 minutes and 100%.

**2. A second `a` can call a lane that the screen hasn't named.**
- Input: the default eight lanes, `enter 200` ten minutes ago, and `lane 1 open`. The screen says
  "Call a cashier to lane 2 now". Hold the log's `flock` for a second and a half, as another screen
  does while it saves to a slow disk. Press `a`, and again a second later, since nothing has
  changed.
- Right answer: only lane 2 is called. The screen named lane 2 at both presses, and rule 12 says
  that `a` only ever calls the lane that the screen names.
- The log gained `lane 2 call 180s` and `lane 3 call 180s`. Lane 3 then counts toward the speed
  after its walk, though the supervisor meant to fetch one cashier. With no lock, `aa` in one burst
  does the same, 2 ms apart.

**3. A corrected log of the same length that's copied over the old one goes unnoticed.**
- Input: the lanes opened 40 minutes ago, and nothing has been sold. The door has reported `enter 0`
  each minute, but `enter 10` twelve minutes ago. While the screen runs, change that to `enter 90`
  in a copy, and `cp` the copy over the log.
- Right answer: NOTES.md says that a replaced log is read from its first line. A second screen on
  the same file shows 65 shopping, 25 in line and CALL NOW.
- The first screen kept 7 shopping, 3 in line and "Lane 3 can close", with no warning. It still did
  a minute later, after another line had been added.

### For the owner to decide
These follow README.md or NOTES.md, and some were settled before. I saw each, and each could hurt.

- **One long pause undoes a fresh head count.** With `enter 2` each minute and three lanes making
  80-second sales without a break, I counted 20. Ten seconds later, one cashier paused. Four minutes
  on, a 60-second pause gives CALL NOW and 16 in line, but a 61-second one gives STEADY and 3. Where
  sales have no length, one 201-second sale does the same, with 1 in line instead of 12. So do two
  cashiers who come back to an uncounted line of 28. Should one lane's pause count for so much?
- **A slip that's put right after 60 seconds hides a rush.** Five minutes after `enter 90`, it
  counts down to a call, with 86 shopping. If I typed 99 three minutes ago, and 2 seventy seconds
  later, it says 0 shopping and "Lane 3 can close". Should a lower count give shoppers back?
- **"Can close" can rely on an idle lane.** With only lane 1 selling and a head count of 0 two
  minutes ago, it says "Lane 3 can close", and counts on idle lane 2. It also says so when all three
  are idle.
- **Some advice is still brief,** as the open questions in NOTES.md say. In a simulated day of
  following it, 9 of 133 pieces went early: six STEADY, one of them after a second, and three HOLD
  ON. No call did.
- **Orders go by their place in the log,** though NOTES.md says that lines may be out of order. A
  `lane 2 close` that's followed by an older `lane 2 open` leaves the lane open, and counted.
- **A door that reports every ten minutes gets the wrong pace,** with no doubt. For a steady 2 a
  minute, it shows 4.0, and five minutes later 0.0, which allows for no newcomers at all.
- **SHUT can show in a store that has shoppers.** Rotating the log in a rush turned RUSH into SHUT,
  and lost a call. It also says SHUT beside "25 shopping", 16 minutes after 40 came in to no lane.
- **After four hours without an empty line,** a true head count of 62 cut those shopping from 42 to
  19. This is already planned for a later ticket.
