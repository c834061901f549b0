# Notes

## Rules that must always hold
1. Nobody is counted as more than one shopper, however their trip to the registers is spread over
   time, and nobody is both in a counted line and still shopping. A head count adds people only when
   it's more than the line, those dropped in the last 30 minutes and those still shopping together.
2. A cashier I've called adds nothing until their walking time has passed.
3. I'm never told to close a lane if the projected wait would then go over the target, if that lane
   is selling while another shows "idle", or while the door seems stuck.
4. If the projected wait goes over the target, the screen never says that all is well, and the
   countdown ends early enough for the cashier to walk over. Nor does it say STEADY while the door
   seems stuck.
5. A restart loses no call, closing or head count that the screen accepted, and counts nobody twice.
   It never puts an earlier head count in place of one that I gave, as long as the screens' clocks
   are within a minute of each other.
6. A busy lane that times its sales is never taken to be faster because up to a minute of each
   shopper's time fell between two sales.
7. Nobody is dropped from the estimated line just because lanes have reported nothing, until four
   hours have passed without a sale.
8. It never says SHUT while a lane is open or called, or within 15 minutes of someone coming in.
9. Right after I give a head count, the screen shows that line unless it says SHUT, and its waits
   and advice start from it.
10. `a` only ever calls the lane that was named on the screen when I pressed it.
11. Advice that the forecast no longer gives is gone within 60 seconds of first appearing, or of the
    last order or head count. Holding it never breaks rule 3 or 4, or makes a call late.

## Other rules
These are the ones that neither SPEC.md nor README.md gives.

### The forecast
- A lasting rise at the door raises the allowance for newcomers, though a single burst doesn't.
- A wait is the line divided by the speed of the lanes that are open at the time. Waits are judged
  at every moment from now on, with each minute's arrivals coming evenly through it.
- The margin grows with the sales since the last head count or minute that had no line, going back
  four hours at most.
- A pause counts toward a lane's speed even if the lane is closing or closed, or the sale before it
  had no length. A sale at a closed lane counts as a sale.
- A closing lane adds no capacity, and shows as closed after five minutes.

### Signs of an empty line
- A long pause is a sign only at an open lane, and belongs to the minute in which the next sale
  began. For a sale without a length, the gap between sales has to be over twice the lane's time
  plus 20 seconds.
- A sign drops people at the end of its minute, or at a head count later in that minute. A head
  count can bring them back for 30 minutes from then, or exactly 30.
- A sign is taken back, lane by lane, if a sale that's reported late shows that the lane was serving
  after all. The line that was dropped then comes back.

### Head counts
- A head count falls in a pause from the moment that the earlier sale ends until just before the
  next one begins, or just before it ends if it has no length.
- Those still shopping at a head count are the people who had come in by then. For the rest of that
  minute, the first bar of the arrivals chart has only those who are due after it.
- A head count that doesn't replace an earlier one doesn't cut short that one's hold on SHUT, or the
  ten minutes for which a 0 shows an empty line.
- While it asks for a head count, a fourth digit is ignored, and so is Enter with nothing typed. The
  terminal's own Ctrl-C, Ctrl-Z and Ctrl-L still work. Alt with a key cancels, since a terminal
  sends that as Escape and the key.

### Advice and doubts
- One call is advised at a time, for the lowest closed lane, or else the lowest that's closing.
- While any lane shows "idle", the lane to close is the highest idle one that can go, if there is
  one. Otherwise it's the highest open lane that can go, and never the lowest.
- Closing is first advised only if the other lanes could take a quarter more arrivals than expected,
  and no cashier is on the way. The supervisor may still close any lane.
- One doubt is shown at a time, which is the first that applies in README.md's table.
- The shoppers who were due at silent registers go by the door alone, and not by head counts.
- A stuck door's 20 minutes run from when it last counted someone, or from when it started or came
  back if that's later. A sale that ended exactly ten minutes ago is one of the five.
- SHUT is in the terminal's own text color. Both charts are left out then, since any arrival would
  be a red bar. The door's pace, those still shopping and the demo's "true line" stay.

### Holding advice
- While the forecast gives the call that's shown, its countdown and the number to follow are the
  forecast's latest. Once it's dropped they stay as they last were, and the countdown can run on to
  CALL NOW.
- Advice that comes after SHUT, or in place of some that couldn't be held, starts a new 60 seconds.
  A key that's refused doesn't.
- A clock that's set back by more than a minute ends the hold. So does a log that's replaced by one
  with a different number of orders and head counts, or whose lanes don't fit the advice.
- If the advice moves to another lane between the press of `a` and its handling, for any reason,
  nobody is called.

### Learning
- It finds a trip from 3 to 60 minutes and a share from 40% to 100%, and goes mostly by the last
  thousand sales. They're assumed until the door has counted someone, and they stay as they are
  while there's always a line. A long pause is learned from even if a head count fell in it.
- A minute is learned from once a sale from eight minutes later has been reported, unless it's an
  hour old by then. A sale that's reported after that still counts toward the share who pay, with
  the next minute.
- What's learned applies to all who came in during the last four hours. Those from before then keep
  the trip and the share that held when they were carried over.

### The log
- A bad line is skipped, and the screen shows how many were and the last one's reason. That includes
  a lane that the store doesn't have, a door count above 10,000, a head count above 999, a length
  above an hour, and a time more than a minute ahead. Blank lines and those that start with `#` are
  ignored.
- Lines may be out of order. One that's up to a minute ahead is taken to have happened when it's
  read, and a count that's more than four hours late has no effect.
- The log has to exist at the start. All that was known is dropped, and it's read again from its
  first line, in these cases:
  - It's replaced or cut short, or the clock is set back by more than a minute.
  - The clock reaches an order or a head count that was skipped for being ahead. A restart can show
    that one up to a minute sooner.
  - The clock reaches a door count or a sale that was skipped for being ahead, and has since been
    put forward by more than a minute.
- An order or a head count is refused while the log can't be read or written. One that's saved just
  before the log becomes unreadable is answered with "Saved", and shows once the log can be read.
