# Notes

## Rules that must always hold
1. Nobody who comes through the door is counted as more than one shopper, however their trip to the
   registers is spread over time.
2. A cashier I've called adds nothing until their walking time has passed.
3. I'm never told to close a lane if the projected wait would then go over the target.
4. If the projected wait goes over the target, the screen never says that all is well, and the
   countdown ends early enough for the cashier to walk over.
5. A restart loses no call, closing or head count that the screen accepted, and counts nobody twice.
6. A busy lane that times its sales is never taken to be faster because up to a minute of each
   shopper's time fell between two sales.
7. I'm never told to close a lane that is selling while another open lane shows "idle".
8. Nobody is dropped from the estimated line just because lanes have reported nothing, until four
   hours have passed without a sale.
9. It never says SHUT while a lane is open or called, or within 15 minutes of someone coming in.
10. Right after I give a head count, the screen shows that line unless it says SHUT, and its waits
    and advice start from it.
11. Nobody is both in the counted line and still shopping. A head count adds people only when it's
    more than the line, those dropped in the last 30 minutes and those still shopping together.
12. `a` only ever calls the lane that was named on the screen when I pressed it.
13. Advice that the forecast no longer gives is gone within 60 seconds of first appearing.
14. A restart never puts an earlier head count in place of one that I gave, as long as the screens'
    clocks are within a minute of each other.
15. I'm never told STEADY, or that a lane can close, while the door seems stuck.

## Other rules
- The door counters and the registers add lines to one text file, which the program follows. The
  supervisor's orders and head counts go in the same file.
- "Only one shopper" means never more than one. Families and browsers make fewer sales than door
  counts, so the program learns what share of people pay, and starts by assuming that all do.
- People who haven't come in yet are a separate allowance, drawn apart from the counted shoppers,
  which assumes that the door keeps its usual recent pace. So a lasting rise at the door raises the
  allowance too, though a single burst doesn't.
- The store is treated as having one line, which every open lane serves. A wait is that line divided
  by the speed of the lanes that are open at the time.
- Waits are judged at every moment from now on, with each minute's arrivals coming evenly through
  it. The chart shows the longest in each minute.
- Projected waits include a margin for chance, which grows with the sales since the last head count
  or minute that had no line, going back four hours at most.
- What's learned applies to all who came in during the last four hours. Those from before then keep
  the trip and the share that held when they were carried over.
- New advice is held for 60 seconds by the screen's clock, and any order or head count starts them
  again with the forecast's advice. Rule 13 counts from then. A key that's refused starts nothing.
- Rules 3, 4 and 7 outrank the hold, no hold makes a call late, and a doubt ends "can close" at
  once. So near the target, calm advice can be up for only a few seconds.
- While the forecast gives the call that's shown, its countdown and the number to follow are the
  forecast's latest. Once it's dropped they stay as they last were, and the countdown can run on to
  CALL NOW.
- If the advice moves to another lane between the press of `a` and its handling, for any reason,
  nobody is called.
- Advice that comes after SHUT, or in place of some that couldn't be held, is new.
- A clock that's set back by more than a minute ends the hold. So does a log that's replaced by one
  with a different number of orders and head counts, or whose lanes don't fit the advice.
- The rules below say what the forecast advises, which the screen may then hold.
- One call is advised at a time, for the lowest closed lane.
- While any lane shows "idle", only an idle lane is advised to close: the highest one that can go.
  If none can, no closing is advised. With no idle lane, it's the highest open lane that can go, and
  never the lowest.
- Closing is advised only if the other lanes could take a quarter more arrivals than expected, and
  no cashier is on the way. The supervisor may still close any lane.
- A closing lane adds no capacity, and shows as closed after five minutes.
- Closing isn't advised while the log can't be read, after ten minutes without a word from the door,
  or after ten minutes without a sale when at least five shoppers were due. Nor is it for the first
  half hour after the door counter starts or comes back.
- A stuck door's 20 minutes run from when it last counted someone, or from when it started or came
  back if that's later. A sale that ended exactly ten minutes ago is one of the five.
- One doubt is shown at a time, in this order: the log, the door (silent or stuck), the registers,
  an idle lane, and counting having just begun.
- Learning starts 90 minutes after the door counter starts or comes back. Until 100 sales have been
  followed by a minute that had no line, and the door has counted someone, trips are assumed to take
  20 minutes, and everyone to pay. It finds an average from 3 to 60 minutes and a share from 40% to
  100%, and goes mostly by the last thousand sales. While there's always a line, the figures stay.
- Lane speeds follow the sales even while the door is silent or seems stuck.
- A head count that's dated over a minute ahead counts once its time comes, even if I've given
  another since. A restart can show it up to a minute sooner.
- Learning ignores head counts, even for a pause that one fell in.
- A minute is learned from once a sale from eight minutes later has been reported, unless it's an
  hour old by then. A sale that's reported after that still counts toward the share who pay, with
  the next minute.
- A pause counts toward a lane's speed even if the lane is closing or closed, or the sale before it
  had no length.
- A minute is taken to have had no line if an open lane began a timed sale in it more than 60
  seconds after it last sold. For a sale without a length, the gap between sales has to be over
  twice the lane's time plus 20 seconds. The first sale after a lane opens shows nothing, since its
  cashier may have come late.
- That's taken back, lane by lane, if a sale that's reported late shows that the lane was serving
  after all. The line that was dropped then comes back.
- A head count falls in a pause from the moment that the earlier sale ends until just before the
  next one begins, or just before it ends if it has no length.
- A sign of an empty line drops people at the end of its minute, or at a head count later in that
  minute. A head count can bring them back for 30 minutes from then, or exactly 30.
- Those still shopping at a head count are the people who had come in by then. For the rest of that
  minute, the first bar of the arrivals chart has only those who are due after it.
- Of two head counts that are dated within 60 seconds of each other, the one that's later in the log
  stands, whoever wrote them. So in a run of those, only the last does.
- A later head count that isn't within 60 seconds doesn't cut short an earlier one's hold on SHUT,
  or the ten minutes for which a 0 shows an empty line.
- While it asks for a head count, a fourth digit is ignored, and so is Enter with nothing typed. The
  terminal's own Ctrl-C, Ctrl-Z and Ctrl-L still work. Alt with a key cancels, since a terminal
  sends that as Escape and the key.
- SHUT is in the terminal's own text color. Both charts are left out then, since any arrival would
  be a red bar. The door's pace, those still shopping and the demo's "true line" stay.
- Only an order opens a lane. A sale at a closed lane counts as a sale, and leaves it closed.
- A bad line is skipped, and the screen shows how many were and the last one's reason. That includes
  a lane that the store doesn't have, a door count above 10,000, a head count above 999, a length
  above an hour, and a time more than a minute ahead. Blank lines and those that start with `#` are
  ignored.
- A line that's up to a minute ahead is taken to have happened when it's read.
- Lines may be out of order. A count that's more than four hours late has no effect.
- The log has to exist at the start. If it's replaced or cut short, or the clock is set back by more
  than a minute, all that was known is dropped and the log is read from its first line.
- An order or a head count that was skipped for being ahead of the clock isn't lost: the log is read
  again from its first line once the clock reaches its time. The same goes for a door count or a
  sale, but only if the clock has since been put forward by more than a minute.
- An order or a head count is refused while the log can't be read or written. One that's saved just
  before the log becomes unreadable is answered with "Saved", and shows once the log can be read.
