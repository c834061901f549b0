# Notes

## Open questions
- **Should the first sale after a long silence show an empty line?** It does, like any after a
  pause. So a cashier who comes back, or a register that lost its sales in an outage, cuts the line
  to a quarter. With 28 waiting, two cashiers who come back a minute apart turn CALL NOW into STEADY
  and 3 in line. Ignoring very long pauses would stop that, but a quiet store has few others.
  Closing the lane and opening it again avoids it.
- **Should the line outlast four hours?** Counts and sales are forgotten at that age, whatever the
  lanes have reported, and so is their part of the line and its margin. I take that as no breach of
  rule 8. Keeping them would carry last night's browsers into the morning's line.
- **Should SHUT wait for those who are still shopping?** It doesn't. If 40 people come in and no
  lane is open, it says SHUT 15 minutes later, beside "26 shopping". Waiting for them would keep the
  warning up after closing time, since the estimate tails off slowly.

## Rules that must always hold
1. Nobody who comes through the door is counted as more than one shopper, however their trip to the
   registers is spread over time.
2. A cashier I've called adds nothing until their walking time has passed.
3. I'm never told to close a lane if the projected wait would then go over the target.
4. If the projected wait goes over the target, the screen never says that all is well, and the
   countdown ends early enough for the cashier to walk over.
5. A restart loses no call or closing that the screen accepted, and counts nobody twice.
6. A busy lane that times its sales is never taken to be faster because up to a minute of each
   shopper's time fell between two sales.
7. I'm never told to close a lane that is selling while another open lane shows "idle".
8. Nobody is dropped from the estimated line just because lanes have reported nothing.
9. It never says SHUT while a lane is open or called, or within 15 minutes of someone coming in.

## Other rules
- The door counters and the registers add lines to one text file, which the program follows. The
  supervisor's orders go in the same file.
- "Only one shopper" means never more than one. Families and browsers make fewer sales than door
  counts, so the program learns what share of people pay, and starts by assuming that all do.
- People who haven't come in yet are a separate allowance, drawn apart from the counted shoppers,
  which assumes that the door keeps its usual recent pace. So a lasting rise at the door raises the
  allowance too, though a single burst doesn't.
- The store is treated as having one line, which every open lane serves. A wait is that line divided
  by the speed of the lanes that are open at the time.
- Waits are judged at every moment from now on, with each minute's arrivals coming evenly through
  it. The chart shows the longest in each minute.
- Projected waits include a margin for chance, which grows until a minute has had no line.
- One call is advised at a time, for the lowest closed lane.
- While any lane shows "idle", only an idle lane is advised to close: the highest one that can go.
  If none can, no closing is advised. With no idle lane, it's the highest open lane that can go, and
  never the lowest.
- Closing is advised only if the other lanes could take a quarter more arrivals than expected, and
  no cashier is on the way. The supervisor may still close any lane.
- A closing lane adds no capacity, and shows as closed after five minutes.
- Closing isn't advised while the log can't be read, after ten minutes without a word from the door,
  or after ten minutes without a sale when at least five shoppers were due. Nor is it for the first
  half hour after the door counter starts or comes back.
- One doubt is shown at a time, in this order: the log, the door, the registers, an idle lane, and
  counting having just begun.
- Learning starts 90 minutes after the door counter starts or comes back. Until it has seen 100
  sales, trips are assumed to take 20 minutes, and everyone to pay. It finds an average from 3 to 60
  minutes and a share from 40% to 100%, and goes mostly by the last thousand sales.
- A sale that's reported over three minutes late still counts toward the share who pay. It's learned
  from as if it were three minutes old, so many such sales make trips seem longer than they are.
- A pause counts toward a lane's speed even if the lane is closing or closed, or the sale before it
  had no length.
- A minute is taken to have had no line if an open lane began a timed sale in it more than 60
  seconds after it last sold. For a sale without a length, the gap between sales has to be over
  twice the lane's time plus 20 seconds. The first sale after a lane opens shows nothing, since its
  cashier may have come late.
- That's taken back, lane by lane, if a sale that's reported late shows that the lane was serving
  after all. The line that was dropped then comes back.
- SHUT is in the terminal's own text color. Both charts are left out then, since any arrival would
  be a red bar. The door's pace, those still shopping and the demo's "true line" stay.
- Only an order opens a lane. A sale at a closed lane counts as a sale, and leaves it closed.
- A bad line is skipped, and the screen shows how many were and the last one's reason. That includes
  a lane that the store doesn't have, a count above 10,000, a length above an hour, and a time more
  than a minute ahead. Blank lines and those that start with `#` are ignored.
- A line that's up to a minute ahead is taken to have happened when it's read.
- Lines may be out of order. A count that's more than four hours late has no effect.
- The log has to exist at the start. If it's replaced or cut short, or the clock is set back by more
  than a minute, all that was known is dropped and the log is read from its first line.
- An order that was skipped for being ahead of the clock isn't lost: the log is read again from its
  first line once the clock reaches that order's time. The same goes for a count or a sale, but only
  if the clock has since been put forward by more than a minute.
- An order is refused while the log can't be read or written. One that's saved just before the log
  becomes unreadable is answered with "Saved", and shows once the log can be read.
