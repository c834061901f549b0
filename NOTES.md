# Notes

## Open questions
- **Where do the counts come from?** The spec doesn't say. The door counters and the registers add
  lines to one text file, which the program follows. The supervisor's orders go in the same file.
- **Does everyone who comes in buy something?** "Only one shopper" is read as "never more than
  one". Families and browsers make fewer sales than door counts, so the program learns what share of
  people pay, and starts by assuming that all do.
- **What about people who haven't come in yet?** Many of those who'll pay in half an hour are still
  outside, and leaving them out would make every forecast fade away. They're a separate allowance,
  drawn apart from the counted shoppers, which assumes that the door keeps its usual recent pace.

## Rules that must always hold
1. Nobody who comes through the door is counted as more than one shopper, however their trip to the
   registers is spread over time.
2. A cashier I've called adds nothing until their walking time has passed.
3. I'm never told to close a lane if the projected wait would then go over the target.
4. If the projected wait goes over the target, the screen never says that all is well, and the
   countdown ends early enough for the cashier to walk over.
5. A restart loses no call or closing that the screen accepted, and counts nobody twice.
