# Reviews

## 2027-01-08, at bcf2217
**No bug was found.**

### What was tried, in the built program
- 200 random games, against a separate model that isn't committed. They had 1,944 months, 76
  bankruptcies and up to 284 subscribers. `orders` agreed after every order and `undo`. After 7,480
  undos in all, `map`, `routes` and `run` printed just what they did in a twin game that was given
  only the orders that stood, and no trials.
- All 4.1 million tries in those games were worked out again from `calls`: the routes in order, what
  blocked each, and who was engaged. So were the report's tables of calls, wires and exchanges, and
  the cash. A trial straight after `run` always had the report's wires and exchanges.
- The edges of `undo`: an empty list, 0, signs, huge numbers, after `run` and after the game's end,
  and a later order that needs the wire, the operator or the money.
- Tabs, CR, capitals, control and invalid bytes, the largest counts and seeds, lines of megabytes,
  and the game piped into itself. The twelve given cases match byte for byte.
- 1,000 `route all all` orders, taken back oldest first, took 3 s. With all 64 detours listed for
  every pair, 2,000 orders and an early `undo` took 0.5 s and 600 MB. No player would get near that.

### For the owner to decide
Each of these follows NOTES.md, but could hurt a player. All are with `--seed 1`.
1. **Taking back a `wire` can take down last month's wire, with no warning.** Type `wire a c 2`,
   `reserve a c 2`, `run`, `wire a c 2`, `cut a c 2` and `undo 1`. The cut now falls on the old
   circuits, so the wire, its poles and its reserve are gone. The answer gives only the cash.
   Another `undo` brings them back, but not after `run`. Should it warn?
2. **Taking back an order can return less than `orders` shows, or even cost money.** Type
   `wire a c`, and then `wire a c` and `cut a c` five times over. Order 1 cost $80, yet `undo 1`
   takes the cash from $520 down to $500, since each later `wire` now pays for poles. The answer
   doesn't say so. The ticket says that the order's cost comes back, so this is the far end of
   NOTES.md's first open question.
3. **A reserve that has since been cleared still blocks an `undo`.** After `wire a c 2`,
   `reserve a c 2` and `reserve a c 0`, `undo 1` is refused until order 2 has gone. The ticket says
   "whichever went first". This is NOTES.md's second open question.
4. **`route all all via c` clears the lists to and from Coldwell.** After `route a c via b`, it
   drops A-B-C and puts nothing in its place, saying only "Rewrote 30 lists". The opening recommends
   this command, and neither the help nor README.md's guide to playing mentions the clearing.

## 2027-01-08, at 0f42af8
**No bug was found.** This review looked where the one above didn't: at who rings whom, the story of
each day, the subscribers, the replay, trials of a changed network, and the report's advice.

### What was tried, in the built program
- 200 more random games, against a separate checker that isn't committed. They had 2,178 months and
  3.9 million tries. From `calls`, it checked that only subscribers ring or are rung, that the market
  and the news are where the briefing said, that nobody passes on news before hearing it or rings it
  back, and the calls' lengths and retries.
- From the same logs, it worked out each day's excerpt, the chart, how far the news reached, the
  busiest moment, random filters for `calls`, and who left or grumbled. All 32,409 joinings were
  credited to subscribers who had been served well.
- All 1,396 replays that were compared lost just what a trial with every circuit reserved did. In 178
  games, a trial of a changed network had the wires and exchanges of a twin game that really ran it.
- Cutting and dismissing all that was "never needed" at once, with and without reserves. While each
  wire kept a circuit, the losses were the same in all 3,017 trials. Taking unused wires right down
  changed them in 90 of 3,062, as NOTES.md warns, but raised the total only once, by one call.
- Gossip past midnight, each wire's picture on the map, getting out of debt, a first debt and a
  bankruptcy in December, and orders after the end. A grown valley with all 64 detours for every pair
  took 0.25 s to run a month and print 14 MB of calls.
- A real terminal, with Ctrl-C, Ctrl-D and a last line that has no newline. The printed seed replays
  the game. Closed input, a folder as input and a full disk are each reported.

### For the owner to decide
Both look deliberate, but could mislead a player. Both are with `--seed 1`.
1. **`calls … C` leaves out the calls that only pass through Coldwell.** Type `wire a c 3`, and the
   same for B, D, E and F, then `route all all via c` and `run`. The report blames Coldwell's operator
   for 27 lost calls, but `calls … lost c` finds only 13 of them over the three days. A village picks
   only the calls that begin or end there, which the help, README.md and NOTES.md don't say.
2. **A first choice through an exchange with no operator can cut off two other villages.** Type
   `wire a c 2`, and the same for B, D, E and F, then `route all all via c`, `wire a b`, `wire b d`,
   `route a d via b or c`, `dismiss b`, `reserve a c 2` and `run`. A-B-D can never carry a call, but
   it's still the first choice, so the reserve shuts A-C-D. All nine calls from Ashby to Dunmere are
   lost. That follows NOTES.md's rule 8. `routes` warns that Bramley has no operator, but not that
   Ashby can't reach Dunmere.
