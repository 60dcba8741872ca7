# Reviews

## 2027-01-08, at bcf2217
**No bug was found.**

### What was tried, in the built program
- 200 random games, against a separate model that isn't committed. They had 1,944 months, 76
  bankruptcies and up to 284 subscribers. `orders` agreed after every order and `undo`. After 7,480
  undos in all, `map`, `routes` and `run` printed just what they did in a twin game that was given
  only the orders that stood, and no trials.
- All 4.1 million tries in those games were worked out again from `calls`: the routes in order, what
  blocked each, and who was engaged. So were the report's tables of calls, wires and exchanges, and
  the cash. A trial straight after `run` always had the report's wires and exchanges.
- The edges of `undo`: an empty list, 0, signs, huge numbers, after `run` and after the game's end,
  and a later order that needs the wire, the operator or the money.
- Tabs, CR, capitals, control and invalid bytes, the largest counts and seeds, lines of megabytes,
  and the game piped into itself. The twelve given cases match byte for byte.
- 1,000 `route all all` orders, taken back oldest first, took 3 s. With all 64 detours listed for
  every pair, 2,000 orders and an early `undo` took 0.5 s and 600 MB. No player would get near that.

### For the owner to decide
Each of these follows NOTES.md, but could hurt a player. All are with `--seed 1`.
1. **Taking back a `wire` can take down last month's wire, with no warning.** Type `wire a c 2`,
   `reserve a c 2`, `run`, `wire a c 2`, `cut a c 2` and `undo 1`. The cut now falls on the old
   circuits, so the wire, its poles and its reserve are gone. The answer gives only the cash.
   Another `undo` brings them back, but not after `run`. Should it warn?
2. **Taking back an order can return less than `orders` shows, or even cost money.** Type
   `wire a c`, and then `wire a c` and `cut a c` five times over. Order 1 cost $80, yet `undo 1`
   takes the cash from $520 down to $500, since each later `wire` now pays for poles. The answer
   doesn't say so. The ticket says that the order's cost comes back, so this is the far end of
   NOTES.md's first open question.
3. **A reserve that has since been cleared still blocks an `undo`.** After `wire a c 2`,
   `reserve a c 2` and `reserve a c 0`, `undo 1` is refused until order 2 has gone. The ticket says
   "whichever went first". This is NOTES.md's second open question.
4. **`route all all via c` clears the lists to and from Coldwell.** After `route a c via b`, it
   drops A-B-C and puts nothing in its place, saying only "Rewrote 30 lists". The opening recommends
   this command, and neither the help nor README.md's guide to playing mentions the clearing.
