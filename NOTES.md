# Notes

## Rules that must always hold
1. A call holds one circuit on every link of its route, and releases them all when it ends.
2. No wire carries more calls than it has circuits, no exchange carries more than its operators can
   mind, and nobody is on two calls at once.
3. No route visits an exchange twice.
4. Operators try the direct line, then my alternatives in my order, and take the first that's clear.
5. Every failed call names what blocked it, and that thing really was in the way.
6. I can't spend money that I don't have, and an order that's refused changes nothing.
7. Whoever joins "because of friends" has those friends, and they already had telephones.
8. No call on a later route takes a circuit that leaves a wire fewer free than its reserve, and no
   reserve blocks a first choice. That's a call's first fully wired route, even if it's a detour.
9. No wire reserves more circuits than it has.
10. A trial changes nothing that any later command prints. With no orders since `run`, it gives the
    report's figures.
11. Taking back all of a month's orders leaves the company just as the month began, whichever went
    first.
12. `orders` lists just the orders that were accepted this month and haven't been taken back.
13. The cash that an `undo` returns is that order's listed cost, adjusted by just the changes that
    it prints.
14. A call between two villages that would be lost on an idle network is always covered by a
    warning, and no other call is.

## Other rules
**Orders**
- Poles are paid for by whichever `wire` finds its link with no circuits. So they're paid for again
  once the last circuit has been cut, and an `undo` can move their cost from one order to another.
- `route` replaces every list that it covers, so `route all all via C` empties Coldwell's own, for
  calls both ways. A `route … via` names the lists that it empties, even if none of their old
  alternatives was wired.
- An alternative that's listed twice, or that suits none of the calls, refuses the whole command.
  One that isn't wired yet is accepted, and marked.
- A reserve is for calls both ways, lasts from month to month, and is free. Reserving more than a
  wire has is refused, though with `all`, each strung wire that's covered reserves as much of the
  count as it can.
- An exchange's last operator can be dismissed, and then it carries no calls.

**Taking an order back**
- The later orders move up a number, and are carried out afresh, so a `reserve` with `all` covers
  the wires that it would then have found. Each whose cost has changed is named by its new number.
- If a later order would then have been refused, even for its new cost, the `undo` is refused and
  names the first such order. That holds even for a reserve that has since been cleared.
- Taking back a `wire` or a `hire` says so if that wire or exchange is left below its start of the
  month, even if it was below it already. It also says if the wire's reserve is lower than it was
  just before the `undo`.

**Calls**
- A call within one village needs an operator and no wire.
- A wired route through an exchange with no operator is still a first choice, so a reserve can shut
  the routes after it.
- Circuits that are released in a minute are free for the calls that begin in that minute.
- Each exchange in the middle of a route makes the call three minutes longer.
- A caller who fails tries again within minutes: up to three tries for a chat, four about the
  market and six with news. Someone who is on another call waits, and that isn't a try.
- People only ring friends who subscribe. Each day, a subscriber has a 60% chance of ringing each
  one for a chat. On market day, there's also a 90% chance of ringing each in the market's village.
- News starts with one village's founders, travels only by telephone, and is passed on only the
  first time that it's heard. Nobody rings the friend who first told them with it.

**Subscribers**
- Each village has six founders, who subscribe from the start.
- A subscriber who lost at most a tenth of the month's calls, or made none, has an 11% chance of
  persuading each friend. Someone who has left may be persuaded again later.
- The report credits a new subscriber to all the friends who recommended it, however many it took.

**What's shown**
- The briefing and `routes` warn of calls that have no wired route, and of exchanges with no
  operator. They then name the calls that are cut off: those between two staffed villages that have
  a wired route, yet would be lost however quiet it is.
- In `calls`, a village picks each try for which any route that's printed, wired or not, begins,
  ends or passes there.
- A lost call that had no wired route is put down to the direct line's missing wire.
- "Turned away by reserves" counts each time that the three days' logs name each reserve, even if
  the call got through in the end.
- For a wire's idle share, a day runs from 08:00 to 19:00, or to the end of its last call if that's
  later.
- "Never needed" is the most that could go while every try that found its route clear still would,
  beside the calls that were really going on. A try on a later route needs the wire's reserve as
  well as its own circuit, and it takes a clear route to find a callee engaged, so more can be
  needed than the peak. An unused wire is never needed, even if taking it down would give some call
  a new first choice.
- The gossip day's busiest moment is the first time in the whole day that the most circuits were in
  use, which can be before the news breaks.
- Detours are said to have helped, or hurt, only if the number of lost calls and their share agree.
- A trial shows the wires and exchanges as the report would have, and works after the game is over.
