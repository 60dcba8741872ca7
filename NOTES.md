# Notes

## Rules that must always hold
1. A call holds one circuit on every link of its route, and releases them all when it ends.
2. No wire carries more calls than it has circuits, no exchange carries more than its operators can
   mind, and nobody is on two calls at once.
3. No route visits an exchange twice.
4. Operators try the direct line, then my alternatives in my order, and take the first that's clear.
5. Every failed call names what blocked it, and that thing really was in the way.
6. I can't spend money that I don't have, and an order that's refused changes nothing.
7. Whoever joins "because of friends" has those friends, and they already had telephones.
8. No call on a later route takes a circuit that leaves a wire fewer free than its reserve, and no
   reserve blocks a first choice. That's a call's first fully wired route, even if it's a detour.
9. No wire reserves more circuits than it has.
10. A trial changes nothing that any later command prints. With no orders since `run`, it gives the
    report's figures.
11. Taking back all of a month's orders leaves the company just as the month began, whichever went
    first.
12. `orders` lists just the orders that were accepted this month and haven't been taken back.
13. The cash that an `undo` returns is that order's listed cost, adjusted by just the changes that
    it prints.
14. A call between two villages that would be lost on an idle network is always covered by a
    warning, and no other call is.

## Other rules
- The game ends after twelve months, with a verdict on how many households subscribe. It ends early
  if two months running close in debt, and that's bankruptcy even in December.
- A game isn't saved. The same seed and the same commands play the same game again.
- Detours are tried even when there's no direct wire, so a young network can work through a hub.
- Operators limit how many calls an exchange carries at once, even those that only pass through.
- Calls both ways share a link's circuits, but a list of alternatives is for calls one way.
- With `all`, an alternative is left out of the lists for calls that begin or end on it. A list
  that this empties is named even if none of its old alternatives was wired.
- An alternative that's listed twice, or that suits none of the calls, refuses the whole command.
  One that isn't wired yet is accepted, and marked.
- A reserve is for calls both ways, and lasts from month to month. Setting one is a free order.
- A reserve has to fit its wire. Reserving more is refused, though with `all`, each strung wire
  that's covered reserves as much of the count as it can. A cut lowers a reserve only as far as the
  circuits that remain, and stringing never raises one.
- Poles are paid for by whichever `wire` finds its link with no circuits. So they're paid for again
  once the last circuit has been cut, and an `undo` can move their cost from one order to another.
- After `undo 2`, the company is as if only the other orders had been typed, so a later `reserve`
  with `all` covers the wires that it would then have found. If a later order would then have been
  refused, even for its new cost, the `undo` is refused and names the first such order. That holds
  even for a reserve that has since been cleared.
- Taking back a `wire` or a `hire` names a wire or exchange that's below its start of the month even
  if it was below it already. A lowered reserve is measured from just before the `undo`.
- An exchange's last operator can be dismissed, and then it carries no calls. The briefing and
  `routes` warn of that, as they do of calls that have no wired route. They then name the calls
  between two staffed villages that have a wired route, yet would be lost however quiet it is.
- A wired route through an exchange with no operator is still a first choice, so a reserve can shut
  the routes after it.
- A call within one village needs an operator and no wire, and earns no toll.
- Tolls are earned on all three sample days. The replay earns nothing, and changes nobody's mind.
- Circuits that are released in a minute are free for the calls that begin in that minute.
- Each exchange in the middle of a route makes the call three minutes longer.
- If several things block a route, a missing wire is named first, then operators, then circuits.
  A reserve is named only if nothing else blocks it, and then it's the first along the route.
- A caller who fails tries again within minutes: up to three tries for a chat, four about the
  market and six with news. Someone who is on another call waits, and that isn't a try.
- A call's last try decides whether it counts as lost or as engaged. Engaged calls upset nobody.
- The report puts each lost call down to what blocked its first fully wired route, or else to the
  direct line's missing wire. `calls` shows what blocked each of its routes.
- "Turned away by reserves" counts each time that the three days' logs name each reserve, even if
  the call got through in the end.
- Each day, a subscriber has a 60% chance of ringing each friend for a chat. On market day, there's
  also a 90% chance of ringing each friend in the market's village.
- People only ring friends who subscribe. News starts with one village's founders, travels only by
  telephone, and is passed on only the first time that it's heard. Nobody rings the friend who first
  told them with it.
- A wire's idle share is of its circuits' time from 08:00 to 19:00, or to the end of the day's last
  call if that's later. Its detour share is of the time that it was in use.
- "Never needed" is the most that could go while every try that found its route clear still would.
  A try on a later route needs the wire's reserve as well as its own circuit, and it takes a clear
  route to find a callee engaged. So more can be needed than the peak.
- For "never needed", each try is judged beside the calls that were really going on. So an unused
  wire is never needed, even if taking it down would give some call a new first choice.
- The gossip day's busiest moment is the first time in the whole day that the most circuits were in
  use, which can be before the news breaks.
- A trial has last month's market and news, and the subscribers that it began with. It's free, and
  works after the game is over.
- Detours are said to have helped, or hurt, only if the number of lost calls and their share agree.
- A subscriber who lost at most a tenth of the month's calls has an 11% chance of persuading each
  friend. One who lost a quarter, and at least three, leaves, and may be persuaded again later.
- A subscriber who made no calls recommends the telephone too, and never leaves.
- The report credits a new subscriber to all the friends who recommended it, however many it took.
- Each village has six founders, who subscribe from the start and never leave.
