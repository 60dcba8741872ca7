# Notes

## Open questions
SPEC.md is a short brief, so these were decided without the owner.
- **When does the game end?** After twelve months, with a verdict on how many households subscribe.
  It ends early if two months running close in debt, and that's bankruptcy even in December.
- **Are detours tried when there's no direct wire at all?** Yes. A missing wire counts as a busy
  one, so that a young network can work through a hub.
- **What does an operator limit?** How many calls an exchange can carry at once, including those
  that only pass through it.
- **Is a game saved?** No. The same seed and the same commands play the same game again.
- **Does someone who made no calls recommend the telephone?** Yes, and they never leave. So now and
  then a household joins a network that can't carry a call. The alternative is to require a call
  that got through.
- **Should the gossip day's busiest moment be one that the news caused?** It's the first time in the
  whole day that the most circuits were in use, which on a small network can be before the news
  breaks. The alternative is to look only after that.

## Rules that must always hold
1. A call holds one circuit on every link of its route, and releases them all when it ends.
2. No wire carries more calls than it has circuits, no exchange carries more than its operators can
   mind, and nobody is on two calls at once.
3. No route visits an exchange twice.
4. Operators try the direct line, then my alternatives in my order, and take the first that's clear.
5. Every failed call names what blocked it, and that thing really was in the way.
6. I can't spend money that I don't have, and an order that's refused changes nothing.
7. Whoever joins "because of friends" has those friends, and they already had telephones.

## Other rules
- Calls both ways share a link's circuits, but a list of alternatives is for calls one way.
- `route` replaces each list that it covers. With `all`, an alternative is left out of the lists for
  calls that begin or end on it, so `route all all via C` clears the lists to and from Coldwell.
- An alternative that's listed twice, or that suits none of the calls, refuses the whole command.
  One that isn't wired yet is accepted, and marked.
- An exchange's last operator can be dismissed, and then it carries no calls. The briefing and
  `routes` warn of that, as they do of calls that have no wired route.
- A call within one village needs an operator and no wire, and earns no toll.
- Tolls are earned on all three sample days. The replay earns nothing, and changes nobody's mind.
- Circuits that are released in a minute are free for the calls that begin in that minute.
- Each exchange in the middle of a route makes the call three minutes longer.
- If several things block a route, a missing wire is named first, then operators, then circuits.
- A caller who fails tries again within minutes: up to three tries for a chat, four about the
  market and six with news. Someone who is on another call waits, and that isn't a try.
- A call's last try decides whether it counts as lost or as engaged. Engaged calls upset nobody.
- The report puts each lost call down to what blocked its first fully wired route, or else to the
  direct line's missing wire. `calls` shows what blocked each of its routes.
- Each day, a subscriber has a 60% chance of ringing each friend for a chat. On market day, there's
  also a 90% chance of ringing each friend in the market's village.
- People only ring friends who subscribe. News starts with one village's founders, travels only by
  telephone, and is passed on only the first time that it's heard. Nobody rings the friend who first
  told them with it.
- A wire's idle share is of its circuits' time from 08:00 to 19:00, or to the end of the day's last
  call if that's later. Its detour share is of the time that it was in use.
- Without all that the report calls "never needed", every call would have gone the same way. That
  can leave room for one more than the peak, since it takes a clear route to find a callee engaged.
- Detours are said to have helped, or hurt, only if the number of lost calls and their share agree.
- A subscriber who lost at most a tenth of the month's calls has an 11% chance of persuading each
  friend. One who lost a quarter, and at least three, leaves, and may be persuaded again later.
- The report credits a new subscriber to all the friends who recommended it, however many it took.
- Each village has six founders, who subscribe from the start and never leave.
- Cutting a link's last circuit takes its poles down too, so they'd have to be paid for again.
