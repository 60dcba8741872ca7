# Notes

## Open questions
SPEC.md is a short brief, so these were decided without the owner.
- **When does the game end?** After twelve months, with a verdict on how many households subscribe.
  It ends early if two months running close in debt.
- **Are detours tried when there's no direct wire at all?** Yes. A missing wire counts as a busy
  one, so that a young network can work through a hub.
- **What does an operator limit?** How many calls an exchange can carry at once, including those
  that only pass through it.
- **Is a game saved?** No. The same seed and the same commands play the same game again.

## Rules that must always hold
1. A call holds one circuit on every link of its route, and releases them all when it ends.
2. No wire carries more calls than it has circuits, no exchange carries more than its operators can
   mind, and nobody is on two calls at once.
3. No route visits an exchange twice.
4. Operators try the direct line, then my alternatives in my order, and take the first that's clear.
5. Every failed call names what blocked it, and that thing really was in the way.
6. I can't spend money that I don't have, and an order that's refused changes nothing.
7. Whoever joins "because of friends" has those friends, and they already had telephones.
