# The Valley Telephone Company

Six villages are getting their first telephones, and you have a year to sign up as many of their 300
households as you can. Each month you string wires, hire operators and tell each exchange which
detours to try. Then three sample days play out call by call: a quiet one, a market day, and the day
that some gossip breaks. The report shows lost calls, idle wires, and who joined because of whom.

A detour saves a call on a quiet day. In a scandal, it takes two circuits that could have carried
two calls. The report replays each day without your second choices, so you can see which it was.

## Playing

    stet build
    tmp/main

It reads and prints whole lines. `--seed N` plays the same valley again, so a game can be scripted:

    tmp/main --seed 1 <<END
    wire Ashby Coldwell 2
    wire b c 2
    wire d c 2
    wire e c 2
    wire f c 2
    wire a b
    hire Coldwell
    route all all via c
    route a d via c or b c
    run
    calls gossip lost
    END

| Command | What it does |
|-|-|
| `wire A C 2`, `cut A C` | Strings or takes down circuits. A village's first letter is enough |
| `hire C 2`, `dismiss C` | Changes an exchange's staff. An operator minds five calls at once |
| `route A D via C or F E` | If A-D is busy, A tries A-C-D and then A-F-E-D. Either end can be `all` |
| `route A D none` | Clears that list |
| `reserve A C 2` | Keeps the wire's last two free circuits for first choices. The count defaults to 1, and 0 clears it. Either end can be `all` |
| `orders` | Numbers this month's orders that still stand, and shows what each cost |
| `undo`, `undo 2` | Takes back this month's latest order, or order 2 alone, and its cost |
| `map`, `routes` | Shows the network and its prices, or the lists of alternatives and the reserves |
| `run`, `report` | Plays the month, or shows its report again |
| `trial` | Plays last month's days again on the network as it now stands |
| `calls gossip lost A 14` | Lists the `quiet`, `market` or `gossip` day's calls. `lost`, `detours`, a village and an hour each narrow it. A village picks each try for which any route that's printed, wired or not, begins, ends or passes there |
| `help`, `quit` | The help also has the costs and the rules |

### Routing with `all`
`route` replaces every list that it covers, and no call can go via one of its own ends. So
`route all all via C` clears Coldwell's own lists, for calls both to and from it. When `route … via`
empties lists that had alternatives, it names those calls, and `undo` brings the lists back.

### When a reserve pays
A call's first choice is its first fully wired route, even if that's a detour, and it may take any
free circuit. A later route is clear only if each of its wires has more free circuits than its
reserve. So detours get a wire while it's quiet, and are kept off it as it fills.

That pays on a mesh, where the report says that detours helped on market day and made the gossip
worse. Try a reserve of 1 on wires with several circuits. Reserving all of a wire's circuits shuts
later routes out even on a quiet day, and on a plain hub, where no call has a second choice, a
reserve does nothing.

To find out without spending a month, give your orders and type `trial`. It has last month's market,
news and starting subscribers, and sets the calls lost beside those that you really lost. Then it
shows the wires and exchanges as the report would have. It's free and changes nothing, so you can
still `undo` what didn't pay.

### Calls that can't get through
The briefing and `routes` warn of calls that have no wired route, and of exchanges with no operator.
An empty exchange can cut off other villages too, if their calls have to pass through it or a
reserve shuts their later routes. "However quiet it is, no call can get through from A to D" names
those.

### Taking back an order
`orders` lists the month's orders, oldest first, as in `2. wire B C 2 ($105)`. `undo 2` leaves the
company as if you had typed only the others, and the later ones move up a number. So a list or a
reserve that it set goes back to what it was, unless a later order set it again. If it paid for
poles that a later order needs, that order now pays for them. The `undo` names each order whose cost
has gone up or down, as in "Order 1 now costs $80, not $60." You get back the listed cost, adjusted
by just those changes.

Without a `wire` or a `hire`, a `cut` or a `dismiss` that still stands can fall on what you already
had. The `undo` says so if that wire or exchange is left with fewer than it began the month with,
and if the wire's reserve is lowered.

If a later order would have been refused without it, as a `cut` is without its `wire`, the `undo` is
refused and names that order. Take that one back first. No `undo` reaches past a `run`.

## What's proved
These rules are about what the game does once it has understood a command. Reading what you type
(apart from some of `route`) and all that's printed are only tested. It isn't proved that the game
never crashes or hangs.

**Calls**
- A connected call holds one circuit on every link of its route, from the minute that it begins
  until the minute that the log says it ends. A failed one holds nothing. A day ends with every
  circuit and every operator free.
- No wire or exchange carries more calls than it can, and nobody is on two calls at once.
- No route visits an exchange twice, and a connected call reaches the callee's village.
- Operators try the direct line, then their list in order, and take the first clear route.
- For each route that they pass over, they record something that really blocked it: a missing wire
  before operators, operators before circuits, and only then the first reserve along it. A call is
  lost only if every route was blocked, and is engaged only if the callee is on a call.
- A call on a later route leaves each of its wires with at least its reserve free, and no reserve
  blocks a first choice.
- With nobody else on the telephone, a call is lost just if it has no wired route, has no operator
  at one end, or is one that "However quiet it is" is about. There's none of the last kind while
  every exchange has an operator. That the printed warnings name those calls is only tested.

**Orders**
- An accepted order is charged at its price, changes the circuits, reserves, operators or lists that
  it names, and leaves the rest of the network alone. Nothing is built for free, and no order starts
  or deepens a debt. The prices themselves are only tested.
- No wire reserves more circuits than it has. A cut lowers a reserve only as far as the circuits
  that remain, and stringing leaves it alone. Which wires `reserve` covers with `all` is only
  tested.
- An order is refused only for want of money, circuits or operators, or because the game is over. A
  refused order changes nothing.
- An accepted `route … via` sets the lists of just the calls that it names. Each has the
  alternatives in the order typed, less any that would visit an exchange twice. `route … none`
  clears just those that it names. Splitting the line into words, recognizing a village's name and
  which lines are accepted are only tested.
- The month's list of orders gains just those that are accepted, loses just the one that's taken
  back, and is emptied by `run`.
- The company is always the one that began the month, with the listed orders carried out in turn,
  each of them possible and paid for. So once they've all been taken back, whichever went first,
  it's just as the month began.
- Plain `undo` puts the company back as it would be without the latest order. Any other listed order
  can be taken back too, unless a later one would be impossible without it. An `undo` that's refused
  changes nothing.
- An `undo` finds just the standing orders whose cost has changed, oldest first, with their old and
  new costs. The cash that it returns is the order's cost, adjusted by just those changes. Printing
  them, and what it says of a wire, a reserve or an exchange, is only tested.
- Orders and `undo` leave the subscribers, the calendar and the last report alone. `orders`, `map`,
  `routes`, `report`, `trial`, `calls` and `help` change nothing.

**Months**
- The three days are played on your network. The report's replay has the same wires and operators,
  but each call has just its first choice. It's skipped only if no call has a second.
- A trial plays last month again on the network as it stands. With no orders since `run`, its days
  are exactly those that the report was made from.
- For the month, the replay and a trial alike, it's only tested that the days have the right market,
  news and subscribers.
- Tolls come from all three days' connected calls between villages, and the cash changes by the
  month's profit. The rent, wages and upkeep, and adding them up, are only tested.
- Whoever joins is credited to at least one friend. Those friends already had telephones, and lost
  at most a tenth of the calls that they made that month.
- The founders, who subscribe from the start, never leave. Anyone else leaves just when they lost a
  quarter or more of the calls that they made that month, and at least three. Engaged calls, and the
  replay's, don't count as lost.
- Those who are listed as joining or leaving do, and nobody else does.

## What's only tested
- Who rings whom and when, retries, the spread of news, and that a day comes to an end. Whole days
  on generated networks are also checked against a plain audit of their logs.
- How long calls last, and that news isn't rung back to its teller.
- What the proofs take as given: who lives where, who is a founder, who is whose friend, and how
  many calls an operator minds.
- That the command that's carried out is the one that you typed. Generated orders and undos are
  checked against a separate ledger, and generated `route` commands against a plain table. So are
  each accepted `undo`'s answer, and the lists that a `route` says it has emptied.
- On generated networks, the warnings are checked against a call between each two villages, and what
  a village picks against the printed routes and the losses that are blamed on its exchange.
- The report's figures, and everything that's printed. Generated days are played again without all
  that the report calls "never needed", and have to go the same way. With reserves, that's tried on
  one wire at a time, down to its last circuit, and cutting any more has to change a try.
- The forecasts, the chance of persuading a friend, and the endings.
- The balance: detours help on a quiet day and hurt in a scandal, a reserve keeps their help on
  market day without that harm, and following the reports pays.
