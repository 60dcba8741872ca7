# The Valley Telephone Company

Six villages are getting their first telephones, and you have a year to sign up as many of their 300
households as you can. Each month you string wires, hire operators and tell each exchange which
detours to try. Then three sample days play out call by call: a quiet one, a market day, and the day
that some gossip breaks. The report shows lost calls, idle wires, and who joined because of whom.

A detour saves a call on a quiet day. In a scandal, it takes two circuits that could have carried
two calls. The report replays each day without your second choices, so you can see which it was.

## Playing

    stet build
    tmp/main

It reads and prints whole lines. `--seed N` plays the same valley again, so a game can be scripted:

    tmp/main --seed 1 <<END
    wire Ashby Coldwell 2
    wire b c 2
    wire d c 2
    wire e c 2
    wire f c 2
    wire a b
    hire Coldwell
    route all all via c
    route a d via c or b c
    run
    calls gossip lost
    END

| Command | What it does |
|-|-|
| `wire A C 2`, `cut A C` | Strings or takes down circuits. A village's first letter is enough |
| `hire C 2`, `dismiss C` | Changes an exchange's staff. An operator minds five calls at once |
| `route A D via C or F E` | If A-D is busy, A tries A-C-D and then A-F-E-D. Either end can be `all` |
| `route A D none` | Clears that list |
| `undo` | Takes back this month's latest order |
| `map`, `routes` | Shows the network and its prices, or the lists of alternatives |
| `run`, `report` | Plays the month, or shows its report again |
| `calls gossip lost A 14` | Lists the `quiet`, `market` or `gossip` day's calls. `lost`, `detours`, a village and an hour each narrow it |
| `help`, `quit` | The help also has the costs and the rules |

## What's proved
- A connected call holds one circuit on every link of its route, and a failed one holds nothing.
  Hanging up releases all of that call's circuits, and no others.
- No wire or exchange carries more calls than it can, and nobody is on two calls at once.
- No route visits an exchange twice, and a connected call reaches the callee's village.
- Operators try the direct line, then their list in order, and take the first clear route.
- For each route that they pass over, they record something that really blocked it. A call is lost
  only if every route was blocked, and is engaged only if the callee is on a call.
- An order is charged at its price, never starts or deepens a debt, and changes nothing if it's
  refused. The company refuses one only for want of money, circuits or operators.
- Whoever joins is credited to at least one friend, and those friends already had telephones.

## What's only tested
- That a sample day hangs up each call on time. Whole days on generated networks are checked against
  a plain audit of their logs.
- Reading commands into orders and lists of routes, and everything that's printed.
- Retries, the spread of news, the prices, the accounts, who leaves, undo and the endings.
- The balance: detours help on a quiet day and hurt in a scandal, and following the reports pays.

Indexes and arithmetic that aren't proved are checked at run time.
