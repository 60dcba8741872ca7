# The Valley Telephone Company

This is a terminal game about growing an early telephone network, where one piece of gossip can fill
every line, and helpful detours can make the congestion worse.

Six villages are getting their first telephones. You have $900 and a year to sign up as many of
their 300 households as you can. People join when their friends have telephones that work, and leave
when too many of their own calls are lost.

After December, the game gives its verdict on how many households subscribe. If two months running
close in debt, the company is bankrupt and the game ends there, even in December.

## Playing a month
Build the game with `stet build`, and start it with `tmp/main`. It reads and prints whole lines.

1. **Read the briefing.** It says where the market and the gossip will be, and warns of calls that
   can't get through however quiet it is.
2. **Give your orders.** String wires, hire operators, and tell each exchange which detours to try
   when the direct line is busy or missing. You can take orders back until you play the month.
3. **Type `run`.** Three sample days play out call by call: a quiet one, a market day, and the day
   that the gossip breaks.
4. **Read the report,** and spend the next month's money on whatever lost calls.

A game isn't saved, but the same `--seed` and the same commands play the same game again. This
example joins every village to Coldwell, adds one direct wire, and plays January:

    stet build
    tmp/main --seed 1 <<END
    wire Ashby Coldwell 2
    wire b c 2
    wire d c 2
    wire e c 2
    wire f c 2
    wire a b
    hire Coldwell
    route all all via c
    run
    END

Here is a little of what it prints:

    Ashby-Coldwell now has 2 circuits.
    That cost $140, which leaves $760.
    ...
    10:56 Frank Dimmock (B) rings Lionel Underhill (E) with the news, try 4
            B-E: no Bramley-Elmstead wire
            B-C-E: Bramley-Coldwell circuits all busy. Gives up
    ...
    --- Report for January ---
                Calls  Direct  By detour  Engaged  Lost  Retries
    Quiet day     100      49         50        1     0        4
    Market day    119      45         68        2     4       28
    Gossip day    183      76         79        5    23      134
    Chief cause of lost calls: Ashby-Coldwell circuits all busy (8 of 27).
    ...
    Wire               Circuits  Peak  Idle  Detours  Lost
    Ashby-Bramley             1     1   94%       0%     0
    Ashby-Coldwell            2     2   80%      74%     8
    ...
    Exchange  Operators     Peak  Detours  Lost
    Ashby             1   3 of 5       0%     0
    Bramley           1   3 of 5       0%     0
    Coldwell          2  6 of 10      74%     0
    ...
    Subscribers: 57, after 21 joined and 0 left.
    ...
    Rent $72 + tolls $38 - wages $70 - upkeep $37 = $3. Cash: $228.

### Commands
A village's first letter is enough to name it, and a count that you leave out is 1.

| Command | What it does |
|-|-|
| `wire A C 2`, `cut A C` | Strings or takes down circuits. Each carries one call at a time, in either direction |
| `hire C 2`, `dismiss C` | Changes an exchange's staff. An operator minds five calls at once, counting those that only pass through |
| `route A D via C or F E` | If A-D is busy, A tries A-C-D and then A-F-E-D. This is for calls one way, and either end can be `all` |
| `route A D none` | Clears that list |
| `reserve A C 2` | Keeps the wire's last two free circuits for first choices. A count of 0 clears it, and either end can be `all` |
| `orders` | Numbers this month's orders that still stand, oldest first, and shows what each cost |
| `undo`, `undo 2` | Takes back this month's latest order, or order 2, as if you had typed only the others |
| `map`, `routes` | Shows the network and its prices, or the lists of alternatives and the reserves |
| `run`, `report` | Plays the month, or shows its report again |
| `trial` | Plays last month's days again on the network as it now stands |
| `calls gossip lost A 14` | Lists the `quiet`, `market` or `gossip` day's calls, with what blocked each route. `lost`, `detours`, a village and an hour each narrow it |
| `help`, `quit` | Shows the commands, the costs and the rules, or leaves the game |

### Reading the report
The first table counts each day's **Calls**, by how the last try at each one went. It got through
**Direct** or **By detour**, found the callee **Engaged**, or was **Lost** because every route was
blocked. **Retries** counts the tries after the first. Only lost calls upset subscribers.

The tables of wires and exchanges cover all three days.

| Column | What it shows |
|-|-|
| Circuits, Operators | How many the wire or the exchange had |
| Peak | The most calls that it carried at once. An exchange shows its limit too |
| Idle | The share of its circuits' time that went unused |
| Detours | The share of its calls' time that went to detours. At an exchange, those are the calls that only passed through |
| Lost | The lost calls whose first choice was blocked because it was full |

A remark such as "1 circuit never needed" shows what you could have done without. The report ends
with who joined because of whom, who left, and the month's accounts.

### Detours and reserves
A call's *first choice* is its first fully wired route, even if that's a detour. Later routes save
calls on a quiet day, but in a scandal a detour takes two circuits that could have carried two
calls. The report replays each day with first choices only, so you can see which it was.

If detours helped on market day and made the gossip worse, try a reserve of 1 on wires with several
circuits. A first choice may take any free circuit, but a later route has to leave each wire's
reserve free. So detours get a wire while it's quiet, and are kept off it as it fills. On a plain
hub, where no call has a second choice, a reserve does nothing.

To find out without spending a month, give your orders and type `trial`. It has last month's market,
news and starting subscribers, and sets the calls lost beside those that you really lost. It's free
and changes nothing, so you can still `undo` what didn't pay.

## What's proved
These rules are about what the game does after it has understood a command, and before it prints the
answer. `stet prove --thorough` proves them.

**Calls**
- A connected call holds one circuit on every link of its route, from the minute that it begins
  until the minute that the log says it ends. A failed one holds nothing. A day ends with every
  circuit and every operator free.
- No wire or exchange carries more calls than it can, and nobody is on two calls at once.
- No route visits an exchange twice, and a connected call reaches the callee's village.
- Operators try the direct line, then their list in order, and take the first clear route.
- For each route that they pass over, they record something that really blocked it: a missing wire
  before operators, operators before circuits, and only then the first reserve along it. A call is
  lost only if every route was blocked, and is engaged only if the callee is on a call.
- A call on a later route leaves each of its wires with at least its reserve free, and no reserve
  blocks a first choice.
- With nobody else on the telephone, a call is lost just if it has no wired route, has no operator
  at one end, or is one that the game finds to be cut off. No call is cut off while every exchange
  has an operator.

**Orders**
- An accepted order is charged at its price, changes the circuits, reserves, operators or lists that
  it names, and leaves the rest of the network alone. Nothing is built for free, and no order starts
  or deepens a debt.
- No wire reserves more circuits than it has. A cut lowers a reserve only as far as the circuits
  that remain, and stringing leaves it alone.
- An order is refused only for want of money, circuits or operators, or because the game is over. A
  refused order changes nothing.
- An accepted `route … via` sets the lists of just the calls that it names. Each has the
  alternatives in the order typed, less any that would visit an exchange twice. `route … none`
  clears just those that it names.
- The month's list of orders gains just those that are accepted, loses just the one that's taken
  back, and is emptied by `run`.
- The company is always the one that began the month, with the listed orders carried out in turn,
  each of them possible and paid for. So once they've all been taken back, whichever went first,
  it's just as the month began.
- Plain `undo` puts the company back as it would be without the latest order. Any other listed order
  can be taken back too, unless a later one would be impossible without it. An `undo` that's refused
  changes nothing.
- An `undo` finds just the standing orders whose cost has changed, oldest first, with their old and
  new costs. The cash that it returns is the order's cost, adjusted by just those changes.
- Orders and `undo` leave the subscribers, the calendar and the last report alone. `orders`, `map`,
  `routes`, `report`, `trial`, `calls` and `help` change nothing.

**Months**
- The three days are played on your network. The report's replay has the same wires and operators,
  but each call has just its first choice. It's skipped only if no call has a second.
- A trial plays its days on the network as it stands. With no orders since `run`, they're exactly
  those that the report was made from.
- Tolls come from all three days' connected calls between villages, and none from the replay's. The
  cash changes by the month's profit.
- Whoever joins is credited to at least one friend. Those friends already had telephones, and lost
  at most a tenth of the calls that they made that month.
- The founders never leave. Anyone else leaves just when they lost a quarter or more of the calls
  that they made that month, and at least three. Engaged calls, and the replay's, don't count as
  lost.
- Those who are listed as joining or leaving do, and nobody else does.

## What's only tested
It isn't proved that the game never crashes or hangs. That and the rest of this list are only
tested, by `stet test --thorough --scripts`.

- **What you type.** Tests cover splitting a line into words, recognizing a village, which lines are
  accepted, and which wires `reserve` covers with `all`. Generated orders and undos are checked
  against a separate ledger, and generated `route` commands against a plain table.
- **All that's printed.** The ledger also checks each accepted `undo`'s answer, including what it
  says of a wire, a reserve or an exchange. The table checks the lists that a `route` says it has
  emptied. On generated networks, the warnings are checked against a call between each two villages,
  and the calls that a village picks are checked against the printed routes and the report's blame.
- **The report's figures.** Generated days are played again without all that was "never needed", and
  have to go the same way. With reserves, that's tried on one wire at a time, down to its last
  circuit, and cutting any more has to change a try.
- **The course of a day.** Tests cover who rings whom and when, how long calls last, retries, the
  spread of news, and that a day comes to an end. They check that the month, the replay and a trial
  have the right market, news and subscribers. Whole days on generated networks also have to pass a
  plain audit of their logs.
- **What the proofs take as given.** That is who lives where, who is a founder, who is whose friend,
  and how many calls an operator minds. It's also the prices, and the rent, wages and upkeep that
  add up to a month's profit.
- **The year and its balance.** Tests cover the forecasts, the chance of persuading a friend,
  bankruptcy and the verdicts. They check that detours help on a quiet day and hurt in a scandal,
  that a reserve keeps their help on market day without that harm, and that following the reports
  pays.

## Finding your way in the code
Start at src/session.stet, which takes a line and returns its answer. Each module begins by saying
what it's for, and x.tests has the tests of x.stet. The tests in src/features/ type commands as a
player does, with a file for each feature, and the scripts in test/ give the built game its largest
inputs. NOTES.md has the rules that must always hold, and the finer ones that this page leaves out.
