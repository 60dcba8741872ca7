// The page that `help` shows.
import ./command { Verb }
import ./company
import ./day
import ./network { calls_per_operator }
import ./prose

pub fn page() -> Text {
  commands = prose.columns(Verb.all.map(verb => ["  {verb.example}", "{verb.meaning}"]), numbers: 0)
  advice = """
    A village's first letter is enough to name it. A route is for calls one way.
    "route A D none" clears a list, and "all" can stand for either end, as in
    "route all all via C". That clears Coldwell's own lists, for calls to and from
    it, since they can't go via C.

    To list fewer calls, add "lost", "detours", a village or an hour, as in
    "calls gossip lost A 14". A village picks each try for which any route that's
    shown, wired or not, begins, ends or passes there. All the filters apply.

    A call holds a circuit on each link of its route, and a place at each exchange.
    An operator minds {calls_per_operator} calls at once. Each exchange in the middle makes the line
    fainter and the call {day.minutes_per_extra_exchange} minutes longer.

    A call's first choice is its first wired route, and may take any free circuit.
    A later route has to leave each wire's reserve free. "reserve A C 0" clears a
    reserve, and "all" can stand for either end. A reserve pays where detours help
    on market day but make the gossip worse: try 1 on wires with several circuits.
    It does nothing where no call has a second choice.

    A trial is free and changes nothing. It has last month's market, news and
    subscribers, so you can give orders, type "trial", and "undo" what doesn't pay.

    "orders" numbers this month's orders. After "undo 2", it's as if you had given
    only the others, so a later order for the same wire may now pay for its poles.
    You can't take back an order while a later one needs it.

    Poles cost ${company.poles_per_mile} a mile. Each circuit costs ${company.circuit_per_mile} a mile, then ${company.upkeep_per_mile} a mile a month.
    An operator costs ${company.training} to train, and ${company.wage} a month. A subscriber pays ${company.rent} a month,
    and every {company.calls_per_toll_dollar} calls between villages on the sample days earn $1.

    Subscribers who lose no more than a tenth of their calls recommend the
    telephone to their friends. Those who lose a quarter may give it up.
    """
  "{commands}\n{advice}\n"
}

expect page().lines().all(line => line.size <= 80)
