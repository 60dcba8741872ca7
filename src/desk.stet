// What the player sees while planning a month.
import printf
import ./command { Mistake, Verb }
import ./company { Company, DetourList, Order, Refusal }
import ./day
import ./network { Network, calls_per_operator }
import ./order_book { Dependent, Repricing, StandingOrder, Undo }
import ./prose { dollars, sentence_listing_calls, titles, wrapped }
import ./route { Route }
import ./valley { Link, Village }
import ./warnings

pub fn help() -> Text {
  commands = prose.columns(Verb.all.map(verb => ["  {verb.example}", "{verb.meaning}"]), numbers: 0)
  advice = """
    A village's first letter is enough to name it. A route is for calls one way.
    "route A D none" clears a list, and "all" can stand for either end, as in
    "route all all via C". That clears Coldwell's own lists, for calls to and from
    it, since they can't go via C.

    To list fewer calls, add "lost", "detours", a village or an hour, as in
    "calls gossip lost A 14". A village picks each try for which any route that's
    shown, wired or not, begins, ends or passes there. All the filters apply.

    A call holds a circuit on each link of its route, and a place at each exchange.
    An operator minds {calls_per_operator} calls at once. Each exchange in the middle makes the line
    fainter and the call {day.minutes_per_extra_exchange} minutes longer.

    A call's first choice is its first wired route, and may take any free circuit.
    A later route has to leave each wire's reserve free. "reserve A C 0" clears a
    reserve, and "all" can stand for either end. A reserve pays where detours help
    on market day but make the gossip worse: try 1 on wires with several circuits.
    It does nothing where no call has a second choice.

    A trial is free and changes nothing. It has last month's market, news and
    subscribers, so you can give orders, type "trial", and "undo" what doesn't pay.

    "orders" numbers this month's orders. After "undo 2", it's as if you had given
    only the others, so a later order for the same wire may now pay for its poles.
    You can't take back an order while a later one needs it.

    Poles cost ${company.poles_per_mile} a mile. Each circuit costs ${company.circuit_per_mile} a mile, then ${company.upkeep_per_mile} a mile a month.
    An operator costs ${company.training} to train, and ${company.wage} a month. A subscriber pays ${company.rent} a month,
    and every {company.calls_per_toll_dollar} calls between villages on the sample days earn $1.

    Subscribers who lose no more than a tenth of their calls recommend the
    telephone to their friends. Those who lose a quarter may give it up.
    """
  "{commands}\n{advice}\n"
}

// `before` is the network as the order found it, and `network` is as the order has left it.
pub fn confirmation(order: Order, before: Network, network: Network) -> Text {
  match order {
    :wire(link, _) | :cut(link, _) =>
      "{link.title()} now has {prose.circuits(network.circuits(link))}.\n"
    :hire(village, _) | :dismiss(village, _) => {
      staff = prose.operators(network.operators(village))
      "{village.title} now has {staff}, for {network.call_limit(village)} calls at once.\n"
    }
    :route([list]) => instructions(network, list.from, list.to)
    :route(lists) => "Rewrote {lists.size} lists of alternatives. Type \"routes\" to see them.\n"
      + emptied_lists(lists, before)
    :reserve(link, _) => new_reserve(network, link)
    :reserve_up_to(links, _) => {
      wires = links.count(link => network.circuits(link) > 0).with_noun("wire", "wires")
      "Set the reserve on {wires}. Type \"routes\" to see them.\n"
    }
  }
}

fn emptied_lists(lists: [DetourList], before: Network) -> Text {
  // Only `route … none` has no alternative for any of its calls, and it's meant to empty them.
  if lists.all(list => list.detours.is_empty()) { return "" }
  emptied = lists.filter(
    list => list.detours.is_empty() and not before.detours_for(list.from, list.to).is_empty()
  )
  sentence_listing_calls("That leaves no alternatives for calls", (from, to) => {
    emptied.any(list => list.from == from and list.to == to)
  })
}

fn new_reserve(network: Network, link: Link) -> Text {
  circuits = prose.circuits(network.circuits(link))
  "{link.title()} now reserves {network.reserve(link)} of {circuits}.\n"
}

// `firm` is as the undo has left it, and `opening` is the network that began the month.
pub fn undo_confirmation(undo: Undo, firm: Company, opening: Network) -> Text {
  "The order is taken back. The company has {dollars(firm.cash)}.\n"
    + losses(undo, firm.network, opening)
    + undo.repriced.map(new_cost).join("")
}

fn new_cost(change: Repricing) -> Text {
  "Order {change.at + 1} now costs {dollars(change.cost)}, not {dollars(change.old_cost)}.\n"
}

// Without a `wire` or a `hire`, a cut or a dismissal that still stands can fall on what was there
// before.
fn losses(undo: Undo, network: Network, opening: Network) -> Text {
  match undo.order {
    :wire(link, _) => {
      is_lowered = network.reserve(link) < undo.before.network.reserve(link)
      shortfall(link.title(), network.circuits(link), opening.circuits(link), prose.circuits)
        + if is_lowered { new_reserve(network, link) } else { "" }
    }
    :hire(village, _) => shortfall(
      village.title,
      network.operators(village),
      opening.operators(village),
      prose.operators,
    )
    :cut(_, _) | :dismiss(_, _) | :route(_) | :reserve(_, _) | :reserve_up_to(_, _) => ""
  }
}

fn shortfall(title: Str, count: Int, opening_count: Int, with_noun: fn(Int) -> Text) -> Text {
  if count >= opening_count { return "" }
  "{title} now has {with_noun(count)}, and began the month with {opening_count}.\n"
}

pub fn refusal(reason: Refusal) -> Text {
  wrapped(match reason {
    :too_dear(price, cash) => "That costs {dollars(price)}, and the company has {dollars(cash)}."
    :too_few_circuits(link, count) =>
      "You can't cut that many: {link.title()} has {prose.circuits(count)}."
    :too_few_operators(village, count) =>
      "You can't dismiss that many: {village.title} has {prose.operators(count)}."
    :too_few_to_reserve(link, count) =>
      "You can't reserve that many: {link.title()} has {prose.circuits(count)}."
  })
}

pub fn undo_refusal(number: Int, dependent: Dependent) -> Text {
  trouble = match dependent.reason {
    :too_dear(price, cash) => "cost {dollars(price)}, and the company would have {dollars(cash)}"
    :too_few_circuits(link, _) => "have too few {link.title()} circuits to cut"
    :too_few_operators(village, _) => "have too few operators at {village.title} to dismiss"
    :too_few_to_reserve(link, _) => "have too few {link.title()} circuits to reserve"
  }

  wrapped(
    "You can't take back order {number}: without it, order {dependent.at + 1} would {trouble}."
  )
}

pub fn correction(mistake: Mistake) -> Text {
  wrapped(match mistake {
    :unknown_verb(word) => "There's no command {quoted(word)}. Type \"help\" for the list."
    :usage(verb) => "Write it like this: {verb.example}"
    :unknown_village(word) => "There's no village {quoted(word)}. Try {titles(Village.all, ", ")}."
    :unknown_day(word) => "There's no sample day {quoted(word)}. Try quiet, market or gossip."
    :unknown_filter(word) =>
      "Can't pick calls by {quoted(word)}. Try lost, detours, a village or an hour."
    :same_village => "Name two different villages. Calls within one need only an operator."
    :bad_count(word) => "{quoted(word)} won't do as a count. Try 1, 2 or 3."
    :visits_twice(via) => "Going via {titles(via, "-")} would visit an exchange twice."
    :listed_twice(via) => "The way via {titles(via, "-")} is in the list twice."
  })
}

fn quoted(typed: Str) -> Text { "\"{printf.replace_control_chars(typed)}\"" }

pub fn orders(book: [StandingOrder]) -> Text {
  if book.is_empty() { return "No orders stand this month.\n" }
  var page = ""
  for at, standing in book {
    words = standing.typed.words().list().join(" ")
    bill = if standing.cost() > 0 { " ({dollars(standing.cost())})" } else { "" }
    page += wrapped("{at + 1}. {words}{bill}", indent: 2)
  }

  page
}

pub fn routes(network: Network) -> Text {
  var page = ""
  for from in Village.all {
    for to in Village.all {
      if not network.detours_for(from, to).is_empty() { page += instructions(network, from, to) }
    }
  }

  if page.is_empty() { page = "Every exchange tries only the direct line.\n" }
  page + reserves(network) + warnings.about(network)
}

fn reserves(network: Network) -> Text {
  reserved = Link.all
    .filter(link => network.reserve(link) > 0)
    .map(link => "{link.title()} {network.reserve(link)} of {network.circuits(link)}")
  if reserved.is_empty() { return "" }
  wrapped("Reserved: {reserved.join(", ")}.", indent: 2)
}

fn instructions(network: Network, from: Village, to: Village) -> Text {
  steps = network.routes(from, to).map(route => step(network, route)).join(", ")
  wrapped("{from.title} to {to.title}: {steps}", indent: 2)
}

fn step(network: Network, route: Route) -> Text {
  prose.initials(route) + if network.missing_wire(route) is none { "" } else { " (unwired)" }
}
