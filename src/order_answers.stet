// What the player is told of orders, as they're given, listed and taken back.
import ./company { Company, DetourList, Order, Refusal }
import ./network { Network }
import ./order_book { Dependent, Reduction, Repricing, StandingOrder, Undo }
import ./prose { dollars, sentence_listing_calls, wrapped }
import ./routes_page { instructions }
import ./valley { Link }

// `firm` is the company as the order has left it.
pub fn confirmation(given: StandingOrder, firm: Company) -> Text {
  effect(given.order, given.before.network, firm.network) + bill(given.cost(), firm.cash)
}

fn bill(cost: i128, cash: Int) -> Text {
  if cost > 0 { "That cost {dollars(cost)}, which leaves {dollars(cash)}.\n" } else { "" }
}

fn effect(order: Order, before: Network, after: Network) -> Text {
  match order {
    :wire(link, _) | :cut(link, _) =>
      "{link.title()} now has {prose.circuits(after.circuits(link))}.\n"
    :hire(village, _) | :dismiss(village, _) => {
      staff = prose.operators(after.operators(village))
      "{village.title} now has {staff}, for {after.call_limit(village)} calls at once.\n"
    }
    :route([list]) => instructions(after, list.from, list.to)
    :route(lists) => rewritten_lists(lists.size) + emptied_lists(lists, before)
    :clear_routes([(from, to)]) => instructions(after, from, to)
    :clear_routes(ends) => rewritten_lists(ends.size)
    :reserve(link, _) => new_reserve(link, after.reserve(link), after.circuits(link))
    :reserve_up_to(links, _) => {
      wires = links.count(link => after.circuits(link) > 0).with_noun("wire", "wires")
      "Set the reserve on {wires}. Type \"routes\" to see them.\n"
    }
  }
}

fn rewritten_lists(count: Int) -> Text {
  "Rewrote {count} lists of alternatives. Type \"routes\" to see them.\n"
}

// With "all", a call may be able to use none of the alternatives, and so lose those that it had.
fn emptied_lists(lists: [DetourList], before: Network) -> Text {
  emptied = lists.filter(
    list => list.detours.is_empty() and not before.detours_for(list.from, list.to).is_empty()
  )
  sentence_listing_calls("That leaves no alternatives for calls", (from, to) => {
    emptied.any(list => list.from == from and list.to == to)
  })
}

fn new_reserve(link: Link, count: Int, circuits: Int) -> Text {
  "{link.title()} now reserves {count} of {prose.circuits(circuits)}.\n"
}

pub fn refusal(reason: Refusal) -> Text {
  wrapped(match reason {
    :too_dear(price, cash) => "That costs {dollars(price)}, and the company has {dollars(cash)}."
    :too_few_circuits(link, count) =>
      "You can't cut that many: {link.title()} has {prose.circuits(count)}."
    :too_few_operators(village, count) =>
      "You can't dismiss that many: {village.title} has {prose.operators(count)}."
    :too_few_to_reserve(link, count) =>
      "You can't reserve that many: {link.title()} has {prose.circuits(count)}."
  })
}

pub fn listing(book: [StandingOrder]) -> Text {
  if book.is_empty() { return "No orders stand this month.\n" }
  var page = ""
  for at, standing in book {
    words = standing.typed.words().list().join(" ")
    price = if standing.cost() > 0 { " ({dollars(standing.cost())})" } else { "" }
    page += wrapped("{at + 1}. {words}{price}", indent: 2)
  }

  page
}

pub fn undo_confirmation(undo: Undo) -> Text {
  "The order is taken back. The company has {dollars(undo.cash)}.\n"
    + undo.reductions.map(reduction).join("")
    + undo.repriced.map(new_cost).join("")
}

fn reduction(what: Reduction) -> Text {
  match what {
    :circuits(link, count, at_month_start) =>
      shortfall(link.title(), prose.circuits(count), at_month_start)
    :operators(village, count, at_month_start) =>
      shortfall(village.title, prose.operators(count), at_month_start)
    :reserve(link, count, circuits) => new_reserve(link, count, circuits)
  }
}

fn shortfall(title: Str, left: Str, at_month_start: Int) -> Text {
  "{title} now has {left}, and began the month with {at_month_start}.\n"
}

fn new_cost(change: Repricing) -> Text {
  "Order {change.number} now costs {dollars(change.cost)}, not {dollars(change.old_cost)}.\n"
}

pub fn undo_refusal(number: Int, dependent: Dependent) -> Text {
  trouble = match dependent.reason {
    :too_dear(price, cash) => "cost {dollars(price)}, and the company would have {dollars(cash)}"
    :too_few_circuits(link, _) => "have too few {link.title()} circuits to cut"
    :too_few_operators(village, _) => "have too few operators at {village.title} to dismiss"
    :too_few_to_reserve(link, _) => "have too few {link.title()} circuits to reserve"
  }

  wrapped(
    "You can't take back order {number}: without it, order {dependent.number} would {trouble}."
  )
}
