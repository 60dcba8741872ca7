// This month's orders that still stand, and how one is taken back.
import ./company { Company, Order, Refusal, is_carried_out }
import ./network { Network }
import ./valley { Link, Village }

// `before` is the company as the order found it.
pub data StandingOrder { typed: Text, order: Order, before: Company }

pub fn StandingOrder.cost(self) -> i128 { @before.price(@order) }

// The order was possible, and `after` is the company with just that carried out and paid for.
spec fn StandingOrder.leads_to(self, after: Company) -> Bool {
  @before.can_carry_out(@order)
    and is_carried_out(@order, @before.network, after.network)
    and after.cash == @before.cash - @cost()
}

// The company after the book's first `count` orders, where `firm` is the company after them all.
pub spec fn company_after(count: Int, book: [StandingOrder], firm: Company) -> Company {
  book.get(count)?.before else firm
}

// These orders, and nothing else, have made the company what it is.
pub spec fn accounts_for(book: [StandingOrder], firm: Company) -> Bool {
  every at in 0..book.size { book[at].leads_to(company_after(at + 1, book, firm)) }
}

pub spec fn are_same_orders(book: [StandingOrder], other: [StandingOrder]) -> Bool {
  book.size == other.size and every at in 0..book.size {
    book[at].typed == other[at].typed and identical(book[at].order, other[at].order)
  }
}

// Without the unwanted order, those after it lead to a company that can't carry out the one at
// `at`.
pub spec fn is_needed_by(book: [StandingOrder], unwanted: Int, at: Int) -> Bool {
  0 <= unwanted < at < book.size and any between: List<StandingOrder> {
    any firm: Company {
      are_same_orders(between, book[unwanted + 1..at])
        and identical(company_after(0, between, firm), book[unwanted].before)
        and accounts_for(between, firm)
        and not firm.can_carry_out(book[at].order)
    }
  }
}

// All that the player is told of an undo. `repriced` has the oldest order first.
pub data Undo { cash: Int, reductions: List<Reduction>, repriced: List<Repricing> }

// Something that an undo leaves lower than the player may expect.
pub type Reduction =
  | circuits(link: Link, count: Int, at_month_start: Int)
  | operators(village: Village, count: Int, at_month_start: Int)
  | reserve(link: Link, count: Int, circuits: Int)

// Here and in Dependent, `number` is the one that `orders` would show next, so it counts from 1.
pub data Repricing { number: Int, cost: i128, old_cost: i128 }

// This order would have been refused without the unwanted one, so both still stand.
pub data Dependent { number: Int, reason: Refusal }

// Whether these are just the orders whose cost is different without the unwanted one, oldest first.
// `book` is what's left of `was`.
spec fn lists_new_costs(
  repriced: [Repricing],
  book: [StandingOrder],
  was: [StandingOrder],
  unwanted: Int,
) -> Bool {
  book.size < was.size
    and (every change in repriced {
      0 <= unwanted < change.number <= book.size
        and change.cost == book[change.number - 1].cost()
        and change.old_cost == was[change.number].cost()
        and change.cost != change.old_cost
    })
    and (every at in 0..book.size {
      if at >= unwanted and book[at].cost() != was[at + 1].cost() {
        repriced.any(change => change.number == at + 1)
      }
    })
    and every i in 1..repriced.size { repriced[i - 1].number < repriced[i].number }
}

// Leaves the book and the company as if only the other orders had been given. The later ones are
// carried out again, since what they do, what they cost and whether they're possible all depend on
// what came before.
pub fn take_back(edit book: List<StandingOrder>, edit firm: Company, unwanted: Int) -> Undo {
  require 0 <= unwanted < book.size
  proved require accounts_for(book, firm)

  // The company is still what the orders that stand have made of the one that began the month.
  claim accounts_for(book, firm)
  claim identical(company_after(0, book, firm), (old book)[0].before)

  claim if succeeds {
    identical(book[..unwanted], (old book)[..unwanted])
      and identical(company_after(unwanted, book, firm), (old book)[unwanted].before)
      and are_same_orders(book[unwanted..], (old book)[unwanted + 1..])
  } else {
    identical(book, old book) and identical(firm, old firm)
  }

  // The cash that comes back is the order's cost, adjusted by just the changes that are reported.
  claim if succeeds {
    lists_new_costs(result.repriced, book, old book, unwanted)
      and result.cash == firm.cash
      and firm.cash - (old firm).cash
        == (old book)[unwanted].cost()
          + result.repriced.sum(change => change.old_cost - change.cost)
  }

  claim if fails Dependent { number, .. } { is_needed_by(book, unwanted, number - 1) }

  var rebuilt = copy book[unwanted].before, later = List<StandingOrder>()
  var repriced = List<Repricing>()
  for at in unwanted + 1..book.size {
    invariant are_same_orders(later, book[unwanted + 1..at])
    invariant identical(company_after(0, later, rebuilt), book[unwanted].before)
    invariant accounts_for(later, rebuilt)
    invariant rebuilt.cash - company_after(at, book, firm).cash
      == book[unwanted].cost() + repriced.sum(change => change.old_cost - change.cost)

    again = StandingOrder { ..book[at], before: rebuilt }
    rebuilt.carry_out(again.order) catch reason { fail Dependent { number: at + 1, reason } }
    if again.cost() != book[at].cost() {
      new_number = unwanted + later.size + 1
      repriced.push(Repricing { number: new_number, cost: again.cost(), old_cost: book[at].cost() })
    }

    later.push(again)
  }

  month_start = book[0].before.network
  reductions = reductions_without(book[unwanted].order, month_start, firm.network, rebuilt.network)
  book.truncate(unwanted)
  book.append(later)
  firm = rebuilt
  Undo { cash: firm.cash, reductions, repriced }
}

// Without a `wire` or a `hire`, a cut or a dismissal that still stands can fall on what the month
// began with, and a reserve can have fewer circuits to fit. `before` and `after` are the network on
// each side of the undo.
fn reductions_without(
  unwanted: Order,
  month_start: Network,
  before: Network,
  after: Network,
) -> List<Reduction> {
  var found = List<Reduction>()
  match unwanted {
    :wire(link, _) => {
      if after.circuits(link) < month_start.circuits(link) {
        found.push(:circuits(link, after.circuits(link), month_start.circuits(link)))
      }

      if after.reserve(link) < before.reserve(link) {
        found.push(:reserve(link, after.reserve(link), after.circuits(link)))
      }
    }
    :hire(village, _) => if after.operators(village) < month_start.operators(village) {
      found.push(:operators(village, after.operators(village), month_start.operators(village)))
    }
    :cut(_, _)
      | :dismiss(_, _)
      | :route(_)
      | :clear_routes(_)
      | :reserve(_, _)
      | :reserve_up_to(_, _) => {}
  }

  found
}
