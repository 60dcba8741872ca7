// This month's orders that still stand, and how one is taken back.
import ./company { Company, Order, Refusal }

// `before` is the company as the order found it.
pub data StandingOrder { typed: Text, order: Order, before: Company }

pub fn StandingOrder.cost(self) -> i128 { @before.price(@order) }

// The order at this position would have been refused without the one that's being taken back.
pub data Dependent { at: Int, reason: Refusal }

// Leaves the book and the company as if only the other orders had been given. The later ones are
// carried out again, since what they do, what they cost and whether they're possible all depend on
// what came before.
pub fn take_back(edit book: List<StandingOrder>, edit firm: Company, unwanted: Int) {
  require 0 <= unwanted < book.size

  var rebuilt = copy book[unwanted].before, later = List<StandingOrder>()
  for at in unwanted + 1..book.size {
    later.push(StandingOrder { ..book[at], before: rebuilt })
    rebuilt.carry_out(book[at].order) catch reason { fail Dependent { at, reason } }
  }

  book.truncate(unwanted)
  book.append(later)
  firm = rebuilt
}
