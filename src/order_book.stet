// This month's orders that still stand.
import ./company { Company, Order }

// `before` is the company as the order found it.
pub data StandingOrder { typed: Text, order: Order, before: Company }

pub fn StandingOrder.cost(self) -> i128 { @before.price(@order) }
