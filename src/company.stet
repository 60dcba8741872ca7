// The company's money, and the orders by which the player turns it into a network.
import ./network { Network }
import ./route { Route }
import ./valley { Link, Village }

// All money is in whole dollars.
pub const starting_cash = 900
pub const poles_per_mile = 5
pub const circuit_per_mile = 15
pub const training = 20

// These are paid, or earned, each month.
pub const upkeep_per_mile = 1
pub const wage = 10
pub const rent = 2
pub const calls_per_toll_dollar = 8

pub type Count = Int where it >= 1
pub type Reserve = Int where it >= 0

pub data DetourList { from: Village, to: Village, detours: List<Route> }
  where detours.all(detour => detour.runs(from, to))

pub type Order =
  | wire(Link, Count)
  | cut(Link, Count)
  | hire(Village, Count)
  | dismiss(Village, Count)
  | route(List<DetourList>)
  | clear_routes(List<(Village, Village)>)  // By the caller's village and the callee's.
  | reserve(Link, Reserve)
  | reserve_up_to(List<Link>, Reserve)  // A wire that has fewer circuits reserves them all.

pub type Refusal =
  | too_dear(price: i128, cash: Int)
  | too_few_circuits(link: Link, circuits: Int)
  | too_few_operators(village: Village, operators: Int)
  | too_few_to_reserve(link: Link, circuits: Int)

pub data Accounts { rent: Int, tolls: Int, wages: Int, upkeep: Int }

pub fn Accounts.profit(self) -> Int { @rent + @tolls - @wages - @upkeep }

pub type Company { pub readonly cash: Int, pub readonly network: Network }

pub fn Company.new() -> Company { Company { cash: starting_cash, network: Network.new() } }

// This is an i128 because the player may ask for any number of things.
pub fn Company.price(self, order: Order) -> i128 {
  match order {
    :wire(link, count) => {
      poles = if @network.circuits(link) == 0 { poles_per_mile } else { 0 }
      (i128(count) * circuit_per_mile + poles) * link.miles
    }
    :hire(_, count) => i128(count) * training
    :cut(_, _)
      | :dismiss(_, _)
      | :route(_)
      | :clear_routes(_)
      | :reserve(_, _)
      | :reserve_up_to(_, _) => 0
  }
}

pub spec fn Company.can_carry_out(self, order: Order) -> Bool {
  match order {
    :wire(_, _) | :hire(_, _) => @price(order) <= @cash
    :cut(link, count) => count <= @network.circuits(link)
    :reserve(link, count) => count <= @network.circuits(link)
    :dismiss(village, count) => count <= @network.operators(village)
    :route(_) | :clear_routes(_) | :reserve_up_to(_, _) => true
  }
}

// Whether `after` is `before` with this order carried out, and with nothing else changed.
pub spec fn is_carried_out(order: Order, before: Network, after: Network) -> Bool {
  (every link: Link {
    after.circuits(link) == before.circuits(link) + circuits_added(order, link)
  })
    and (every link: Link { after.reserve(link) == reserve_after(order, before, link) })
    and (every village: Village {
      after.operators(village) == before.operators(village) + operators_added(order, village)
    })
    and every from: Village {
      every to: Village {
        after.detours_for(from, to) == detours_after(order, before, from, to)
      }
    }
}

spec fn circuits_added(order: Order, link: Link) -> Int {
  match order {
    :wire(named, count) if named == link => count
    :cut(named, count) if named == link => -count
    else => 0
  }
}

spec fn reserve_after(order: Order, before: Network, link: Link) -> Int {
  match order {
    :reserve(named, count) if named == link => count
    :reserve_up_to(named, count) if named.has(link) => min(count, before.circuits(link))
    :cut(named, count) if named == link => min(before.reserve(link), before.circuits(link) - count)
    else => before.reserve(link)
  }
}

spec fn operators_added(order: Order, village: Village) -> Int {
  match order {
    :hire(named, count) if named == village => count
    :dismiss(named, count) if named == village => -count
    else => 0
  }
}

spec fn detours_after(order: Order, before: Network, from: Village, to: Village) -> [Route] {
  match order {
    :route(lists) => last_listed(lists, before, from, to)
    :clear_routes(named) if named.has((from, to)) => []
    else => before.detours_for(from, to)
  }
}

// The last of the lists that's for these calls, or else the one that they had before.
spec fn last_listed(lists: [DetourList], before: Network, from: Village, to: Village) -> [Route] {
  last = lists.last() else return before.detours_for(from, to)
  if last.from == from and last.to == to { return last.detours }
  last_listed(lists[..lists.size - 1], before, from, to)
}

pub fn Company.carry_out(edit self, order: Order) {
  claim if succeeds {
    @cash == old @cash - (old self).price(order) and is_carried_out(order, old @network, @network)
  } else {
    identical(self, old self)
  }

  // No order makes money, or starts or deepens a debt.
  claim min(old @cash, 0) <= @cash <= old @cash

  // Nothing is built, and nobody is hired, for free.
  claim if @cash == old @cash {
    (every link: Link { @network.circuits(link) <= (old @network).circuits(link) })
      and every village: Village {
        @network.operators(village) <= (old @network).operators(village)
      }
  }

  claim succeeds == (old self).can_carry_out(order)

  // A company that's in debt can still do what's free.
  price = @price(order)
  if price > 0 and price > @cash { fail Refusal.too_dear(price, @cash) }
  match order {
    :wire(link, count) => @network.set_circuits(link, @network.circuits(link) + count)
    :cut(link, count) => {
      circuits = @network.circuits(link)
      if count > circuits { fail Refusal.too_few_circuits(link, circuits) }
      @network.set_circuits(link, circuits - count)
    }
    :hire(village, count) => @network.set_operators(village, @network.operators(village) + count)
    :dismiss(village, count) => {
      operators = @network.operators(village)
      if count > operators { fail Refusal.too_few_operators(village, operators) }
      @network.set_operators(village, operators - count)
    }
    :route(lists) => for at, list in lists {
      invariant is_carried_out(:route(lists[..at]), old @network, @network)

      @network.set_detours(list.from, list.to, list.detours)
    }
    :clear_routes(ends) => for at, (from, to) in ends {
      invariant is_carried_out(:clear_routes(ends[..at]), old @network, @network)

      @network.set_detours(from, to, [])
    }
    :reserve(link, count) => {
      circuits = @network.circuits(link)
      if count > circuits { fail Refusal.too_few_to_reserve(link, circuits) }
      @network.set_reserve(link, count)
    }
    :reserve_up_to(links, count) => for link in links {
      @network.set_reserve(link, min(count, @network.circuits(link)))
    }
  }

  @cash -= Int(price)
}

// `toll_calls` is how many calls between villages got through on the sample days.
pub fn Company.close_books(edit self, subscribers: Int, toll_calls: Int) -> Accounts {
  claim @cash == old @cash + result.profit()
  claim result.tolls == toll_calls / calls_per_toll_dollar
  claim identical(@network, old @network)

  accounts = Accounts {
    rent: subscribers * rent,
    tolls: toll_calls / calls_per_toll_dollar,
    wages: Village.all.sum(village => @network.operators(village) * wage),
    upkeep: Link.all.sum(link => @network.circuits(link) * link.miles * upkeep_per_mile),
  }

  @cash += accounts.profit()
  accounts
}
