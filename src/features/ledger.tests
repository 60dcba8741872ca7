// Checks orders, undos and the accounts against a ledger. It's a model that's written from the
// help, so it must not call the game's own rules.
import ../prose { dollars }
import ../session { Session }
import ../valley { Link, Village }
import ./player { answer_all, with_hub }
import ./steps { Step, Steps }

// The company as the player might keep it on paper, from the prices in the help.
data Ledger {
  cash: Int = 900,
  circuits: [Int; 15] = [0; 15],
  reserves: [Int; 15] = [0; 15],
  operators: [Int; 6] = [1; 6],
}

// Returns none if the step isn't an order that can be carried out.
fn Ledger.after(self, step: Step) -> Ledger? {
  var next = copy self
  match step {
    :wire(link, count) => {
      next.cash -= link.miles
        * (15 * (count else 1) + if @circuits[Int(link)] == 0 { 5 } else { 0 })
      next.circuits[Int(link)] += count else 1
    }
    :cut(link, count) => {
      next.circuits[Int(link)] -= count else 1
      next.reserves[Int(link)] = min(@reserves[Int(link)], next.circuits[Int(link)])
    }
    :hire(village, count) => {
      next.cash -= 20 * (count else 1)
      next.operators[Int(village)] += count else 1
    }
    :dismiss(village, count) => next.operators[Int(village)] -= count else 1
    :reserve(link, count) => {
      if count > @circuits[Int(link)] { return none }
      next.reserves[Int(link)] = count
    }
    :reserve_all(end, count) => for link in Link.all {
      if end is none or end == link.one or end == link.other {
        next.reserves[Int(link)] = min(count, @circuits[Int(link)])
      }
    }
    :undo | :undo_number(_) | :run => return none
    :route_all(_, _) | :village_twice(_, _) | :example(_) => panic("the ledger isn't given these")
  }

  is_possible = next.circuits.all(count => count >= 0) and next.operators.all(count => count >= 0)
  if is_possible and (next.cash >= 0 or next.cash == @cash) { next } else { none }
}

// The ledger after these orders, and what each cost. Returns none if one would be refused.
fn Ledger.after_all(self, orders: [Step]) -> (Ledger, List<Int>)? {
  var ledger = copy self, costs = List<Int>()
  for step in orders {
    next = try ledger.after(step)
    costs.push(ledger.cash - next.cash)
    ledger = next
  }

  (ledger, costs)
}

fn listing(orders: [Step], costs: [Int]) -> Text {
  if orders.is_empty() { return "No orders stand this month.\n" }
  var page = ""
  for at, step in orders {
    page += "{at + 1}. {step.line()}" + if costs[at] == 0 { "\n" } else { " (${costs[at]})\n" }
  }

  page
}

// What the player has to be told of an undo that turned `was` into this ledger, in a month that
// began with `at_start`. It looks at every wire and exchange, whichever the unwanted order named.
fn Ledger.reductions(self, was: Ledger, at_start: Ledger, unwanted: Step) -> Text {
  var told = ""
  for at, link in Link.all {
    circuits = @circuits[at].with_noun("circuit", "circuits")
    if @circuits[at] < min(was.circuits[at], at_start.circuits[at]) {
      told += "{link.title()} now has {circuits}, and began the month with {at_start.circuits[at]}.\n"
    }

    // Someone who takes back a reserve means to change it.
    if @reserves[at] < was.reserves[at] and unwanted is not :reserve(_, _) | :reserve_all(_, _) {
      told += "{link.title()} now reserves {@reserves[at]} of {circuits}.\n"
    }
  }

  for at, village in Village.all {
    if @operators[at] < min(was.operators[at], at_start.operators[at]) {
      staff = @operators[at].with_noun("operator", "operators")
      told += "{village.title} now has {staff}, and began the month with {at_start.operators[at]}.\n"
    }
  }

  told
}

// The whole answer to taking back the order at this position, where the others can do without it.
fn Ledger.undo_answer(self, orders: [Step], unwanted: Int) -> Text {
  (was, old_costs) = @after_all(orders) else panic("these orders stand")
  (now, costs) = @after_all(orders[..unwanted] + orders[unwanted + 1..]) else panic("so do these")
  var answer = "The order is taken back. The company has {dollars(now.cash)}.\n"
    + now.reductions(was, self, orders[unwanted])

  // The cash has to add up from the listed cost and what the player is told.
  var refund = old_costs[unwanted]
  for at, cost in costs {
    old_cost = old_costs[if at < unwanted { at } else { at + 1 }]
    if cost == old_cost { continue }
    answer += "Order {at + 1} now costs ${cost}, not ${old_cost}.\n"
    refund += old_cost - cost
  }

  expect now.cash == was.cash + refund
  answer
}

fn check_against_ledger(play: [Step]) {
  var session = Session.new(1), at_start = Ledger {}, this_month = List<Step>()
  for step in play {
    subscribers = session.game.community.subscribers.size
    is_over = session.game.ending() is not none
    reply = session.answer(step.line())

    var wanted = copy this_month
    if step is :run and not is_over {
      tolls = session.last_month?.accounts.tolls else panic("a month has been played")
      at_start = (at_start.after_all(this_month) else panic("these orders stand")).0
      upkeep = Link.all.sum(link => at_start.circuits[Int(link)] * link.miles)
      at_start.cash += 2 * subscribers + tolls - 10 * at_start.operators.sum() - upkeep
      wanted.clear()
    } else if step is :undo {
      _ = wanted.pop()
    } else if step is :undo_number(number) {
      if number <= wanted.size { _ = wanted.remove(number - 1) }
    } else if not is_over {
      wanted.push(step)
    }

    if at_start.after_all(wanted) is not none {
      if step is not :run and wanted.size < this_month.size {
        unwanted = if step is :undo_number(number) { number - 1 } else { wanted.size }
        expect reply == at_start.undo_answer(this_month, unwanted)
      }

      this_month = wanted
    }

    (ledger, costs) = at_start.after_all(this_month) else panic("these orders stand")
    expect session.answer("orders") == listing(this_month, costs)

    firm = session.game.company
    expect firm.cash == ledger.cash
    expect Link.all.map(link => firm.network.circuits(link)) == ledger.circuits
    expect Link.all.map(link => firm.network.reserve(link)) == ledger.reserves
    expect Village.all.map(village => firm.network.operators(village)) == ledger.operators
  }
}

// The ledger keeps no routes and reads no text, so it's given only the other kinds of step.
test "orders, undo and the accounts agree with a ledger kept on paper" (play: Steps) {
  set_time_limit(120s)
  check_against_ledger(
    play.filter(step => step is not :route_all(_, _) | :village_twice(_, _) | :example(_))
  )
}

// Generated steps seldom name the same wire twice, and these all bear on one another.
const entangled_orders: List<Step> = [
  :wire(:ae, 1),
  :wire(:ae, 3),
  :cut(:ae, 1),
  :cut(:ae, 3),
  :reserve(:ae, 2),
  :reserve_all(none, 2),
]

test "taking back any of four orders for one wire agrees with the ledger" {
  orders = [each(entangled_orders), each(entangled_orders), each(entangled_orders)]
  check_against_ledger([:wire(:ae, 1)] + orders + [:undo_number(each(1..=4)), :undo])
}

test "taking back any of three orders that bear on last month's network agrees with the ledger" {
  set_time_limit(120s)
  staffing: List<Step> = [:hire(:coldwell, 1), :hire(:coldwell, 2), :dismiss(:coldwell, 2)]
  choices = each(entangled_orders, staffing)
  last_month: List<Step> = [:wire(:ae, 2), :reserve(:ae, 2), :hire(:coldwell, 1), :run]
  orders = [each(choices), each(choices), each(choices)]
  check_against_ledger(last_month + orders + [:undo_number(each(1..=3)), :undo])
}

type Picks = List<u8> where it.size <= 30

test "taking back every order restores the company, whichever goes first" (
  given: Picks,
  tried: Picks,
) {
  lines = entangled_orders.map(step => step.line())
    + ["hire c", "dismiss c 2", "route all all via b", "route a d via f e", "route a all none"]
  var session = with_hub(1)
  _ = answer_all(edit session, ["wire a e", "reserve a e", "run"])
  at_start = copy session.game.company
  for pick in given { _ = session.answer(lines[pick % lines.size]) }

  // Any of these may be refused, but the latest order can always go.
  for pick in tried {
    _ = session.answer("undo {1 + pick % max(session.orders.size, 1)}")
  }

  for number in reverse 1..=session.orders.size { _ = session.answer("undo {number}") }
  expect session.orders.is_empty() and session.game.company == at_start
}
