expect refusal(:too_dear(100, -4)) == "That costs $100, and the company has -$4.\n"

test "a hire is confirmed with the exchange's new limit, and then the bill" {
  var firm = Company.new()
  given = StandingOrder { typed: "hire f", order: :hire(:foxley, 1), before: firm }
  firm.carry_out(given.order)
  expect confirmation(given, firm)
    == "Foxley now has 2 operators, for 10 calls at once.\nThat cost $20, which leaves $880.\n"
}
