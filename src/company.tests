test "only a link's first circuit pays for poles" {
  var company = Company.new()
  company.carry_out(:wire(:ac, 1))
  expect company.cash == 900 - 80
  company.carry_out(:wire(:ac, 2))
  expect company.cash == 900 - 80 - 120 and company.network.circuits(:ac) == 3
}

test "the last dollar can be spent, and no more" {
  var company = Company.new()
  expect company.carry_out(:hire(:ashby, 46)) fails :too_dear(920, 900)
  expect company.carry_out(:wire(:ae, Int.max_value())) fails :too_dear(_, 900)
  company.carry_out(:hire(:ashby, 45))
  expect company.cash == 0 and company.network.operators(:ashby) == 46
}

test "a company in debt can cut back, as far as nothing" {
  var company = Company.new()
  company.carry_out(:wire(:ab, 2))
  company.cash = -5
  expect company.carry_out(:cut(:ab, 3)) fails :too_few_circuits(:ab, 2)
  expect company.carry_out(:dismiss(:foxley, 2)) fails :too_few_operators(:foxley, 1)
  company.carry_out(:cut(:ab, 2))
  company.carry_out(:dismiss(:foxley, 1))
  expect company.network.circuits(:ab) == 0 and company.network.operators(:foxley) == 0
  expect company.cash == -5
}

test "a month's accounts" {
  var company = Company.new()
  company.carry_out(:wire(:ac, 2))
  company.carry_out(:hire(:ashby, 1))
  expect company.close_books(40, 111) == Accounts { rent: 80, tolls: 13, wages: 70, upkeep: 8 }
  expect company.cash == 900 - 140 - 20 + 15
}
