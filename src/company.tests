test "only a link's first circuit pays for poles" {
  var company = Company.new()
  company.carry_out(:wire(:ac, 1))
  expect company.cash == 600 - 100
  company.carry_out(:wire(:ac, 2))
  expect company.cash == 600 - 100 - 120 and company.network.circuits(:ac) == 3
}

test "the last dollar can be spent, and no more" {
  var company = Company.new()
  expect company.carry_out(:hire(:ashby, 31)) fails :too_dear(620, 600)
  expect company.carry_out(:wire(:ae, Int.max_value())) fails :too_dear(_, 600)
  company.carry_out(:hire(:ashby, 30))
  expect company.cash == 0 and company.network.operators(:ashby) == 31
}

test "a company in debt can cut back, as far as nothing" {
  var company = Company.new()
  company.carry_out(:wire(:ab, 2))
  company.cash = -5
  expect company.carry_out(:cut(:ab, 3)) fails :too_few_circuits(:ab, 2)
  expect company.carry_out(:dismiss(:foxley, 2)) fails :too_few_operators(:foxley, 1)
  company.carry_out(:cut(:ab, 2))
  company.carry_out(:dismiss(:foxley, 1))
  expect company.network.circuits(:ab) == 0 and company.network.operators(:foxley) == 0
  expect company.cash == -5
}

test "a month's accounts" {
  var company = Company.new()
  company.carry_out(:wire(:ac, 2))
  company.carry_out(:hire(:ashby, 1))
  expect company.close_books(40, 104) == Accounts { rent: 120, tolls: 20, wages: 70, upkeep: 8 }
  expect company.cash == 600 - 160 - 20 + 62
}
