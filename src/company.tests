import ./helpers { mesh, route_of, with_every_detour }

test "only a link's first circuit pays for poles" {
  var company = Company.new()
  company.carry_out(:wire(:ac, 1))
  expect company.cash == 900 - 80
  company.carry_out(:wire(:ac, 2))
  expect company.cash == 900 - 80 - 120 and company.network.circuits(:ac) == 3
}

test "the last dollar can be spent, and no more" {
  var company = Company.new()
  expect company.carry_out(:hire(:ashby, 46)) fails :too_dear(920, 900)
  expect company.carry_out(:wire(:ae, Int.max_value())) fails :too_dear(_, 900)
  company.carry_out(:hire(:ashby, 45))
  expect company.cash == 0 and company.network.operators(:ashby) == 46
}

test "a company in debt can cut back, as far as nothing" {
  var company = Company.new()
  company.carry_out(:wire(:ab, 2))
  company.cash = -5
  expect company.carry_out(:cut(:ab, 3)) fails :too_few_circuits(:ab, 2)
  expect company.carry_out(:dismiss(:foxley, 2)) fails :too_few_operators(:foxley, 1)
  company.carry_out(:cut(:ab, 2))
  company.carry_out(:dismiss(:foxley, 1))
  expect company.network.circuits(:ab) == 0 and company.network.operators(:foxley) == 0
  expect company.cash == -5
}

test "a month's accounts" {
  var company = Company.new()
  company.carry_out(:wire(:ac, 2))
  company.carry_out(:hire(:ashby, 1))
  expect company.close_books(40, 111) == Accounts { rent: 80, tolls: 13, wages: 70, upkeep: 8 }
  expect company.cash == 900 - 140 - 20 + 15
}

test "an accepted order changes what it names, and nothing else" {
  var company = Company { cash: 900, network: with_every_detour(mesh(2, 2)) }
  var expected = copy company.network
  company.carry_out(:wire(:bd, 3))
  expected.set_circuits(:bd, 5)
  company.carry_out(:cut(:ac, 1))
  expected.set_circuits(:ac, 1)
  company.carry_out(:hire(:foxley, 2))
  expected.set_operators(:foxley, 4)
  company.carry_out(:dismiss(:bramley, 2))
  expected.set_operators(:bramley, 0)
  expect company.network == expected

  detours = [route_of("AFED"), route_of("ACD")]
  company.carry_out(:route([
    DetourList { from: :ashby, to: :dunmere, detours },
    DetourList { from: :coldwell, to: :ashby, detours: [] },
  ]))
  expected.set_detours(:ashby, :dunmere, detours)
  expected.set_detours(:coldwell, :ashby, [])
  expect company.network == expected
}

test "cutting a link's last circuit takes its poles down too" {
  var company = Company.new()
  company.carry_out(:wire(:ac, 2))
  company.carry_out(:cut(:ac, 1))
  expect company.price(:wire(:ac, 1)) == 60
  company.carry_out(:cut(:ac, 1))
  expect company.price(:wire(:ac, 1)) == 80
}

test "a cut lowers a reserve only as far as it must, and stringing never raises one" {
  var company = Company.new()
  company.carry_out(:wire(:ac, 3))
  company.carry_out(:reserve(:ac, 2))
  (cut, left) = each((1, 2), (2, 1), (3, 0))
  company.carry_out(:cut(:ac, cut))
  expect company.network.reserve(:ac) == left
  company.carry_out(:wire(:ac, cut))
  expect company.network.reserve(:ac) == left
}

test "a reserve is free, even in debt, and outlasts the month" {
  var company = Company { cash: -5, network: mesh(2, 1) }
  company.carry_out(:reserve(:ac, 2))
  expect company.cash == -5
  _ = company.close_books(0, 0)
  expect company.network.reserve(:ac) == 2
}
