import ./helpers { blocked_by, mesh, route_of }
import ./people { residents }

// Places a call between the people who come at `rank` in each village.
fn Switchboard.ring(edit self, from: Village, to: Village, rank: Int) -> Attempt {
  @place(residents(from)[rank], residents(to)[rank])
}

fn with_detours() -> Switchboard {
  var network = mesh(1, 1)
  network.set_detours(:ashby, :coldwell, [route_of("AFEC"), route_of("ABC")])
  Switchboard.new(network)
}

test "alternatives are tried in the player's order, even if a later one is shorter" {
  var board = with_detours()
  expect board.ring(:ashby, :coldwell, 0).outcome == :connected(route_of("AC"))
  expect board.ring(:ashby, :coldwell, 1).outcome == :connected(route_of("AFEC"))
  expect board.ring(:ashby, :coldwell, 2).outcome == :connected(route_of("ABC"))
  expect board.ring(:ashby, :coldwell, 3) == Attempt {
    blocked: [
      blocked_by("AC", :circuits_busy(:ac)),
      blocked_by("AFEC", :circuits_busy(:af)),
      blocked_by("ABC", :circuits_busy(:ab)),
    ],
    outcome: :lost,
  }
}

test "a detour shuts out each link's own callers until it ends" {
  var board = with_detours()
  for rank in 0..2 { _ = board.ring(:ashby, :coldwell, rank) }
  expect Link.all.filter(link => board.circuits_in_use(link) == 1) == [:ac, :af, :ce, :ef]
  expect board.ring(:elmstead, :foxley, 0).blocked == [blocked_by("EF", :circuits_busy(:ef))]

  board.hang_up(residents(each(Village.ashby, Village.coldwell))[1])
  expect Link.all.filter(link => board.circuits_in_use(link) != 0) == [:ac]
  expect board.ring(:elmstead, :foxley, 0).outcome == :connected(route_of("EF"))
}

test "an operator minds five calls, and a full exchange lets none pass through" {
  var board = with_detours()
  locals = residents(:foxley)
  for at in 0..5 {
    expect board.place(locals[at], locals[at + 10]).outcome is :connected(_)
  }

  expect board.place(locals[5], locals[15]).blocked == [blocked_by("F", :operators_busy(:foxley))]

  _ = board.ring(:ashby, :coldwell, 0)
  expect board.ring(:ashby, :coldwell, 1) == Attempt {
    blocked: [blocked_by("AC", :circuits_busy(:ac)), blocked_by("AFEC", :operators_busy(:foxley))],
    outcome: :connected(route_of("ABC")),
  }
}

test "a call to someone who is engaged holds nothing" {
  var board = with_detours()
  _ = board.ring(:ashby, :coldwell, 0)
  expect board.ring(:dunmere, :coldwell, 0).outcome == :engaged(route_of("DC"))
  expect board.circuits_in_use(:cd) == 0 and board.calls_minded(:dunmere) == 0
}

test "a missing wire is named before a missing operator" {
  var board = Switchboard.new(mesh(0, 0))
  expect board.ring(:ashby, :bramley, 0).blocked == [blocked_by("AB", :no_wire(:ab))]
}

test "busy operators are named before busy circuits, even further along the route" {
  var network = mesh(1, 1)
  network.set_detours(:ashby, :coldwell, [route_of("ABC")])
  network.set_operators(:coldwell, 0)
  var board = Switchboard.new(network)
  expect board.ring(:ashby, :bramley, 0).outcome == :connected(route_of("AB"))
  expect board.ring(:ashby, :coldwell, 1).blocked[1]
    == blocked_by("ABC", :operators_busy(:coldwell))
}

// Calls from Ashby to Dunmere try A-D, A-B-D and A-C-D.
fn to_dunmere(circuits: [(Link, Size)], reserves: [(Link, Size)]) -> Switchboard {
  var network = mesh(0, 9)
  for (link, count) in circuits { network.set_circuits(link, count) }
  for (link, count) in reserves { network.set_reserve(link, count) }
  network.set_detours(:ashby, :dunmere, [route_of("ABD"), route_of("ACD")])
  Switchboard.new(network)
}

test "a later route stops at the reserve, which a first choice can still take" {
  var board = to_dunmere([(:ad, 1), (:ac, 3), (:cd, 3)], reserves: [(:ac, 2), (:cd, 2)])
  _ = board.ring(:ashby, :dunmere, 0)
  expect board.ring(:ashby, :dunmere, 1).outcome == :connected(route_of("ACD"))
  expect board.ring(:ashby, :dunmere, 2).blocked[2] == blocked_by("ACD", :circuits_reserved(:ac))
  for rank in 2..4 {
    expect board.ring(:coldwell, :ashby, rank).outcome == :connected(route_of("CA"))
  }
}

test "a detour is the first choice if no route before it is wired" {
  var board = to_dunmere([(:ab, 1), (:ac, 1), (:cd, 1)], reserves: [(:ac, 1), (:cd, 1)])
  expect board.ring(:ashby, :dunmere, 0).outcome == :connected(route_of("ACD"))
}

test "busy circuits are named before a reserve, even further along the route" {
  var board = to_dunmere([(:ad, 1), (:ac, 1), (:cd, 1)], reserves: [(:ac, 1)])
  _ = board.ring(:ashby, :dunmere, 0)
  _ = board.ring(:coldwell, :dunmere, 1)
  expect board.ring(:ashby, :dunmere, 2).blocked[2] == blocked_by("ACD", :circuits_busy(:cd))
}
