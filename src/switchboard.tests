import ./helpers { blocked_by, mesh, route_of }
import ./people { residents }

// Places a call between the people who come at `rank` in each village.
fn Switchboard.ring(edit self, from: Village, to: Village, rank: Int) -> Attempt {
  @place(residents(from)[rank], residents(to)[rank])
}

fn with_detours() -> Switchboard {
  var network = mesh(1, 1)
  network.set_detours(:ashby, :coldwell, [route_of("AFEC"), route_of("ABC")])
  Switchboard.new(network)
}

test "alternatives are tried in the player's order, even if a later one is shorter" {
  var board = with_detours()
  expect board.ring(:ashby, :coldwell, 0).outcome == :connected(route_of("AC"))
  expect board.ring(:ashby, :coldwell, 1).outcome == :connected(route_of("AFEC"))
  expect board.ring(:ashby, :coldwell, 2).outcome == :connected(route_of("ABC"))
  expect board.ring(:ashby, :coldwell, 3) == Attempt {
    blocked: [
      blocked_by("AC", :circuits_busy(:ac)),
      blocked_by("AFEC", :circuits_busy(:af)),
      blocked_by("ABC", :circuits_busy(:ab)),
    ],
    outcome: :lost,
  }
}

test "a detour shuts out each link's own callers until it ends" {
  var board = with_detours()
  for rank in 0..2 { _ = board.ring(:ashby, :coldwell, rank) }
  expect Link.all.filter(link => board.circuits_in_use(link) == 1) == [:ac, :af, :ce, :ef]
  expect board.ring(:elmstead, :foxley, 0).blocked == [blocked_by("EF", :circuits_busy(:ef))]

  board.hang_up(residents(each(Village.ashby, Village.coldwell))[1])
  expect Link.all.filter(link => board.circuits_in_use(link) != 0) == [:ac]
  expect board.ring(:elmstead, :foxley, 0).outcome == :connected(route_of("EF"))
}

test "an operator minds five calls, and a full exchange lets none pass through" {
  var board = with_detours()
  locals = residents(:foxley)
  for at in 0..5 {
    expect board.place(locals[at], locals[at + 10]).outcome is :connected(_)
  }

  expect board.place(locals[5], locals[15]).blocked == [blocked_by("F", :operators_busy(:foxley))]

  _ = board.ring(:ashby, :coldwell, 0)
  expect board.ring(:ashby, :coldwell, 1) == Attempt {
    blocked: [blocked_by("AC", :circuits_busy(:ac)), blocked_by("AFEC", :operators_busy(:foxley))],
    outcome: :connected(route_of("ABC")),
  }
}

test "a call to someone who is engaged holds nothing" {
  var board = with_detours()
  _ = board.ring(:ashby, :coldwell, 0)
  expect board.ring(:dunmere, :coldwell, 0).outcome == :engaged(route_of("DC"))
  expect board.circuits_in_use(:cd) == 0 and board.calls_minded(:dunmere) == 0
}

test "a missing wire is named before a missing operator" {
  var board = Switchboard.new(mesh(0, 0))
  expect board.ring(:ashby, :bramley, 0).blocked == [blocked_by("AB", :no_wire(:ab))]
}

test "busy operators are named before busy circuits, even further along the route" {
  var network = mesh(1, 1)
  network.set_detours(:ashby, :coldwell, [route_of("ABC")])
  network.set_operators(:coldwell, 0)
  var board = Switchboard.new(network)
  expect board.ring(:ashby, :bramley, 0).outcome == :connected(route_of("AB"))
  expect board.ring(:ashby, :coldwell, 1).blocked[1]
    == blocked_by("ABC", :operators_busy(:coldwell))
}
