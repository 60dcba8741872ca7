import ./helpers { mesh, network_of, route_of, with_every_detour }

test "the direct line is tried first, and then the detours as they were given" {
  var network = Network.new()
  network.set_detours(:ashby, :coldwell, [route_of("AFEC"), route_of("ABC")])
  expect network.routes(:ashby, :coldwell) == [route_of("AC"), route_of("AFEC"), route_of("ABC")]
  expect network.routes(:coldwell, :ashby) == [route_of("CA")]
}

test "a new list replaces the old one, and no other" {
  var network = Network.new()
  network.set_detours(:ashby, :coldwell, [route_of("ABC")])
  network.set_detours(:ashby, :dunmere, [route_of("ABD")])
  network.set_detours(:ashby, :coldwell, [route_of("AFC")])
  expect network.detours_for(:ashby, :coldwell) == [route_of("AFC")]
  expect network.detours_for(:ashby, :dunmere) == [route_of("ABD")]
}

test "a route's first gap is found" {
  var network = Network.new()
  network.set_circuits(:ab, 1)
  expect network.missing_wire(route_of("BA")) is none
  expect network.missing_wire(route_of("ABCD")) == :bc
}

test "first choices keep a detour only where there's no direct wire" {
  var network = mesh(1, 1)
  network.set_circuits(:ad, 0)
  network.set_circuits(:bd, 0)
  network.set_detours(:ashby, :dunmere, [route_of("ABD"), route_of("ACD")])
  expect network.first_choices_only() is none

  plain = with_every_detour(network).first_choices_only() else panic("there are second choices")
  expect plain.detours_for(:ashby, :dunmere) == [route_of("ACD")]
  expect plain.detours_for(:ashby, :bramley).is_empty()
}

fn can_carry(network: Network, route: Route) -> Bool {
  route.links.all(link => network.circuits(link) > 0)
}

test "first choices leave every call just its first wired route, on any network" (
  is_wired: [Bool; 15],
  detours: List<List<Village>>,
  has_every_detour: Bool,
) {
  network = network_of(
    is_wired.map(has_wire => Int(has_wire)),
    operators: [2; 6],
    has_every_detour: has_every_detour,
    more_routes: detours,
  )
  plain = network.first_choices_only()
  var has_second_choice = false
  for from in Village.all {
    for to in Village.all {
      wired = network.routes(from, to).filter(route => can_carry(network, route))
      kept = (plain else network).routes(from, to).filter(route => can_carry(network, route))
      expect kept == wired.first_items(1)
      if wired.size > 1 { has_second_choice = true }
    }
  }

  expect (plain is not none) == has_second_choice
}
