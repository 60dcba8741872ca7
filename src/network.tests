import ./helpers { route_of }

test "the direct line is tried first, and then the detours as they were given" {
  var network = Network.new()
  network.set_detours(:ashby, :coldwell, [route_of("AFEC"), route_of("ABC")])
  expect network.routes(:ashby, :coldwell) == [route_of("AC"), route_of("AFEC"), route_of("ABC")]
  expect network.routes(:coldwell, :ashby) == [route_of("CA")]
}

test "a new list replaces the old one, and no other" {
  var network = Network.new()
  network.set_detours(:ashby, :coldwell, [route_of("ABC")])
  network.set_detours(:ashby, :dunmere, [route_of("ABD")])
  network.set_detours(:ashby, :coldwell, [route_of("AFC")])
  expect network.detours_for(:ashby, :coldwell) == [route_of("AFC")]
  expect network.detours_for(:ashby, :dunmere) == [route_of("ABD")]
}

test "a route's first gap is found" {
  var network = Network.new()
  network.set_circuits(:ab, 1)
  expect network.missing_wire(route_of("BA")) is none
  expect network.missing_wire(route_of("ABCD")) == :bc
}
