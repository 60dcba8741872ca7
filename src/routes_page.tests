import ./helpers { mesh, route_of }

test "the routes page marks unwired routes, and calls that have no way through" {
  var network = mesh(1, 1)
  expect page(network) == "Every exchange tries only the direct line.\n"
  network.set_circuits(:ad, 0)
  network.set_circuits(:de, 0)
  network.set_detours(:ashby, :dunmere, [route_of("AFED"), route_of("ACD")])
  expect page(network).lines() == [
    "Ashby to Dunmere: A-D (unwired), A-F-E-D (unwired), A-C-D",
    "No wire or route yet for calls from D to A/E, E to D.",
  ]
}
