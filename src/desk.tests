import ./helpers { mesh, route_of }

test "the routes page marks unwired routes, and calls that have no way through" {
  var network = mesh(1, 1)
  expect routes(network) == "Every exchange tries only the direct line.\n"
  network.set_circuits(:ad, 0)
  network.set_circuits(:de, 0)
  network.set_detours(:ashby, :dunmere, [route_of("AFED"), route_of("ACD")])
  expect routes(network).lines() == [
    "Ashby to Dunmere: A-D (unwired), A-F-E-D (unwired), A-C-D",
    "No wire or route yet for calls from D to A/E, E to D.",
  ]
}

test "what the player typed can't send escapes to the terminal" {
  expect not correction(:unknown_verb("\u{1b}[2J")).has(27)
}

expect refusal(:too_dear(100, -4)) == "That costs $100, and the company has -$4.\n"

expect confirmation(:hire(:foxley, 1), mesh(0, 1), mesh(0, 2))
  == "Foxley now has 2 operators, for 10 calls at once.\n"

expect help().lines().all(line => line.size <= 80)
