import ./helpers { mesh, route_of, with_every_detour }
import ./people { residents }
import ./switchboard { Switchboard }
import ./valley { Link }

test "the routes page marks unwired routes, and calls that have no way through" {
  var network = mesh(1, 1)
  expect routes(network) == "Every exchange tries only the direct line.\n"
  network.set_circuits(:ad, 0)
  network.set_circuits(:de, 0)
  network.set_detours(:ashby, :dunmere, [route_of("AFED"), route_of("ACD")])
  expect routes(network).lines() == [
    "Ashby to Dunmere: A-D (unwired), A-F-E-D (unwired), A-C-D",
    "No wire or route yet for calls from D to A/E, E to D.",
  ]
}

test "there's a warning just when some call would be lost with the whole valley silent" (
  unwired: List<Link>,
  unstaffed: Village?,
  has_every_detour: Bool,
) {
  var network = if has_every_detour { with_every_detour(mesh(1, 1)) } else { mesh(1, 1) }
  for link in unwired { network.set_circuits(link, 0) }
  if unstaffed is some(village) { network.set_operators(village, 0) }

  var is_any_lost = false
  for from in Village.all {
    for to in Village.all {
      var board = Switchboard.new(network)
      if board.place(residents(from)[0], residents(to)[1]).outcome is :lost { is_any_lost = true }
    }
  }

  expect dead_ends(network).is_empty() != is_any_lost
}

test "what the player typed can't send escapes to the terminal" {
  expect not correction(:unknown_verb("\u{1b}[2J")).has(27)
}

expect refusal(:too_dear(100, -4)) == "That costs $100, and the company has -$4.\n"

expect confirmation(:hire(:foxley, 1), mesh(0, 1), mesh(0, 2))
  == "Foxley now has 2 operators, for 10 calls at once.\n"

expect help().lines().all(line => line.size <= 80)
