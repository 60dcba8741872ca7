import ./helpers { UpToTwo, calls_as_listed, mesh, network_of, route_of, staffed_except }
import ./people { residents }
import ./switchboard { Switchboard }
import ./valley { Link }

test "the routes page marks unwired routes, and calls that have no way through" {
  var network = mesh(1, 1)
  expect routes(network) == "Every exchange tries only the direct line.\n"
  network.set_circuits(:ad, 0)
  network.set_circuits(:de, 0)
  network.set_detours(:ashby, :dunmere, [route_of("AFED"), route_of("ACD")])
  expect routes(network).lines() == [
    "Ashby to Dunmere: A-D (unwired), A-F-E-D (unwired), A-C-D",
    "No wire or route yet for calls from D to A/E, E to D.",
  ]
}

// The warning that begins with these words, on one line, or nothing if it has no calls.
fn sentence(start: Str, calls: [(Village, Village)]) -> List<Text> {
  if calls.is_empty() { [] } else { ["{start} from {calls_as_listed(calls)}."] }
}

// Places a call between each two villages on the idle network. The warnings have to name each one
// that's lost, and no other.
fn check_warnings(network: Network) {
  unstaffed = Village.all.filter(village => network.operators(village) == 0)
  var unwired = List<(Village, Village)>(), cut_off = List<(Village, Village)>()
  for from in Village.all {
    for to in Village.all {
      var board = Switchboard.new(network)
      attempt = board.place(residents(from)[0], residents(to)[1])
      has_unstaffed_end = unstaffed.has(from) or unstaffed.has(to)
      if attempt.outcome is not :lost {
        expect not has_unstaffed_end
      } else if attempt.blocked.all(blocked => blocked.obstacle is :no_wire(_)) {
        unwired.push((from, to))
      } else if not has_unstaffed_end {
        cut_off.push((from, to))
      }
    }
  }

  var expected = sentence("No wire or route yet for calls", unwired)
  if not unstaffed.is_empty() {
    names = unstaffed.map(village => village.title).join(", ")
    expected.push("No operator at {names}, so no call can begin, end or pass there.")
  }

  expected += sentence("However quiet it is, no call can get through", cut_off)
  expect dead_ends(network).lines().join(" ") == expected.join(" ")
  expect dead_ends(network).is_empty() == expected.is_empty()
}

test "the warnings cover each call that would be lost on an idle network, and no other" (
  circuits: [UpToTwo; 15],
  reserves: [UpToTwo; 15],
  dismissed: [Village?; 2],
  detours: List<List<Village>>,
  has_every_detour: Bool,
) {
  operators = staffed_except(dismissed)
  check_warnings(network_of(circuits, reserves, operators, has_every_detour, detours))
}

// The networks above are seldom so nearly whole that one call is lost, or none.
test "the warnings are right on a mesh with a few gaps" (
  unwired: List<Link>,
  unstaffed: Village?,
  has_every_detour: Bool,
) {
  var network = network_of([1; 15], [0; 15], staffed_except([unstaffed]), has_every_detour)
  for link in unwired { network.set_circuits(link, 0) }
  check_warnings(network)
}

test "what the player typed can't send escapes to the terminal" {
  expect not correction(:unknown_verb("\u{1b}[2J")).has(27)
}

expect refusal(:too_dear(100, -4)) == "That costs $100, and the company has -$4.\n"

expect confirmation(:hire(:foxley, 1), mesh(0, 1), mesh(0, 2))
  == "Foxley now has 2 operators, for 10 calls at once.\n"

expect help().lines().all(line => line.size <= 80)
