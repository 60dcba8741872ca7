import ./features/player { answer_all, with_hub }
import ./helpers { UpToTwo, calls_as_listed, network_of, staffed_except }
import ./people { residents }
import ./valley { Link }

test "the player is warned of a hub that has no operator" {
  var session = with_hub(1, circuits: 1)
  _ = session.answer("dismiss c")
  expect session.answer(each("map", "routes")).contains("No operator at Coldwell")
}

test "the player is warned when a reserve shuts the only route that has operators" {
  var session = with_hub(1)
  _ = answer_all(edit session, ["wire a b", "wire b d", "route a d via b or c", "dismiss b"])
  unstaffed = "No operator at Bramley, so no call can begin, end or pass there.\n"
  cut_off = "However quiet it is, no call can get through from A to D.\n"
  expect session.answer("routes").ends_with(unstaffed)
  _ = session.answer("reserve a c 2")
  expect session.answer("routes").ends_with(unstaffed + cut_off)
  expect session.answer("run").ends_with("{unstaffed}{cut_off}What are your orders?\n")
  _ = session.answer("reserve a c 1")
  expect session.answer("map").ends_with("{unstaffed}What are your orders?\n")
}

test "the player is told which staffed villages an empty hub cuts off" {
  var session = with_hub(3, circuits: 1)
  _ = session.answer("dismiss c")
  expect session.answer("map").lines().last_items(4) == [
    "No operator at Coldwell, so no call can begin, end or pass there.",
    "However quiet it is, no call can get through from A to B/D/E/F, B to A/D/E/F, D",
    "to A/B/E/F, E to A/B/D/F, F to A/B/D/E.",
    "What are your orders?",
  ]

  _ = answer_all(edit session, ["wire a b", "dismiss f"])
  expect session.answer("map").lines().last_items(4) == [
    "No operator at Coldwell, Foxley, so no call can begin, end or pass there.",
    "However quiet it is, no call can get through from A to D/E, B to D/E, D to",
    "A/B/E, E to A/B/D.",
    "What are your orders?",
  ]
}

// The warning that begins with these words, on one line, or nothing if it has no calls.
fn sentence(start: Str, calls: [(Village, Village)]) -> List<Text> {
  if calls.is_empty() { [] } else { ["{start} from {calls_as_listed(calls)}."] }
}

// Places a call between each two villages on the idle network. The warnings have to name each one
// that's lost, and no other.
fn check_warnings(network: Network) {
  unstaffed = Village.all.filter(village => network.operators(village) == 0)
  var unwired = List<(Village, Village)>(), cut_off = List<(Village, Village)>()
  for from in Village.all {
    for to in Village.all {
      var board = Switchboard.new(network)
      attempt = board.place(residents(from)[0], residents(to)[1])
      has_unstaffed_end = unstaffed.has(from) or unstaffed.has(to)
      if attempt.outcome is not :lost {
        expect not has_unstaffed_end
      } else if attempt.blocked.all(blocked => blocked.obstacle is :no_wire(_)) {
        unwired.push((from, to))
      } else if not has_unstaffed_end {
        cut_off.push((from, to))
      }
    }
  }

  var expected = sentence("No wire or route yet for calls", unwired)
  if not unstaffed.is_empty() {
    names = unstaffed.map(village => village.title).join(", ")
    expected.push("No operator at {names}, so no call can begin, end or pass there.")
  }

  expected += sentence("However quiet it is, no call can get through", cut_off)
  expect about(network).lines().join(" ") == expected.join(" ")
  expect about(network).is_empty() == expected.is_empty()
}

test "the warnings cover each call that would be lost on an idle network, and no other" (
  circuits: [UpToTwo; 15],
  reserves: [UpToTwo; 15],
  dismissed: [Village?; 2],
  detours: List<List<Village>>,
  has_every_detour: Bool,
) {
  operators = staffed_except(dismissed)
  check_warnings(network_of(circuits, reserves, operators, has_every_detour, detours))
}

// The networks above are seldom so nearly whole that one call is lost, or none.
test "the warnings are right on a mesh with a few gaps" (
  unwired: List<Link>,
  unstaffed: Village?,
  has_every_detour: Bool,
) {
  var network = network_of([1; 15], [0; 15], staffed_except([unstaffed]), has_every_detour)
  for link in unwired { network.set_circuits(link, 0) }
  check_warnings(network)
}
