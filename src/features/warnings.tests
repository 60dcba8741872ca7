// The warnings of calls that can't get through, where the player meets them.
import ../session { Session }
import ./player { answer_all, with_hub }

test "the player is warned of a hub that has no operator" {
  var session = with_hub(1, circuits: 1)
  _ = session.answer("dismiss c")
  expect session.answer(each("map", "routes")).contains("No operator at Coldwell")
}

test "the player is warned when a reserve shuts the only route that has operators" {
  var session = with_hub(1)
  _ = answer_all(edit session, ["wire a b", "wire b d", "route a d via b or c", "dismiss b"])
  unstaffed = "No operator at Bramley, so no call can begin, end or pass there.\n"
  cut_off = "However quiet it is, no call can get through from A to D.\n"
  expect session.answer("routes").ends_with(unstaffed)
  _ = session.answer("reserve a c 2")
  expect session.answer("routes").ends_with(unstaffed + cut_off)
  expect session.answer("run").ends_with("{unstaffed}{cut_off}What are your orders?\n")
  _ = session.answer("reserve a c 1")
  expect session.answer("map").ends_with("{unstaffed}What are your orders?\n")
}

test "the player is told which staffed villages an empty hub cuts off" {
  var session = with_hub(3, circuits: 1)
  _ = session.answer("dismiss c")
  expect session.answer("map").lines().last_items(4) == [
    "No operator at Coldwell, so no call can begin, end or pass there.",
    "However quiet it is, no call can get through from A to B/D/E/F, B to A/D/E/F, D",
    "to A/B/E/F, E to A/B/D/F, F to A/B/D/E.",
    "What are your orders?",
  ]

  _ = answer_all(edit session, ["wire a b", "dismiss f"])
  expect session.answer("map").lines().last_items(4) == [
    "No operator at Coldwell, Foxley, so no call can begin, end or pass there.",
    "However quiet it is, no call can get through from A to D/E, B to D/E, D to",
    "A/B/E, E to A/B/D.",
    "What are your orders?",
  ]
}
