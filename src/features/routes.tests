// Examples of `route` and `routes`. Generated ones are in rerouting.tests.
import ../session { Session }
import ./player { after_typing, answer_all, taken_back }

test "the routes page shows the lists as they were typed" {
  var session = Session.new(1)
  _ = session.answer("route a d via f e or c")
  expect session.answer("routes").lines()[0]
    == "Ashby to Dunmere: A-D (unwired), A-F-E-D (unwired), A-C-D (unwired)"
}

test "a route with via says which lists it has emptied" {
  var session = after_typing(1, ["route a c via b"])
  rewrote_all = "Rewrote 30 lists of alternatives. Type \"routes\" to see them.\n"
  rewrote_five = rewrote_all.replace("30", "5")
  expect session.answer("route all all via c")
    == rewrote_all + "That leaves no alternatives for calls from A to C.\n"
  expect answer_all(edit session, ["undo", "route c all via b", "route all all via d or e"])
    == taken_back(900) + rewrote_five + rewrote_all
  expect session.answer("route all all via c").lines()[1..] == [
    "That leaves no alternatives for calls from A to C, B to C, C to A/B/D/E/F, D to",
    "C, E to C, F to C.",
  ]
  expect answer_all(edit session, ["route all all via c", "route a all none"])
    == rewrote_all + rewrote_five
  _ = session.answer("route c a via b")
  expect session.answer("route all all via c or b") == rewrote_all
}

test "a route is confirmed with its list, however it was spelled" {
  var session = Session.new(1)
  expect answer_all(edit session, ["ROUTE Ash dun via f e, b, or c", "orders"]).lines() == [
    "Ashby to Dunmere: A-D (unwired), A-F-E-D (unwired), A-B-D (unwired), A-C-D",
    "  (unwired)",
    "1. ROUTE Ash dun via f e, b, or c",
  ]
}
