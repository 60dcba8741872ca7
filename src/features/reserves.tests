// Setting reserves, and what they do to a month.
import ../session { Session }
import ./player { answer_all, with_hub, with_second_choices }

test "a reserve is confirmed, listed before the warnings, taken back and cleared" {
  var session = Session.new(1)
  _ = session.answer("wire a c 3")
  unreserved = session.answer("routes")
  expect answer_all(edit session, ["reserve c a", "reserve a c 2", "routes", "undo"]).lines() == [
    "Ashby-Coldwell now reserves 1 of 3 circuits.",
    "Ashby-Coldwell now reserves 2 of 3 circuits.",
    "Every exchange tries only the direct line.",
    "Reserved: Ashby-Coldwell 2 of 3.",
    "No wire or route yet for calls from A to B/D/E/F, B to A/C/D/E/F, C to B/D/E/F,",
    "D to A/B/C/E/F, E to A/B/C/D/F, F to A/B/C/D/E.",
    "The order is taken back. The company has $700.",
  ]
  expect session.answer("routes").lines()[1] == "Reserved: Ashby-Coldwell 1 of 3."
  expect session.answer("reserve a c 0") == "Ashby-Coldwell now reserves 0 of 3 circuits.\n"
  expect session.answer("routes") == unreserved
}

test "a reserve has to fit its wire, and other mistakes are answered as for wire" {
  var session = Session.new(1)
  expect session.answer("reserve a c")
    == "You can't reserve that many: Ashby-Coldwell has 0 circuits.\n"
  _ = session.answer("wire a c 3")
  expect session.answer("reserve a c 4")
    == "You can't reserve that many: Ashby-Coldwell has 3 circuits.\n"
  expect session.answer("reserve a") == "Write it like this: reserve A C [2]\n"

  rest = each("a c -1", "a c two", "a a", "a x", "a a -1", "a, c")
  expect session.answer("reserve {rest}") == session.answer("wire {rest}")
}

test "with all, each strung wire that's covered reserves as much of the count as it can" {
  var session = Session.new(1)
  expect session.answer("reserve all all")
    == "Set the reserve on 0 wires. Type \"routes\" to see them.\n"
  _ = answer_all(edit session, ["wire a c 3", "wire a b 1", "wire c d 2"])
  expect session.answer("reserve all all 2").starts_with("Set the reserve on 3 wires.")
  expect session.answer("routes").lines()[1..3]
    == ["Reserved: Ashby-Bramley 1 of 1, Ashby-Coldwell 2 of 3, Coldwell-Dunmere 2 of", "  2."]
  expect session.answer("reserve all d 0").starts_with("Set the reserve on 1 wire.")

  for (line, reserved) in [
    ("cut a c 1", "Ashby-Bramley 1 of 1, Ashby-Coldwell 2 of 2"),
    ("cut a c 1", "Ashby-Bramley 1 of 1, Ashby-Coldwell 1 of 1"),
    ("undo", "Ashby-Bramley 1 of 1, Ashby-Coldwell 2 of 2"),
    ("cut a c 2", "Ashby-Bramley 1 of 1"),
    ("wire a c 2", "Ashby-Bramley 1 of 1"),
    ("reserve a all 9223372036854775807", "Ashby-Bramley 1 of 1, Ashby-Coldwell 2 of 2"),
  ] {
    _ = session.answer(line)
    expect session.answer("routes").lines()[1] == "Reserved: {reserved}."
  }
}

test "the calls and the report name the reserves that turned tries away" {
  var session = with_second_choices()
  expect answer_all(edit session, ["reserve all all", "run"]).contains("""
    Dunmere-Elmstead          1     1   93%       0%     1
    Turned away by reserves: Ashby-Bramley 7, Bramley-Coldwell 2, Bramley-Dunmere
      27, Dunmere-Elmstead 5.
    """)
  expect session.answer("calls gossip lost").contains("A-B-C: Ashby-Bramley circuits reserved\n")
}

test "reserves change nothing where every call has one wired route" {
  var reserved = with_hub(3), plain = with_hub(3)
  expect reserved.answer("reserve c all 2").starts_with("Set the reserve on 5 wires.")
  expect answer_all(edit reserved, ["run", "run"]) == answer_all(edit plain, ["run", "run"])
}
