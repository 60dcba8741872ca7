import ./features/player { after_typing, answer_all, taken_back, with_hub, with_second_choices }
import ./valley { Village }

test "the last month's report and calls can be read once it has been played" {
  var session = Session.new(1)
  expect session.answer(each("report", "calls quiet", "trial")) == too_early
  played = session.answer("run")
  _ = session.answer("wire a c")
  expect played.contains(session.answer("report"))

  lost = session.answer("calls quiet lost a")
  expect lost.count(" rings ") > 0
  expect lost.count(each("(A)", " wire. Gives up")) == lost.count(" rings ")
}

test "a village picks the lost calls that the report blames on its exchange" {
  var session = Session.new(1)
  for village in ["a", "b", "d", "e", "f"] { _ = session.answer("wire {village} c 3") }
  expect answer_all(edit session, ["route all all via c", "run"])
    .contains("no operator free at Coldwell (27 of")

  lost = session.answer("calls gossip lost c")
  expect lost.ends_with("Gossip day in January: 27 of 320 tries shown.\n")
  expect lost.count("no operator free at Coldwell. Gives up") == 27
  expect session.answer("calls gossip lost a").ends_with(": 5 of 320 tries shown.\n")
  expect answer_all(edit session, ["calls gossip lost a b", "calls market lost c 11"]).lines() == [
    "11:45 Daniel Garland (A) rings Bert Vane (B) with the news, try 3",
    "        A-B: no Ashby-Bramley wire",
    "        A-C-B: no operator free at Coldwell. Gives up",
    "Gossip day in January: 1 of 320 tries shown.",
    "11:03 Clara Budd (A) rings Ernest Underhill (F) about the market, try 4",
    "        A-F: no Ashby-Foxley wire",
    "        A-C-F: Coldwell-Foxley circuits all busy. Gives up",
    "Market day in January: 1 of 134 tries shown.",
  ]
}

test "the briefing gives the month's market and gossip, and the calls that have no way through" {
  var session = Session.new(1)
  forecast = session.game.forecast()
  expect forecast.market == :foxley and forecast.news.village == :bramley
  for line in ["wire a c", "wire b c", "wire d c", "wire e c", "route all all via c"] {
    _ = session.answer(line)
  }

  expect session.briefing().lines() == [
    "=== January: 36 subscribers, $640 ===",
    "The market will be at Foxley, and a good rumor is brewing in Bramley.",
    "No wire or route yet for calls from A to F, B to F, C to F, D to F, E to F, F",
    "to A/B/C/D/E.",
    "What are your orders?",
  ]

  _ = session.answer("hire a 32")
  expect session.game.company.cash == 0 and not session.briefing().contains("The bank")
}

test "the player is warned of a hub that has no operator" {
  var session = Session.new(1)
  for village in ["a", "b", "d", "e", "f"] { _ = session.answer("wire {village} c") }
  for line in ["route all all via c", "dismiss c"] { _ = session.answer(line) }
  expect session.answer(each("map", "routes")).contains("No operator at Coldwell")
}

test "the player is warned when a reserve shuts the only route that has operators" {
  var session = with_hub(1)
  _ = answer_all(edit session, ["wire a b", "wire b d", "route a d via b or c", "dismiss b"])
  unstaffed = "No operator at Bramley, so no call can begin, end or pass there.\n"
  cut_off = "However quiet it is, no call can get through from A to D.\n"
  expect session.answer("routes").ends_with(unstaffed)
  _ = session.answer("reserve a c 2")
  expect session.answer("routes").ends_with(unstaffed + cut_off)
  expect session.answer("run").ends_with("{unstaffed}{cut_off}What are your orders?\n")
  _ = session.answer("reserve a c 1")
  expect session.answer("map").ends_with("{unstaffed}What are your orders?\n")
}

test "the player is told which staffed villages an empty hub cuts off" {
  var session = Session.new(3)
  for village in ["a", "b", "d", "e", "f"] { _ = session.answer("wire {village} c 1") }
  _ = answer_all(edit session, ["route all all via c", "dismiss c"])
  expect session.answer("map").lines().last_items(4) == [
    "No operator at Coldwell, so no call can begin, end or pass there.",
    "However quiet it is, no call can get through from A to B/D/E/F, B to A/D/E/F, D",
    "to A/B/E/F, E to A/B/D/F, F to A/B/D/E.",
    "What are your orders?",
  ]

  _ = answer_all(edit session, ["wire a b", "dismiss f"])
  expect session.answer("map").lines().last_items(4) == [
    "No operator at Coldwell, Foxley, so no call can begin, end or pass there.",
    "However quiet it is, no call can get through from A to D/E, B to D/E, D to",
    "A/B/E, E to A/B/D.",
    "What are your orders?",
  ]
}

test "the routes page shows the lists as they were typed" {
  var session = Session.new(1)
  _ = session.answer("route a d via f e or c")
  expect session.answer("routes").lines()[0]
    == "Ashby to Dunmere: A-D (unwired), A-F-E-D (unwired), A-C-D (unwired)"
}

test "a route with via says which lists it has emptied" {
  var session = after_typing(1, ["route a c via b"])
  rewrote_all = "Rewrote 30 lists of alternatives. Type \"routes\" to see them.\n"
  rewrote_five = rewrote_all.replace("30", "5")
  expect session.answer("route all all via c")
    == rewrote_all + "That leaves no alternatives for calls from A to C.\n"
  expect answer_all(edit session, ["undo", "route c all via b", "route all all via d or e"])
    == taken_back(900) + rewrote_five + rewrote_all
  expect session.answer("route all all via c").lines()[1..] == [
    "That leaves no alternatives for calls from A to C, B to C, C to A/B/D/E/F, D to",
    "C, E to C, F to C.",
  ]
  expect answer_all(edit session, ["route all all via c", "route a all none"])
    == rewrote_all + rewrote_five
  _ = session.answer("route c a via b")
  expect session.answer("route all all via c or b") == rewrote_all
}

test "a reserve is confirmed, listed before the warnings, taken back and cleared" {
  var session = Session.new(1)
  _ = session.answer("wire a c 3")
  unreserved = session.answer("routes")
  expect answer_all(edit session, ["reserve c a", "reserve a c 2", "routes", "undo"]).lines() == [
    "Ashby-Coldwell now reserves 1 of 3 circuits.",
    "Ashby-Coldwell now reserves 2 of 3 circuits.",
    "Every exchange tries only the direct line.",
    "Reserved: Ashby-Coldwell 2 of 3.",
    "No wire or route yet for calls from A to B/D/E/F, B to A/C/D/E/F, C to B/D/E/F,",
    "D to A/B/C/E/F, E to A/B/C/D/F, F to A/B/C/D/E.",
    "The order is taken back. The company has $700.",
  ]
  expect session.answer("routes").lines()[1] == "Reserved: Ashby-Coldwell 1 of 3."
  expect session.answer("reserve a c 0") == "Ashby-Coldwell now reserves 0 of 3 circuits.\n"
  expect session.answer("routes") == unreserved
}

test "a reserve has to fit its wire, and other mistakes are answered as for wire" {
  var session = Session.new(1)
  expect session.answer("reserve a c")
    == "You can't reserve that many: Ashby-Coldwell has 0 circuits.\n"
  _ = session.answer("wire a c 3")
  expect session.answer("reserve a c 4")
    == "You can't reserve that many: Ashby-Coldwell has 3 circuits.\n"
  expect session.answer("reserve a") == "Write it like this: reserve A C [2]\n"

  rest = each("a c -1", "a c two", "a a", "a x", "a a -1", "a, c")
  expect session.answer("reserve {rest}") == session.answer("wire {rest}")
}

test "with all, each strung wire that's covered reserves as much of the count as it can" {
  var session = Session.new(1)
  expect session.answer("reserve all all")
    == "Set the reserve on 0 wires. Type \"routes\" to see them.\n"
  _ = answer_all(edit session, ["wire a c 3", "wire a b 1", "wire c d 2"])
  expect session.answer("reserve all all 2").starts_with("Set the reserve on 3 wires.")
  expect session.answer("routes").lines()[1..3]
    == ["Reserved: Ashby-Bramley 1 of 1, Ashby-Coldwell 2 of 3, Coldwell-Dunmere 2 of", "  2."]
  expect session.answer("reserve all d 0").starts_with("Set the reserve on 1 wire.")

  for (line, reserved) in [
    ("cut a c 1", "Ashby-Bramley 1 of 1, Ashby-Coldwell 2 of 2"),
    ("cut a c 1", "Ashby-Bramley 1 of 1, Ashby-Coldwell 1 of 1"),
    ("undo", "Ashby-Bramley 1 of 1, Ashby-Coldwell 2 of 2"),
    ("cut a c 2", "Ashby-Bramley 1 of 1"),
    ("wire a c 2", "Ashby-Bramley 1 of 1"),
    ("reserve a all 9223372036854775807", "Ashby-Bramley 1 of 1, Ashby-Coldwell 2 of 2"),
  ] {
    _ = session.answer(line)
    expect session.answer("routes").lines()[1] == "Reserved: {reserved}."
  }
}

test "the calls and the report name the reserves that turned tries away" {
  var session = with_second_choices()
  expect answer_all(edit session, ["reserve all all", "run"]).contains("""
    Dunmere-Elmstead          1     1   93%       0%     1
    Turned away by reserves: Ashby-Bramley 7, Bramley-Coldwell 2, Bramley-Dunmere
      27, Dunmere-Elmstead 5.
    """)
  expect session.answer("calls gossip lost").contains("A-B-C: Ashby-Bramley circuits reserved\n")
}

test "reserves change nothing where every call has one wired route" {
  var reserved = with_hub(3), plain = with_hub(3)
  expect reserved.answer("reserve c all 2").starts_with("Set the reserve on 5 wires.")
  expect answer_all(edit reserved, ["run", "run"]) == answer_all(edit plain, ["run", "run"])
}

test "a trial sets the month as it was played beside the network as it stands" {
  var session = with_second_choices()
  _ = answer_all(edit session, ["run", "reserve all all"])
  expect session.answer("trial").lines()[..8] == [
    "January's days again, on the network as it stands:",
    "Calls lost  As played  As it stands",
    "Quiet day    0 of 100      0 of 100",
    "Market day   3 of 119      4 of 119",
    "Gossip day  18 of 186     21 of 185",
    "Chief cause of lost calls: no operator free at Coldwell (8 of 25).",
    "",
    "Wire               Circuits  Peak  Idle  Detours  Lost",
  ]
}

test "a trial has this month's wires and routes, and leaves them to be taken back" {
  var session = Session.new(2)
  _ = answer_all(edit session, ["wire a c 1", "run", "wire b c 2", "wire c e 2"])
  var untried = copy session
  _ = session.answer("route all all via c")
  expect session.answer("trial").lines()[2..6] == [
    "Quiet day   68 of 100     42 of 100",
    "Market day  94 of 126     61 of 126",
    "Gossip day  78 of 114     55 of 114",
    "Chief cause of lost calls: no Dunmere-Foxley wire (31 of 158).",
  ]
  expect session.answer("undo") == "The order is taken back. The company has $621.\n"
  expect answer_all(edit session, ["report", "run"]) == answer_all(edit untried, ["report", "run"])
}

// The chief cause, the wires and the exchanges of a report or a trial.
fn findings(page: Str) -> List<Text> {
  sections = page.split_text("\n\n").map(section => "{section.trim_end()}")
  cause = sections[0].lines().last() else panic("a page isn't empty")
  ["{cause}"] + sections.filter(section => section.words().first() is some("Wire" | "Exchange"))
}

test "a trial finds what the report would have, had the orders come a month sooner" {
  var late = with_second_choices()
  _ = late.answer("run")
  var early = copy late
  orders =
    each("", "reserve all all;cut c d", "hire c;dismiss b;route a all none").split(';').list()
  _ = late.answer("run") + answer_all(edit late, orders)
  _ = answer_all(edit early, orders) + early.answer("run")

  found = findings(late.answer("trial"))
  expect found.size == 3 and found == findings(early.answer("report"))
}

test "a trial works once the game is over" {
  var session = with_hub(1)
  _ = session.answer(each("", "hire a 15"))
  while session.game.ending() is none { _ = session.answer("run") }
  expect findings(session.answer("trial")) == findings(session.answer("report"))
}

test "a month is told with its highlights, and then its report" {
  var session = Session.new(1)
  played = session.answer("run")
  month = session.last_month else panic("a month has been played")
  expect played.contains("{daybook.highlights(month)}\n{report.page(month)}")
}

test "when the year is out, the standing is given and no order is taken" {
  var session = Session.new(1)
  for _ in 0..11 { _ = session.answer("run") }
  played = session.answer("run")
  firm = copy session.game.company
  households = session.game.community.subscribers.size
  expect played.contains(
    "{households} of 300 households have a telephone, and the company has ${firm.cash}."
  )
  expect session.answer(each("run", "hire a", "route a b via c", "reserve a c 0")) == game_over
  expect session.game.company == firm
}

test "once the game is over, nothing more can be built or played" {
  var session = Session.new(1)
  _ = session.answer("hire a 45")
  expect session.answer("run").contains("The bank will close the company")
  expect session.answer("run").contains("=== Bankrupt ===")
  expect session.answer(each("run", "dismiss a")) == game_over
  expect session.answer("map").contains("ASHBY")
}

type Move =
  | wire(Village, Village)
  | cut(Village, Village)
  | hire(Village)
  | dismiss(Village)
  | route(Village, Village)
  | say(command.Verb)

type Moves = List<Move> where it.size <= 30

test "any play is answered in whole lines that fit a terminal" (seed: Int, moves: Moves) {
  var session = Session.new(seed)
  lines = moves.map(move => match move {
    :wire(a, b) => "wire {a.title} {b.title}"
    :cut(a, b) => "cut {a.title} {b.title}"
    :hire(village) => "hire {village.title}"
    :dismiss(village) => "dismiss {village.title}"
    :route(a, b) => "route all all via {a.title} or {a.title} {b.title}"
    :say(verb) => verb.example.replace("[2]", "")
  })

  for line in lines + ["run"] {
    reply = session.answer(line)
    expect reply.ends_with("\n") and reply.lines().filter(row => row.size > 80) == []
  }
}

test "the opening advice is affordable, reaches every village and wins subscribers" {
  var session = Session.new(each(1..=3))
  for village in ["a", "b", "d", "e", "f"] {
    expect session.answer("wire {village} Coldwell 2").contains("which leaves")
  }

  _ = session.answer("route all all via Coldwell")
  played = session.answer("run")
  expect played.contains("Who joined") and not played.contains("for want of a wire")
}

test "the year ends with a verdict on the number of subscribers" {
  expect closing(:year_over, 99, 5).contains("quicker to walk")
  expect closing(:year_over, 275, 5).contains("statue")
}

test "each verdict begins at its own number of subscribers" {
  expect List
      .filled_by(300, count => count + 1)
      .filter(count => verdict(count) != verdict(count - 1))
    == [100, 180, 240, 275]
}
