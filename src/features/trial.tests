// Playing last month again with `trial`.
import ../session { Session }
import ./player { answer_all, with_hub, with_second_choices }

// The chief cause, the wires and the exchanges of a report or a trial.
fn findings(page: Str) -> List<Text> {
  sections = page.split_text("\n\n").map(section => "{section.trim_end()}")
  cause = sections[0].lines().last() else panic("a page isn't empty")
  ["{cause}"] + sections.filter(section => section.words().first() is some("Wire" | "Exchange"))
}

test "a trial sets the month as it was played beside the network as it stands" {
  var session = with_second_choices()
  _ = answer_all(edit session, ["run", "reserve all all"])
  expect session.answer("trial").lines()[..8] == [
    "January's days again, on the network as it stands:",
    "Calls lost  As played  As it stands",
    "Quiet day    0 of 100      0 of 100",
    "Market day   3 of 119      4 of 119",
    "Gossip day  18 of 186     21 of 185",
    "Chief cause of lost calls: no operator free at Coldwell (8 of 25).",
    "",
    "Wire               Circuits  Peak  Idle  Detours  Lost",
  ]
}

test "a trial has this month's wires and routes, and leaves them to be taken back" {
  var session = Session.new(2)
  _ = answer_all(edit session, ["wire a c 1", "run", "wire b c 2", "wire c e 2"])
  var untried = copy session
  _ = session.answer("route all all via c")
  expect session.answer("trial").lines()[2..6] == [
    "Quiet day   68 of 100     42 of 100",
    "Market day  94 of 126     61 of 126",
    "Gossip day  78 of 114     55 of 114",
    "Chief cause of lost calls: no Dunmere-Foxley wire (31 of 158).",
  ]
  expect session.answer("undo") == "The order is taken back. The company has $621.\n"
  expect answer_all(edit session, ["report", "run"]) == answer_all(edit untried, ["report", "run"])
}

test "a trial finds what the report would have, had the orders come a month sooner" {
  var late = with_second_choices()
  _ = late.answer("run")
  var early = copy late
  orders =
    each("", "reserve all all;cut c d", "hire c;dismiss b;route a all none").split(';').list()
  _ = late.answer("run") + answer_all(edit late, orders)
  _ = answer_all(edit early, orders) + early.answer("run")

  found = findings(late.answer("trial"))
  expect found.size == 3 and found == findings(early.answer("report"))
}

test "a trial works once the game is over" {
  var session = with_hub(1)
  _ = session.answer(each("", "hire a 15"))
  while session.game.ending() is none { _ = session.answer("run") }
  expect findings(session.answer("trial")) == findings(session.answer("report"))
}
