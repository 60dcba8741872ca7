// The course of a game, from its welcome to its end. Each command's tests are in features/.
import ./features/player { after_typing, answer_all, with_hub }
import ./features/steps { Steps }
import ./helpers { hub_wires }

test "the opening advice is affordable, reaches every village and wins subscribers" {
  var session = Session.new(each(1..=3))
  for line in hub_wires(2) { expect session.answer(line).contains("which leaves") }
  _ = session.answer("route all all via Coldwell")
  played = session.answer("run")
  expect played.contains("Who joined") and not played.contains("for want of a wire")
}

test "the briefing gives the month's market and gossip, and the calls that have no way through" {
  var session = Session.new(1)
  forecast = session.game.forecast()
  expect forecast.market == :foxley and forecast.news.village == :bramley
  for line in ["wire a c", "wire b c", "wire d c", "wire e c", "route all all via c"] {
    _ = session.answer(line)
  }

  expect session.briefing().lines() == [
    "=== January: 36 subscribers, $640 ===",
    "The market will be at Foxley, and a good rumor is brewing in Bramley.",
    "No wire or route yet for calls from A to F, B to F, C to F, D to F, E to F, F",
    "to A/B/C/D/E.",
    "What are your orders?",
  ]

  _ = session.answer("hire a 32")
  expect session.game.company.cash == 0 and not session.briefing().contains("The bank")
}

test "a month is told with its highlights, and then its report" {
  var session = Session.new(1)
  played = session.answer("run")
  month = session.last_month else panic("a month has been played")
  expect played.contains("{daybook.highlights(month)}\n{report.page(month)}")
}

test "the last month's report and calls can be read once it has been played" {
  var session = Session.new(1)
  expect session.answer(each("report", "calls quiet", "trial")) == too_early
  played = session.answer("run")
  _ = session.answer("wire a c")
  expect played.contains(session.answer("report"))

  lost = session.answer("calls quiet lost a")
  expect lost.count(" rings ") > 0
  expect lost.count(each("(A)", " wire. Gives up")) == lost.count(" rings ")
}

test "a whole year on a hub ends with its verdict, and December's calls can still be read" {
  var session = with_hub(2)
  _ = answer_all(edit session, ["hire c 1"] + List.filled(11, "run"))
  expect session.answer("run").lines().last_items(4) == [
    "=== The year is out ===",
    "147 of 300 households have a telephone, and the company has $2700.",
    "The telephone is thought a fine thing, on days when nothing happens.",
    "The game is over. You can still look around, or type \"quit\".",
  ]
  expect session.answer("calls quiet detours 9")
    .ends_with("Quiet day in December: 11 of 584 tries shown.\n")
}

test "when the year is out, the standing is given and no order is taken" {
  var session = Session.new(1)
  for _ in 0..11 { _ = session.answer("run") }
  played = session.answer("run")
  firm = copy session.game.company
  households = session.game.community.subscribers.size
  expect played.contains(
    "{households} of 300 households have a telephone, and the company has ${firm.cash}."
  )
  expect session.answer(each("run", "hire a", "route a b via c", "reserve a c 0")) == game_over
  expect session.game.company == firm
}

test "the year ends with a verdict on the number of subscribers" {
  expect closing(:year_over, 99, 5).contains("quicker to walk")
  expect closing(:year_over, 275, 5).contains("statue")
}

test "each verdict begins at its own number of subscribers" {
  expect List
      .filled_by(300, count => count + 1)
      .filter(count => verdict(count) != verdict(count - 1))
    == [100, 180, 240, 275]
}

test "a company in debt can only cut back, and a second month of debt is bankruptcy" {
  var session = after_typing(1, ["hire a 45", "run"])
  expect answer_all(edit session, ["wire a b 1", "dismiss a 1"]).lines() == [
    "That costs $60, and the company has -$438.",
    "Ashby now has 45 operators, for 225 calls at once.",
  ]
  expect answer_all(edit session, ["run", "run", "hire a", "undo", "quit"]).lines().last_items(8)
    == [
      "=== Bankrupt ===",
      "36 of 300 households have a telephone, and the company has -$866.",
      "The bank sells the poles for firewood.",
      "The game is over. You can still look around, or type \"quit\".",
      "The game is over. You can still look around, or type \"quit\".",
      "The game is over. You can still look around, or type \"quit\".",
      "There's no order this month to take back.",
      "Ringing off. Goodbye.",
    ]
}

test "once the game is over, nothing more can be built or played" {
  var session = Session.new(1)
  _ = session.answer("hire a 45")
  expect session.answer("run").contains("The bank will close the company")
  expect session.answer("run").contains("=== Bankrupt ===")
  expect session.answer(each("run", "dismiss a")) == game_over
  expect session.answer("map").contains("ASHBY")
}

test "any play is answered in whole lines that fit a terminal" (seed: Int, play: Steps) {
  set_time_limit(120s)
  var session = Session.new(seed)
  for line in play.map(step => step.line()) + ["run"] {
    reply = session.answer(line)
    expect reply.ends_with("\n") and reply.lines().filter(row => row.size > 80) == []
  }
}
