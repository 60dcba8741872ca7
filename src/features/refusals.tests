// Lines that are mistyped, and orders that can't be carried out.
import ../game { Game }
import ../session { Session }
import ./player { answer_all }

fn first_answer(line: Str) -> Text {
  var session = Session.new(1)
  "{session.answer(line).trim_end()}"
}

test first_answer {
  "dance"                     => "There's no command \"dance\". Type \"help\" for the list."
  "wire a"                    => "Write it like this: wire A C [2]"
  "route a b via a"           => "Going via Ashby would visit an exchange twice."
  "route a b via c d c"       => "Going via Coldwell-Dunmere-Coldwell would visit an exchange twice."
  "route a b via c or d or c" => "The way via Coldwell is in the list twice."
  "route a b via"             => "Write it like this: route A D via C or F E"
  "calls sunday"              => "There's no sample day \"sunday\". Try quiet, market or gossip."
  "calls quiet 24"            => "Can't pick calls by \"24\". Try lost, detours, a village or an hour."
  "calls quiet"               => "No month has been played yet. Type \"run\" to play one."
  "report"                    => "No month has been played yet. Type \"run\" to play one."
}

expect first_answer("wire a, c")
  == "There's no village \",\". Try Ashby, Bramley, Coldwell, Dunmere, Elmstead,\nFoxley."

test "an order is refused for want of circuits, operators or money" {
  var session = Session.new(2)
  lines = ["cut a c 1", "dismiss a 2", "hire a 46", "hire a 45", "wire a b 1", "orders"]
  expect answer_all(edit session, lines).lines() == [
    "You can't cut that many: Ashby-Coldwell has 0 circuits.",
    "You can't dismiss that many: Ashby has 1 operator.",
    "That costs $920, and the company has $900.",
    "Ashby now has 46 operators, for 230 calls at once.",
    "That cost $900, which leaves $0.",
    "That costs $60, and the company has $0.",
    "1. hire a 45 ($900)",
  ]
}

test "a line that's refused is explained, and changes nothing" {
  var session = Session.new(1)
  line = each(
    "wire a c 99",
    "cut a c",
    "dismiss a 2",
    "route all all via c or d d",
    "dance",
    "calls sunday",
    "calls quiet loud",
    "hire",
    "hire z",
    "hire a 0",
    "wire a a",
    "route a b via c, c",
    "reserve a c",
    "reserve all x",
    "reserve all all -1",
    "reserve a c 9223372036854775807",
  )
  expect session.answer(line).ends_with("\n")
  expect session.game.company == Game.new(1).company and session.orders.is_empty()
}
