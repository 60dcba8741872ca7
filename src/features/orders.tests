// Giving orders, and listing them with `orders`.
import ../session { Session }
import ./player { answer_all }

test "an order is confirmed with its cost" {
  var session = Session.new(1)
  expect session.answer("wire a c 2").lines()
    == ["Ashby-Coldwell now has 2 circuits.", "That cost $140, which leaves $760."]
  expect session.answer("route a b via c") == "Ashby to Bramley: A-B (unwired), A-C-B (unwired)\n"
  expect session.answer("") == ""
}

test "orders lists what was accepted, with its cost, and changes nothing" {
  var session = Session.new(1)
  expect session.answer("orders") == "No orders stand this month.\n"
  _ = answer_all(edit session, [
    "wire A C 2", "wire B C 2", "  hire   Coldwell ", "wire a e 40", "route A B via C",
  ])
  unlisted = copy session
  expect session.answer("orders").lines() == [
    "1. wire A C 2 ($140)",
    "2. wire B C 2 ($105)",
    "3. hire Coldwell ($20)",
    "4. route A B via C",
  ]
  expect session.answer("orders all") == "Write it like this: orders\n"
  expect session.orders == unlisted.orders and session.game.company == unlisted.game.company

  _ = answer_all(edit session, ["undo", "undo", "undo"])
  expect session.answer("orders") == "1. wire A C 2 ($140)\n"
  _ = session.answer("run")
  expect session.answer("orders") == "No orders stand this month.\n"
}

test "an order is listed with its own capitals and commas, and wraps as a route does" {
  var session = Session.new(1)
  _ = session.answer("\tHIRE\tc \t+02\r")
  _ = session.answer(
    "route Ashby Dunmere via Coldwell,Bramley ,  Foxley Elmstead, or Bramley Coldwell or Foxley"
  )
  expect session.answer("orders").lines() == [
    "1. HIRE c +02 ($40)",
    "2. route Ashby Dunmere via Coldwell,Bramley , Foxley Elmstead, or Bramley",
    "  Coldwell or Foxley",
  ]
}
