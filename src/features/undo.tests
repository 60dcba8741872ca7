// Examples of `undo`. Generated ones are in ledger.tests.
import ../company { Company }
import ../session { Session }
import ./player { after_typing, answer_all, taken_back, with_hub }

// --- What is taken back ---

test "undo takes back orders one at a time, but not once the month has been played" {
  var session = Session.new(1)
  for line in ["wire a c", "route all all via c", "hire a", "hire a 999"] {
    _ = session.answer(line)
  }

  expect session.answer("undo") == "The order is taken back. The company has $820.\n"
  for _ in 0..2 { _ = session.answer("undo") }
  expect session.game.company == Company.new()

  for line in ["wire a c", "run"] { _ = session.answer(line) }
  expect session.answer("undo") == "There's no order this month to take back.\n"
}

test "undo with a number takes back that order alone, and the later ones move up" {
  var session = after_typing(1, ["wire A C 2", "wire B C 2", "hire Coldwell", "route A B via C"])
  expect session.answer("undo 2") == taken_back(740)
  expect session.answer("orders").lines()
    == ["1. wire A C 2 ($140)", "2. hire Coldwell ($20)", "3. route A B via C"]
  expect session.game.company
    == after_typing(1, ["wire A C 2", "hire Coldwell", "route A B via C"]).game.company

  // Order 2 doesn't come back.
  expect answer_all(edit session, ["undo", "undo"]) == taken_back(740) + taken_back(760)
}

test "a list goes back to what it was, unless a later order set it again" {
  var session = after_typing(3, ["route a d via b", "route a all via c", "route a d via f e"])
  var last_alone = after_typing(3, ["route a d via f e"])
  for line in ["undo 2", "undo 1"] {
    expect answer_all(edit session, [line, "routes"])
      == taken_back(900) + last_alone.answer("routes")
  }

  expect session.answer("undo") == taken_back(900) and session.game.company == Company.new()
  expect session.answer("undo") == "There's no order this month to take back.\n"
}

test "a reserve goes back to what it was, unless a later order set it again" {
  var session = after_typing(4, ["wire a c 3", "run"])
  at_start = copy session.game.company
  _ = answer_all(edit session, ["reserve a c 2", "hire c", "reserve a c 1", "hire c 2"])
  expect session.answer("undo 1") == taken_back(641)
  expect session.answer("routes").lines()[1] == "Reserved: Ashby-Coldwell 1 of 3."
  expect session.answer("undo 2") == taken_back(641)
  expect not session.answer("routes").contains("Reserved")
  expect answer_all(edit session, ["undo 1", "orders", "undo", "undo 1"]).lines() == [
    "The order is taken back. The company has $661.",
    "1. hire c 2 ($40)",
    "The order is taken back. The company has $701.",
    "There's no order 1 this month. Type \"orders\" to see them.",
  ]
  expect session.game.company == at_start
}

test "a reserve with all needs no earlier order, and fits the wires that are left" {
  var session = after_typing(1, ["wire a c", "wire a c 2", "wire b c", "reserve all all 2"])
  expect session.answer("undo 2")
    == taken_back(760) + "Ashby-Coldwell now reserves 1 of 1 circuit.\n"
  expect session.answer("undo 2")
    == taken_back(820) + "Bramley-Coldwell now reserves 0 of 0 circuits.\n"
  expect session.answer("routes").lines()[1] == "Reserved: Ashby-Coldwell 1 of 1."
}

test "taking back a cut or a dismissal restores the circuits, their reserve or the staff" {
  var session = with_hub(5)
  _ = answer_all(edit session, [each("", "reserve a c 2"), "run"])
  var last_alone = copy session
  _ = answer_all(edit session, ["cut a c", "dismiss f", "wire d e"]) + last_alone.answer("wire d e")
  expect answer_all(edit session, ["undo 1", "undo 1", "orders"])
    == taken_back(240) + taken_back(240) + "1. wire d e ($80)\n"
  expect session.game.company == last_alone.game.company
}

test "a trial and the month go as if the order that was taken back had never been given" {
  var session = with_hub(1), never_given = with_hub(1)
  _ = answer_all(edit session, ["run", "wire a e", "hire c", "wire a b", "trial"])
  _ = answer_all(edit never_given, ["run", "hire c", "wire a b"])
  expect session.answer("undo 1") == taken_back(241)
  expect session.answer("trial").lines()[4] == "Gossip day  19 of 170     23 of 183"
  expect answer_all(edit session, ["trial", "run"])
    == answer_all(edit never_given, ["trial", "run"])
  expect session.answer("undo 1").starts_with("There's no order 1 this month.")
}

// --- When it is refused ---

test "undo says what's wrong with its number" {
  var session = Session.new(2)
  expect session.answer("undo 1") == "There's no order 1 this month. Type \"orders\" to see them.\n"
  _ = session.answer("hire c")
  expect answer_all(edit session, [
    "undo 2", "undo 7", "undo 0", "undo two", "undo 1 2", "orders", "undo 1", "orders",
  ]).lines()
    == [
      "There's no order 2 this month. Type \"orders\" to see them.",
      "There's no order 7 this month. Type \"orders\" to see them.",
      "\"0\" won't do as a count. Try 1, 2 or 3.",
      "\"two\" won't do as a count. Try 1, 2 or 3.",
      "Write it like this: undo [2]",
      "1. hire c ($20)",
      "The order is taken back. The company has $900.",
      "No orders stand this month.",
    ]
}

test "an order that a later one needs can't be taken back until that one has been" {
  (first, dependent, trouble) = each(
    ("wire a c 2", "cut a c", "Ashby-Coldwell circuits to cut"),
    ("wire a c 2", "reserve a c", "Ashby-Coldwell circuits to reserve"),
    ("hire c", "dismiss c 2", "operators at Coldwell to dismiss"),
  )
  var session = after_typing(1, ["hire b", first, "hire a", dependent, "hire d"])
  was = copy session
  expect session.answer("undo 2").lines().join(" ")
    == "You can't take back order 2: without it, order 4 would have too few {trouble}."
  expect session.orders == was.orders and session.game.company == was.game.company

  _ = session.answer("undo 4")
  expect session.answer("undo 2") == taken_back(840)
}

test "a reserve still needs its wire after it has been cleared" {
  var session = after_typing(1, ["wire a c 2", "reserve a c 2", "reserve a c 0"])
  expect session.answer("undo 1").starts_with("You can't take back order 1: without it, order 2 ")
  expect answer_all(edit session, ["undo 2", "undo 1"]) == taken_back(760) + taken_back(900)
}

test "a refused undo names the orders by the numbers that they now have" {
  var session = after_typing(1, ["wire a c 2", "reserve a c 2", "reserve a c 0"])
  lines = ["undo 1", "undo 2", "cut a c 1", "undo 1", "hire c 1", "dismiss c 2", "undo 4", "orders"]
  expect answer_all(edit session, lines).lines() == [
    "You can't take back order 1: without it, order 2 would have too few",
    "Ashby-Coldwell circuits to reserve.",
    "The order is taken back. The company has $760.",
    "Ashby-Coldwell now has 1 circuit.",
    "You can't take back order 1: without it, order 3 would have too few",
    "Ashby-Coldwell circuits to cut.",
    "Coldwell now has 2 operators, for 10 calls at once.",
    "That cost $20, which leaves $740.",
    "Coldwell now has 0 operators, for 0 calls at once.",
    "You can't take back order 4: without it, order 5 would have too few operators",
    "at Coldwell to dismiss.",
    "1. wire a c 2 ($140)",
    "2. reserve a c 0",
    "3. cut a c 1",
    "4. hire c 1 ($20)",
    "5. dismiss c 2",
  ]
}

// --- Who pays for poles ---

test "poles are paid for by the order that now puts them up" {
  var session = after_typing(1, ["wire a c", "wire a c 2"])
  expect session.answer("undo 1") == taken_back(760) + "Order 1 now costs $140, not $120.\n"
  expect answer_all(edit session, ["orders", "undo 1"])
    == "1. wire a c 2 ($140)\n" + taken_back(900)

  _ = answer_all(edit session, ["wire a c", "cut a c", "wire a c"])
  expect session.answer("undo 2") == taken_back(760) + "Order 2 now costs $60, not $80.\n"
  expect session.answer("orders") == "1. wire a c ($80)\n2. wire a c ($60)\n"
}

test "an undo names each order whose cost has changed, by its new number" {
  var session = after_typing(1, ["wire a c", "wire a c"])
  expect session.answer("undo 1") == taken_back(820) + "Order 1 now costs $80, not $60.\n"
  _ = answer_all(edit session, ["cut a c", "wire a c"])
  expect session.answer("undo 2") == taken_back(760) + "Order 2 now costs $60, not $80.\n"
  expect session.answer("undo") == taken_back(820)

  _ = answer_all(edit session, ["wire a c", "cut a c", "wire a c", "cut a c"])
  expect answer_all(edit session, ["undo 1", "orders"]).lines() == [
    "The order is taken back. The company has $740.",
    "Order 1 now costs $80, not $60.",
    "Order 3 now costs $80, not $60.",
    "1. wire a c ($80)",
    "2. cut a c",
    "3. wire a c ($80)",
    "4. cut a c",
  ]
}

test "an undo is refused if the poles that later orders would need couldn't be paid for" {
  var session = after_typing(1, ["wire a c"])
  for _ in 0..5 { _ = answer_all(edit session, ["wire a c", "cut a c"]) }
  expect session.answer("hire a 26").ends_with("which leaves $0.\n")
  expect session.answer("undo 1").lines() == [
    "You can't take back order 1: without it, order 12 would cost $520, and the",
    "company would have $500.",
  ]
  expect session.game.company.cash == 0 and session.orders.size == 12

  // Once there's the money, it goes ahead, and costs more than it returns.
  new_costs = [1, 3, 5, 7, 9].map(number => "Order {number} now costs $80, not $60.\n").join("")
  expect answer_all(edit session, ["undo", "undo 1"])
    == taken_back(520) + taken_back(500) + new_costs
}

// --- When the network is left with less ---

test "an undo says when it takes down last month's wire and its reserve" {
  var session = after_typing(1, ["wire a c 2", "reserve a c 2", "run", "wire a c 2", "cut a c 2"])
  expect answer_all(edit session, ["undo 1", "orders", "undo"]).lines() == [
    "The order is taken back. The company has $767.",
    "Ashby-Coldwell now has 0 circuits, and began the month with 2.",
    "Ashby-Coldwell now reserves 0 of 0 circuits.",
    "1. cut a c 2",
    "The order is taken back. The company has $767.",
  ]
  expect session.answer("routes").lines()[1] == "Reserved: Ashby-Coldwell 2 of 2."
}

test "an undo says when it leaves an exchange with fewer operators than it began the month with" {
  var session = after_typing(1, ["hire c", "dismiss c"])
  expect session.answer("undo 1")
    == taken_back(900) + "Coldwell now has 0 operators, and began the month with 1.\n"
  expect session.answer("undo") == taken_back(900)

  _ = answer_all(edit session, ["hire c 2", "dismiss c", "hire c"])
  expect session.answer("undo 3") == taken_back(860)
  _ = session.answer("hire c")
  expect session.answer("undo 1") == taken_back(880)
}

test "an undo says when it lowers a reserve that was set this month" {
  var session = after_typing(1, ["wire a c 2", "wire a c", "reserve all all 3"])
  expect session.answer("undo 2")
    == taken_back(760) + "Ashby-Coldwell now reserves 2 of 2 circuits.\n"
}

test "an undo gives the wire, then its reserve, and then the new costs" {
  var session = after_typing(2, ["wire a c 2", "reserve a c 2", "run"])
  _ = answer_all(edit session, ["wire a c", "cut a c 2", "wire a c"])
  expect answer_all(edit session, ["undo 1", "orders"]).lines() == [
    "The order is taken back. The company has $687.",
    "Ashby-Coldwell now has 1 circuit, and began the month with 2.",
    "Ashby-Coldwell now reserves 0 of 1 circuit.",
    "Order 2 now costs $80, not $60.",
    "1. cut a c 2",
    "2. wire a c ($80)",
  ]
}
