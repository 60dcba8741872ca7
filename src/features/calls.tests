// Picking a day's tries with `calls`.
import ./player { answer_all, with_hub }

test "a village picks the lost calls that the report blames on its exchange" {
  var session = with_hub(1, circuits: 3)
  expect session.answer("run").contains("no operator free at Coldwell (27 of")

  lost = session.answer("calls gossip lost c")
  expect lost.ends_with("Gossip day in January: 27 of 320 tries shown.\n")
  expect lost.count("no operator free at Coldwell. Gives up") == 27
  expect session.answer("calls gossip lost a").ends_with(": 5 of 320 tries shown.\n")
  expect answer_all(edit session, ["calls gossip lost a b", "calls market lost c 11"]).lines() == [
    "11:45 Daniel Garland (A) rings Bert Vane (B) with the news, try 3",
    "        A-B: no Ashby-Bramley wire",
    "        A-C-B: no operator free at Coldwell. Gives up",
    "Gossip day in January: 1 of 320 tries shown.",
    "11:03 Clara Budd (A) rings Ernest Underhill (F) about the market, try 4",
    "        A-F: no Ashby-Foxley wire",
    "        A-C-F: Coldwell-Foxley circuits all busy. Gives up",
    "Market day in January: 1 of 134 tries shown.",
  ]
}
