import ./helpers { blocked_by, connected_call, lost_call, route_of }
import ./switchboard { Attempt }

test "a lost call names what blocked each route, in the order that they were tried" {
  entry = lost_call([
    blocked_by("AD", :no_wire(:ad)),
    blocked_by("ACD", :circuits_busy(:cd)),
    blocked_by("ABD", :operators_busy(:bramley)),
  ])
  expect tell(entry).lines() == [
    "10:00 Kitty Quill (A) rings Bert Finch (D) for a chat",
    "        A-D: no Ashby-Dunmere wire",
    "        A-C-D: Coldwell-Dunmere circuits all busy",
    "        A-B-D: no operator free at Bramley. Gives up",
  ]
}

test "a call that finds the callee engaged says so" {
  attempt = Attempt { blocked: [], outcome: :engaged(route_of("AD")) }
  entry = Entry { ..connected_call("AD", 25 * 60, 0), attempt, try_number: 2, sequel: :tries_again }
  expect tell(entry).lines() == [
    "01:00 Kitty Quill (A) rings Bert Finch (D) for a chat, try 2",
    "        A-D: Bert Finch is engaged. Will try again",
  ]
}

expect tell(connected_call("ACD", 600, 609)).ends_with("A-C-D: connected until 10:09\n")

test "filters choose by fate, by either end and by hour" {
  entry = connected_call("ACD", 659, 670)
  expect [Filter.detours, :village(:ashby), :village(:dunmere), :hour(10)].all(
    filter => filter.passes(entry)
  )
  expect not [Filter.lost, :village(:coldwell), :hour(11)].any(filter => filter.passes(entry))
}

fn short_day() -> DayLog {
  lost = lost_call([blocked_by("AD", :no_wire(:ad))])
  DayLog {
    entries: [connected_call("ACD", 540, 545), connected_call("AC", 599, 605)]
      + List.filled(120, lost),
  }
}

test "the chart is scaled to its busiest hour, and hides no kind of try" {
  expect chart(short_day()).lines()[1..] == ["09:00 =~ 2", "10:00 {"x".repeat(60)} 120"]
  expect chart(DayLog {}) == ""
}

test "an excerpt has the first call of each kind, in the order of the day" {
  log = short_day()
  expect excerpt(log, :chat) == log.entries[..3].map(tell).join("")
  expect excerpt(log, :news) == "Nobody gets through with the news.\n"
}
