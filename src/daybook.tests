import ./game { Game }
import ./helpers {
  UpToTwo, blocked_by, connected_call, lost_call, mesh, network_of, route_of, staffed_except,
}
import ./switchboard { Attempt }

test "a lost call names what blocked each route, in the order that they were tried" {
  entry = lost_call([
    blocked_by("AD", :no_wire(:ad)),
    blocked_by("ACD", :circuits_busy(:cd)),
    blocked_by("ABD", :operators_busy(:bramley)),
  ])
  expect tell(entry).lines() == [
    "10:00 Kitty Quill (A) rings Bert Finch (D) for a chat",
    "        A-D: no Ashby-Dunmere wire",
    "        A-C-D: Coldwell-Dunmere circuits all busy",
    "        A-B-D: no operator free at Bramley. Gives up",
  ]
}

test "a call that finds the callee engaged says so" {
  attempt = Attempt { blocked: [], outcome: :engaged(route_of("AD")) }
  entry = Entry { ..connected_call("AD", 25 * 60, 0), attempt, try_number: 2, sequel: :tries_again }
  expect tell(entry).lines() == [
    "01:00 Kitty Quill (A) rings Bert Finch (D) for a chat, try 2",
    "        A-D: Bert Finch is engaged. Will try again",
  ]
}

expect tell(connected_call("ACD", 600, 609)).ends_with("A-C-D: connected until 10:09\n")

test "a call that got through by a detour still names what blocked the routes before it" {
  direct = blocked_by("AD", :circuits_busy(:ad))
  attempt = Attempt { blocked: [direct], outcome: :connected(route_of("ACD")) }
  expect tell(Entry { ..connected_call("ACD", 600, 609), attempt }).lines()[1..]
    == ["        A-D: Ashby-Dunmere circuits all busy", "        A-C-D: connected until 10:09"]
}

expect Filter.hour(1).passes(connected_call("AB", 25 * 60, 25 * 60 + 5))

test "filters choose by fate, by any stop and by hour" {
  entry = connected_call("ACD", 659, 670)
  expect [Filter.detours, :village(:ashby), :village(:coldwell), :village(:dunmere), :hour(10)].all(
    filter => filter.passes(entry)
  )
  expect not [Filter.lost, :village(:bramley), :hour(11)].any(filter => filter.passes(entry))
}

fn short_day() -> DayLog {
  lost = lost_call([blocked_by("AD", :no_wire(:ad))])
  DayLog {
    entries: [connected_call("ACD", 540, 545), connected_call("AC", 599, 605)]
      + List.filled(120, lost),
  }
}

test "the chart is scaled to its busiest hour, and hides no kind of try" {
  expect chart(short_day()).lines()[1..] == ["09:00 =~ 2", "10:00 {"x".repeat(60)} 120"]
  expect chart(DayLog {}) == ""
}

test "an excerpt has the first call of each kind, in the order of the day" {
  log = short_day()
  expect excerpt(log, :chat) == log.entries[..3].map(tell).join("")
  expect excerpt(log, :news) == "Nobody gets through with the news.\n"
}

// No two of its days are alike, so a screen that reads the wrong one shows it.
fn three_days() -> MonthResult {
  var game = Game.new(1), network = mesh(0, 1)
  network.set_circuits(:ab, 1)
  network.set_circuits(:cd, 1)
  news = Entry { ..connected_call("CD", 720, 730), purpose: :news }
  engaged = Attempt { blocked: [], outcome: :engaged(route_of("AB")) }
  MonthResult {
    ..game.play_month(),
    network,
    days: [
      DayLog { entries: [connected_call("AB", 500, 505)] },
      DayLog { entries: [Entry { ..connected_call("BA", 540, 548), purpose: :trade }] },
      DayLog {
        entries: [
          news,
          Entry { ..connected_call("AB", 725, 0), attempt: engaged, sequel: :gives_up },
        ],
        heard_news: Set.of([news.caller, news.callee]),
      },
    ],
  }
}

test "the highlights tell of each day in turn" {
  expect highlights(three_days()) == """
    --- A quiet day ---
    08:20 Kitty Quill (A) rings Lionel Budd (B) for a chat
            A-B: connected until 08:25

    --- Market day at Foxley ---
    09:00 Kitty Thorne (B) rings Lionel Rudge (A) about the market
            B-A: connected until 09:08

    --- Gossip day ---
    10:18 In Bramley: "The vicar has been seen on a bicycle!"
    12:00 Una Crabbe (C) rings Bert Finch (D) with the news
            C-D: connected until 12:10

    Tries by the hour (= direct, ~ by detour, . engaged, x blocked):
    12:00 =. 2
    The news reached 2 people. At 12:00, calls filled 1 of 2 circuits.
    For every call, type "calls quiet", "calls market" or "calls gossip".

    """
}

test "the gossip is said to fill every circuit when it does" {
  var month = three_days()
  month.network.set_circuits(:ab, 0)
  expect aftermath(month).contains("At 12:00, calls filled every circuit in the valley.")
}

test "the list of calls is of the day that was asked for" {
  month = three_days()
  expect calls(month, :market, [])
    == tell(month.days[1].entries[0]) + "Market day in January: 1 of 1 tries shown.\n"
  expect calls(month, :gossip, [:village(:dunmere)])
    == tell(month.days[2].entries[0]) + "Gossip day in January: 1 of 2 tries shown.\n"
}

test "a call is listed only if it passes every filter" {
  var filters: List<Filter> = [:village(:coldwell), :village(:dunmere), :hour(12)]
  month = three_days()
  expect calls(month, :gossip, filters).ends_with("1 of 2 tries shown.\n")
  filters.insert(each(0..=3), :lost)
  expect calls(month, :gossip, filters).ends_with("0 of 2 tries shown.\n")
}

// Whether any of the routes that are printed for this try has the village in it.
fn is_shown_at(entry: Entry, village: Village) -> Bool {
  tell(entry).lines()[1..].any(line => line.cut(':').0.contains(village.initial))
}

fn blamed_on(village: Village, entries: [Entry]) -> Int {
  losses = tally.losses([DayLog { entries }])
  losses.filter(loss => loss.obstacle == :operators_busy(village)).sum(loss => loss.calls)
}

test "a village picks just the tries that are shown there, with every loss blamed on it" (
  seed: Int,
  circuits: [UpToTwo; 15],
  reserve: UpToTwo,
  unstaffed: Village?,
) {
  set_time_limit(120s)
  network = network_of(circuits, [reserve; 15], staffed_except([unstaffed]))
  var game = Game.new(seed)
  played = game.play_month()
  month = MonthResult { ..played, days: played.days_on(network) }

  entries = month.day(:gossip).entries
  for village in Village.all {
    picked = entries.filter(entry => Filter.village(village).passes(entry))
    expect blamed_on(village, picked) == blamed_on(village, entries)

    (listed, _) = calls(month, :gossip, [:village(village)]).cut_text("Gossip day in")
    expect listed == entries.filter(entry => is_shown_at(entry, village)).map(tell).join("")
  }
}
