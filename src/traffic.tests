import ./day { DayPlan, News }
import ./helpers { community_of, connected_call, mesh, with_every_detour }

test "a detour counts on each of its links, and a call that has just ended counts on none" {
  busy = DayLog {
    entries: [
      connected_call("AB", 600, 610),
      connected_call("ABC", 605, 625),
      connected_call("BA", 610, 1200),
    ],
  }

  usage = Usage.of([busy, DayLog {}], mesh(2, 1))
  expect usage.link(:ab) == Load { minutes: 620, detour_minutes: 20, peak: 2, needed: 2 }
  expect usage.link(:bc) == Load { minutes: 20, detour_minutes: 20, peak: 1, needed: 1 }
  expect usage.link(:ac) == Load {}
  expect usage.exchange(:bramley) == Load { minutes: 620, detour_minutes: 20, peak: 2, needed: 2 }
  expect usage.exchange(:coldwell) == Load { minutes: 20, detour_minutes: 0, peak: 1, needed: 1 }
  expect busiest_moment(busy) == Peak { minute: 605, circuits: 3 }
  expect usage.open_minutes == (12 + 11) * 60
}

fn minutes_until(closing: Int) -> List<Int> { List.filled_by(closing - 8 * 60, at => 8 * 60 + at) }

test "the load on wires and exchanges agrees with a count made minute by minute" (seed: u16) {
  set_time_limit(120s)
  news = News { village: :coldwell, minute: 18 * 60, eagerness: 0.9 }
  network = with_every_detour(mesh(2, 2))
  log = day.play(DayPlan { seed, news }, community_of(seed, 9), network)
  var on_link = Map<(Link, Int), Int>(), at_stop = Map<(Village, Int), Int>(), closing = 19 * 60
  for entry in log.entries {
    :connected(route) = entry.attempt.outcome else continue
    :talks_until(end) = entry.sequel else continue
    if end > closing { closing = end }
    for minute in entry.minute..end {
      for link in route.links { on_link.increment((link, minute)) }
      for stop in route.stops { at_stop.increment((stop, minute)) }
    }
  }

  usage = Usage.of([log], network)
  expect usage.open_minutes == closing - 8 * 60
  for link in Link.all {
    counts = minutes_until(closing).map(minute => on_link.get((link, minute)) else 0)
    expect usage.link(link).minutes == counts.sum() and usage.link(link).peak == counts.max()
  }

  for stop in Village.all {
    counts = minutes_until(closing).map(minute => at_stop.get((stop, minute)) else 0)
    expect usage.exchange(stop).minutes == counts.sum()
      and usage.exchange(stop).peak == counts.max()
  }
}

test "a day stays open until its longest call ends, even if a later one is over sooner" {
  log = DayLog { entries: [connected_call("AB", 1130, 1160), connected_call("CD", 1140, 1145)] }
  expect Usage.of([log], mesh(1, 1)).open_minutes == 1160 - 8 * 60
}

expect busiest_moment(DayLog { entries: [connected_call("A", 600, 610)] }) is none
