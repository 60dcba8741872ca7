import ./day { DayPlan }
import ./helpers { blocked_by, community_of, connected_call, lost_call, mesh, with_every_detour }

test "every call has exactly one fate, and every lost call one cause" {
  log = day.play(
    DayPlan { seed: 4, market: :ashby },
    community_of(4, 1),
    with_every_detour(mesh(1, 1)),
  )
  expect Fate.all.all(kind => count(log, kind) > 0)
  expect Fate.all.sum(kind => count(log, kind)) == calls(log)
  expect retries(log) == log.entries.count(entry => entry.sequel is :tries_again)
  expect losses([log]).sum(loss => loss.calls) == count(log, :lost)
}

test "a missing direct wire isn't blamed when there was another way" {
  unwired = blocked_by("AD", :no_wire(:ad))
  crowded = lost_call([unwired, blocked_by("ACD", :circuits_busy(:cd))])
  retried = Entry { ..lost_call([unwired]), sequel: :tries_again }
  expect losses([DayLog { entries: [retried, lost_call([unwired]), crowded, crowded] }]) == [
    Loss { obstacle: :circuits_busy(:cd), calls: 2 },
    Loss { obstacle: :no_wire(:ad), calls: 1 },
  ]
}

test "a detour counts on each of its links, and a call that has just ended counts on none" {
  busy = DayLog {
    entries: [
      connected_call("AB", 600, 610),
      connected_call("ABC", 605, 625),
      connected_call("BA", 610, 1200),
    ],
  }

  usage = Usage.of([busy, DayLog {}])
  expect usage.link(:ab) == Load { minutes: 620, detour_minutes: 20, peak: 2 }
  expect usage.link(:bc) == Load { minutes: 20, detour_minutes: 20, peak: 1 }
  expect usage.link(:ac) == Load {}
  expect usage.exchange(:bramley) == Load { minutes: 620, detour_minutes: 20, peak: 2 }
  expect usage.exchange(:coldwell) == Load { minutes: 20, detour_minutes: 0, peak: 1 }
  expect usage.peak_circuits == 3 and usage.peak_minute == 605
  expect usage.open_minutes == (12 + 11) * 60
}
