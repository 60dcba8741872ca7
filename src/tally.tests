import ./day { DayPlan }
import ./helpers { blocked_by, community_of, lost_call, mesh, with_every_detour }

test "every call has exactly one fate, and every lost call one cause" {
  log = day.play(
    DayPlan { seed: 4, market: :ashby },
    community_of(4, 1),
    with_every_detour(mesh(1, 1)),
  )
  expect Fate.all.all(kind => count(log, kind) > 0)
  expect Fate.all.sum(kind => count(log, kind)) == calls(log)
  expect retries(log) == log.entries.count(entry => entry.sequel is :tries_again)
  expect losses([log]).sum(loss => loss.calls) == count(log, :lost)
}

test "a missing direct wire isn't blamed when there was another way" {
  unwired = blocked_by("AD", :no_wire(:ad))
  crowded = lost_call([unwired, blocked_by("ACD", :circuits_busy(:cd))])
  retried = Entry { ..lost_call([unwired]), sequel: :tries_again }
  expect losses([DayLog { entries: [retried, lost_call([unwired]), crowded, crowded] }]) == [
    Loss { obstacle: :circuits_busy(:cd), calls: 2 },
    Loss { obstacle: :no_wire(:ad), calls: 1 },
  ]
}

test "a loss is put down to the first wired route, or else to the direct line" {
  unwired = [blocked_by("AD", :no_wire(:ad)), blocked_by("AED", :no_wire(:ae))]
  wired = [blocked_by("ACD", :operators_busy(:coldwell)), blocked_by("ABD", :circuits_busy(:ab))]
  expect chief_obstacle(lost_call(unwired[..] + wired)) == :operators_busy(:coldwell)
  expect chief_obstacle(lost_call(unwired)) == :no_wire(:ad)
}
