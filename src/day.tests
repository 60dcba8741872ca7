import ./helpers { community_of, mesh, with_every_detour }
import ./people { residents }
import ./route { Route }
import ./valley { Link, Village }

const scandal = News { village: :foxley, minute: 14 * 60, eagerness: 0.9 }

data Conversation { people: List<Person>, route: Route, end: Int }

// Checks a day's log as a clerk would, with no switchboard. What's in use at each try is worked out
// afresh from the conversations that the log says have begun and not yet ended.
fn audit(log: DayLog, network: Network) {
  var going_on = List<Conversation>()
  for entry in log.entries {
    going_on.retain(talk => talk.end > entry.minute)
    full_links = Link.all.filter(
      link => going_on.count(talk => talk.route.links.has(link)) >= network.circuits(link)
    )
    full_stops = Village.all.filter(
      stop => going_on.count(talk => talk.route.stops.has(stop)) >= 5 * network.operators(stop)
    )
    routes = network.routes(entry.caller.village(), entry.callee.village())
    first_clear = routes.find_where(route => {
      not route.links.any(link => full_links.has(link))
        and not route.stops.any(stop => full_stops.has(stop))
    })

    expect entry.attempt.blocked.map(blocked => blocked.route)
      == routes[..first_clear else routes.size]
    for blocked in entry.attempt.blocked {
      is_wired = blocked.route.links.all(link => network.circuits(link) > 0)
      is_minded = not blocked.route.stops.any(stop => full_stops.has(stop))
      expect match blocked.obstacle {
        :no_wire(link) => blocked.route.links.has(link) and network.circuits(link) == 0
        :circuits_busy(link) =>
          blocked.route.links.has(link) and full_links.has(link) and is_wired and is_minded
        :operators_busy(stop) => blocked.route.stops.has(stop) and full_stops.has(stop) and is_wired
      }
    }

    expect not going_on.any(talk => talk.people.has(entry.caller))
    at = first_clear else {
      expect entry.attempt.outcome is :lost
      continue
    }

    if going_on.any(talk => talk.people.has(entry.callee)) {
      expect entry.attempt.outcome == :engaged(routes[at])
    } else {
      expect entry.attempt.outcome == :connected(routes[at])
      :talks_until(end) = entry.sequel else panic("a connected call has to end")
      going_on.push(Conversation { people: [entry.caller, entry.callee], route: routes[at], end })
    }
  }
}

type Few = Int where 0 <= it <= 3

test "a whole day passes the audit, on any network" (
  seed: u16,
  circuits: [Few; 15],
  operators: [Few; 6],
  detours: List<List<Village>>,
) {
  set_time_limit(120s)
  var network = with_every_detour(Network.new())
  for link in Link.all { network.set_circuits(link, circuits[Int(link)]) }
  for village in Village.all { network.set_operators(village, operators[Int(village)]) }
  for stops in detours {
    detour = Route.through(Set.of(stops).keys()) else continue
    listed = [detour] + network.detours_for(detour.from(), detour.to())
    network.set_detours(detour.from(), detour.to(), listed)
  }

  log = play(DayPlan { seed, market: :coldwell, news: scandal }, community_of(seed, 5), network)
  expect log.entries.size > 0 and log.entries.map(entry => entry.minute).is_sorted()
  audit(log, network)
}

test "frustrated people try again, until they get through or give up" {
  log = play(DayPlan { seed: 1 }, community_of(1, 1), mesh(1, 1))
  expect log.entries.any(entry => entry.try_number > 1 and entry.sequel is :talks_until(_))
  expect log.entries.any(entry => entry.sequel is :gives_up)
  for _, tries in log.entries.group_by(entry => (entry.caller, entry.callee)) {
    for at, entry in tries {
      expect entry.try_number == at + 1 and entry.try_number <= 3
      expect (entry.sequel is :tries_again) == (at < tries.size - 1)
      if at > 0 { expect entry.minute >= tries[at - 1].minute + 2 }
    }
  }
}

fn wanted_calls(network: Network) -> Set<(Person, Person)> {
  log = play(DayPlan { seed: 7 }, community_of(7, 2), network)
  Set.of(log.entries.map(entry => (entry.caller, entry.callee)))
}

test "people want the same calls whatever the network is like" {
  expect wanted_calls(mesh(0, 0)) == wanted_calls(mesh(9, 9))
}

test "only subscribers ring or are rung" {
  subscribers = community_of(7, 2).subscribers
  expect wanted_calls(mesh(1, 1))
    .all(((caller, callee)) => subscribers.has(caller) and subscribers.has(callee))
}

test "a market draws calls to its village all morning" {
  log = play(DayPlan { seed: 1, market: :dunmere }, community_of(1, 2), mesh(9, 9))
  trade = log.entries.filter(entry => entry.purpose is :trade)
  expect trade.size > 30
  expect trade.all(entry => entry.callee.village() == :dunmere and entry.minute < 13 * 60)
}

test "news is only passed on by those who have heard it, and once to each friend" {
  log = play(DayPlan { seed: 2, news: scandal }, community_of(2, 2), mesh(1, 2))
  var heard_at = Map<Person, Int>(), rung = Set<(Person, Person)>()
  for witness in residents(:foxley)[..6] { heard_at[witness] = 14 * 60 }
  for entry in log.entries.filter(entry => entry.purpose is :news) {
    expect heard_at.get(entry.caller) is some(minute) and minute < entry.minute
    expect rung.has((entry.caller, entry.callee)) == (entry.try_number > 1)
    rung.add((entry.caller, entry.callee))
    if entry.sequel is :talks_until(end) and not heard_at.has(entry.callee) {
      heard_at[entry.callee] = end
    }
  }

  expect log.heard_news == Set.of(heard_at.keys()) and log.heard_news.size > 100
}

test "news can't leave a village that has no wires" {
  log = play(DayPlan { seed: 2, news: scandal }, community_of(2, 1), mesh(0, 2))
  expect log.heard_news.size > 6 and log.heard_news.all(person => person.village() == :foxley)
}

fn links_that_filled(news: News?) -> Int {
  log = play(DayPlan { seed: 3, news }, community_of(3, 1), mesh(3, 9))
  Link.all.count(
    link => log.entries.count(
      entry => entry.attempt.blocked.any(blocked => blocked.obstacle == :circuits_busy(link))
    ) > 0
  )
}

test "one piece of gossip fills lines that are ample on a quiet day" {
  expect links_that_filled(none) <= 5
  expect links_that_filled(scandal) >= 13
}
