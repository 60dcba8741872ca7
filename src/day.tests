import ./helpers { UpToThree, busy_day, community_of, mesh, network_of, with_every_detour }
import ./people { residents }
import ./route { Route }
import ./valley { Link, Village }

const scandal = News { village: :foxley, minute: 14 * 60, eagerness: 0.9 }

data Conversation { people: List<Person>, route: Route, end: Int }

// Checks a day's log as a clerk would, with no switchboard. What's in use at each try is worked out
// afresh from the conversations that the log says have begun and not yet ended.
fn audit(log: DayLog, network: Network) {
  var going_on = List<Conversation>()
  for entry in log.entries {
    going_on.retain(talk => talk.end > entry.minute)
    full_links = Link.all.filter(
      link => going_on.count(talk => talk.route.links.has(link)) >= network.circuits(link)
    )
    reserved_links = Link.all.filter(link => {
      in_use = going_on.count(talk => talk.route.links.has(link))
      in_use + network.reserve(link) >= network.circuits(link)
    })

    full_stops = Village.all.filter(
      stop => going_on.count(talk => talk.route.stops.has(stop)) >= 5 * network.operators(stop)
    )
    routes = network.routes(entry.caller.village(), entry.callee.village())
    first_choice = routes.find_where(route => route.links.all(link => network.circuits(link) > 0))
    first_clear = List.filled_by(routes.size, at => at).find_where(at => {
      closed_links = if at == first_choice { full_links } else { reserved_links }
      not routes[at].links.any(link => closed_links.has(link))
        and not routes[at].stops.any(stop => full_stops.has(stop))
    })

    expect entry.attempt.blocked.map(blocked => blocked.route)
      == routes[..first_clear else routes.size]
    for position, blocked in entry.attempt.blocked {
      is_wired = blocked.route.links.all(link => network.circuits(link) > 0)
      is_minded = not blocked.route.stops.any(stop => full_stops.has(stop))
      expect match blocked.obstacle {
        :no_wire(link) => blocked.route.links.has(link) and network.circuits(link) == 0
        :circuits_busy(link) =>
          blocked.route.links.has(link) and full_links.has(link) and is_wired and is_minded
        :operators_busy(stop) => blocked.route.stops.has(stop) and full_stops.has(stop) and is_wired
        :circuits_reserved(link) => position != first_choice
          and is_wired
          and is_minded
          and not blocked.route.links.any(other => full_links.has(other))
          and blocked.route.links.first_where(other => reserved_links.has(other)) == link
      }
    }

    expect not going_on.any(talk => talk.people.has(entry.caller))
    at = first_clear else {
      expect entry.attempt.outcome is :lost
      continue
    }

    if going_on.any(talk => talk.people.has(entry.callee)) {
      expect entry.attempt.outcome == :engaged(routes[at])
    } else {
      expect entry.attempt.outcome == :connected(routes[at])
      :talks_until(end) = entry.sequel else panic("a connected call has to end")
      going_on.push(Conversation { people: [entry.caller, entry.callee], route: routes[at], end })
    }
  }
}

test "a whole day passes the audit, on any network" (
  seed: u16,
  circuits: [UpToThree; 15],
  reserves: [UpToThree; 15],
  operators: [UpToThree; 6],
  detours: List<List<Village>>,
) {
  set_time_limit(120s)
  network = network_of(circuits, reserves, operators, more_routes: detours)
  community = community_of(seed, 5)
  log = play(DayPlan { seed, market: :coldwell, news: scandal }, community, network)
  expect log.entries.size > 0 and log.entries.map(entry => entry.minute).is_sorted()
  audit(log, network)
  for entry in log.entries {
    expect community.friendships.of(entry.caller).has(entry.callee)
    expect community.subscribers.has(entry.caller) and community.subscribers.has(entry.callee)
  }
}

test "frustrated people try again, until they get through or give up" {
  log = play(DayPlan { seed: 1 }, community_of(1, 1), mesh(1, 1))
  expect log.entries.any(entry => entry.try_number > 1 and entry.sequel is :talks_until(_))
  expect log.entries.any(entry => entry.sequel is :gives_up)
  for _, tries in log.entries.group_by(entry => (entry.caller, entry.callee)) {
    for at, entry in tries {
      expect entry.try_number == at + 1 and entry.try_number <= 3
      expect (entry.sequel is :tries_again) == (at < tries.size - 1)
      if at > 0 { expect entry.minute >= tries[at - 1].minute + 2 }
    }
  }
}

test "each kind of call has its own length, and its own limit on tries" {
  (purpose, shortest, longest, most_tries) =
    each((Purpose.chat, 3, 9, 3), (Purpose.trade, 4, 10, 4), (Purpose.news, 5, 12, 6))
  entries = play(busy_day(5, news_hour: 14), community_of(5, 1), mesh(2, 2)).entries
    .filter(e => e.purpose == purpose)
  lengths = entries.filter_map(length)
  expect lengths.min() == shortest and lengths.max() == longest
  last_tries = entries.filter(entry => entry.sequel is :gives_up).map(entry => entry.try_number)
  expect last_tries.min() == 2 and last_tries.max() == most_tries
}

fn length(entry: Entry) -> Int? {
  if entry.sequel is :talks_until(end) { end - entry.minute } else { none }
}

test "someone who fails tries again in two to eight minutes" {
  // Nobody is ever on a call here, so nobody has to wait.
  log = play(busy_day(5, news_hour: 14), community_of(5, 2), mesh(0, 0))
  var pauses = Set<Int>()
  for _, tries in log.entries.group_by(entry => (entry.caller, entry.callee, entry.purpose)) {
    for at in 1..tries.size { pauses.add(tries[at].minute - tries[at - 1].minute) }
  }

  expect pauses.keys().sorted() == [2, 3, 4, 5, 6, 7, 8]
}

fn first_tries(log: DayLog) -> Map<(Person, Person), Int> {
  firsts = log.entries.filter(entry => entry.try_number == 1)
  Map.of(firsts, entry => ((entry.caller, entry.callee), entry.minute))
}

test "someone who is on another call rings as soon as they're free" {
  // With no operators nobody is ever on a call, so that day shows when each one was wanted.
  wanted = first_tries(play(DayPlan { seed: 5 }, community_of(5, 2), mesh(0, 0)))
  log = play(DayPlan { seed: 5 }, community_of(5, 2), mesh(9, 9))
  var talking = Set<(Person, Int)>()
  for entry in log.entries {
    :talks_until(end) = entry.sequel else continue
    for minute in entry.minute..end {
      talking.extend([(entry.caller, minute), (entry.callee, minute)])
    }
  }

  rung = first_tries(log)
  expect rung != wanted
  for (caller, callee), due in wanted {
    start = rung.get((caller, callee)) else panic("every call that's wanted is tried")
    expect start >= due
    for minute in due..start { expect talking.has((caller, minute)) }
  }
}

test "even the busiest day is over before the next morning" {
  news = News { ..scandal, eagerness: 1.0 }
  network = with_every_detour(each(mesh(0, 1), mesh(1, 1), mesh(99, 99)))
  log = play(DayPlan { seed: 5, news }, community_of(5, 1), network)
  expect log.entries.all(entry => entry.minute + (length(entry) else 0) < (24 + 8) * 60)
}

// The only wires run A-B-C-D-E-F, and calls are routed along them.
fn chain() -> Network {
  var network = mesh(0, 99)
  for link in [Link.ab, :bc, :cd, :de, :ef] { network.set_circuits(link, 99) }
  for last in 2..6 {
    for first in 0..last - 1 {
      stops = Village.all[first..last + 1]
      for way in [copy stops, stops.reversed()] {
        detour = Route.through(way) else panic("a chain has no loop")
        network.set_detours(detour.from(), detour.to(), [detour])
      }
    }
  }

  network
}

fn lengths_on(network: Network) -> Map<(Person, Person), Int> {
  log = play(DayPlan { seed: 6 }, community_of(6, 2), network)
  Map.of_pairs(log.entries.filter_map(entry => ((entry.caller, entry.callee), try length(entry))))
}

test "each exchange in the middle makes the same call three minutes longer" {
  direct = lengths_on(mesh(99, 99))
  var extras = Set<Int>()
  for (caller, callee), minutes in lengths_on(chain()) {
    plain = direct.get((caller, callee)) else continue  // The callee was engaged at every try.
    links = (Int(caller.village()) - Int(callee.village())).abs()
    expect minutes - plain == [0, 0, 3, 6, 9, 12][links]
    extras.add(minutes - plain)
  }

  expect extras.size == 5
}

fn wanted_calls(network: Network) -> Set<(Person, Person)> {
  log = play(DayPlan { seed: 7 }, community_of(7, 2), network)
  Set.of(log.entries.map(entry => (entry.caller, entry.callee)))
}

test "people want the same calls whatever the network is like" {
  expect wanted_calls(mesh(0, 0)) == wanted_calls(mesh(9, 9))
}

test "people ring 60% of their friends for a chat, and separately 90% of those at the market" {
  community = community_of(1, 1)
  var pairs = 0, chats = 0, trades = 0, both = 0
  for seed in 0..10 {
    log = play(DayPlan { seed: u64(seed), market: :coldwell }, community, mesh(99, 99))
    rung = Set.of(log.entries.map(entry => (entry.caller, entry.callee, entry.purpose)))
    for callee in residents(:coldwell) {
      for caller in community.friendships.of(callee) {
        has_chat = rung.has((caller, callee, :chat))
        has_trade = rung.has((caller, callee, :trade))
        pairs += 1
        chats += Int(has_chat)
        trades += Int(has_trade)
        both += Int(has_chat and has_trade)
      }
    }
  }

  for (count, per_thousand) in [(chats, 600), (trades, 900), (both, 540)] {
    expect (1000 * count / pairs - per_thousand).abs() <= 21  // That's three standard deviations.
  }
}

test "only subscribers ring or are rung" {
  subscribers = community_of(7, 2).subscribers
  expect wanted_calls(mesh(1, 1))
    .all(((caller, callee)) => subscribers.has(caller) and subscribers.has(callee))
}

test "a market draws calls to its village all morning" {
  log = play(DayPlan { seed: 1, market: :dunmere }, community_of(1, 2), mesh(9, 9))
  trade = log.entries.filter(entry => entry.purpose is :trade)
  expect trade.size > 30
  expect trade.all(entry => entry.callee.village() == :dunmere and entry.minute < 13 * 60)
}

test "chats begin from 08:00 to 19:00, market calls by noon, and news within 40 minutes" {
  // Nobody gets through here, so nobody waits, and only the founders have the news.
  (purpose, from, until) =
    each((Purpose.chat, 480, 1140), (Purpose.trade, 480, 720), (Purpose.news, 841, 880))
  minutes = play(busy_day(5, news_hour: 14), community_of(5, 1), mesh(0, 0)).entries
    .filter(entry => entry.purpose == purpose and entry.try_number == 1)
    .map(entry => entry.minute)
  expect minutes.size > 30 and minutes.all(minute => from <= minute < until)
}

test "news is only passed on by those who have heard it, and once to each friend" {
  // Calls about a market don't carry it.
  plan = DayPlan { seed: 2, market: each(none, Village.ashby), news: scandal }
  log = play(plan, community_of(2, 2), mesh(1, 2))
  var heard_at = Map<Person, Int>(), rung = Set<(Person, Person)>()
  for witness in residents(:foxley)[..6] { heard_at[witness] = 14 * 60 }
  for entry in log.entries.filter(entry => entry.purpose is :news) {
    expect heard_at.get(entry.caller) is some(minute) and minute < entry.minute
    expect rung.has((entry.caller, entry.callee)) == (entry.try_number > 1)
    rung.add((entry.caller, entry.callee))
    if entry.sequel is :talks_until(end) and not heard_at.has(entry.callee) {
      heard_at[entry.callee] = end
    }
  }

  expect log.heard_news == Set.of(heard_at.keys()) and log.heard_news.size > 100
}

test "those who are eager ring every friend on the line, except the one who first told them" {
  community = community_of(2, 2)
  plan = DayPlan { seed: 2, news: News { ..scandal, eagerness: 1.0 } }
  log = play(plan, community, each(mesh(1, 2), mesh(9, 9)))
  calls = log.entries.filter(entry => entry.purpose is :news)
  expect log.heard_news.size > 100
  for person in log.heard_news {
    told = calls.first_where(call => call.callee == person and call.sequel is :talks_until(_))
    teller = if residents(:foxley)[..6].has(person) { none } else { told?.caller }
    expect Set.of(calls.filter(call => call.caller == person).map(call => call.callee)) == Set.of(
      community.friendships.of(person)
        .filter(friend => community.subscribers.has(friend) and teller != friend)
    )
  }
}

test "eagerness is the share of their friends that people ring with the news" {
  community = community_of(2, 1)
  (eagerness, percent) = each((0.35, 35), (0.6, 60), (0.9, 90))
  log = play(DayPlan { seed: 2, news: News { ..scandal, eagerness } }, community, mesh(9, 9))
  rung = log.entries.count(entry => entry.purpose is :news and entry.try_number == 1)
  untold = log.heard_news.keys().sum(person => community.friendships.of(person).size - 1)
  expect (100 * rung / untold - percent).abs() <= 3
}

test "news can't leave a village that has no wires" {
  log = play(DayPlan { seed: 2, news: scandal }, community_of(2, 1), mesh(0, 2))
  expect log.heard_news.size > 6 and log.heard_news.all(person => person.village() == :foxley)
}

fn links_that_filled(news: News?) -> Int {
  log = play(DayPlan { seed: 3, news }, community_of(3, 1), mesh(3, 9))
  Link.all.count(
    link => log.entries.count(
      entry => entry.attempt.blocked.any(blocked => blocked.obstacle == :circuits_busy(link))
    ) > 0
  )
}

test "one piece of gossip fills lines that are ample on a quiet day" {
  expect links_that_filled(none) <= 5
  expect links_that_filled(scandal) >= 13
}
