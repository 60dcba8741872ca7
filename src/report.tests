import ./company { Accounts }
import ./day { Entry }
import ./game { Game }
import ./helpers {
  UpToSix, blocked_by, busy_day, community_of, connected_call, lost_call, mesh, network_of,
  route_of, with_reserves,
}
import ./switchboard { Attempt, BlockedRoute, Outcome }
import ./word_of_mouth { Changes, Joiner }

fn small_month() -> MonthResult {
  var network = Network.new()
  for (link, circuits) in [(Link.ab, 1), (:bc, 3), (:ef, 1)] {
    network.set_circuits(link, circuits)
  }

  crowded = lost_call([blocked_by("AB", :circuits_busy(:ab))])
  MonthResult {
    forecast: Game.new(1).forecast(),
    community: Game.new(1).community,
    network,
    days: [
      DayLog { entries: [connected_call("AB", 500, 797), crowded, crowded] },
      DayLog { entries: [connected_call("ABC", 500, 599)] },
      DayLog {
        entries: [
          lost_call([blocked_by("DA", :no_wire(:ad))]),
          lost_call([blocked_by("C", :operators_busy(:coldwell))]),
        ],
      },
    ],
    replay: none,
    changes: Changes {
      joined: [Joiner { person: Person(70), friends: [Person(0), Person(1)] }],
      left: [Person(9)],
      grumblers: 4,
    },
    subscribers: 40,
    accounts: Accounts { rent: 120, tolls: 1, wages: 160, upkeep: 16 },
    cash: 7,
  }
}

test "the report shows lost calls, idle wires and who joined because of whom" {
  expect page(small_month()).lines().map(line => line.words().list().join(" ")).join("\n") == """
    --- Report for January ---
    Calls Direct By detour Engaged Lost Retries
    Quiet day 3 1 0 0 2 0
    Market day 1 0 1 0 0 0
    Gossip day 2 0 0 0 2 0
    Chief cause of lost calls: Ashby-Bramley circuits all busy (2 of 4).

    Wire Circuits Peak Idle Detours Lost
    Ashby-Bramley 1 1 80% 25% 2
    Bramley-Coldwell 3 1 98% 100% 0 2 circuits never needed
    Elmstead-Foxley 1 0 100% - 0 1 circuit never needed
    Lost for want of a wire or a route: Ashby-Dunmere 1.

    Exchange Operators Peak Detours Lost
    Ashby 1 1 of 5 0% 0
    Bramley 1 1 of 5 25% 0
    Coldwell 1 1 of 5 0% 1
    Dunmere 1 0 of 5 - 0 1 operator never needed
    Elmstead 1 0 of 5 - 0 1 operator never needed
    Foxley 1 0 of 5 - 0 1 operator never needed

    Subscribers: 40, after 1 joined and 1 left.
    Who joined (and the friends who talked them into it):
    Bramley: Kitty Thorne (Ada Pike, Bert Thorne)
    Left over lost calls: Jasper Plum
    4 lost too many calls to recommend you to anyone.

    Rent $120 + tolls $1 - wages $160 - upkeep $16 = -$55. Cash: $7.
    """
}

test "below the missing wires, a reserve is counted each time that it's named" {
  blocked: List<BlockedRoute> = [
    blocked_by("EA", :circuits_busy(:ae)),
    blocked_by("EFA", :circuits_reserved(:ef)),
    blocked_by("EFBA", :circuits_reserved(:ef)),
    blocked_by("EBA", :circuits_reserved(:ab)),
  ]

  var month = small_month(), saved = connected_call("ECA", 900, 910)
  saved.attempt.blocked = blocked[..2]
  month.days[0].entries.push(saved)
  month.days[2].entries.push(Entry { ..lost_call(blocked), sequel: :tries_again })
  expect page(month).contains(
    "Ashby-Dunmere 1.\nTurned away by reserves: Ashby-Bramley 1, Elmstead-Foxley 3.\n\nExchange"
  )
}

test "grumblers are mentioned if there's even one" {
  var month = small_month()
  month.changes.grumblers = each(0..=2)
  expect subscribers(month).contains("lost too many calls") == (month.changes.grumblers != 0)
}

fn day_with(lost: Size, connected: Size) -> DayLog {
  failed = lost_call([blocked_by("AB", :circuits_busy(:ab))])
  DayLog {
    entries: List.filled(lost, failed) + List.filled(connected, connected_call("AB", 600, 601)),
  }
}

test "each day is set beside its replay without second choices" {
  month = MonthResult { ..small_month(), replay: [day_with(1, 2), day_with(1, 0), day_with(3, 9)] }
  expect second_choices(month).lines()[2..].map(line => line.words().list().join(" ")) == [
    "Quiet day 2 of 3 1 of 3 detours made it worse",
    "Market day 0 of 1 1 of 1 detours helped",
    "Gossip day 2 of 2 3 of 12 little to choose",
  ]
}

test "a tie in the number of lost calls, or in their share, favors neither routing" {
  (one, other) = each((day_with(2, 2), day_with(2, 6)), (day_with(2, 2), day_with(1, 1)))
  expect judgment(one, other) == "little to choose" and judgment(other, one) == "little to choose"
}

test "a month that was replayed says so in its report" {
  month = MonthResult { ..small_month(), replay: List.filled(3, day_with(0, 1)) }
  expect page(month).count("detours made it worse") == 2
}

test "a call that took three tries is one call and two retries, and is engaged if its last try was" {
  first = Entry { ..lost_call([blocked_by("AB", :circuits_busy(:ab))]), sequel: :tries_again }
  attempt = Attempt { blocked: [], outcome: :engaged(route_of("AB")) }
  last = Entry { ..first, try_number: 3, attempt, sequel: :gives_up }
  log = DayLog { entries: [first, Entry { ..first, try_number: 2 }, last] }
  month = MonthResult { ..small_month(), days: [log, DayLog {}, DayLog {}] }
  expect calls(month).lines()[1].words().list().join(" ") == "Quiet day 1 0 0 1 0 2"
}

test "an operator is only called spare if the others could have minded the peak" {
  (peak, is_spare) = each((5, true), (6, false))
  usage =
    Usage.of([DayLog { entries: List.filled(peak, connected_call("A", 600, 601)) }], mesh(0, 2))
  expect exchanges(mesh(0, 2), usage, []).lines()[1].ends_with("1 operator never needed")
    == is_spare
}

test "a circuit or an operator was needed if a call used it to find the callee engaged" {
  attempt = Attempt { blocked: [], outcome: :engaged(route_of("AB")) }
  sixth = Entry { ..connected_call("AB", 605, 0), attempt, sequel: :gives_up }
  usage = Usage.of(
    [DayLog { entries: List.filled(5, connected_call("AB", 600, 610)) + [sixth] }],
    mesh(6, 2),
  )
  section = each(wires(mesh(6, 2), usage, []), exchanges(mesh(6, 2), usage, []))
  expect not section.lines()[1].contains("never needed")
}

test "a try on a later route needed the reserve too, and one on its first choice didn't" {
  (obstacle, spare) = each((Obstacle.circuits_busy(:ac), 2), (Obstacle.no_wire(:ac), 4))
  var entry = connected_call("ABC", 600, 610)
  entry.attempt.blocked = [blocked_by("AC", obstacle)]
  if each(false, true) {
    entry.attempt.outcome = :engaged(route_of("ABC"))
    entry.sequel = :gives_up
  }

  network = with_reserves(mesh(5, 1), _ => 2)
  usage = Usage.of([DayLog { entries: [entry] }], network)
  expect wires(network, usage, []).lines()[1].ends_with("{spare} circuits never needed")
}

// Reads the report as a player would, and gets rid of all that it says was never needed.
fn without_spares(month: MonthResult) -> Network {
  var network = copy month.network
  for line in page(month).lines() {
    words = line.words().list()
    [count, _, "never", "needed"] = words.last_items(4) else continue
    spare = count.to_int() else panic("the remark begins with a number")
    if Village.named(words[0]) is some(village) {
      network.set_operators(village, network.operators(village) - spare)
    } else {
      link = Link.all.first_where(link => link.title() == words[0]) else panic("it's a wire's row")
      network.set_circuits(link, network.circuits(link) - spare)
    }
  }

  network
}

test "without all that was never needed, every try would have gone the same way" (
  seed: u16,
  circuits: [UpToSix; 15],
  operators: [UpToSix; 6],
) {
  set_time_limit(120s)
  network = network_of(circuits, operators: operators)
  plan = busy_day(seed, news_hour: 10)
  community = community_of(seed, 9)
  log = day.play(plan, community, network)

  leaner =
    without_spares(MonthResult { ..small_month(), network, days: [DayLog {}, log, DayLog {}] })
  again = day.play(plan, community, leaner)
  expect again.entries.size == log.entries.size
  for at, entry in log.entries {
    expect again.entries[at].attempt.outcome == entry.attempt.outcome
  }
}

test "with reserves, what was never needed is the most that a wire can lose and change no try" (
  seed: u16,
  circuits: [UpToSix; 15],
  reserves: [UpToSix; 15],
  link: Link,
) {
  set_time_limit(120s)
  var network = network_of(circuits, reserves, operators: [2; 6])
  plan = busy_day(seed, news_hour: 10)
  community = community_of(seed, 9)
  log = day.play(plan, community, network)
  month = MonthResult { ..small_month(), network, days: [DayLog {}, log, DayLog {}] }
  needed = without_spares(month).circuits(link)

  // Taking down a whole wire can give a call a new first choice, so that's judged from the log.
  expect (needed > 0) == log.entries.any(entry => {
    entry.attempt.outcome is :connected(route) | :engaged(route) and route.links.has(link)
  })

  for left in reverse 1..network.circuits(link) {
    network.set_circuits(link, left)
    again = day.play(plan, community, network)
    expect (outcomes(again) == outcomes(log)) == (left >= needed)
  }
}

fn outcomes(log: DayLog) -> List<Outcome> { log.entries.map(entry => entry.attempt.outcome) }

expect worst_loss([]) == "Not one call was lost.\n"
