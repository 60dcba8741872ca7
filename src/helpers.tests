// Short ways for tests to write routes, networks, games, days and calls.
import random
import ./command
import ./day { Community, DayPlan, Entry, News, Sequel }
import ./game { Game }
import ./network { Network }
import ./people { Friendships, everyone, residents }
import ./route { Route }
import ./switchboard { Attempt, BlockedRoute, Obstacle }
import ./valley { Link, Village }

pub type UpToTwo = Int where 0 <= it <= 2
pub type UpToThree = Int where 0 <= it <= 3
pub type UpToSix = Int where 0 <= it <= 6

// Reads a route from its initials, as in "ABC".
pub fn route_of(initials: Str) -> Route {
  stops =
    initials.char_list().map(letter => Village.named("{letter}") else panic("no such village"))
  Route.through(stops) else panic("a test's route has no loop")
}

// Writes calls as the warnings do, as in "A to B/C, C to A".
pub fn calls_as_listed(calls: [(Village, Village)]) -> Text {
  calls
    .sorted_by(((from, to)) => (Int(from), Int(to)))
    .group_by(((from, _)) => from)
    .map((from, group) => "{from.initial} to {group.map(((_, to)) => to.initial).join("/")}")
    .join(", ")
}

// Every link has the same number of circuits, and every exchange the same number of operators.
pub fn mesh(circuits: Size, operators: Size) -> Network {
  var network = Network.new()
  for link in Link.all { network.set_circuits(link, circuits) }
  for village in Village.all { network.set_operators(village, operators) }
  network
}

// Has every exchange try each of the four ways that pass through one other village.
pub fn with_every_detour(take network: Network) -> Network {
  for from in Village.all {
    for to in Village.all {
      network.set_detours(from, to, Village.all.filter_map(via => Route.through([from, via, to])))
    }
  }

  network
}

// Each wire reserves its own count, or all its circuits if it has fewer.
pub fn with_reserves(take network: Network, count: fn(Link) -> Size) -> Network {
  for link in Link.all {
    network.set_reserve(link, min(count(link), network.circuits(link)))
  }

  network
}

// Builds a network from a test's generated values. The counts are by link or by village, and each
// of `more_routes` goes at the front of its calls' list.
pub fn network_of(
  circuits: [Int],
  reserves: [Int] = [0; 15],
  operators: [Int] = [1; 6],
  has_every_detour: Bool = true,
  more_routes: [List<Village>] = [],
) -> Network {
  var network = if has_every_detour { with_every_detour(Network.new()) } else { Network.new() }
  for at, link in Link.all { network.set_circuits(link, circuits[at]) }
  for at, village in Village.all { network.set_operators(village, operators[at]) }
  for stops in more_routes {
    route = route_without_repeats(stops) else continue
    listed = [route] + network.detours_for(route.from(), route.to())
    network.set_detours(route.from(), route.to(), listed)
  }

  with_reserves(network, link => reserves[Int(link)])
}

// Generated stops often repeat a village, which no route may. Keeping just the first visit to each
// makes a route of any list but an empty one.
fn route_without_repeats(stops: [Village]) -> Route? { Route.through(Set.of(stops).keys()) }

// The `operators` for a network with one at each exchange, apart from these.
pub fn staffed_except(unstaffed: [Village?]) -> List<Int> {
  Village.all.map(village => if unstaffed.has(village) { 0 } else { 1 })
}

// The orders that join each village to Coldwell.
pub fn hub_wires(circuits: Int) -> List<Text> {
  ["a", "b", "d", "e", "f"].map(village => "wire {village} Coldwell {circuits}")
}

// Those, and then the order that routes every call through Coldwell.
pub fn hub_orders(circuits: Int) -> List<Text> {
  hub_wires(circuits) + ["route all all via Coldwell"]
}

pub fn game_after(seed: Int, orders: [Text]) -> Game {
  var game = Game.new(seed)
  for line in orders {
    some(:order(order)) = command.parse(line) else panic("that's an order")
    game.company.carry_out(order)
  }

  game
}

// A market at Ashby, and a scandal that breaks in Foxley.
pub fn busy_day(seed: u64, news_hour: Int) -> DayPlan {
  news = News { village: :foxley, minute: news_hour * 60, eagerness: 0.9 }
  DayPlan { seed, market: :ashby, news }
}

// One household in every `spacing` has a telephone, and so do the founders.
pub fn community_of(seed: Int, spacing: Int) -> Community {
  var rng = random.new(seed)
  subscribers = everyone().filter(person => person.is_founder() or Int(person) % spacing == 0)
  Community { friendships: Friendships.new(edit rng), subscribers: Set.of(subscribers) }
}

// A first try at a call between two ordinary subscribers, who live at the route's ends.
fn entry_along(route: Route, minute: Int, attempt: Attempt, sequel: Sequel) -> Entry {
  caller = residents(route.from())[10]
  callee = residents(route.to())[11]
  Entry { minute, caller, callee, purpose: :chat, try_number: 1, attempt, sequel }
}

pub fn connected_call(initials: Str, minute: Int, end: Int) -> Entry {
  route = route_of(initials)
  entry_along(route, minute, Attempt { blocked: [], outcome: :connected(route) }, :talks_until(end))
}

pub fn lost_call(blocked: [BlockedRoute]) -> Entry {
  entry_along(blocked[0].route, 600, Attempt { blocked, outcome: :lost }, :gives_up)
}

pub fn blocked_by(initials: Str, obstacle: Obstacle) -> BlockedRoute {
  BlockedRoute { route: route_of(initials), obstacle }
}
