// The calls in progress on a network, and how the operators put a new one through.
import ./first_choice
import ./network { Network }
import ./people { Person }
import ./route { Route }
import ./valley { Link, Village, link_count, village_count }

pub type Obstacle =
  | no_wire(Link)
  | operators_busy(Village)
  | circuits_busy(Link)
  | circuits_reserved(Link)

pub data BlockedRoute { route: Route, obstacle: Obstacle }

pub type Outcome =
  | connected(Route)
  | engaged(Route)  // The route was clear, but the callee was on another call.
  | lost            // Every route was blocked.

// `blocked` has the routes that were tried in vain, in the order that they were tried.
pub data Attempt { blocked: List<BlockedRoute>, outcome: Outcome }

// Whether any route that was tried, wired or not, begins, ends or passes there.
pub fn Attempt.has_route_through(self, village: Village) -> Bool {
  @blocked.any(blocked => blocked.route.stops.has(village))
    or (@outcome is :connected(route) | :engaged(route) and route.stops.has(village))
}

pub data Call { caller: Person, callee: Person, route: Route }

fn Call.involves(self, person: Person) -> Bool {
  // The claims below rest on this: a call ties up both of its people, and nobody else.
  claim result == [@caller, @callee].has(person)

  @caller == person or @callee == person
}

pub type Switchboard {
  pub readonly network: Network,
  pub readonly calls: List<Call>,
  calls_by_link: [Int; link_count],
  calls_by_village: [Int; village_count],
}
  // Each call holds one circuit on every link of its route, and nothing else holds any.
  claim every link: Link { @circuits_in_use(link) == calls_over(@calls, link) }
  claim every village: Village { @calls_minded(village) == calls_through(@calls, village) }
  // No wire and no exchange carries more than it can.
  claim every link: Link { calls_over(@calls, link) <= @network.circuits(link) }
  claim every village: Village {
    calls_through(@calls, village) <= @network.call_limit(village)
  }
  // Nobody is on two calls at once.
  claim every person: Person { @calls.count(call => call.involves(person)) <= 1 }

spec fn calls_over(calls: [Call], link: Link) -> Int {
  calls.count(call => call.route.links.has(link))
}

spec fn calls_through(calls: [Call], village: Village) -> Int {
  calls.count(call => call.route.stops.has(village))
}

spec fn has_room(network: Network, calls: [Call], route: Route) -> Bool {
  (every link in route.links { calls_over(calls, link) < network.circuits(link) })
    and every stop in route.stops { calls_through(calls, stop) < network.call_limit(stop) }
}

spec fn is_down_to_reserve(network: Network, calls: [Call], link: Link) -> Bool {
  network.circuits(link) - calls_over(calls, link) <= network.reserve(link)
}

// Whether the route at this position comes after the first choice, which is the first that's wired.
spec fn is_later_route(network: Network, routes: [Route], at: Int) -> Bool {
  routes.first_items(at).any(earlier => earlier.links.all(link => network.circuits(link) > 0))
}

spec fn is_clear(network: Network, calls: [Call], route: Route, is_later: Bool) -> Bool {
  has_room(network, calls, route)
    and not (is_later and route.links.any(link => is_down_to_reserve(network, calls, link)))
}

spec fn is_in_the_way(network: Network, calls: [Call], obstacle: Obstacle, route: Route) -> Bool {
  match obstacle {
    :no_wire(link) => route.links.has(link) and network.circuits(link) == 0
    :operators_busy(stop) =>
      route.stops.has(stop) and calls_through(calls, stop) == network.call_limit(stop)
    :circuits_busy(link) => route.links.has(link)
      and calls_over(calls, link) == network.circuits(link)
      and network.circuits(link) > 0
    :circuits_reserved(link) => route.links.has(link) and is_down_to_reserve(network, calls, link)
  }
}

// Of several things in the way, a missing wire is named first, then operators, then circuits, and
// only then the first reserve along the route.
spec fn is_named_first(network: Network, calls: [Call], obstacle: Obstacle, route: Route) -> Bool {
  is_wired = every link in route.links { network.circuits(link) > 0 }
  is_minded = every stop in route.stops { calls_through(calls, stop) < network.call_limit(stop) }
  match obstacle {
    :no_wire(_) => true
    :operators_busy(_) => is_wired
    :circuits_busy(_) => is_wired and is_minded
    :circuits_reserved(named) => has_room(network, calls, route)
      and route.links.first_where(link => is_down_to_reserve(network, calls, link)) == named
  }
}

pub fn Switchboard.new(take network: Network) -> Switchboard {
  claim result.calls.is_empty() and identical(result.network, old network)

  Switchboard {
    network,
    calls: [],
    calls_by_link: [0; link_count],
    calls_by_village: [0; village_count],
  }
}

pub fn Switchboard.circuits_in_use(self, link: Link) -> Int { @calls_by_link[Int(link)] }
pub fn Switchboard.calls_minded(self, village: Village) -> Int { @calls_by_village[Int(village)] }

pub fn Switchboard.is_talking(self, person: Person) -> Bool {
  @calls.any(call => call.involves(person))
}

// `passed_over` has the call's earlier routes.
fn Switchboard.obstacle(self, route: Route, passed_over: [BlockedRoute]) -> Obstacle? {
  spec is_later = first_choice.is_among(passed_over)
  claim if result is some(found) {
    is_in_the_way(@network, @calls, found, route)
  } else {
    is_clear(@network, @calls, route, is_later)
  }

  claim if result is some(found) { is_named_first(@network, @calls, found, route) }
  claim if result is some(:circuits_reserved(_)) { is_later }

  // A missing wire is named first, since no amount of waiting would mend it.
  if @network.missing_wire(route) is some(link) { return :no_wire(link) }
  for stop in route.stops {
    if @calls_minded(stop) == @network.call_limit(stop) { return :operators_busy(stop) }
  }

  for link in route.links {
    if @circuits_in_use(link) == @network.circuits(link) { return :circuits_busy(link) }
  }

  if not first_choice.is_among(passed_over) { return none }
  for link in route.links {
    free = @network.circuits(link) - @circuits_in_use(link)
    if free <= @network.reserve(link) { return :circuits_reserved(link) }
  }

  none
}

// Whether the operator went down the list in order, passed over only routes that were really
// blocked, and stopped at the first clear one.
spec fn follows_list(
  network: Network,
  calls: [Call],
  routes: [Route],
  passed_over: [BlockedRoute],
  clear: Route?,
) -> Bool {
  tried = passed_over.size
  tried <= routes.size
    and (every at, blocked in passed_over {
      blocked.route == routes[at]
        and is_in_the_way(network, calls, blocked.obstacle, blocked.route)
        and is_named_first(network, calls, blocked.obstacle, blocked.route)
        and (blocked.obstacle is not :circuits_reserved(_) or is_later_route(network, routes, at))
    })
    and match clear {
      some(route) => tried < routes.size
        and route == routes[tried]
        and is_clear(network, calls, route, is_later_route(network, routes, tried))
      none => tried == routes.size
    }
}

spec fn clear_route(outcome: Outcome) -> Route? {
  match outcome {
    :connected(route) | :engaged(route) => route
    :lost => none
  }
}

// Whether this is what comes of a call that's placed while `calls` are going on.
pub spec fn was_fairly_tried(
  network: Network,
  calls: [Call],
  caller: Person,
  callee: Person,
  attempt: Attempt,
) -> Bool {
  caller.village() returns _
    and callee.village() returns _
    and network.routes(caller.village(), callee.village()) returns _
    and follows_list(
      network,
      calls,
      network.routes(caller.village(), callee.village()),
      attempt.blocked,
      clear_route(attempt.outcome),
    )
    and not calls.any(call => call.involves(caller))
    and match attempt.outcome {
      :connected(_) => not calls.any(call => call.involves(callee))
      :engaged(_) => calls.any(call => call.involves(callee))
      :lost => true
    }
}

// The routes that were passed over, and then the clear one, if there was one.
data Search { blocked: List<BlockedRoute>, clear: Route? }

fn Switchboard.find_route(self, routes: [Route]) -> Search {
  claim follows_list(@network, @calls, routes, result.blocked, result.clear)

  var blocked = List<BlockedRoute>()
  for at, route in routes {
    invariant first_choice.is_among(blocked) == is_later_route(@network, routes, at)

    obstacle = @obstacle(route, blocked) else return Search { blocked, clear: route }
    blocked.push(BlockedRoute { route, obstacle })
  }

  Search { blocked, clear: none }
}

spec fn has_no_clear_route(network: Network, calls: [Call], routes: [Route]) -> Bool {
  every at, route in routes {
    not is_clear(network, calls, route, is_later_route(network, routes, at))
  }
}

// Whether a call between these villages would find every route blocked, if it were placed now.
pub fn Switchboard.would_lose(self, from: Village, to: Village) -> Bool {
  claim result == has_no_clear_route(@network, @calls, @network.routes(from, to))

  // With nobody on the telephone, only a missing operator can block the first choice.
  claim if result and @calls.is_empty() and not @network.wired_routes(from, to).is_empty() {
    any village: Village { @network.operators(village) == 0 }
  } by {
    spec routes = @network.routes(from, to)
    if routes.find_where(route => route.links.all(link => @network.circuits(link) > 0))
        is some(first) {
      prove not has_room(@network, @calls, routes[first])
    }
  }

  @find_route(@network.routes(from, to)).clear is none
}

spec fn has_wired_route(network: Network, passed_over: [BlockedRoute]) -> Bool {
  passed_over.any(blocked => blocked.route.links.all(link => network.circuits(link) > 0))
}

pub fn Switchboard.place(edit self, caller: Person, callee: Person) -> Attempt {
  require caller != callee, not @is_talking(caller)
  claim was_fairly_tried(old @network, old @calls, caller, callee, result)

  // A failed call always has something to blame, and only a connected one holds anything.
  claim match result.outcome {
    :connected(route) => @calls == old @calls + [Call { caller, callee, route }]
    :engaged(_) => (old self).is_talking(callee) and identical(self, old self)
    :lost => result.blocked.size > 0 and identical(self, old self)
  }

  // A call on a later route leaves every wire that it takes with at least its reserve free.
  claim if result.outcome is :connected(route) and has_wired_route(@network, result.blocked) {
    every link in route.links {
      @network.circuits(link) - calls_over(@calls, link) >= @network.reserve(link)
    }
  }

  // No reserve blocks a first choice.
  claim every at, blocked in result.blocked {
    if blocked.obstacle is :circuits_reserved(_) { has_wired_route(@network, result.blocked[..at]) }
  }

  // Nobody is put through to the wrong village.
  claim if result.outcome is :connected(route) { route.runs(caller.village(), callee.village()) }
  claim identical(@network, old @network)

  Search { blocked, clear } = @find_route(@network.routes(caller.village(), callee.village()))
  route = take clear else return Attempt { blocked, outcome: :lost }
  if @is_talking(callee) { return Attempt { blocked, outcome: :engaged(route) } }

  add_to_links(edit @calls_by_link, route, 1)
  add_to_stops(edit @calls_by_village, route, 1)
  @calls.push(Call { caller, callee, route })
  Attempt { blocked, outcome: :connected(route) }
}

// Ends this person's call, and no other.
pub fn Switchboard.hang_up(edit self, person: Person) {
  require @is_talking(person)
  claim not @is_talking(person)
  claim any at, call in old @calls {
    call.involves(person) and @calls == (old @calls)[..at] + (old @calls)[at + 1..]
  }

  claim identical(@network, old @network)

  at = @calls.find_where(call => call.involves(person)) else panic("they're on a call")
  ended = @calls.remove(at)
  prove @calls.count(call => call.involves(person)) == 0
  add_to_links(edit @calls_by_link, ended.route, -1)
  add_to_stops(edit @calls_by_village, ended.route, -1)
}

fn add_to_links(edit counts: [Int; link_count], route: Route, change: Int) {
  claim every link: Link {
    counts[Int(link)] == (old counts)[Int(link)] + if route.links.has(link) { change } else { 0 }
  }

  for link in route.links { counts[Int(link)] += change }
}

fn add_to_stops(edit counts: [Int; village_count], route: Route, change: Int) {
  claim every stop: Village {
    counts[Int(stop)] == (old counts)[Int(stop)] + if route.stops.has(stop) { change } else { 0 }
  }

  for stop in route.stops { counts[Int(stop)] += change }
}
