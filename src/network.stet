// What the player has built: wires and their reserves, operators, and each exchange's detours.
import ./route { Route }
import ./valley { Link, Village, link_count, village_count }

pub const calls_per_operator = 5

pub type Network {
  circuits_by_link: [Size; link_count],
  reserves_by_link: [Size; link_count],
  operators_by_village: [Size; village_count],
  // By the caller's village and the callee's, in the order that they're tried.
  detours: Map<(Village, Village), List<Route>>,
}
  claim every ends, listed in @detours {
    every detour in listed { detour.runs(ends.0, ends.1) }
  }
  // No wire reserves more circuits than it has.
  claim every link: Link { @reserve(link) <= @circuits(link) }

// The company starts with an operator in each village, and no wires.
pub fn Network.new() -> Network {
  Network {
    circuits_by_link: [0; link_count],
    reserves_by_link: [0; link_count],
    operators_by_village: [1; village_count],
    detours: Map(),
  }
}

pub fn Network.circuits(self, link: Link) -> Size { @circuits_by_link[Int(link)] }
pub fn Network.operators(self, village: Village) -> Size { @operators_by_village[Int(village)] }

// How many of the wire's circuits a call has to leave free, unless it's on its first choice.
pub fn Network.reserve(self, link: Link) -> Size { @reserves_by_link[Int(link)] }

// How many calls the village's exchange can carry at once.
pub fn Network.call_limit(self, village: Village) -> Int {
  @operators(village) * calls_per_operator
}

// A reserve has to fit its wire, so this also lowers one that's more than `count`.
pub fn Network.set_circuits(edit self, link: Link, count: Size) {
  claim @reserve(link) == min((old self).reserve(link), count)

  @circuits_by_link[Int(link)] = count
  @reserves_by_link[Int(link)] = min(@reserves_by_link[Int(link)], count)
}

pub fn Network.set_reserve(edit self, link: Link, count: Size) {
  proved require count <= @circuits(link)

  @reserves_by_link[Int(link)] = count
}

pub fn Network.set_operators(edit self, village: Village, count: Size) {
  @operators_by_village[Int(village)] = count
}

// Replaces what the exchange at `from` tries for calls to `to`.
pub fn Network.set_detours(edit self, from: Village, to: Village, detours: [Route]) {
  proved require detours.all(detour => detour.runs(from, to))

  // The direct line comes first, and then the player's detours in the player's order.
  claim @routes(from, to) == [Route.direct(from, to)] + detours

  // Every other list is left alone, including the one for calls the other way.
  claim every a: Village {
    every b: Village {
      if a != from or b != to { @detours_for(a, b) == (old self).detours_for(a, b) }
    }
  }

  @detours[(from, to)] = detours
}

pub fn Network.detours_for(self, from: Village, to: Village) -> [Route] {
  if @detours.get((from, to)) is some(listed) { listed } else { [] }
}

// All that an operator tries for a call, in order.
pub fn Network.routes(self, from: Village, to: Village) -> List<Route> {
  claim result.first() == Route.direct(from, to)
  claim every route in result { route.runs(from, to) }

  [Route.direct(from, to)] + @detours_for(from, to)
}

// The first link of the route that has no wire at all.
pub fn Network.missing_wire(self, route: Route) -> Link? {
  route.links.first_where(link => @circuits(link) == 0)
}

// Those of `routes` that could ever carry a call.
pub fn Network.wired_routes(self, from: Village, to: Village) -> List<Route> {
  claim result == @wired_among([Route.direct(from, to)] + @detours_for(from, to))

  @routes(from, to).filter(route => @missing_wire(route) is none)
}

spec fn Network.wired_among(self, routes: [Route]) -> [Route] {
  routes.filter(route => route.links.all(link => @circuits(link) > 0))
}

// Whether these detours, in place of the player's, would leave the call its first wired route and
// no other.
spec fn Network.leaves_first_choice(self, from: Village, to: Village, detours: [Route]) -> Bool {
  direct = Route.direct(from, to)
  @wired_among([direct] + detours) == @wired_among([direct] + @detours_for(from, to)).first_items(1)
}

// The same network, with each exchange keeping to the first of its routes that's wired. Returns
// none if no exchange has a second one.
pub fn Network.first_choices_only(self) -> Network? {
  // The replay is fair: it has the same wires and the same operators.
  claim if result is some(plain) {
    plain.circuits_by_link == @circuits_by_link
      and plain.operators_by_village == @operators_by_village
  }

  // Every call keeps its first wired route, and has no other.
  claim every from: Village {
    every to: Village {
      @leaves_first_choice(from, to, (result else self).detours_for(from, to))
    }
  }

  var plain = copy self, has_changed = false
  for (from, to), _ in @detours {
    invariant has_changed or identical(plain, self)
    invariant every a: Village {
      every b: Village {
        if _rest.has((a, b)) {
          plain.detours_for(a, b) == @detours_for(a, b)
        } else {
          @leaves_first_choice(a, b, plain.detours_for(a, b))
        }
      }
    }

    [first, _, ..] = @wired_routes(from, to) else continue
    prove first.runs(from, to) and first.links.all(link => @circuits(link) > 0)
    prove if not first.is_detour() { first == Route.direct(from, to) }
    prove if first.is_detour() { @wired_among([Route.direct(from, to)]).is_empty() }
    prove @leaves_first_choice(from, to, if first.is_detour() { [first] } else { [] })
    plain.set_detours(from, to, if first.is_detour() { [first] } else { [] })
    has_changed = true
  }

  if has_changed { plain } else { none }
}
