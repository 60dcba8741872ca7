// The way that a call takes through the valley.
import ./valley { Link, Village }

// A call within one village has a single stop and no links.
pub type Route { pub readonly stops: List<Village>, pub readonly links: List<Link> }
  // No route visits an exchange twice.
  claim every i in 0..@stops.size {
    every j in 0..i { @stops[i] != @stops[j] }
  }
  // Its links are just those from each stop to the next.
  claim @stops.size == @links.size + 1
    and every i in 0..@links.size { @links[i].joins(@stops[i], @stops[i + 1]) }

// Returns none if there are no stops, or if one comes twice.
pub fn Route.through(stops: [Village]) -> Route? {
  claim (result is not none)
    == (stops.size > 0 and every i in 0..stops.size { not stops[..i].has(stops[i]) })
  claim if result is some(route) { route.stops == stops }

  if stops.is_empty() { return none }
  var links = List<Link>()
  for at in 1..stops.size {
    if stops[..at].has(stops[at]) { return none }
    links.push(Link.between(stops[at - 1], stops[at]))
  }

  Route { stops, links }
}

pub fn Route.direct(from: Village, to: Village) -> Route {
  claim result.runs(from, to) and not result.is_detour()

  if from == to { return Route { stops: [from], links: [] } }
  Route { stops: [from, to], links: [Link.between(from, to)] }
}

pub fn Route.from(self) -> Village { @stops[0] }
pub fn Route.to(self) -> Village { @stops[@stops.size - 1] }
pub fn Route.runs(self, from: Village, to: Village) -> Bool { @from() == from and @to() == to }
pub fn Route.is_detour(self) -> Bool { @stops.size > 2 }

// The exchanges that the call only passes through.
pub fn Route.via(self) -> [Village] {
  if @is_detour() { @stops[1..@stops.size - 1] } else { [] }
}
