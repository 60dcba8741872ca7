// Adds up days' logs: how hard the wires and the exchanges worked.
import ./day { DayLog, Entry, evening, morning }
import ./first_choice
import ./network { Network }
import ./route { Route }
import ./valley { Link, Village, link_count, village_count }

// `minutes` adds up the time of every call. `peak` is the most calls at once.
// `needed` may be more, since it takes a clear route to find that the callee is engaged, and a
// later route is only clear with the reserve to spare.
pub data Load { minutes: Int = 0, detour_minutes: Int = 0, peak: Int = 0, needed: Int = 0 }

// Adds a try that found room beside `others` calls, and had to leave `reserved` circuits free.
fn Load.add(edit self, entry: Entry, is_detour: Bool, others: Int, reserved: Int = 0) {
  @needed = max(@needed, others + 1 + reserved)
  :talks_until(end) = entry.sequel else return
  @minutes += end - entry.minute
  if is_detour { @detour_minutes += end - entry.minute }
  @peak = max(@peak, others + 1)
}

pub type Usage {
  links: [Load; link_count] = [Load {}; link_count],
  exchanges: [Load; village_count] = [Load {}; village_count],
  pub readonly open_minutes: Int,
}

pub fn Usage.of(logs: [DayLog], network: Network) -> Usage {
  var usage = Usage { open_minutes: logs.sum(log => closing_time(log) - morning) }
  for log in logs { usage.add_day(log, network) }
  usage
}

pub fn Usage.link(self, link: Link) -> Load { @links[Int(link)] }
pub fn Usage.exchange(self, village: Village) -> Load { @exchanges[Int(village)] }

// A day runs until evening, or until its last call ends if that's later.
fn closing_time(log: DayLog) -> Int {
  var closing = evening
  for entry in log.entries {
    if entry.sequel is :talks_until(end) { closing = max(closing, end) }
  }

  closing
}

data Conversation { route: read Route, end: Int }

fn Usage.add_day(edit self, log: DayLog, network: Network) {
  var going_on = List<Conversation>()
  for entry in log.entries {
    :connected(route) | :engaged(route) = entry.attempt.outcome else continue
    going_on.retain(talk => talk.end > entry.minute)
    @add_to_wires(entry, route, going_on, network)
    @add_to_exchanges(entry, route, going_on)
    if entry.sequel is :talks_until(end) { going_on.push(Conversation { route, end }) }
  }
}

fn Usage.add_to_wires(
  edit self,
  entry: Entry,
  route: Route,
  going_on: [Conversation],
  network: Network,
) {
  is_later = first_choice.is_among(entry.attempt.blocked)
  for link in route.links {
    others = going_on.count(talk => talk.route.links.has(link))
    reserved = if is_later { network.reserve(link) } else { 0 }
    @links[Int(link)].add(entry, route.is_detour(), others, reserved)
  }
}

fn Usage.add_to_exchanges(edit self, entry: Entry, route: Route, going_on: [Conversation]) {
  for stop in route.stops {
    others = going_on.count(talk => talk.route.stops.has(stop))
    @exchanges[Int(stop)].add(entry, route.via().has(stop), others)
  }
}

pub data Peak { minute: Int, circuits: Int }

// The first time that the most circuits were in use. It's none if no call used one.
pub fn busiest_moment(log: DayLog) -> Peak? {
  var going_on = List<Conversation>(), busiest: Peak? = none
  for entry in log.entries {
    :connected(route) = entry.attempt.outcome else continue
    :talks_until(end) = entry.sequel else panic("a connected call has an end")
    going_on.retain(talk => talk.end > entry.minute)
    going_on.push(Conversation { route, end })
    circuits = going_on.sum(talk => talk.route.links.size)
    if circuits > (busiest?.circuits else 0) { busiest = Peak { minute: entry.minute, circuits } }
  }

  busiest
}
