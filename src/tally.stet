// Adds up days' logs: what became of the calls, and how hard the network worked.
import ./day { DayLog, Entry, evening, morning }
import ./first_choice
import ./network { Network }
import ./route { Route }
import ./switchboard { Obstacle }
import ./valley { Link, Village, link_count, village_count }

// What became of a call in the end, which its last try decides.
pub type Fate = direct | detoured | engaged | lost

// Returns none if the caller went on to try again.
pub fn fate(entry: Entry) -> Fate? {
  if entry.sequel is :tries_again { return none }
  match entry.attempt.outcome {
    :connected(route) => if route.is_detour() { :detoured } else { :direct }
    :engaged(_) => :engaged
    :lost => :lost
  }
}

pub fn count(log: DayLog, wanted: Fate) -> Int { log.entries.count(entry => fate(entry) == wanted) }
pub fn calls(log: DayLog) -> Int { log.entries.count(entry => entry.try_number == 1) }
pub fn retries(log: DayLog) -> Int { log.entries.size - calls(log) }

// The calls between villages that got through.
pub fn toll_calls(log: DayLog) -> Int {
  claim result == calls_between_villages(log)

  log.entries.count(entry => entry.attempt.outcome is :connected(route) and route.links.size > 0)
}

pub spec fn calls_between_villages(log: DayLog) -> Int {
  log.entries.count(
    entry => entry.attempt.outcome is :connected(route) and route.from() != route.to()
  )
}

// A lost call is put down to what blocked its first choice, or else to the direct line's missing
// wire.
fn chief_obstacle(entry: Entry) -> Obstacle {
  first_choice.obstacle(entry.attempt.blocked) else entry.attempt.blocked[0].obstacle
}

pub data Loss { obstacle: Obstacle, calls: Int }

// The worst comes first.
pub fn losses(logs: [DayLog]) -> List<Loss> {
  var lost = Map<Obstacle, Int>()
  for log in logs {
    for entry in log.entries {
      if fate(entry) == :lost { lost.increment(chief_obstacle(entry)) }
    }
  }

  lost.map((obstacle, total) => Loss { obstacle, calls: total }).sorted_by(loss => -loss.calls)
}

// How many times the logs name each wire's reserve, whatever became of the call.
pub fn turned_away(logs: [DayLog]) -> Map<Link, Int> {
  var times = Map<Link, Int>()
  for log in logs {
    for entry in log.entries {
      for blocked in entry.attempt.blocked {
        if blocked.obstacle is :circuits_reserved(link) { times.increment(link) }
      }
    }
  }

  times
}

// `minutes` adds up the time of every call. `peak` is the most calls at once.
// `needed` may be more, since it takes a clear route to find that the callee is engaged, and a
// later route is only clear with the reserve to spare.
pub data Load { minutes: Int = 0, detour_minutes: Int = 0, peak: Int = 0, needed: Int = 0 }

// Adds a try that found room beside `others` calls, and had to leave `reserved` circuits free.
fn Load.add(edit self, entry: Entry, is_detour: Bool, others: Int, reserved: Int = 0) {
  @needed = max(@needed, others + 1 + reserved)
  :talks_until(end) = entry.sequel else return
  @minutes += end - entry.minute
  if is_detour { @detour_minutes += end - entry.minute }
  @peak = max(@peak, others + 1)
}

pub type Usage {
  links: [Load; link_count] = [Load {}; link_count],
  exchanges: [Load; village_count] = [Load {}; village_count],
  // A day runs from morning to evening, or until its last call ends if that's later.
  pub readonly open_minutes: Int = 0,
  pub readonly peak_circuits: Int = 0,
  pub readonly peak_minute: Int = morning,
}

pub fn Usage.of(logs: [DayLog], network: Network) -> Usage {
  var usage = Usage {}
  for log in logs { usage.add_day(log, network) }
  usage
}

pub fn Usage.link(self, link: Link) -> Load { @links[Int(link)] }
pub fn Usage.exchange(self, village: Village) -> Load { @exchanges[Int(village)] }

data Conversation { route: Route, end: Int }

fn Usage.add_day(edit self, log: DayLog, network: Network) {
  var going_on = List<Conversation>(), closing = evening
  for entry in log.entries {
    route = match entry.attempt.outcome {
      :connected(clear) | :engaged(clear) => clear
      :lost => continue
    }

    going_on.retain(talk => talk.end > entry.minute)
    is_later = first_choice.is_among(entry.attempt.blocked)
    for link in route.links {
      others = going_on.count(talk => talk.route.links.has(link))
      reserved = if is_later { network.reserve(link) } else { 0 }
      @links[Int(link)].add(entry, route.is_detour(), others, reserved)
    }

    for stop in route.stops {
      others = going_on.count(talk => talk.route.stops.has(stop))
      @exchanges[Int(stop)].add(entry, route.via().has(stop), others)
    }

    :talks_until(end) = entry.sequel else continue  // The callee was engaged.
    going_on.push(Conversation { route, end })
    closing = max(closing, end)
    circuits = going_on.sum(talk => talk.route.links.size)
    if circuits > @peak_circuits {
      @peak_circuits = circuits
      @peak_minute = entry.minute
    }
  }

  @open_minutes += closing - morning
}
