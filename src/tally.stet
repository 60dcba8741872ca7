// Adds up days' logs: what became of the calls, and what blocked them.
import ./day { DayLog, Entry }
import ./first_choice
import ./switchboard { Obstacle }
import ./valley { Link }

// What became of a call in the end, which its last try decides.
pub type Fate = direct | detoured | engaged | lost

// Returns none if the caller went on to try again.
pub fn fate(entry: Entry) -> Fate? {
  if entry.sequel is :tries_again { return none }
  match entry.attempt.outcome {
    :connected(route) => if route.is_detour() { :detoured } else { :direct }
    :engaged(_) => :engaged
    :lost => :lost
  }
}

pub fn count(log: DayLog, wanted: Fate) -> Int { log.entries.count(entry => fate(entry) == wanted) }
pub fn calls(log: DayLog) -> Int { log.entries.count(entry => entry.try_number == 1) }
pub fn retries(log: DayLog) -> Int { log.entries.size - calls(log) }

// The calls between villages that got through.
pub fn toll_calls(log: DayLog) -> Int {
  claim result == calls_between_villages(log)

  log.entries.count(entry => entry.attempt.outcome is :connected(route) and route.links.size > 0)
}

pub spec fn calls_between_villages(log: DayLog) -> Int {
  log.entries.count(
    entry => entry.attempt.outcome is :connected(route) and route.from() != route.to()
  )
}

// A lost call is put down to what blocked its first choice, or else to the direct line's missing
// wire.
fn chief_obstacle(entry: Entry) -> Obstacle {
  first_choice.obstacle(entry.attempt.blocked) else entry.attempt.blocked[0].obstacle
}

pub data Loss { obstacle: Obstacle, calls: Int }

// The worst comes first.
pub fn losses(logs: [DayLog]) -> List<Loss> {
  var lost = Map<Obstacle, Int>()
  for log in logs {
    for entry in log.entries {
      if fate(entry) == :lost { lost.increment(chief_obstacle(entry)) }
    }
  }

  lost.map((obstacle, total) => Loss { obstacle, calls: total }).sorted_by(loss => -loss.calls)
}

// How many times the logs name each wire's reserve, whatever became of the call.
pub fn turned_away(logs: [DayLog]) -> Map<Link, Int> {
  var times = Map<Link, Int>()
  for log in logs {
    for entry in log.entries {
      for blocked in entry.attempt.blocked {
        if blocked.obstacle is :circuits_reserved(link) { times.increment(link) }
      }
    }
  }

  times
}
