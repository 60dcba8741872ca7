// Plays one sample day, call by call.
import random { Rng }
import ./network { Network }
import ./people { Friendships, Person, population }
import ./switchboard { Attempt, Switchboard }

// Times are in minutes after midnight.
const morning = 8 * 60
const evening = 19 * 60

// Each exchange in the middle of a route makes the line fainter, so people repeat themselves.
pub const minutes_per_extra_exchange = 2

pub table Purpose | shortest: Int | longest: Int | most_tries: Int {
  chat            | 3             | 9            | 3
}

pub type Sequel = talks_until(Int) | tries_again | gives_up

// One try at one call.
pub data Entry {
  minute: Int,
  caller: Person,
  callee: Person,
  purpose: Purpose,
  try_number: Int,
  attempt: Attempt,
  sequel: Sequel,
}

pub data DayLog { entries: List<Entry> = [] }

pub data DayPlan { seed: u64 }

// Who knows whom, and who has a telephone.
pub data Community { friendships: Friendships, subscribers: Set<Person> }

pub fn Community.friends_on_the_line(self, person: Person) -> List<Person> {
  @friendships.of(person).filter(friend => @subscribers.has(friend))
}

// A call that somebody wants to make. It has random numbers of its own, so that people want the
// same things on any network, and two networks can be compared fairly.
type Wish {
  caller: Person,
  callee: Person,
  purpose: Purpose,
  minutes: Int,
  patience: Int,
  tries: Int = 0,
  rng: Rng,
}

type Action = hang_up(Person) | ring(Wish)
type Event { minute: Int, serial: Int, action: Action }

// Within a minute, calls end before others begin.
fn Event.turn(self) -> (Int, Bool, Int) { (@minute, @action is :ring(_), @serial) }
fn is_sooner(a: Event, b: Event) -> Bool { a.turn() < b.turn() }

type Day {
  plan: DayPlan,
  community: read Community,
  board: Switchboard,
  agenda: Heap<Event> = Heap(),
  events_scheduled: Int = 0,
  log: DayLog = DayLog {},
}

pub fn play(plan: DayPlan, community: Community, network: Network) -> DayLog {
  var day = Day { plan, community, board: Switchboard.new(network) }
  day.plan_calls()
  while day.agenda.pop(is_sooner) is some(event) {
    match event.action {
      :hang_up(caller) => day.board.hang_up(caller)
      :ring(wish) => day.ring(event.minute, wish)
    }
  }

  day.log
}

fn Day.schedule(edit self, minute: Int, take action: Action) {
  @agenda.push(Event { minute, serial: @events_scheduled, action }, is_sooner)
  @events_scheduled += 1
}

fn Day.plan_calls(edit self) {
  community = @community
  for caller in community.subscribers {
    for friend in community.friends_on_the_line(caller) {
      @consider(caller, friend, :chat, chance: 0.6, from: morning, until: evening)
    }
  }
}

// With this chance, the caller decides to ring at some time in the range.
fn Day.consider(
  edit self,
  caller: Person,
  callee: Person,
  purpose: Purpose,
  chance: F64,
  from: Int,
  until: Int,
) {
  stream = (Int(purpose) * population + Int(caller)) * population + Int(callee)
  var rng = random.stream(@plan.seed, stream)
  if not rng.chance(chance) { return }
  minute = rng.between(from, until - 1)
  minutes = rng.between(purpose.shortest, purpose.longest)
  patience = rng.between(2, purpose.most_tries)
  @schedule(minute, :ring(Wish { caller, callee, purpose, minutes, patience, rng }))
}

fn Day.ring(edit self, minute: Int, take wish: Wish) {
  // Someone who is on another call finishes that first, which doesn't count as a try.
  if @board.is_talking(wish.caller) { return @schedule(minute + 1, :ring(wish)) }

  wish.tries += 1
  attempt = @board.place(wish.caller, wish.callee)
  sequel = wish.sequel(minute, attempt)
  Wish { caller, callee, purpose, tries, .. } = wish
  @log.entries.push(Entry { minute, caller, callee, purpose, try_number: tries, attempt, sequel })
  match sequel {
    :talks_until(end) => @schedule(end, :hang_up(caller))
    :tries_again => {
      pause = wish.rng.between(2, 8)
      @schedule(minute + pause, :ring(wish))
    }
    :gives_up => {}
  }
}

fn Wish.sequel(self, minute: Int, attempt: Attempt) -> Sequel {
  if attempt.outcome is :connected(route) {
    return :talks_until(minute + @minutes + route.via().size * minutes_per_extra_exchange)
  }

  if @tries < @patience { :tries_again } else { :gives_up }
}
