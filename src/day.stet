// Plays one sample day, call by call.
import random { Rng }
import ./network { Network }
import ./people { Friendships, Person, population }
import ./switchboard { Attempt, Switchboard }
import ./valley { Village }

// Times are in minutes after midnight.
pub const morning = 8 * 60
const noon = 12 * 60
pub const evening = 19 * 60

// Each exchange in the middle of a route makes the line fainter, so people repeat themselves.
pub const minutes_per_extra_exchange = 3

pub table Purpose | shortest: Int | longest: Int | most_tries: Int {
  chat            | 3             | 9            | 3
  trade           | 4             | 10           | 4
  news            | 5             | 12           | 6
}

pub type Sequel = talks_until(Int) | tries_again | gives_up

// One try at one call.
pub data Entry {
  minute: Int,
  caller: Person,
  callee: Person,
  purpose: Purpose,
  try_number: Int,
  attempt: Attempt,
  sequel: Sequel,
}

pub data DayLog { entries: List<Entry> = [], heard_news: Set<Person> = Set() }

// The village's founders hear it first. `eagerness` is the chance that someone who has heard it
// rings any one friend.
pub data News { village: Village, minute: Int, eagerness: F64 }

pub data DayPlan { seed: u64, market: Village? = none, news: News? = none }

// Who knows whom, and who has a telephone.
pub data Community { friendships: Friendships, subscribers: Set<Person> }

pub fn Community.friends_on_the_line(self, person: Person) -> List<Person> {
  @friendships.of(person).filter(friend => @subscribers.has(friend))
}

// A call that somebody wants to make. It has random numbers of its own, so that people want the
// same things on any network, and two networks can be compared fairly.
type Wish {
  caller: Person,
  callee: Person,
  purpose: Purpose,
  minutes: Int,
  patience: Int,
  tries: Int = 0,
  rng: Rng,
}

type Action = hang_up(Person) | hear(listener: Person, teller: Person?) | ring(Wish)
type Event { minute: Int, serial: Int, action: Action }

// Within a minute, calls end before others begin.
fn Event.turn(self) -> (Int, Bool, Int) { (@minute, @action is :ring(_), @serial) }
fn is_sooner(a: Event, b: Event) -> Bool { a.turn() < b.turn() }

type Day {
  plan: DayPlan,
  community: read Community,
  board: Switchboard,
  agenda: Heap<Event> = Heap(),
  events_scheduled: Int = 0,
  log: DayLog = DayLog {},
}

pub fn play(plan: DayPlan, community: Community, network: Network) -> DayLog {
  var day = Day { plan, community, board: Switchboard.new(network) }
  day.plan_calls()
  while day.agenda.pop(is_sooner) is some(event) {
    match event.action {
      // allow(slow-guard): at most 150 calls are in progress.
      :hang_up(caller) => day.board.hang_up(caller)
      :hear(listener, teller) => day.hear(event.minute, listener, teller)
      :ring(wish) => day.ring(event.minute, wish)
    }
  }

  day.log
}

fn Day.schedule(edit self, minute: Int, take action: Action) {
  @agenda.push(Event { minute, serial: @events_scheduled, action }, is_sooner)
  @events_scheduled += 1
}

fn Day.plan_calls(edit self) {
  community = @community
  for caller in community.subscribers {
    for friend in community.friends_on_the_line(caller) {
      @consider(caller, friend, :chat, chance: 0.6, from: morning, until: evening)
      if @plan.market == friend.village() {
        @consider(caller, friend, :trade, chance: 0.9, from: morning, until: noon)
      }
    }

    if @plan.news is some(news) and caller.is_founder() and caller.village() == news.village {
      @schedule(news.minute, :hear(caller, none))
    }
  }
}

// People pass the news on only the first time that they hear it. They can't tell who else knows, so
// they may ring any friend but the one who told them.
fn Day.hear(edit self, minute: Int, listener: Person, teller: Person?) {
  if @log.heard_news.has(listener) { return }
  @log.heard_news.add(listener)
  news = @plan.news else panic("there's only something to hear on a day with news")
  for friend in @community.friends_on_the_line(listener) {
    if teller == friend { continue }
    @consider(listener, friend, :news, chance: news.eagerness, from: minute + 1, until: minute + 40)
  }
}

// With this chance, the caller decides to ring at some time in the range.
fn Day.consider(
  edit self,
  caller: Person,
  callee: Person,
  purpose: Purpose,
  chance: F64,
  from: Int,
  until: Int,
) {
  stream = (Int(purpose) * population + Int(caller)) * population + Int(callee)
  var rng = random.stream(@plan.seed, stream)
  if not rng.chance(chance) { return }
  minute = rng.between(from, until - 1)
  minutes = rng.between(purpose.shortest, purpose.longest)
  patience = rng.between(2, purpose.most_tries)
  @schedule(minute, :ring(Wish { caller, callee, purpose, minutes, patience, rng }))
}

fn Day.ring(edit self, minute: Int, take wish: Wish) {
  // Someone who is on another call finishes that first, which doesn't count as a try.
  if @board.is_talking(wish.caller) { return @schedule(minute + 1, :ring(wish)) }

  wish.tries += 1
  attempt = @board.place(wish.caller, wish.callee)
  sequel = wish.sequel(minute, attempt)
  Wish { caller, callee, purpose, tries, .. } = wish
  @log.entries.push(Entry { minute, caller, callee, purpose, try_number: tries, attempt, sequel })
  match sequel {
    :talks_until(end) => {
      @schedule(end, :hang_up(caller))
      if purpose is :news { @schedule(end, :hear(callee, caller)) }
    }
    :tries_again => {
      pause = wish.rng.between(2, 8)
      @schedule(minute + pause, :ring(wish))
    }
    :gives_up => {}
  }
}

fn Wish.sequel(self, minute: Int, attempt: Attempt) -> Sequel {
  if attempt.outcome is :connected(route) {
    return :talks_until(minute + @minutes + route.via().size * minutes_per_extra_exchange)
  }

  if @tries < @patience { :tries_again } else { :gives_up }
}
