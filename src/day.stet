// Plays one sample day, call by call.
part proofs/day

import random { Rng }
import ./audit { call_going_on, calls_going_on }
import ./network { Network }
import ./people { Friendships, Person, population }
import ./switchboard { Attempt, Call, Switchboard }
import ./valley { Link, Village }

// Times are in minutes after midnight.
pub const morning = 8 * 60
const noon = 12 * 60
pub const evening = 19 * 60

// Each exchange in the middle of a route makes the line fainter, so people repeat themselves.
pub const minutes_per_extra_exchange = 3

pub table Purpose | shortest: Int | longest: Int | most_tries: Int {
  chat            | 3             | 9            | 3
  trade           | 4             | 10           | 4
  news            | 5             | 12           | 6
}

pub type Sequel = talks_until(Int) | tries_again | gives_up

// One try at one call.
pub data Entry {
  minute: Int,
  caller: Person,
  callee: Person,
  purpose: Purpose,
  try_number: Int,
  attempt: Attempt,
  sequel: Sequel,
}

pub data DayLog { entries: List<Entry> = [], heard_news: Set<Person> = Set() }

// The village's founders hear it first. `eagerness` is the chance that someone who has heard it
// rings any one friend.
pub data News { village: Village, minute: Int, eagerness: F64 }

pub data DayPlan { seed: u64, market: Village? = none, news: News? = none }

// Who knows whom, and who has a telephone.
pub data Community { friendships: Friendships, subscribers: Set<Person> }

pub fn Community.friends_on_the_line(self, person: Person) -> List<Person> {
  @friendships.of(person).filter(friend => @subscribers.has(friend))
}

// A call that somebody wants to make. It has random numbers of its own, so that people want the
// same things on any network, and two networks can be compared fairly.
type Wish {
  caller: Person,
  callee: Person,
  purpose: Purpose,
  minutes: Int,
  patience: Int,
  tries: Int = 0,
  rng: Rng,
}
  claim @purpose.shortest <= @minutes <= @purpose.longest

type Action = hang_up(Person) | hear(listener: Person, teller: Person?) | ring(Wish)
type Event { minute: Int, serial: Int, action: Action }

// Within a minute, calls end before others begin.
fn Event.turn(self) -> (Int, Bool, Int) { (@minute, @action is :ring(_), @serial) }
fn is_sooner(a: Event, b: Event) -> Bool { a.turn() < b.turn() }

// What has yet to happen today.
type Agenda {
  events: Heap<Event> = Heap(),
  events_scheduled: Int = 0,
  now: ProofOnly<Int> = proof_only(Int.min_value()),  // The minute of the latest event to be taken.
}
  claim is_heap(@events.items(), is_sooner)
  claim every event in @events.items() { event.minute >= @now }

spec fn Event.is_hang_up(self, caller: Person, minute: Int) -> Bool {
  @action is :hang_up(person) and person == caller and @minute == minute
}

spec fn Agenda.hang_ups(self, caller: Person, minute: Int) -> Int {
  @events.items().count(event => event.is_hang_up(caller, minute))
}

fn Agenda.schedule(edit self, minute: Int, take action: Action) {
  proved require minute >= @now
  claim @now == old @now
  claim every caller: Person {
    every end: Int {
      is_added = old action is :hang_up(person) and person == caller and minute == end
      @hang_ups(caller, end) == (old self).hang_ups(caller, end) + Int(is_added)
    }
  }

  @events.push(Event { minute, serial: @events_scheduled, action }, is_sooner)
  @events_scheduled += 1
}

fn Agenda.next(edit self) -> Event? {
  // Time never runs backward, and the day goes on until the last hang-up.
  claim if result is some(event) { old @now <= event.minute == @now } else { @now == old @now }
  claim every caller: Person {
    every end: Int {
      (old self).hang_ups(caller, end)
        == if result is some(event) {
          @hang_ups(caller, end) + Int(event.is_hang_up(caller, end))
        } else {
          0
        }
    }
  }

  // Nobody rings while a hang-up is due.
  claim if result is some(event) and event.action is :ring(_) {
    every caller: Person {
      every end: Int {
        if end <= @now { @hang_ups(caller, end) == 0 }
      }
    }
  }

  event = try @events.pop(is_sooner)
  @now = proof_only(event.minute)
  event
}

type Day {
  plan: DayPlan,
  community: read Community,
  board: Switchboard,
  agenda: Agenda = Agenda {},
  log: DayLog = DayLog {},
  talking: ProofOnly<List<Entry>> = proof_only([]),  // The entry for each of the board's calls.
}
  claim audit.passes(@log.entries, @board.network)
  claim every entry in @log.entries { entry.minute <= @agenda.now }
  claim @talking.size == @board.calls.size
    and every at, entry in @talking { began(entry, @board.calls[at]) }
  // Each call has one hang-up waiting, at the minute that its entry gives, and there are no others.
  claim @agenda.has_hang_ups_for(@talking)
  // The log's other calls are over.
  claim every minute: Int {
    if minute >= @agenda.now {
      calls_going_on(@talking, minute) == calls_going_on(@log.entries, minute)
    }
  }

spec fn Agenda.has_hang_ups_for(self, talking: [Entry]) -> Bool {
  every caller: Person {
    every end: Int {
      @hang_ups(caller, end) == talking.count(entry => ends_at(entry, caller, end))
    }
  }
}

spec fn began(entry: Entry, call: Call) -> Bool {
  entry.caller == call.caller
    and entry.callee == call.callee
    and entry.attempt.outcome is :connected(route)
    and route == call.route
    and entry.sequel is :talks_until(_)
}

spec fn ends_at(entry: Entry, caller: Person, minute: Int) -> Bool {
  entry.caller == caller and entry.sequel is :talks_until(end) and end == minute
}

pub fn play(plan: DayPlan, community: Community, network: Network) -> DayLog {
  // Every call holds its route from the minute that it begins until the minute that it ends.
  claim audit.passes(result.entries, network)

  var day = Day { plan, community, board: Switchboard.new(network) }
  day.plan_calls()
  day.run()
  day.log
}

fn Day.run(edit self) {
  // The day ends with every circuit and every operator free.
  claim every link: Link { @board.circuits_in_use(link) == 0 }
  claim every village: Village { @board.calls_minded(village) == 0 }
  claim identical(@board.network, old @board.network)

  while @step() {}
}

// Returns false if there's nothing left to happen.
fn Day.step(edit self) -> Bool {
  claim result or @board.calls.is_empty()
  claim identical(@board.network, old @board.network)

  event = @agenda.next() else {
    proof nobody_talks(old @agenda, @talking)
    return false
  }

  match event.action {
    :hang_up(caller) => {
      prove (old @agenda).hang_ups(caller, event.minute) > 0
      spec at = position(@talking, caller, event.minute)

      // allow(slow-guard): at most 150 calls are in progress.
      @board.hang_up(caller)

      // Nobody is on two calls, so the one that has ended is the one whose time was up.
      prove @board.calls == (old @board.calls).without(at)
      proof ended_call_is_over(@talking, at, caller, event.minute)
      @talking = proof_only(@talking.without(at))
    }
    :hear(listener, teller) => @hear(event.minute, listener, teller)
    :ring(wish) => {
      proof all_go_on(@agenda, @talking, @board.calls)
      @ring(event.minute, wish)
    }
  }

  true
}

fn Day.plan_calls(edit self) {
  proved require @agenda.now == Int.min_value()

  community = @community
  for caller in community.subscribers {
    for friend in community.friends_on_the_line(caller) {
      @consider(caller, friend, :chat, chance: 0.6, from: morning, until: evening)
      if @plan.market == friend.village() {
        @consider(caller, friend, :trade, chance: 0.9, from: morning, until: noon)
      }
    }

    if @plan.news is some(news) and caller.is_founder() and caller.village() == news.village {
      @agenda.schedule(news.minute, :hear(caller, none))
    }
  }
}

// People pass the news on only the first time that they hear it. They can't tell who else knows, so
// they may ring any friend but the one who told them.
fn Day.hear(edit self, minute: Int, listener: Person, teller: Person?) {
  proved require minute == @agenda.now
  claim before Day.consider(callee: friend) { teller != friend }

  if @log.heard_news.has(listener) { return }
  @log.heard_news.add(listener)
  news = @plan.news else panic("there's only something to hear on a day with news")
  for friend in @community.friends_on_the_line(listener) {
    if teller == friend { continue }
    @consider(listener, friend, :news, chance: news.eagerness, from: minute + 1, until: minute + 40)
  }
}

// With this chance, the caller decides to ring at some time in the range.
fn Day.consider(
  edit self,
  caller: Person,
  callee: Person,
  purpose: Purpose,
  chance: F64,
  from: Int,
  until: Int,
) {
  proved require from >= @agenda.now

  stream = (Int(purpose) * population + Int(caller)) * population + Int(callee)
  var rng = random.stream(@plan.seed, stream)
  if not rng.chance(chance) { return }
  minute = rng.between(from, until - 1)
  minutes = rng.between(purpose.shortest, purpose.longest)
  patience = rng.between(2, purpose.most_tries)
  @agenda.schedule(minute, :ring(Wish { caller, callee, purpose, minutes, patience, rng }))
}

fn Day.ring(edit self, minute: Int, take wish: Wish) {
  proved require minute == @agenda.now and @board.calls == calls_going_on(@log.entries, minute)

  // Someone who is on another call finishes that first, which doesn't count as a try.
  if @board.is_talking(wish.caller) { return @agenda.schedule(minute + 1, :ring(wish)) }

  wish.tries += 1
  attempt = @board.place(wish.caller, wish.callee)
  sequel = wish.sequel(minute, attempt)
  Wish { caller, callee, purpose, tries, .. } = wish
  @log.entries.push(Entry { minute, caller, callee, purpose, try_number: tries, attempt, sequel })
  match sequel {
    :talks_until(end) => {
      @talking = proof_only(@talking + [@log.entries[@log.entries.size - 1]])
      @agenda.schedule(end, :hang_up(caller))
      if purpose is :news { @agenda.schedule(end, :hear(callee, caller)) }
    }
    :tries_again => {
      pause = wish.rng.between(2, 8)
      @agenda.schedule(minute + pause, :ring(wish))
    }
    :gives_up => {}
  }
}

fn Wish.sequel(self, minute: Int, attempt: Attempt) -> Sequel {
  // Every exchange but the two at the ends makes the call longer.
  claim if attempt.outcome is :connected(route) {
    result is :talks_until(end)
      and end - minute == @minutes + max(route.stops.size - 2, 0) * minutes_per_extra_exchange
  }

  if attempt.outcome is :connected(route) {
    return :talks_until(minute + @minutes + route.via().size * minutes_per_extra_exchange)
  }

  if @tries < @patience { :tries_again } else { :gives_up }
}
