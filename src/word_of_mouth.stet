// Who takes a telephone because their friends have one, and who gives theirs up.
import random { Rng }
import ./day { Community, DayLog, Entry }
import ./people { Person, everyone }
import ./tally

// The chance that one pleased friend talks someone into it, in a month.
const persuasion = 0.11

type Mood = pleased | grumbling | fed_up

// The calls that one subscriber made on the sample days.
data Service { calls: Int = 0, lost: Int = 0 }

fn Service.mood(self) -> Mood {
  if @lost * 10 <= @calls { return :pleased }
  if @lost >= 3 and @lost * 4 >= @calls { :fed_up } else { :grumbling }
}

pub data Joiner { person: Person, friends: List<Person> }

// `grumblers` counts those who stay, but don't recommend the telephone.
pub data Changes { joined: List<Joiner>, left: List<Person>, grumblers: Int }

pub fn Changes.apply(self, edit subscribers: Set<Person>) {
  claim @lead_from(old subscribers, subscribers)

  subscribers.retain(person => not @left.has(person))
  spec stayed = subscribers
  for at, joiner in @joined {
    invariant every person: Person {
      subscribers.has(person)
        == (stayed.has(person) or @joined[..at].any(other => other.person == person))
    }

    subscribers.add(joiner.person)
  }
}

pub spec fn Changes.lead_from(self, before: Set<Person>, after: Set<Person>) -> Bool {
  every person: Person {
    has_stayed = before.has(person) and not @left.has(person)
    after.has(person) == (has_stayed or @joined.any(joiner => joiner.person == person))
  }
}

pub fn spread(community: Community, logs: [DayLog], edit rng: Rng) -> Changes {
  claim every joiner in result.joined { joined_through_friends(joiner, community) }
  claim every joiner in result.joined {
    every friend in joiner.friends { was_served_well(friend, logs) }
  }

  // Founders never leave, and the others do just when they've lost too many calls.
  claim every person in result.left {
    community.subscribers.has(person) and not person.is_founder() and was_let_down(person, logs)
  }

  claim every person in community.subscribers {
    if was_let_down(person, logs) and not person.is_founder() { result.left.has(person) }
  }

  service = service_by_caller(logs)
  var pleased = Set<Person>(), left = List<Person>(), grumblers = 0
  for person in community.subscribers {
    invariant every other in pleased { was_served_well(other, logs) }
    invariant every other in left {
      community.subscribers.has(other) and not other.is_founder() and was_let_down(other, logs)
    }

    invariant every other in community.subscribers {
      _rest.has(other) or not was_let_down(other, logs) or other.is_founder() or left.has(other)
    }

    // Someone who made no calls has nothing to complain of.
    match (service.get(person) else Service {}).mood() {
      :pleased => pleased.add(person)
      :fed_up if not person.is_founder() => left.push(person)
      :grumbling | :fed_up => grumblers += 1
    }
  }

  var joined = List<Joiner>()
  for person in everyone() {
    invariant every joiner in joined {
      every friend in joiner.friends { pleased.has(friend) }
    }

    if community.subscribers.has(person) { continue }
    friends = community.friends_on_the_line(person).filter(friend => pleased.has(friend))
    if is_persuaded(friends.size, edit rng) { joined.push(Joiner { person, friends }) }
  }

  Changes { joined, left, grumblers }
}

pub spec fn joined_through_friends(joiner: Joiner, before: Community) -> Bool {
  not before.subscribers.has(joiner.person)
    and joiner.friends.size > 0
    and every friend in joiner.friends {
      before.friendships.of(joiner.person).has(friend) and before.subscribers.has(friend)
    }
}

pub spec fn was_served_well(person: Person, logs: [DayLog]) -> Bool {
  calls_lost(person, logs) * 10 <= calls_made(person, logs)
}

pub spec fn was_let_down(person: Person, logs: [DayLog]) -> Bool {
  calls_lost(person, logs) >= 3 and calls_lost(person, logs) * 4 >= calls_made(person, logs)
}

// A call counts once, at its last try. One that found the callee engaged wasn't lost.
spec fn is_call_by(entry: Entry, person: Person) -> Bool {
  entry.caller == person and entry.sequel is not :tries_again
}

spec fn is_loss_by(entry: Entry, person: Person) -> Bool {
  is_call_by(entry, person) and entry.attempt.outcome is :lost
}

spec fn calls_made(person: Person, logs: [DayLog]) -> Int {
  logs.sum(log => log.entries.count(entry => is_call_by(entry, person)))
}

spec fn calls_lost(person: Person, logs: [DayLog]) -> Int {
  logs.sum(log => log.entries.count(entry => is_loss_by(entry, person)))
}

fn is_persuaded(friends: Int, edit rng: Rng) -> Bool {
  for _ in 0..friends {
    if rng.chance(persuasion) { return true }
  }

  false
}

// Whether the map counts all of these days' calls, and then those of part of another day.
spec fn adds_up(by_caller: Map<Person, Service>, logs: [DayLog], more: [Entry]) -> Bool {
  every person: Person {
    service = by_caller.get(person) else Service {}
    service.calls == calls_made(person, logs) + more.count(entry => is_call_by(entry, person))
      and service.lost == calls_lost(person, logs) + more.count(entry => is_loss_by(entry, person))
  }
}

fn service_by_caller(logs: [DayLog]) -> Map<Person, Service> {
  claim adds_up(result, logs, [])

  var by_caller = Map<Person, Service>()
  for day, log in logs {
    invariant adds_up(by_caller, logs[..day], [])

    for at, entry in log.entries {
      invariant adds_up(by_caller, logs[..day], log.entries[..at])

      fate = tally.fate(entry) else continue
      edit service = by_caller.get_or_insert(entry.caller, Service {})
      service.calls += 1
      if fate is :lost { service.lost += 1 }
    }
  }

  by_caller
}
