// Who takes a telephone because their friends have one, and who gives theirs up.
import random { Rng }
import ./day { Community, DayLog }
import ./people { Person, everyone }
import ./tally

// The chance that one pleased friend talks someone into it, in a month.
const persuasion = 0.11

type Mood = pleased | grumbling | fed_up

// The calls that one subscriber made on the sample days.
data Service { calls: Int = 0, lost: Int = 0 }

fn Service.mood(self) -> Mood {
  if @lost * 10 <= @calls { return :pleased }
  if @lost >= 3 and @lost * 4 >= @calls { :fed_up } else { :grumbling }
}

pub data Joiner { person: Person, friends: List<Person> }

// `grumblers` counts those who stay, but don't recommend the telephone.
pub data Changes { joined: List<Joiner>, left: List<Person>, grumblers: Int }

pub fn spread(community: Community, logs: [DayLog], edit rng: Rng) -> Changes {
  claim every joiner in result.joined { joined_through_friends(joiner, community) }

  service = service_by_caller(logs)
  var pleased = Set<Person>(), left = List<Person>(), grumblers = 0
  for person in community.subscribers {
    // Someone who made no calls has nothing to complain of.
    match (service.get(person) else Service {}).mood() {
      :pleased => pleased.add(person)
      :fed_up if not person.is_founder() => left.push(person)
      :grumbling | :fed_up => grumblers += 1
    }
  }

  var joined = List<Joiner>()
  for person in everyone() {
    if community.subscribers.has(person) { continue }
    friends = community.friends_on_the_line(person).filter(friend => pleased.has(friend))
    if is_persuaded(friends.size, edit rng) { joined.push(Joiner { person, friends }) }
  }

  Changes { joined, left, grumblers }
}

spec fn joined_through_friends(joiner: Joiner, before: Community) -> Bool {
  not before.subscribers.has(joiner.person)
    and joiner.friends.size > 0
    and every friend in joiner.friends {
      before.friendships.of(joiner.person).has(friend) and before.subscribers.has(friend)
    }
}

fn is_persuaded(friends: Int, edit rng: Rng) -> Bool {
  for _ in 0..friends {
    if rng.chance(persuasion) { return true }
  }

  false
}

fn service_by_caller(logs: [DayLog]) -> Map<Person, Service> {
  var by_caller = Map<Person, Service>()
  for log in logs {
    for entry in log.entries {
      fate = tally.fate(entry) else continue
      edit service = by_caller.get_or_insert(entry.caller, Service {})
      service.calls += 1
      if fate is :lost { service.lost += 1 }
    }
  }

  by_caller
}
