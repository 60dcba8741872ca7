import random
import ./day { Entry }
import ./helpers { blocked_by, community_of, connected_call, lost_call, route_of }
import ./switchboard { Attempt }

fn mood_after(calls: Int, lost: Int) -> Mood { Service { calls, lost }.mood() }

test mood_after {
  0, 0  => :pleased
  20, 2 => :pleased
  19, 2 => :grumbling
  2, 2  => :grumbling
  13, 3 => :grumbling
  12, 3 => :fed_up
}

fn three_lost_calls_each(callers: [Person]) -> DayLog {
  lost = lost_call([blocked_by("AB", :no_wire(:ab))])
  DayLog { entries: callers.flat_map(caller => List.filled(3, Entry { ..lost, caller })) }
}

test "bad service wins nobody, and loses everyone but the founders" {
  var rng = random.new(1)
  community = community_of(1, 4)
  changes = spread(community, [three_lost_calls_each(community.subscribers.keys())], edit rng)
  expect changes.joined.is_empty() and changes.grumblers == 36
  expect changes.left == community.subscribers.keys().filter(person => not person.is_founder())
}

test "a new subscriber names all the friends who are pleased, and no others" {
  var rng = random.new(1)
  community = community_of(1, 4)
  unlucky = community.subscribers.keys().filter(person => person.village() == :ashby)
  changes = spread(community, [three_lost_calls_each(unlucky)], edit rng)
  expect changes.joined.size > 20 and changes.grumblers == 6
  for joiner in changes.joined {
    expect joiner.friends == community.friendships.of(joiner.person)
      .filter(friend => community.subscribers.has(friend) and not unlucky.has(friend))
  }
}

test "an engaged call upsets nobody, and nor does a blocked try that isn't the last" {
  blocked = Entry { ..lost_call([blocked_by("AB", :circuits_busy(:ab))]), sequel: :tries_again }
  engaged = Attempt { blocked: [], outcome: :engaged(route_of("AB")) }
  last_try =
    each(Entry { ..blocked, attempt: engaged, sequel: :gives_up }, connected_call("AB", 605, 610))
  community = community_of(1, 4)
  log = DayLog {
    entries: community.subscribers.keys()
      .flat_map(caller => [Entry { ..blocked, caller }, Entry { ..last_try, caller }]),
  }

  var rng = random.new(1), same_rng = random.new(1)
  changes = spread(community, [log, log, log], edit rng)
  expect changes.left.is_empty() and changes.grumblers == 0
  expect changes == spread(community, [], edit same_rng)
}

test "each pleased friend has an 11% chance of persuading someone" {
  (friends, per_thousand) = each((0, 0), (1, 110), (3, 295))
  var rng = random.new(1), persuaded = 0
  for _ in 0..100_000 { persuaded += Int(is_persuaded(friends, edit rng)) }
  expect (persuaded - per_thousand * 100).abs() < 400  // That's about three standard deviations.
}
