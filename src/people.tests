import random

test "everyone has one home and a name of their own" {
  expect Village.all.flat_map(village => residents(village)) == everyone()
  expect Village.all.all(village => residents(village).all(person => person.village() == village))
  expect Set.of(everyone().map(person => person.name())).size == 300
}

test "each village has six founders" {
  village = each(Village.all)
  expect founders().count(person => person.village() == village) == 6
}

test "friendship is mutual, and everyone has friends at home and away" (seed: u32) {
  var rng = random.new(seed)
  friendships = Friendships.new(edit rng)
  for person in everyone() {
    friends = friendships.of(person)
    expect not friends.has(person) and Set.of(friends).size == friends.size
    expect friends.all(friend => friendships.of(friend).has(person))
    expect friends.any(friend => friend.village() == person.village())
    expect friends.count(friend => friend.village() != person.village()) >= 2
  }
}
