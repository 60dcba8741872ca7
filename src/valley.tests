test "every two villages have exactly one link" {
  a = each(Village.all)
  b = each(Village.all)
  expect Link.all.count(link => link.joins(a, b)) == if a == b { 0 } else { 1 }
}

test "no way round is shorter than the direct one" {
  link = each(Link.all)
  for middle in Village.all {
    if middle == link.one or middle == link.other { continue }
    expect Link.between(link.one, middle).miles + Link.between(middle, link.other).miles
      >= link.miles
  }
}

test "a village is named by any start of its name" {
  village = each(Village.all)
  expect Village.named(each(village.initial, village.title, village.name[..3])) == village
}

expect Village.named("") is none
expect Village.named("ashbyx") is none
expect Village.all.size == village_count and Link.all.size == link_count
