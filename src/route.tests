test "a route has a link from each stop to the next" {
  route = Route.through([:foxley, :ashby, :coldwell]) else panic("no stop comes twice")
  expect route.links == [:af, :ac] and route.via() == [:ashby]
  expect route.from() == :foxley and route.to() == :coldwell
}

test "a route can't come back to an exchange" {
  expect Route.through([:ashby, :ashby]) is none
  expect Route.through([:ashby, :bramley, :ashby]) is none
  expect Route.through([:ashby, :bramley, :coldwell, :bramley, :dunmere]) is none
}

expect Route.through([]) is none
expect Route.through(Village.all)?.links == [:ab, :bc, :cd, :de, :ef]
expect Route.direct(:ashby, :ashby).links.is_empty()
expect Route.direct(:dunmere, :ashby).links == [:ad]
expect Route.direct(:dunmere, :ashby).via().is_empty()
