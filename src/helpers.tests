// Short ways for tests to write routes and networks.
import ./network { Network }
import ./route { Route }
import ./valley { Link, Village }

// Reads a route from its initials, as in "ABC".
pub fn route_of(initials: Str) -> Route {
  stops =
    initials.char_list().map(letter => Village.named("{letter}") else panic("no such village"))
  Route.through(stops) else panic("a test's route has no loop")
}

// Every link has the same number of circuits, and every exchange the same number of operators.
pub fn mesh(circuits: Size, operators: Size) -> Network {
  var network = Network.new()
  for link in Link.all { network.set_circuits(link, circuits) }
  for village in Village.all { network.set_operators(village, operators) }
  network
}
