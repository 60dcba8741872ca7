// The page that `routes` shows: each exchange's lists, the reserves and the warnings.
import ./network { Network }
import ./prose { wrapped }
import ./route { Route }
import ./valley { Link, Village }
import ./warnings

pub fn page(network: Network) -> Text {
  var page = ""
  for from in Village.all {
    for to in Village.all {
      if not network.detours_for(from, to).is_empty() { page += instructions(network, from, to) }
    }
  }

  if page.is_empty() { page = "Every exchange tries only the direct line.\n" }
  page + reserves(network) + warnings.about(network)
}

fn reserves(network: Network) -> Text {
  reserved = Link.all
    .filter(link => network.reserve(link) > 0)
    .map(link => "{link.title()} {network.reserve(link)} of {network.circuits(link)}")
  if reserved.is_empty() { return "" }
  wrapped("Reserved: {reserved.join(", ")}.", indent: 2)
}

pub fn instructions(network: Network, from: Village, to: Village) -> Text {
  steps = network.routes(from, to).map(route => step(network, route)).join(", ")
  wrapped("{from.title} to {to.title}: {steps}", indent: 2)
}

fn step(network: Network, route: Route) -> Text {
  prose.initials(route) + if network.missing_wire(route) is none { "" } else { " (unwired)" }
}
