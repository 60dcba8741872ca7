// Warns of the calls that can't get through however quiet it is.
import ./dead_ends { has_no_wired_route, is_cut_off, is_unstaffed }
import ./network { Network }
import ./prose { sentence_listing_calls, titles, wrapped }
import ./switchboard { Switchboard }
import ./valley { Village }

// This is empty if there are no such calls.
pub fn about(network: Network) -> Text { missing_routes(network) + missing_operators(network) }

fn missing_routes(network: Network) -> Text {
  sentence_listing_calls("No wire or route yet for calls", (from, to) => {
    has_no_wired_route(network, from, to)
  })
}

fn missing_operators(network: Network) -> Text {
  unstaffed = Village.all.filter(village => is_unstaffed(network, village))
  if unstaffed.is_empty() { return "" }  // Then no call is cut off, as dead_ends.stet proves.
  wrapped("No operator at {titles(unstaffed, ", ")}, so no call can begin, end or pass there.")
    + cut_off_calls(network)
}

fn cut_off_calls(network: Network) -> Text {
  idle = Switchboard.new(network)
  sentence_listing_calls("However quiet it is, no call can get through", (from, to) => {
    is_cut_off(idle, from, to)
  })
}
