// Which calls can't get through however quiet it is. There are three reasons, and warnings.stet has
// a sentence for each.
import ./network { Network }
import ./people { Person }
import ./switchboard { Attempt, Switchboard, was_fairly_tried }
import ./valley { Village }

pub fn has_no_wired_route(network: Network, from: Village, to: Village) -> Bool {
  network.wired_routes(from, to).is_empty()
}

pub fn is_unstaffed(network: Network, village: Village) -> Bool { network.operators(village) == 0 }

// Whether the call would be lost, though its villages have operators and a wired route between
// them.
pub fn is_cut_off(idle: Switchboard, from: Village, to: Village) -> Bool {
  network = idle.network
  not is_unstaffed(network, from)
    and not is_unstaffed(network, to)
    and not has_no_wired_route(network, from, to)
    and idle.would_lose(from, to)
}

// A call that's placed on an idle network is lost just if one of the three warnings is about it.
pub proof fn warnings_cover_lost_calls(
  idle: Switchboard,
  caller: Person,
  callee: Person,
  attempt: Attempt,
) {
  require idle.calls.is_empty(), was_fairly_tried(idle.network, idle.calls, caller, callee, attempt)

  spec from = caller.village()
  spec to = callee.village()
  claim (attempt.outcome is :lost)
    == (idle.network.wired_routes(from, to).is_empty()
      or idle.network.operators(from) == 0
      or idle.network.operators(to) == 0
      or is_cut_off(idle, from, to))

  // So none is missed by looking only when some exchange has no operator.
  claim if is_cut_off(idle, from, to) {
    any village: Village { idle.network.operators(village) == 0 }
  }
}
