// What a day's log has to satisfy, for claims to use. It's worked out from the log alone, as a
// clerk would, so it holds a call for just the minutes that the player is told of.
import ./day { Entry }
import ./network { Network }
import ./switchboard { Call, was_fairly_tried }

// A call holds its route up to the minute that it ends, and not during that minute.
pub spec fn call_going_on(entry: Entry, minute: Int) -> Call? {
  :connected(route) = entry.attempt.outcome else return none
  :talks_until(end) = entry.sequel else return none
  if minute < end { Call { caller: entry.caller, callee: entry.callee, route } } else { none }
}

pub spec fn calls_going_on(earlier: [Entry], minute: Int) -> [Call] {
  earlier.filter_map(entry => call_going_on(entry, minute))
}

// The try met exactly the earlier calls that hadn't yet ended. So none of those was cut off early,
// and none was left holding a circuit after its end.
pub spec fn follows_from(entry: Entry, earlier: [Entry], network: Network) -> Bool {
  calls = calls_going_on(earlier, entry.minute)
  earlier.all(other => other.minute <= entry.minute)
    and was_fairly_tried(network, calls, entry.caller, entry.callee, entry.attempt)
    and match entry.sequel {
      :talks_until(end) => entry.attempt.outcome is :connected(_) and end > entry.minute
      :tries_again | :gives_up => entry.attempt.outcome is not :connected(_)
    }
}

pub spec fn passes(entries: [Entry], network: Network) -> Bool {
  every at, entry in entries { follows_from(entry, entries[..at], network) }
}
