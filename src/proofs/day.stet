// Lemmas that tie the agenda's hang-ups to the calls in progress.
part of day

spec fn position(talking: [Entry], caller: Person, minute: Int) -> Int {
  claim if talking.count(entry => ends_at(entry, caller, minute)) > 0 {
    0 <= result < talking.size and ends_at(talking[result], caller, minute)
  }

  talking.find_where(entry => ends_at(entry, caller, minute)) else 0
}

// With no hang-up waiting, no call is in progress.
proof fn nobody_talks(agenda: Agenda, talking: [Entry]) {
  require agenda.has_hang_ups_for(talking), talking.all(entry => entry.sequel is :talks_until(_))
  require every caller: Person {
    every end: Int { agenda.hang_ups(caller, end) == 0 }
  }

  claim talking.is_empty()

  if talking.first() is some(entry) and entry.sequel is :talks_until(end) {
    prove agenda.hang_ups(entry.caller, end) == 0 and ends_at(entry, entry.caller, end)
  }
}

proof fn ended_call_is_over(talking: [Entry], at: Int, caller: Person, end: Int) {
  require 0 <= at < talking.size, ends_at(talking[at], caller, end)
  claim every minute: Int {
    if minute >= end {
      calls_going_on(talking.without(at), minute) == calls_going_on(talking, minute)
    }
  }
}

// With no hang-up due, every call on the board is one that the log says is still going on.
proof fn all_go_on(agenda: Agenda, talking: [Entry], calls: [Call]) {
  require agenda.has_hang_ups_for(talking)
  require talking.size == calls.size, every at, entry in talking { began(entry, calls[at]) }
  require every caller: Person {
    every end: Int {
      if end <= agenda.now { agenda.hang_ups(caller, end) == 0 }
    }
  }

  claim calls == calls_going_on(talking, agenda.now)

  prove every at, entry in talking { call_going_on(entry, agenda.now) == calls[at] } by {
    if entry.sequel is :talks_until(end) { prove agenda.hang_ups(entry.caller, end) > 0 }
  }
}
