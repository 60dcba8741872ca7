// Short ways to play a session. The tests in this folder type lines and read the answers, as a
// player does.
import ../helpers { hub_orders }
import ../session { Session }

pub fn answer_all(edit session: Session, lines: [Str]) -> Text {
  var replies = ""
  for line in lines { replies += session.answer(line) }
  replies
}

pub fn after_typing(seed: Int, lines: [Str]) -> Session {
  var session = Session.new(seed)
  _ = answer_all(edit session, lines)
  session
}

pub fn with_hub(seed: Int, circuits: Int = 2) -> Session {
  after_typing(seed, hub_orders(circuits))
}

// A hub with some wires beside it, so that many calls have more than one wired route.
pub fn with_second_choices() -> Session {
  var session = with_hub(1)
  for ends in ["a b", "b d", "d e", "c d"] { _ = session.answer("wire {ends}") }
  _ = session.answer("route all all via c or b or d")
  session
}

pub fn taken_back(cash: Int) -> Text { "The order is taken back. The company has ${cash}.\n" }
