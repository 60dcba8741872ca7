// Generated commands, and the lines that a player would type for them.
import ../command { Verb }
import ../helpers { UpToThree }
import ../valley { Link, Village }

pub type OneToThree = Int where 1 <= it <= 3
pub type OrderNumber = Int where 1 <= it <= 6

// A count that's none isn't typed.
pub type Step =
  | wire(Link, OneToThree?)
  | cut(Link, OneToThree?)
  | hire(Village, OneToThree?)
  | dismiss(Village, OneToThree?)
  | reserve(Link, UpToThree)
  | reserve_all(Village?, UpToThree)  // `none` stands for "all" at both ends.
  | undo
  | undo_number(OrderNumber)
  | run
  | route_all(Village, Village)
  | village_twice(Verb, Village)
  | example(Verb)  // As the help gives it.

pub type Steps = List<Step> where it.size <= 40

pub fn Step.line(self) -> Text {
  match self {
    :wire(link, count) => with_count("wire {link.one.title} {link.other.initial}", count)
    :cut(link, count) => with_count("cut {link.other.title} {link.one.initial}", count)
    :hire(village, count) => with_count("hire {village.initial}", count)
    :dismiss(village, count) => with_count("dismiss {village.title}", count)
    :reserve(link, count) => "reserve {link.other.initial} {link.one.title} {count}"
    :reserve_all(end, count) => "reserve {end?.title else "all"} ALL {count}"
    :undo => "undo"
    :undo_number(number) => "undo {number}"
    :run => "run"
    :route_all(a, b) => "route all all via {a.title} or {a.title} {b.title}"
    :village_twice(verb, village) => "{verb.name} {village.title} {village.title}"
    :example(verb) => verb.example.replace("[2]", "")
  }
}

fn with_count(words: Str, count: OneToThree?) -> Text {
  if count is some(number) { "{words} {number}" } else { words }
}
