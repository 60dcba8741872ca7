// Reads the lines that the player types.
import ./almanac { DayKind }
import ./company { Count, DetourList, Order, Reserve }
import ./daybook { Filter }
import ./route { Route }
import ./valley { Link, Village }

pub table Verb | example: Str             | meaning: Str {
  wire         | "wire A C [2]"           | "string one circuit, or more, between two villages"
  cut          | "cut A C [2]"            | "take circuits down, with no refund"
  hire         | "hire C [2]"             | "take on operators"
  dismiss      | "dismiss C [2]"          | "let operators go"
  route        | "route A D via C or F E" | "if A-D is busy, A tries A-C-D, and then A-F-E-D"
  reserve      | "reserve A C [2]"        | "keep a wire's last free circuits for first choices"
  orders       | "orders"                 | "list this month's orders, and what they cost"
  undo         | "undo [2]"               | "take back the latest order, or order 2, and its cost"
  routes       | "routes"                 | "list every exchange's alternatives"
  map          | "map"                    | "show the wires, the operators and the prices"
  run          | "run"                    | "play out the month"
  report       | "report"                 | "show last month's report again"
  trial        | "trial"                  | "try last month's days on the network as it stands"
  calls        | "calls gossip"           | "list every call of the quiet, market or gossip day"
  help         | "help"                   | "show this list"
  quit         | "quit"                   | "leave the game"
}

pub type Command =
  | order(Order)
  | orders
  | undo(Count?)  // With no number, it's for the latest order.
  | routes
  | map
  | run
  | report
  | trial
  | calls(DayKind, List<Filter>)
  | help
  | quit

pub type Mistake =
  | unknown_verb(Text)
  | usage(Verb)
  | unknown_village(Text)
  | unknown_day(Text)
  | unknown_filter(Text)
  | same_village
  | bad_count(Text)
  | visits_twice(via: List<Village>)
  | listed_twice(via: List<Village>)

// Returns none for a blank line.
pub fn parse(line: Str) -> Command? {
  // A comma is a word of its own.
  plain = line.lower_ascii().replace(",", " , ")
  parse_words(plain.words().list())
}

fn parse_words(words: [Str]) -> Command? {
  // A route command has a list for just the calls that it names, and each has the alternatives that
  // were typed, in that order.
  claim if succeeds and words is ["route", from, to, "via", ..] {
    result is some(:order(:route(lists)))
      and are_named(lists.map(list => (list.from, list.to)), from, to)
      and every list in lists { is_as_typed(list, typed_alternatives(words[4..])) }
  }

  claim if succeeds and words is ["route", from, to, "none"] {
    result is some(:order(:clear_routes(ends))) and are_named(ends, from, to)
  }

  first = try words.first()
  verb = Verb.from_name(first) else fail Mistake.unknown_verb(first)
  match (verb, words[1..]) {
    (:wire, [a, b]) => :order(:wire(parse_link(a, b), 1))
    (:wire, [a, b, count]) => :order(:wire(parse_link(a, b), parse_count(count)))
    (:cut, [a, b]) => :order(:cut(parse_link(a, b), 1))
    (:cut, [a, b, count]) => :order(:cut(parse_link(a, b), parse_count(count)))
    (:hire, [village]) => :order(:hire(parse_village(village), 1))
    (:hire, [village, count]) => :order(:hire(parse_village(village), parse_count(count)))
    (:dismiss, [village]) => :order(:dismiss(parse_village(village), 1))
    (:dismiss, [village, count]) => :order(:dismiss(parse_village(village), parse_count(count)))
    (:route, [from, to, "none"]) => :order(:clear_routes(parse_ends(from, to)))
    (:route, [from, to, "via", ..]) =>
      :order(:route(detour_lists(parse_ends(from, to), parse_alternatives(words[4..]))))
    (:reserve, [a, b]) => :order(parse_reserve_order(a, b, "1"))
    (:reserve, [a, b, count]) => :order(parse_reserve_order(a, b, count))
    (:orders, []) => :orders
    (:undo, []) => :undo(none)
    (:undo, [number]) => :undo(parse_count(number))
    (:routes, []) => :routes
    (:map, []) => :map
    (:run, []) => :run
    (:report, []) => :report
    (:trial, []) => :trial
    (:calls, [day, ..]) => :calls(parse_day(day), words[2..].map(parse_filter))
    (:help, _) => :help
    (:quit, []) => :quit
    else => fail Mistake.usage(verb)
  }
}

spec fn are_named(ends: [(Village, Village)], from_word: Str, to_word: Str) -> Bool {
  every from: Village {
    every to: Village {
      ends.has((from, to))
        == (from != to and stands_for(from_word, from) and stands_for(to_word, to))
    }
  }
}

spec fn stands_for(word: Str, village: Village) -> Bool {
  word == "all" or village_named(word) == village
}

// The villages that are named between one "or" or comma and the next.
spec fn typed_alternatives(words: [Str]) -> [[Village]] {
  villages_in(words.split_where(word => word == "or" or word == ","))
}

spec fn villages_in(groups: [[Str]]) -> [[Village]] {
  names = groups.last() else return []
  earlier = villages_in(groups[..groups.size - 1])
  if names.is_empty() { earlier } else { earlier + [names.filter_map(name => village_named(name))] }
}

// No word is longer than this, but a proof's words have no limit.
spec fn village_named(word: Str) -> Village? {
  if word.size <= Size.max_items() { Village.named(word) } else { none }
}

spec fn is_as_typed(list: DetourList, alternatives: [[Village]]) -> Bool {
  list.detours.map(detour => detour.stops) == ways(list.from, alternatives, list.to)
}

// The stops of each alternative in turn, apart from one that would visit an exchange twice.
spec fn ways(from: Village, alternatives: [[Village]], to: Village) -> [[Village]] {
  via = alternatives.last() else return []
  earlier = ways(from, alternatives[..alternatives.size - 1], to)
  stops = [from] + via + [to]
  if has_no_loop(stops) { earlier + [stops] } else { earlier }
}

spec fn has_no_loop(stops: [Village]) -> Bool {
  every at in 0..stops.size { not stops[..at].has(stops[at]) }
}

fn parse_village(word: Str) -> Village {
  Village.named(word) else fail Mistake.unknown_village(word)
}

fn parse_link(one: Str, other: Str) -> Link {
  a = parse_village(one)
  b = parse_village(other)
  if a == b { fail Mistake.same_village }
  Link.between(a, b)
}

fn parse_count(word: Str) -> Count {
  if word.to_int() is some(number) and number >= 1 { return number }
  fail Mistake.bad_count(word)
}

fn parse_reserve_order(one: Str, other: Str, count: Str) -> Order {
  if one != "all" and other != "all" {
    return :reserve(parse_link(one, other), parse_reserve(count))
  }

  ends = parse_ends(one, other)
  links = Link.all.filter(link => ends.any(((a, b)) => link.joins(a, b)))
  :reserve_up_to(links, parse_reserve(count))
}

fn parse_reserve(word: Str) -> Reserve {
  if word.to_int() is some(number) and number >= 0 { return number }
  fail Mistake.bad_count(word)
}

fn parse_day(word: Str) -> DayKind { DayKind.from_name(word) else fail Mistake.unknown_day(word) }

fn parse_filter(word: Str) -> Filter {
  if word == "lost" { return :lost }
  if word == "detours" { return :detours }
  if word.to_int() is some(hour) and 0 <= hour < 24 { return :hour(hour) }
  :village(Village.named(word) else fail Mistake.unknown_filter(word))
}

fn parse_village_or_all(word: Str) -> List<Village> {
  claim if succeeds {
    every village: Village { result.has(village) == stands_for(word, village) }
  }

  if word == "all" { Village.all } else { [parse_village(word)] }
}

fn parse_ends(from_word: Str, to_word: Str) -> List<(Village, Village)> {
  claim if succeeds { are_named(result, from_word, to_word) }

  froms = parse_village_or_all(from_word)
  tos = parse_village_or_all(to_word)
  var ends = List<(Village, Village)>()
  for row, from in froms {
    invariant every a: Village {
      every b: Village {
        ends.has((a, b)) == (a != b and froms[..row].has(a) and tos.has(b))
      }
    }

    spec earlier = ends
    for column, to in tos {
      invariant every a: Village {
        every b: Village {
          ends.has((a, b))
            == (earlier.has((a, b)) or (a != b and a == from and tos[..column].has(b)))
        }
      }

      if from != to { ends.push((from, to)) }
    }
  }

  if ends.is_empty() { fail Mistake.same_village }
  ends
}

// Each alternative is the list of villages that it passes through.
fn parse_alternatives(words: [Str]) -> List<List<Village>> {
  claim if succeeds { result == typed_alternatives(words) }

  var alternatives = List<List<Village>>(), seen = Set<List<Village>>()
  groups = words.split_where(word => word == "or" or word == ",")
  for at, names in groups {
    invariant alternatives == villages_in(groups[..at])

    if names.is_empty() { continue }  // This allows "B, C, or D".
    via = names.map(parse_village)
    prove via == names.filter_map(name => village_named(name))
    if seen.has(via) { fail Mistake.listed_twice(via) }
    seen.add(via)
    alternatives.push(via)
  }

  if alternatives.is_empty() { fail Mistake.usage(:route) }
  alternatives
}

// With "all", an alternative is left out for the calls that begin or end on it. One that suits none
// of the calls is a mistake.
fn detour_lists(ends: [(Village, Village)], alternatives: [List<Village>]) -> List<DetourList> {
  claim if succeeds { result.map(list => (list.from, list.to)) == ends }
  claim if succeeds {
    every list in result { is_as_typed(list, alternatives) }
  }

  for via in alternatives {
    if ends.all(((from, to)) => detour(from, via, to) is none) { fail Mistake.visits_twice(via) }
  }

  ends.map(((from, to)) => detour_list(from, alternatives, to))
}

fn detour_list(from: Village, alternatives: [List<Village>], to: Village) -> DetourList {
  claim result.from == from and result.to == to and is_as_typed(result, alternatives)

  var detours = List<Route>()
  for via in alternatives {
    if detour(from, via, to) is some(route) { detours.push(route) }
  }

  DetourList { from, to, detours }
}

fn detour(from: Village, via: [Village], to: Village) -> Route? {
  Route.through([from] + via + [to])
}
