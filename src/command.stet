// Reads the lines that the player types.
import ./almanac { DayKind }
import ./company { Count, DetourList, Order }
import ./daybook { Filter }
import ./route { Route }
import ./valley { Link, Village }

pub table Verb | example: Str             | meaning: Str {
  wire         | "wire A C [2]"           | "string one circuit, or more, between two villages"
  cut          | "cut A C [2]"            | "take circuits down, with no refund"
  hire         | "hire C [2]"             | "take on operators"
  dismiss      | "dismiss C [2]"          | "let operators go"
  route        | "route A D via C or F E" | "if A-D is busy, A tries A-C-D, and then A-F-E-D"
  undo         | "undo"                   | "take back this month's latest order, and its cost"
  routes       | "routes"                 | "list every exchange's alternatives"
  map          | "map"                    | "show the wires, the operators and the prices"
  run          | "run"                    | "play out the month"
  report       | "report"                 | "show last month's report again"
  calls        | "calls gossip"           | "list every call of the quiet, market or gossip day"
  help         | "help"                   | "show this list"
  quit         | "quit"                   | "leave the game"
}

pub type Command =
  | order(Order)
  | undo
  | routes
  | map
  | run
  | report
  | calls(DayKind, List<Filter>)
  | help
  | quit

pub type Mistake =
  | unknown_verb(Text)
  | usage(Verb)
  | unknown_village(Text)
  | unknown_day(Text)
  | unknown_filter(Text)
  | same_village
  | bad_count(Text)
  | visits_twice(via: List<Village>)
  | listed_twice(via: List<Village>)

// Returns none for a blank line.
pub fn parse(line: Str) -> Command? {
  // A comma between alternatives means the same as "or".
  plain = line.lower_ascii().replace(",", " or ")
  words = plain.words().list()
  first = try words.first()
  verb = Verb.from_name(first) else fail Mistake.unknown_verb(first)
  match (verb, words[1..]) {
    (:wire, [a, b]) => :order(:wire(parse_link(a, b), 1))
    (:wire, [a, b, count]) => :order(:wire(parse_link(a, b), parse_count(count)))
    (:cut, [a, b]) => :order(:cut(parse_link(a, b), 1))
    (:cut, [a, b, count]) => :order(:cut(parse_link(a, b), parse_count(count)))
    (:hire, [village]) => :order(:hire(parse_village(village), 1))
    (:hire, [village, count]) => :order(:hire(parse_village(village), parse_count(count)))
    (:dismiss, [village]) => :order(:dismiss(parse_village(village), 1))
    (:dismiss, [village, count]) => :order(:dismiss(parse_village(village), parse_count(count)))
    (:route, [from, to, "none"]) => :order(:route(detour_lists(parse_ends(from, to), [])))
    (:route, [from, to, "via", ..]) =>
      :order(:route(detour_lists(parse_ends(from, to), parse_alternatives(words[4..]))))
    (:undo, []) => :undo
    (:routes, []) => :routes
    (:map, []) => :map
    (:run, []) => :run
    (:report, []) => :report
    (:calls, [day, ..]) => :calls(parse_day(day), words[2..].map(parse_filter))
    (:help, _) => :help
    (:quit, []) => :quit
    else => fail Mistake.usage(verb)
  }
}

fn parse_village(word: Str) -> Village {
  Village.named(word) else fail Mistake.unknown_village(word)
}

fn parse_link(one: Str, other: Str) -> Link {
  a = parse_village(one)
  b = parse_village(other)
  if a == b { fail Mistake.same_village }
  Link.between(a, b)
}

fn parse_count(word: Str) -> Count {
  if word.to_int() is some(number) and number >= 1 { return number }
  fail Mistake.bad_count(word)
}

fn parse_day(word: Str) -> DayKind { DayKind.from_name(word) else fail Mistake.unknown_day(word) }

fn parse_filter(word: Str) -> Filter {
  if word == "lost" { return :lost }
  if word == "detours" { return :detours }
  if word.to_int() is some(hour) and 0 <= hour < 24 { return :hour(hour) }
  :village(Village.named(word) else fail Mistake.unknown_filter(word))
}

fn parse_village_or_all(word: Str) -> List<Village> {
  if word == "all" { Village.all } else { [parse_village(word)] }
}

fn parse_ends(from_word: Str, to_word: Str) -> List<(Village, Village)> {
  var ends = List<(Village, Village)>()
  for from in parse_village_or_all(from_word) {
    for to in parse_village_or_all(to_word) {
      if from != to { ends.push((from, to)) }
    }
  }

  if ends.is_empty() { fail Mistake.same_village }
  ends
}

// Each alternative is the list of villages that it passes through.
fn parse_alternatives(words: [Str]) -> List<List<Village>> {
  var alternatives = List<List<Village>>()
  for names in words.split_where(word => word == "or") {
    if names.is_empty() { continue }  // This allows "B, C, or D".
    via = names.map(parse_village)
    if alternatives.has(via) { fail Mistake.listed_twice(via) }
    alternatives.push(via)
  }

  if alternatives.is_empty() { fail Mistake.usage(:route) }
  alternatives
}

// With "all", an alternative is left out for the calls that begin or end on it. One that suits none
// of the calls is a mistake.
fn detour_lists(ends: [(Village, Village)], alternatives: [List<Village>]) -> List<DetourList> {
  for via in alternatives {
    if ends.all(((from, to)) => detour(from, via, to) is none) { fail Mistake.visits_twice(via) }
  }

  ends.map(((from, to)) => DetourList {
    from,
    to,
    detours: alternatives.filter_map(via => detour(from, via, to)),
  })
}

fn detour(from: Village, via: [Village], to: Village) -> Route? {
  Route.through([from] + via + [to])
}
