import ./helpers { route_of }

test parse {
  " \t"                           => none
  "wire C a"                      => :order(:wire(:ac, 1))
  " WIRE  ashby Cold 3 "          => :order(:wire(:ac, 3))
  "cut e f"                       => :order(:cut(:ef, 1))
  "cut e f 2"                     => :order(:cut(:ef, 2))
  "hire d"                        => :order(:hire(:dunmere, 1))
  "hire d 4"                      => :order(:hire(:dunmere, 4))
  "dismiss b"                     => :order(:dismiss(:bramley, 1))
  "dismiss b 2"                   => :order(:dismiss(:bramley, 2))
  "route a d none"                => :order(:clear_routes([(:ashby, :dunmere)]))
  "reserve c a"                   => :order(:reserve(:ac, 1))
  "reserve a c 0"                 => :order(:reserve(:ac, 0))
  "reserve all c"                 => :order(:reserve_up_to([:ac, :bc, :cd, :ce, :cf], 1))
  "calls market lost detours f 9" => :calls(:market, [:lost, :detours, :village(:foxley), :hour(9)])
  "undo"                          => :undo(none)
  "undo 2"                        => :undo(2)
  "run"                           => :run
}

test "each example in the help is a command" {
  expect parse(each(Verb.all).example.replace("[2]", each("", "2"))) is not none
}

test "mistakes are named" {
  expect parse("ring a") fails :unknown_verb("ring")
  expect parse("wire a") fails :usage(:wire)
  expect parse("run 3") fails :usage(:run)
  expect parse("calls sunday") fails :unknown_day("sunday")
  expect parse("calls quiet 24") fails :unknown_filter("24")
  expect parse("wire a z") fails :unknown_village("z")
  expect parse(each("wire a ashby", "route a a via b")) fails :same_village
  expect parse("hire a " + each("0", "-1", "two", "1.5", "99999999999999999999")) fails :bad_count(
    _
  )
  expect parse(each("route a b", "route a b via", "route a b via or")) fails :usage(:route)
  expect parse("route a b via c or d or c") fails :listed_twice([:coldwell])
}

test "a stray comma is named as it was typed" {
  expect parse("wire a, c") fails :unknown_village(",")
  expect parse("calls gossip lost, a") fails :unknown_filter(",")
}

type Piece = village(Village) | day(DayKind) | number(u8) | via | comma | other(Text)

test "a mistake only ever quotes what was typed" (verb: Verb?, pieces: List<Piece>) {
  line = "{verb?.name else ""}"
    + pieces
      .map(piece => match piece {
        :village(village) => " {village.title}"
        :day(kind) => " {kind.name}"
        :number(number) => " {number}"
        :via => " via"
        :comma => ","
        :other(text) => " {text}"
      })
      .join("")

  _ = parse(line) catch mistake {
    match mistake {
      :unknown_verb(word)
        | :unknown_village(word)
        | :unknown_day(word)
        | :unknown_filter(word)
        | :bad_count(word) => expect line.lower_ascii().contains(word)
      :usage(_) | :same_village | :visits_twice(_) | :listed_twice(_) => {}
    }
  }
}

test "a route that visits an exchange twice is refused" {
  line = each("a b via a", "a b via c or b", "a b via c d c", "a all via a", "all all via c c")
  expect parse("route {line}") fails :visits_twice(_)
}

fn lists_in(line: Str) -> List<DetourList> {
  some(:order(:route(lists))) = parse(line) else panic("that's a route command")
  lists
}

test "alternatives keep the order in which they were typed" {
  expect lists_in("route a d via f e" + each(" or ", ",", ", or ") + "c")
    == [DetourList { from: :ashby, to: :dunmere, detours: [route_of("AFED"), route_of("ACD")] }]
}

test "with all, each exchange gets the alternatives that make sense for it" {
  lists = lists_in("route all all via c or b")
  expect lists.size == 30
  expect lists[..3].map(list => list.detours)
    == [[route_of("ACB")], [route_of("ABC")], [route_of("ACD"), route_of("ABD")]]
}
