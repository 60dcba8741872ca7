// Wording and layout that the screens share. Each screen is a text whose lines all end in a
// newline.
import unicode
import unicode/wrapping
import ./route { Route }
import ./switchboard { Obstacle }
import ./valley { Village }

const page_width = 79

// Wraps a paragraph to the page. Lines after the first are indented.
pub fn wrapped(text: Str, indent: Int = 0) -> Text {
  rows = wrapping.at_spaces(text, F64(page_width - indent), word => F64(word.char_count()))
  rows.join("\n" + " ".repeat(indent)) + "\n"
}

// The first column holds names, the next `numbers` columns are aligned right, and any more are
// remarks.
pub fn columns(rows: [List<Text>], numbers: Int) -> Text {
  unicode.format_table(rows, [unicode.Align.left] + List.filled(numbers, unicode.Align.right))
}

pub fn dollars(amount: i128) -> Text {
  if amount < 0 { "-${-amount}" } else { "${amount}" }
}

pub fn initials(route: Route) -> Text { route.stops.map(stop => stop.initial).join("-") }

pub fn titles(villages: [Village], separator: Str) -> Text {
  villages.map(village => village.title).join(separator)
}

// Ends the sentence with the calls that it's about, as in "from A to B/C, C to A." It's empty if
// there are none.
pub fn sentence_listing_calls(start: Str, is_about: fn(Village, Village) -> Bool) -> Text {
  groups = Village.all.filter_map(from => {
    callees = Village.all.filter(to => is_about(from, to))
    if callees.is_empty() { return none }
    "{from.initial} to {callees.map(to => to.initial).join("/")}"
  })

  if groups.is_empty() { "" } else { wrapped("{start} from {groups.join(", ")}.") }
}

pub fn obstacle(what: Obstacle) -> Text {
  match what {
    :no_wire(link) => "no {link.title()} wire"
    :operators_busy(village) => "no operator free at {village.title}"
    :circuits_busy(link) => "{link.title()} circuits all busy"
    :circuits_reserved(link) => "{link.title()} circuits reserved"
  }
}

pub fn circuits(count: Int) -> Text { count.with_noun("circuit", "circuits") }
pub fn operators(count: Int) -> Text { count.with_noun("operator", "operators") }

expect dollars(-3) == "-$3" and dollars(0) == "$0"
expect wrapped("word ".repeat(16), indent: 2) == "word ".repeat(14) + "word\n  word\n"
