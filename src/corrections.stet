// What the player is told of a line that can't be understood.
import printf
import ./command { Mistake }
import ./prose { titles, wrapped }
import ./valley { Village }

pub fn correction(mistake: Mistake) -> Text {
  wrapped(match mistake {
    :unknown_verb(word) => "There's no command {quoted(word)}. Type \"help\" for the list."
    :usage(verb) => "Write it like this: {verb.example}"
    :unknown_village(word) => "There's no village {quoted(word)}. Try {titles(Village.all, ", ")}."
    :unknown_day(word) => "There's no sample day {quoted(word)}. Try quiet, market or gossip."
    :unknown_filter(word) =>
      "Can't pick calls by {quoted(word)}. Try lost, detours, a village or an hour."
    :same_village => "Name two different villages. Calls within one need only an operator."
    :bad_count(word) => "{quoted(word)} won't do as a count. Try 1, 2 or 3."
    :visits_twice(via) => "Going via {titles(via, "-")} would visit an exchange twice."
    :listed_twice(via) => "The way via {titles(via, "-")} is in the list twice."
  })
}

fn quoted(typed: Str) -> Text { "\"{printf.replace_control_chars(typed)}\"" }

test "what the player typed can't send escapes to the terminal" {
  expect not correction(:unknown_verb("\u{1b}[2J")).has(27)
}
