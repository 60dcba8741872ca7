// Tells the sample days call by call.
import ./almanac { DayKind }
import ./day { Entry, Purpose }
import ./game { MonthResult }
import ./people { Person }
import ./prose
import ./tally
import ./valley { Village }

pub type Filter = lost | detours | village(Village) | hour(Int)

fn Filter.passes(self, entry: Entry) -> Bool {
  match self {
    :lost => tally.fate(entry) == :lost
    :detours => tally.fate(entry) == :detoured
    :village(village) => entry.caller.village() == village or entry.callee.village() == village
    :hour(hour) => hour_of(entry.minute) == hour
  }
}

// Lists the tries that pass all of the filters.
pub fn calls(month: MonthResult, kind: DayKind, filters: [Filter]) -> Text {
  entries = month.day(kind).entries
  chosen = entries.filter(entry => filters.all(filter => filter.passes(entry)))
  chosen.map(tell).join("")
    + "{kind.title} in {month.forecast.month.title}: {chosen.size} of {entries.size} tries shown.\n"
}

table errand(purpose: Purpose) -> Str {
  :chat  => "for a chat"
  :trade => "about the market"
  :news  => "with the news"
}

// One line says who rang, and one more is given to each route that the operator tried.
fn tell(entry: Entry) -> Text {
  again = if entry.try_number > 1 { ", try {entry.try_number}" } else { "" }
  var lines: List<Text> = [
    "{clock(entry.minute)} {who(entry.caller)} rings {who(entry.callee)} {errand(entry.purpose)}{again}",
  ]
  for blocked in entry.attempt.blocked {
    lines.push("{prose.initials(blocked.route)}: {prose.obstacle(blocked.obstacle)}")
  }

  match entry.attempt.outcome {
    :connected(route) => lines.push("{prose.initials(route)}: connected")
    :engaged(route) => lines.push("{prose.initials(route)}: {entry.callee.name()} is engaged")
    :lost => {}
  }

  lines.join("\n        ") + match entry.sequel {
    :talks_until(end) => " until {clock(end)}\n"
    :tries_again => ". Will try again\n"
    :gives_up => ". Gives up\n"
  }
}

fn who(person: Person) -> Text { "{person.name()} ({person.village().initial})" }

// Gossip can run on past midnight.
fn hour_of(minute: Int) -> Int { minute / 60 % 24 }
fn clock(minute: Int) -> Text { "{hour_of(minute).zero_pad(2)}:{(minute % 60).zero_pad(2)}" }
