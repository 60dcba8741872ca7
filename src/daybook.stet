// Tells the sample days call by call.
import ./almanac { DayKind }
import ./day { DayLog, Entry, Purpose }
import ./game { MonthResult }
import ./people { Person }
import ./prose
import ./tally { Fate }
import ./traffic
import ./valley { Link, Village }

pub type Filter = lost | detours | village(Village) | hour(Int)

fn Filter.passes(self, entry: Entry) -> Bool {
  match self {
    :lost => tally.fate(entry) == :lost
    :detours => tally.fate(entry) == :detoured
    :village(village) => entry.attempt.has_route_through(village)
    :hour(hour) => hour_of(entry.minute) == hour
  }
}

// Lists the tries that pass all of the filters.
pub fn calls(month: MonthResult, kind: DayKind, filters: [Filter]) -> Text {
  entries = month.day(kind).entries
  wanted = Set.of(filters)  // A village looks through all of a try's routes, so repeats are slow.
  chosen = entries.filter(entry => wanted.all(filter => filter.passes(entry)))
  chosen.map(tell).join("")
    + "{kind.title} in {month.forecast.month.title}: {chosen.size} of {entries.size} tries shown.\n"
}

// A few telling calls from each day, and a chart of the gossip.
pub fn highlights(month: MonthResult) -> Text {
  forecast = month.forecast
  news = forecast.news
  days: List<Text> = [
    "--- A quiet day ---\n" + excerpt(month.day(:quiet), :chat),
    "--- Market day at {forecast.market.title} ---\n" + excerpt(month.day(:market), :trade),
    "--- Gossip day ---\n{clock(news.minute)} In {news.village.title}: \"{forecast.month.story}!\"\n"
      + excerpt(month.day(:gossip), :news),
    chart(month.day(:gossip)) + aftermath(month),
  ]

  days.join("\n")
}

// The first call with this purpose that went direct, the first by a detour and the first to be
// lost.
fn excerpt(log: DayLog, purpose: Purpose) -> Text {
  firsts = [Fate.direct, :detoured, :lost].filter_map(fate => {
    log.entries.find_where(entry => entry.purpose == purpose and tally.fate(entry) == fate)
  })

  if firsts.is_empty() { return "Nobody gets through {errand(purpose)}.\n" }
  firsts.sorted().map(at => tell(log.entries[at])).join("")
}

const chart_width = 60

// A bar for each hour in which anyone rang.
fn chart(log: DayLog) -> Text {
  hours = log.entries.group_by(entry => entry.minute / 60)
  busiest = hours.map((_, tries) => tries.size).max() else return ""
  scale = busiest.ceil_div(chart_width)
  var text = "Tries by the hour (= direct, ~ by detour, . engaged, x blocked):\n"
  for hour, tries in hours {
    bar = marks.map(
      mark => mark.repeat(tries.count(entry => mark_of(entry) == mark).ceil_div(scale))
    )
    text += "{clock(hour * 60)} {bar.join("")} {tries.size}\n"
  }

  text
}

const marks: List<Text> = ["=", "~", ".", "x"]

fn mark_of(entry: Entry) -> Str {
  match entry.attempt.outcome {
    :connected(route) => if route.is_detour() { "~" } else { "=" }
    :engaged(_) => "."
    :lost => "x"
  }
}

fn aftermath(month: MonthResult) -> Text {
  log = month.day(:gossip)
  var text = "The news reached {log.heard_news.size} people."
  if traffic.busiest_moment(log) is some(peak) {
    strung = Link.all.sum(link => month.network.circuits(link))
    share = if peak.circuits == strung {
      "every circuit in the valley"
    } else {
      "{peak.circuits} of {strung} circuits"
    }

    text += " At {clock(peak.minute)}, calls filled {share}."
  }

  "{text}\nFor every call, type \"calls quiet\", \"calls market\" or \"calls gossip\".\n"
}

table errand(purpose: Purpose) -> Str {
  :chat  => "for a chat"
  :trade => "about the market"
  :news  => "with the news"
}

// One line says who rang, and one more is given to each route that the operator tried.
fn tell(entry: Entry) -> Text {
  again = if entry.try_number > 1 { ", try {entry.try_number}" } else { "" }
  var lines: List<Text> = [
    "{clock(entry.minute)} {who(entry.caller)} rings {who(entry.callee)} {errand(entry.purpose)}{again}",
  ]
  for blocked in entry.attempt.blocked {
    lines.push("{prose.initials(blocked.route)}: {prose.obstacle(blocked.obstacle)}")
  }

  match entry.attempt.outcome {
    :connected(route) => lines.push("{prose.initials(route)}: connected")
    :engaged(route) => lines.push("{prose.initials(route)}: {entry.callee.name()} is engaged")
    :lost => {}
  }

  lines.join("\n        ") + match entry.sequel {
    :talks_until(end) => " until {clock(end)}\n"
    :tries_again => ". Will try again\n"
    :gives_up => ". Gives up\n"
  }
}

fn who(person: Person) -> Text { "{person.name()} ({person.village().initial})" }

// Gossip can run on past midnight.
fn hour_of(minute: Int) -> Int { minute / 60 % 24 }
fn clock(minute: Int) -> Text { "{hour_of(minute).zero_pad(2)}:{(minute % 60).zero_pad(2)}" }
