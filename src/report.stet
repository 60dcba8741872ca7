// The report at the end of a month.
import ./almanac { DayKind }
import ./day { DayLog }
import ./game { MonthResult }
import ./network { Network, calls_per_operator }
import ./people { Person }
import ./prose { dollars, wrapped }
import ./switchboard { Obstacle }
import ./tally { Fate, Loss }
import ./traffic { Load, Usage }
import ./valley { Link, Village }

pub fn page(month: MonthResult) -> Text {
  losses = tally.losses(month.days)
  sections: List<Text> = [
    "--- Report for {month.forecast.month.title} ---\n" + calls(month) + worst_loss(losses),
    second_choices(month),
    wires_and_exchanges(month.network, month.days, losses),
    subscribers(month),
    accounts(month),
  ]

  sections.filter(section => not section.is_empty()).join("\n")
}

// `days` are the month's days, played again on `network`.
pub fn trial(month: MonthResult, network: Network, days: [DayLog]) -> Text {
  var rows: List<List<Text>> = [["Calls lost", "As played", "As it stands"]]
  for kind in DayKind.all {
    rows.push(["{kind.title}", lost_share(month.day(kind)), lost_share(days[Int(kind)])])
  }

  losses = tally.losses(days)
  "{month.forecast.month.title}'s days again, on the network as it stands:\n"
    + prose.columns(rows, numbers: 2)
    + "{worst_loss(losses)}\n{wires_and_exchanges(network, days, losses)}"
}

fn calls(month: MonthResult) -> Text {
  var rows: List<List<Text>> = [["", "Calls", "Direct", "By detour", "Engaged", "Lost", "Retries"]]
  for kind in DayKind.all {
    log = month.day(kind)
    fates = Fate.all.map(fate => "{tally.count(log, fate)}")
    rows.push(["{kind.title}", "{tally.calls(log)}"] + fates + ["{tally.retries(log)}"])
  }

  prose.columns(rows, numbers: 6)
}

fn worst_loss(losses: [Loss]) -> Text {
  worst = losses.first() else return "Not one call was lost.\n"
  total = losses.sum(loss => loss.calls)
  wrapped("Chief cause of lost calls: {prose.obstacle(worst.obstacle)} ({worst.calls} of {total}).")
}

// Shows whether the player's detours paid, which the figures for one routing alone can't.
fn second_choices(month: MonthResult) -> Text {
  replay = month.replay else return ""
  var rows: List<List<Text>> = [["Calls lost", "As you routed", "First choice only"]]
  for kind in DayKind.all {
    actual = month.day(kind)
    plain = replay[Int(kind)]
    rows.push(["{kind.title}", lost_share(actual), lost_share(plain), "{judgment(actual, plain)}"])
  }

  "What if each exchange had tried only its first wired route?\n" + prose.columns(rows, numbers: 2)
}

fn lost_share(log: DayLog) -> Text { "{tally.count(log, :lost)} of {tally.calls(log)}" }

// News travels differently on the two networks, so the number of calls can differ too. The count of
// lost calls and their share have to agree before either routing is called better.
fn judgment(actual: DayLog, plain: DayLog) -> Str {
  if loses_more(actual, plain) { return "detours made it worse" }
  if loses_more(plain, actual) { "detours helped" } else { "little to choose" }
}

fn loses_more(one: DayLog, other: DayLog) -> Bool {
  lost = tally.count(one, :lost)
  other_lost = tally.count(other, :lost)
  lost > other_lost and lost * tally.calls(other) > other_lost * tally.calls(one)
}

fn wires_and_exchanges(network: Network, days: [DayLog], losses: [Loss]) -> Text {
  usage = Usage.of(days, network)
  remarks = missing_wires(losses) + turned_away(days)
  "{wires(network, usage, losses)}{remarks}\n{exchanges(network, usage, losses)}"
}

fn wires(network: Network, usage: Usage, losses: [Loss]) -> Text {
  strung = Link.all.filter(link => network.circuits(link) > 0)
  if strung.is_empty() { return "There are no wires.\n" }

  var rows: List<List<Text>> = [["Wire", "Circuits", "Peak", "Idle", "Detours", "Lost"]]
  for link in strung {
    circuits = network.circuits(link)
    load = usage.link(link)
    available = circuits * usage.open_minutes
    spare = circuits - load.needed
    rows.push([
      link.title(),
      "{circuits}",
      "{load.peak}",
      percent(available - load.minutes, available),
      detour_share(load),
      "{lost_to(:circuits_busy(link), losses)}",
      if spare > 0 { "{prose.circuits(spare)} never needed" } else { "" },
    ])
  }

  prose.columns(rows, numbers: 5)
}

fn missing_wires(losses: [Loss]) -> Text {
  missing = losses.filter_map(loss => {
    if loss.obstacle is :no_wire(link) { "{link.title()} {loss.calls}" } else { none }
  })

  if missing.is_empty() { return "" }
  wrapped("Lost for want of a wire or a route: {missing.join(", ")}.", indent: 2)
}

fn turned_away(days: [DayLog]) -> Text {
  times = tally.turned_away(days)
  counts = Link.all.filter_map(link => "{link.title()} {try times.get(link)}")
  if counts.is_empty() { return "" }
  wrapped("Turned away by reserves: {counts.join(", ")}.", indent: 2)
}

fn exchanges(network: Network, usage: Usage, losses: [Loss]) -> Text {
  var rows: List<List<Text>> = [["Exchange", "Operators", "Peak", "Detours", "Lost"]]
  for village in Village.all {
    load = usage.exchange(village)
    spare = network.operators(village) - load.needed.ceil_div(calls_per_operator)
    rows.push([
      "{village.title}",
      "{network.operators(village)}",
      "{load.peak} of {network.call_limit(village)}",
      detour_share(load),
      "{lost_to(:operators_busy(village), losses)}",
      if spare > 0 { "{prose.operators(spare)} never needed" } else { "" },
    ])
  }

  prose.columns(rows, numbers: 4)
}

fn lost_to(obstacle: Obstacle, losses: [Loss]) -> Int {
  losses.filter(loss => loss.obstacle == obstacle).sum(loss => loss.calls)
}

fn detour_share(load: Load) -> Text { percent(load.detour_minutes, load.minutes) }

fn percent(part: Int, whole: Int) -> Text {
  if whole == 0 { "-" } else { "{100 * part / whole}%" }
}

fn subscribers(month: MonthResult) -> Text {
  changes = month.changes
  var text = "Subscribers: {month.subscribers}, after {changes.joined.size} joined and {changes.left.size} left.\n"
  if not changes.joined.is_empty() {
    text += "Who joined (and the friends who talked them into it):\n"
  }

  for village in Village.all {
    joined = changes.joined.filter(joiner => joiner.person.village() == village)
    if joined.is_empty() { continue }
    reasons = joined.map(joiner => "{joiner.person.name()} ({names(joiner.friends)})")
    text += wrapped("{village.title}: {reasons.join("; ")}", indent: 2)
  }

  if not changes.left.is_empty() {
    text += wrapped("Left over lost calls: {names(changes.left)}", indent: 2)
  }

  if changes.grumblers > 0 {
    text += "{changes.grumblers} lost too many calls to recommend you to anyone.\n"
  }

  text
}

fn names(group: [Person]) -> Text { group.map(person => person.name()).join(", ") }

fn accounts(month: MonthResult) -> Text {
  books = month.accounts
  "Rent ${books.rent} + tolls ${books.tolls} - wages ${books.wages} - upkeep ${books.upkeep}"
    + " = {dollars(books.profit())}. Cash: {dollars(month.cash)}.\n"
}
