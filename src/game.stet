// A year of the company, a month at a time.
import random { Rng }
import ./almanac { DayKind, Forecast }
import ./audit
import ./company { Accounts, Company }
import ./day { Community, DayLog }
import ./network { Network }
import ./people { Friendships, founders }
import ./tally { calls_between_villages }
import ./word_of_mouth { Changes, joined_through_friends, was_let_down, was_served_well }

const months_of_debt_to_fail = 2

pub type Ending = year_over | bankrupt

pub type Game {
  pub company: Company,
  pub readonly community: Community,
  months_left: List<Forecast>,
  months_in_debt: Int = 0,
  rng: Rng,
}

// All that happened in one month.
pub data MonthResult {
  forecast: Forecast,
  community: Community,  // As it was when the month began.
  network: Network,
  days: List<DayLog>,  // One for each DayKind.
  // The same days, had no exchange tried a second choice. It's none if no exchange had one.
  replay: List<DayLog>?,
  changes: Changes,
  subscribers: Int,
  accounts: Accounts,
  cash: Int,
}

pub fn MonthResult.day(self, kind: DayKind) -> read DayLog { @days[Int(kind)] }

// The days that the month would have had on this network.
pub fn MonthResult.days_on(self, network: Network) -> List<DayLog> {
  claim were_played_on(result, network)

  play_days(@forecast, @community, network)
}

pub fn Game.new(seed: Int) -> Game {
  var rng = random.new(seed)
  community = Community { friendships: Friendships.new(edit rng), subscribers: Set.of(founders()) }
  months_left = almanac.year(edit rng)
  Game { company: Company.new(), community, months_left, rng }
}

pub spec fn Game.differs_only_in_company(self, other: Game) -> Bool {
  identical(self, Game { ..other, company: @company })
}

pub fn Game.ending(self) -> Ending? {
  if @months_in_debt >= months_of_debt_to_fail { return :bankrupt }
  if @months_left.is_empty() { :year_over } else { none }
}

pub fn Game.forecast(self) -> Forecast {
  require @ending() is none

  @months_left[0]
}

pub fn Game.play_month(edit self) -> MonthResult {
  require @ending() is none

  // The days are played on the player's network, and replayed on it without second choices.
  claim identical(result.network, old @company.network)
    and identical(@company.network, old @company.network)
  claim were_played_on(result.days, result.network)
  claim if result.network.first_choices_only() is some(plain) {
    result.replay is some(replay) and were_played_on(replay, plain)
  } else {
    result.replay is none
  }

  // The month keeps all that a trial needs to play just the same days again.
  claim identical(result.community, old @community)
    and identical(result.forecast, (old self).forecast())
  claim identical(result.days_on(result.network), result.days)

  // Every day's calls earn tolls, and the replay's earn none.
  claim result.accounts.tolls
    == result.days.sum(log => calls_between_villages(log)) / company.calls_per_toll_dollar
  claim result.cash == @company.cash == old @company.cash + result.accounts.profit()

  // Those who are said to have joined or left really have, and nobody else has.
  claim every joiner in result.changes.joined { joined_through_friends(joiner, old @community) }
  claim result.changes.lead_from((old @community).subscribers, @community.subscribers)

  // People judge the company by the days that they had, and not by the replay.
  claim every joiner in result.changes.joined {
    every friend in joiner.friends { was_served_well(friend, result.days) }
  }

  claim every person in (old @community).subscribers {
    result.changes.left.has(person)
      == (was_let_down(person, result.days) and not person.is_founder())
  }

  forecast = @months_left.remove(0)
  network = @company.network
  community = @community
  days = play_days(forecast, community, network)
  replay = network.first_choices_only().map(plain => play_days(forecast, community, plain))

  accounts = @company.close_books(@community.subscribers.size, days.sum(tally.toll_calls))
  cash = @company.cash
  @months_in_debt = if cash < 0 { @months_in_debt + 1 } else { 0 }

  changes = word_of_mouth.spread(@community, days, edit @rng)
  changes.apply(edit @community.subscribers)

  MonthResult {
    forecast,
    community,
    network,
    days,
    replay,
    changes,
    subscribers: @community.subscribers.size,
    accounts,
    cash,
  }
}

spec fn were_played_on(days: [DayLog], network: Network) -> Bool {
  days.size == DayKind.all.size and every log in days { audit.passes(log.entries, network) }
}

fn play_days(forecast: Forecast, community: Community, network: Network) -> List<DayLog> {
  claim were_played_on(result, network)

  DayKind.all.map(kind => day.play(forecast.plan(kind), community, network))
}
