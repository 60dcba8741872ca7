// A year of the company, a month at a time.
import random { Rng }
import ./almanac { DayKind, Forecast }
import ./company { Accounts, Company }
import ./day { Community, DayLog }
import ./network { Network }
import ./people { Friendships, founders }
import ./tally
import ./word_of_mouth { Changes }

const months_of_debt_to_fail = 2

pub type Ending = year_over | bankrupt

pub type Game {
  pub company: Company,
  pub readonly community: Community,
  months_left: List<Forecast>,
  months_in_debt: Int = 0,
  rng: Rng,
}

// All that happened in one month.
pub data MonthResult {
  forecast: Forecast,
  network: Network,
  days: List<DayLog>,  // One for each DayKind.
  // The same days, had no exchange tried a second choice. It's none if no exchange had one.
  replay: List<DayLog>?,
  changes: Changes,
  subscribers: Int,
  accounts: Accounts,
  cash: Int,
}

pub fn MonthResult.day(self, kind: DayKind) -> read DayLog { @days[Int(kind)] }

pub fn Game.new(seed: Int) -> Game {
  var rng = random.new(seed)
  community = Community { friendships: Friendships.new(edit rng), subscribers: Set.of(founders()) }
  months_left = almanac.year(edit rng)
  Game { company: Company.new(), community, months_left, rng }
}

pub fn Game.ending(self) -> Ending? {
  if @months_in_debt >= months_of_debt_to_fail { return :bankrupt }
  if @months_left.is_empty() { :year_over } else { none }
}

pub fn Game.forecast(self) -> Forecast {
  require @ending() is none

  @months_left[0]
}

pub fn Game.play_month(edit self) -> MonthResult {
  require @ending() is none

  forecast = @months_left.remove(0)
  network = @company.network
  days = @play_days(forecast, network)
  replay = network.first_choices_only().map(plain => @play_days(forecast, plain))

  accounts = @company.close_books(@community.subscribers.size, days.sum(tally.toll_calls))
  cash = @company.cash
  @months_in_debt = if cash < 0 { @months_in_debt + 1 } else { 0 }

  changes = word_of_mouth.spread(@community, days, edit @rng)
  edit subscribers = @community.subscribers
  subscribers.retain(person => not changes.left.has(person))
  for joiner in changes.joined { subscribers.add(joiner.person) }

  MonthResult {
    forecast,
    network,
    days,
    replay,
    changes,
    subscribers: subscribers.size,
    accounts,
    cash,
  }
}

fn Game.play_days(self, forecast: Forecast, network: Network) -> List<DayLog> {
  DayKind.all.map(kind => day.play(forecast.plan(kind), @community, network))
}
