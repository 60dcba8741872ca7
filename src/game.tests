import ./helpers { game_after, hub_orders, hub_wires }

// The orders for a hub at Coldwell, and for a few wires beside it that the hub backs up.
fn hub_and_side_wires() -> List<Text> {
  hub_orders(1) + ["wire a b", "wire b d", "wire d e", "wire e f"]
}

test "a month's result agrees with the game that it leaves" {
  var game = game_after(1, hub_wires(1))
  for _ in 0..3 {
    was = copy game
    month = game.play_month()
    now = game.community.subscribers
    expect now.difference(was.community.subscribers)
      == Set.of(month.changes.joined.map(joiner => joiner.person))
    expect was.community.subscribers.difference(now) == Set.of(month.changes.left)
    expect month.subscribers == now.size and month.forecast == was.forecast()
    expect month.accounts.rent == company.rent * was.community.subscribers.size
    expect month.cash == game.company.cash
      and month.cash == was.company.cash + month.accounts.profit()
  }
}

test "the replay is the month that a player with no second choices would have had" {
  seed = each(1..=3)
  no_backups =
    ["a b", "b a", "b d", "d b", "d e", "e d", "e f", "f e"].map(ends => "route {ends} none")
  var game = game_after(seed, hub_and_side_wires())
  var rival = game_after(seed, hub_and_side_wires() + no_backups)

  month = game.play_month()
  rival_month = rival.play_month()
  expect month.replay == rival_month.days and rival_month.replay is none

  // A day goes differently just when one of the wires beside the hub is found busy.
  expect month.days != rival_month.days
  for kind in DayKind.all {
    had_second_choice = month.day(kind).entries.any(entry => {
      entry.attempt.blocked.first()?.route.links is some([:ab | :bd | :de | :ef])
    })

    expect (month.day(kind) != rival_month.day(kind)) == had_second_choice
  }
}

test "tolls are earned on all three days, by the calls between villages that got through" {
  var game = game_after(each(1..=3), hub_and_side_wires())
  month = game.play_month()
  by_day = month.days.map(log => log.entries.count(entry => {
    entry.sequel is :talks_until(_) and entry.caller.village() != entry.callee.village()
  }))

  // Each day earns at least a dollar, so leaving one out would show.
  expect by_day.size == 3 and by_day.all(calls => calls >= 8)
  expect month.accounts.tolls == by_day.sum() / 8
}

test "each day has the market or the news that was forecast, and no other day has" {
  var game = game_after(each(1..=3), hub_and_side_wires())
  forecast = game.forecast()
  month = game.play_month()
  purposes =
    month.days.map(log => Set.of(log.entries.map(entry => entry.purpose.name)).keys().sorted())
  expect purposes == [["chat"], ["chat", "trade"], ["chat", "news"]]
  expect month.day(:market).entries
    .all(entry => entry.purpose is :chat or entry.callee.village() == forecast.market)
  expect month.day(:gossip).entries.first_where(entry => entry.purpose is :news) is some(first)
    and first.caller.village() == forecast.news.village
    and first.minute > forecast.news.minute
}

test "people judge the company by the days that they had, and not by the replay" {
  var game = game_after(each(1..=3), hub_and_side_wires())
  for _ in 0..3 {
    var was = copy game
    month = game.play_month()
    expect month.changes == word_of_mouth.spread(was.community, month.days, edit was.rng)
  }
}

test "the founders subscribe from the start, and stay through a year with no service" {
  var game = Game.new(1)
  expect game.community.subscribers == Set.of(founders())
  while game.ending() is none { _ = game.play_month() }
  expect game.community.subscribers.has_all(Set.of(founders()))
}

test "a seed decides the whole game" {
  wires = hub_wires(1)
  var first = game_after(5, wires), again = game_after(5, wires), other = game_after(6, wires)
  month = first.play_month()
  expect again.play_month() == month and other.play_month().days != month.days
}

test "the year has twelve months, and calls within a village earn no tolls" {
  var game = Game.new(1)
  for month in almanac.Month.all {
    expect game.ending() is none and game.forecast().month == month
    expect game.play_month().accounts.tolls == 0
  }

  expect game.ending() == :year_over
}

fn overstaffed() -> Game {
  var game = Game.new(1)
  game.company.carry_out(:hire(:ashby, company.starting_cash / company.training))
  game
}

test "a second month in debt ends the game" {
  var game = overstaffed()
  expect game.play_month().cash < 0 and game.ending() is none
  expect game.play_month().cash < 0 and game.ending() == :bankrupt
}

test "a debt that's cleared is forgotten" {
  var game = overstaffed()
  game.company.carry_out(:dismiss(:ashby, game.company.network.operators(:ashby) - 3))
  expect game.play_month().cash < 0
  game.company.carry_out(:dismiss(:ashby, 3))
  expect game.play_month().cash >= 0 and game.months_in_debt == 0
}

test "a month that closes with nothing isn't in debt" {
  var game = Game.new(1)
  game.months_in_debt = 1

  // The founders' rent is $72 and the wages are $60, so this debt is just cleared.
  game.company.carry_out(:hire(:ashby, 45))
  game.company.carry_out(:dismiss(:ashby, 45))
  _ = game.company.close_books(subscribers: 24, toll_calls: 0)
  expect game.company.cash == -12
  expect game.play_month().cash == 0 and game.ending() is none
}

test "a second month in debt is bankruptcy even in December" {
  var game = overstaffed()
  game.months_left = game.months_left[10..]
  expect game.play_month().cash < 0
  expect game.play_month().forecast.month == :december and game.ending() == :bankrupt
}
