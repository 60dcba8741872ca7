import ./valley { Link }

fn with_hub(seed: Int) -> Game {
  var game = Game.new(seed)
  for link in [Link.ac, :bc, :cd, :ce, :cf] { game.company.carry_out(:wire(link, 1)) }
  game
}

test "a month's result agrees with the game that it leaves" {
  var game = with_hub(1)
  for _ in 0..3 {
    was = copy game
    month = game.play_month()
    now = game.community.subscribers
    expect now.difference(was.community.subscribers)
      == Set.of(month.changes.joined.map(joiner => joiner.person))
    expect was.community.subscribers.difference(now) == Set.of(month.changes.left)
    expect month.subscribers == now.size and month.forecast == was.forecast()
    expect month.accounts.rent == company.rent * was.community.subscribers.size
    expect month.cash == game.company.cash
      and month.cash == was.company.cash + month.accounts.profit()
  }
}

test "a seed decides the whole game" {
  var first = with_hub(5), again = with_hub(5), other = with_hub(6)
  month = first.play_month()
  expect again.play_month() == month and other.play_month().days != month.days
}

test "the year has twelve months, and calls within a village earn no tolls" {
  var game = Game.new(1)
  for month in almanac.Month.all {
    expect game.ending() is none and game.forecast().month == month
    expect game.play_month().accounts.tolls == 0
  }

  expect game.ending() == :year_over
}

fn overstaffed() -> Game {
  var game = Game.new(1)
  game.company.carry_out(:hire(:ashby, company.starting_cash / company.training))
  game
}

test "a second month in debt ends the game" {
  var game = overstaffed()
  expect game.play_month().cash < 0 and game.ending() is none
  expect game.play_month().cash < 0 and game.ending() == :bankrupt
}

test "a debt that's cleared is forgotten" {
  var game = overstaffed()
  game.company.carry_out(:dismiss(:ashby, game.company.network.operators(:ashby) - 3))
  expect game.play_month().cash < 0
  game.company.carry_out(:dismiss(:ashby, 3))
  expect game.play_month().cash >= 0 and game.months_in_debt == 0
}
