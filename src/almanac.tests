import random

test "each month's gossip is as eager as its stir, and each day has a seed of its own" (seed: Int) {
  var rng = random.new(seed)
  forecasts = year(edit rng)
  expect forecasts.map(forecast => forecast.month) == Month.all
  expect forecasts.all(
    forecast => forecast.plan(:gossip).news?.eagerness == forecast.month.stir.eagerness
  )
  seeds = forecasts.flat_map(forecast => DayKind.all.map(kind => forecast.plan(kind).seed))
  expect Set.of(seeds).size == 36
}

test "any village may have the market or the news" {
  var rng = random.new(1), markets = Set<Village>(), sources = Set<Village>()
  for _ in 0..5 {
    for forecast in year(edit rng) {
      markets.add(forecast.market)
      sources.add(forecast.news.village)
    }
  }

  expect markets.size == 6 and sources.size == 6
}
