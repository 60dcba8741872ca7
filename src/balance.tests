// Keeps the game's lessons true when its numbers are tuned. No rule forces these outcomes.
import ./almanac { Stir }
import ./day { DayPlan, News }
import ./helpers { community_of, game_after, hub_orders, mesh, with_every_detour, with_reserves }
import ./network { Network }
import ./tally

fn calls_lost(plan: DayPlan, network: Network) -> Int {
  tally.count(day.play(plan, community_of(Int(plan.seed), 1), network), :lost)
}

fn scandal_day(seed: u64) -> DayPlan {
  DayPlan { seed, news: News { village: :ashby, minute: 600, eagerness: Stir.scandal.eagerness } }
}

test "the same detours help on a quiet day, and make a scandal worse" {
  seed = u64(each(1..=3))
  direct = mesh(2, 9)
  helpful = with_every_detour(direct)
  quiet = DayPlan { seed }
  scandal = scandal_day(seed)
  expect calls_lost(quiet, helpful) < calls_lost(quiet, direct)
  expect calls_lost(scandal, helpful) > calls_lost(scandal, direct)
}

test "a reserve of one keeps the detours' help on market day, without their harm in a scandal" {
  seed = u64(each(1..=3))
  direct = mesh(4, 9)
  helpful = with_every_detour(direct)
  reserved = with_reserves(helpful, _ => 1)
  market = DayPlan { seed, market: :ashby }
  scandal = scandal_day(seed)
  expect calls_lost(market, reserved) < calls_lost(market, direct)
  expect calls_lost(scandal, reserved) < calls_lost(scandal, direct) < calls_lost(scandal, helpful)
}

// Starts with a hub at Coldwell. A diligent player then spends each month's money on what lost
// calls.
fn subscribers_after_a_year(is_diligent: Bool) -> Int {
  var year = game_after(1, hub_orders(1))
  while year.ending() is none {
    month = year.play_month()
    if not is_diligent { continue }
    for loss in tally.losses(month.days) {
      year.company.carry_out(match loss.obstacle {
        :no_wire(link) | :circuits_busy(link) => :wire(link, 1)
        :operators_busy(village) => :hire(village, 1)
        :circuits_reserved(_) => panic("a loss is put down to what blocked the first choice")
      }) catch :too_dear(_, _) {}
    }
  }

  year.community.subscribers.size
}

test "following the reports wins most of the valley, and neglect doesn't" {
  set_time_limit(120s)
  expect subscribers_after_a_year(is_diligent: true) > 220
  expect subscribers_after_a_year(is_diligent: false) < 120
}
