// What the year has in store: each month's market and its piece of gossip.
import random { Rng }
import ./day { DayPlan, News }
import ./valley { Village }

pub table Stir | title: Str     | eagerness: F64 {
  murmur       | "a murmur"     | 0.35
  rumor        | "a good rumor" | 0.6
  scandal      | "a scandal"    | 0.9
}

pub table Month | title: Str  | stir: Stir | story: Str {
  january       | "January"   | :rumor     | "The vicar has been seen on a bicycle"
  february      | "February"  | :rumor     | "Someone sent the postmistress eleven valentines"
  march         | "March"     | :murmur    | "A hen has laid an egg shaped like the mayor"
  april         | "April"     | :scandal   | "The schoolmistress has eloped with a lineman"
  may           | "May"       | :murmur    | "The maypole is two feet shorter than last year"
  june          | "June"      | :rumor     | "The doctor's diploma is for horses"
  july          | "July"      | :scandal   | "The Temperance League keeps a still"
  august        | "August"    | :murmur    | "The prize jam was bought in a shop"
  september     | "September" | :rumor     | "A man from the railway is measuring the green"
  october       | "October"   | :scandal   | "The ghost at the mill is the miller's other wife"
  november      | "November"  | :rumor     | "The operators listen in"
  december      | "December"  | :scandal   | "The squire has left everything to his goose"
}

pub table DayKind | title: Str {
  quiet           | "Quiet day"
  market          | "Market day"
  gossip          | "Gossip day"
}

pub data Forecast { month: Month, market: Village, news: News, day_seeds: [u64; 3] }

// The whole year is drawn at the start, so nothing that the player does can change it.
pub fn year(edit rng: Rng) -> List<Forecast> {
  Month.all.map(month => Forecast {
    month,
    market: any_village(edit rng),
    news: News {
      village: any_village(edit rng),
      minute: rng.between(10 * 60, 14 * 60),
      eagerness: month.stir.eagerness,
    },
    day_seeds: [rng.next(), rng.next(), rng.next()],
  })
}

fn any_village(edit rng: Rng) -> Village { Village.all[rng.below(Village.all.size)] }

pub fn Forecast.plan(self, kind: DayKind) -> DayPlan {
  seed = @day_seeds[Int(kind)]
  match kind {
    :quiet => DayPlan { seed }
    :market => DayPlan { seed, market: @market }
    :gossip => DayPlan { seed, news: @news }
  }
}
