// When parties come online. This depends only on the scenario and the seed, so every policy meets
// the same ones.
import random

pub const seconds_per_hour = 3600
pub const hours_per_day = 24
pub const hours_per_week = 7 * hours_per_day

// Only the ratios between weights matter.
pub type Weight = F64 where 0.0 <= it <= 1_000_000.0, "must be 0 to 1000000"

type PlayersPerHour = F64 where 0.0 <= it <= 1_000_000.0, "must be 0 to 1000000"
type Day = List<PlayersPerHour> where it.size == hours_per_day, "needs 24 hours"

// Monday comes first. A single day stands for all seven.
pub type Week = List<Day> where it.size == 1 or it.size == 7, "needs 1 day or 7"

// How common parties of one, two and so on are.
pub type PartySizes = List<Weight> where it.any(weight => weight > 0.0), "needs a weight above 0"

pub type Seconds = Int where 1 <= it <= 1_000_000
type Factor = F64 where 1.0 <= it <= 10.0, "must be 1 to 10"

// Log-normal: about two thirds of parties will wait between typical / spread and typical * spread.
pub data Patience { typical_seconds: Seconds, spread: Factor = 1.5 }

// `seed` is for choosing who is in the party.
pub data Arrival { at: Int, size: Size, patience: Int, seed: u64 }

// The parties that arrive in this hour of the run, in order.
pub fn during(
  hour: Size,
  week: Week,
  sizes: PartySizes,
  patience: Patience,
  edit rng: random.Rng,
) -> List<Arrival> {
  players = week[hour / hours_per_day % week.size][hour % hours_per_day]
  weights = sizes.map(weight => F64(weight))
  expected_parties = players / mean_size(weights)

  // Exponential gaps make a Poisson process. `elapsed` is measured in average gaps.
  var arrivals = List<Arrival>(), elapsed = 0.0
  loop {
    elapsed -= (1.0 - rng.float()).ln()
    if elapsed >= expected_parties { return arrivals }
    second = (elapsed / expected_parties * F64(seconds_per_hour)).to_int()
      else panic("it's within the hour")
    arrivals.push(Arrival {
      at: hour * seconds_per_hour + second,
      size: 1 + (rng.weighted(weights) else panic("some party size has a weight")),
      patience: patience.draw(edit rng),
      seed: rng.next(),
    })
  }
}

fn mean_size(weights: [F64]) -> F64 {
  var players = 0.0, parties = 0.0
  for at, weight in weights {
    players += F64(at + 1) * weight
    parties += weight
  }

  players / parties
}

fn Patience.draw(self, edit rng: random.Rng) -> Int {
  seconds = F64(@typical_seconds) * @spread.pow(rng.normal())
  seconds.ceil().to_int() else panic("a normal draw is within 12 deviations")
}
