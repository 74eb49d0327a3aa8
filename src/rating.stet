// Visible ratings, by Elo's method. They learn from nothing but wins and losses.
import ./policy { Points }

pub const start = 1500

pub type PerMille = Int where 0 <= it <= 1000

// A step is the most that one game can move a rating.
pub data Rules { step: Points = 40, placement_step: Points = 120, placement_games: Size = 10 }

pub fn Rules.step_after(self, games_played: Size) -> Points {
  if games_played < @placement_games { @placement_step } else { @step }
}

// The chance that a side wins if it's this many points ahead. A lead of 400 gives odds of 10 to 1.
pub fn win_chance(lead: F64) -> F64 { 1.0 / (1.0 + 10.0.pow(-lead / 400.0)) }

// The chance that the ratings give the first team, going by each team's average.
pub fn expected_score(ratings: [Int], rivals: [Int]) -> PerMille {
  lead = F64(ratings.sum()) / F64(ratings.size) - F64(rivals.sum()) / F64(rivals.size)
  (1000.0 * win_chance(lead)).round().to_int(0, 1000) else panic("neither team is empty")
}

pub fn change(step: Points, expected: PerMille, won: Bool) -> Int {
  // A win never costs points, a loss never earns any, and neither moves more than a step.
  claim if won { 0 <= result <= step } else { -step <= result <= 0 }

  surprise = if won { 1000 - expected } else { expected }
  points = (step * surprise + 500) / 1000
  if won { points } else { -points }
}

// Between players with the same step, rounding neither makes nor destroys points.
pub proof fn winner_gains_what_loser_loses(step: Points, expected: PerMille) {
  claim change(step, expected, true) + change(step, 1000 - expected, false) == 0
}

expect expected_score([1400, 1600], [1500, 1500]) == 500
expect expected_score([1900], [1500]) == 909 and expected_score([1500], [1900]) == 91
expect expected_score([1_000_000], [0]) == 1000 and expected_score([0], [1_000_000]) == 0
expect change(40, 500, true) == 20 and change(40, 909, true) == 4 and change(40, 909, false) == -36
expect Rules {}.step_after(9) == 120 and Rules {}.step_after(10) == 40
