// Hidden skill, which decides games. It's on the same scale as ratings, with 0 as the average.
import random
import ./policy { Percent, Points }
import ./rating

pub data Model {
  // Standard deviations: among all players, and among friends who might form a party.
  spread: Points,
  friend_spread: Points,
  // How far below their talent a player begins. It fades over `learning_games`.
  newcomer_handicap: Points = 0,
  learning_games: Size = 30,
  // How much of a team's strength comes from its best player, and not from its average.
  carry_percent: Percent = 0.0,
} where friend_spread <= spread, "friend_spread is above spread"

// The average talent of a circle of friends. It varies just enough for everyone's to have `spread`.
pub fn Model.draw_circle(self, edit rng: random.Rng) -> F64 {
  F64(@spread * @spread - @friend_spread * @friend_spread).sqrt() * rng.normal()
}

pub fn Model.draw_talent(self, circle: F64, edit rng: random.Rng) -> F64 {
  circle + F64(@friend_spread) * rng.normal()
}

pub fn Model.skill(self, talent: F64, games_played: Size) -> F64 {
  if games_played >= @learning_games { return talent }
  talent - F64(@newcomer_handicap) * (1.0 - F64(games_played) / F64(@learning_games))
}

// `skill_gap` is between the best and the worst player in the match.
pub data Odds { home_chance: F64, skill_gap: F64 }

pub fn Model.odds(self, home: [F64], away: [F64]) -> Odds {
  everyone = home + away
  Odds {
    home_chance: rating.win_chance(@strength(home) - @strength(away)),
    skill_gap: best(everyone) - worst(everyone),
  }
}

fn Model.strength(self, skills: [F64]) -> F64 {
  average = skills.sum() / F64(skills.size)
  average + @carry_percent / 100.0 * (best(skills) - average)
}

fn best(skills: [F64]) -> F64 {
  skills.max_by(skill => skill) else panic("a team isn't empty")
}

fn worst(skills: [F64]) -> F64 {
  skills.min_by(skill => skill) else panic("a team isn't empty")
}
