// What designers supply, as a JSON file. README.md describes each field.
import json { Json }
import ./arrivals { Patience, PartySizes, Seconds, Week, Weight }
import ./policy { Percent, Policy }
import ./population { Headcount }
import ./rating
import ./skill
import ./target { Target }
import ./team { Role }

pub const example: [u8] = embed "../examples/launch.json"

// The searches for teams recurse once for each party, so this keeps them within the stack.
const largest_team = 1000

type Seats = Int where 1 <= it <= largest_team
type Minutes = Int where 1 <= it <= 1_000_000
type HourOfDay = Int where 0 <= it <= 23
type FavoritePercent = F64 where 50.0 < it <= 100.0, "must be above 50, and at most 100"

pub data TeamRole { name: Text, per_team: Seats, popularity: Weight }
  where not name.is_blank(), "a role needs a name"

type Roles = List<TeamRole>
  where it.any(role => role.popularity > 0.0), "needs a role with a popularity above 0",
    it.sum(role => Int(role.per_team)) <= largest_team, "a team can have at most 1000 players",
    are_different(it.map(role => role.name)), "two roles have the same name"

type Policies = List<Policy>
  where it.size > 0, "needs a policy",
    are_different(it.map(policy => policy.name)), "two policies have the same name"

pub data MatchMinutes { shortest: Minutes = 15, longest: Minutes = 30 }
  where shortest <= longest, "shortest is above longest"

pub data PlayAgain {
  after_win: Percent = 72.0,
  after_loss: Percent = 64.0,
  after_lopsided_loss: Percent = 45.0,
  lopsided_from: FavoritePercent = 75.0,
}

pub fn PlayAgain.after(self, won: Bool, win_chance: F64) -> Percent {
  if won { return @after_win }
  if faces_favorite(win_chance, @lopsided_from) { @after_lopsided_loss } else { @after_loss }
}

// Whether the opponent of a team with this chance of winning has at least this percentage.
fn faces_favorite(win_chance: F64, percent: FavoritePercent) -> Bool {
  100.0 * win_chance <= 100.0 - percent
}

// What the report means by its words. None of them may change what happens in a run.
pub data Terms {
  lopsided_percent: FavoritePercent = 75.0,
  newcomer_games: Size = 20,
  top_percent: Percent = 5.0,
  late_night_from: HourOfDay = 2,
  late_night_until: HourOfDay = 7,
} where late_night_from != late_night_until, "late night has no hours"

pub data Scenario {
  arrivals: Week,
  accounts: Headcount,
  newcomer_percent: Percent = 1.0,
  party_sizes: PartySizes,
  roles: Roles,
  flexible_percent: Percent = 0.0,
  skill: skill.Model,
  patience: Patience,
  match_minutes: MatchMinutes = MatchMinutes {},
  play_again_percent: PlayAgain = PlayAgain {},
  ratings: rating.Rules = rating.Rules {},
  search_every_seconds: Seconds = 5,
  terms: Terms = Terms {},
  policies: Policies,
  // These only judge a run, and mustn't change it.
  targets: List<Target> = [],
}
  where party_sizes.size <= roles.sum(role => Int(role.per_team)),
    "party_sizes lists a party that's larger than a team"

Scenario is Json

fn are_different(names: [Text]) -> Bool { Set.of(names).size == names.size }

// A misspelled field is an error, since ignoring it would simulate something else.
pub fn parse(source: [u8]) -> Scenario { json.decode_strict<Scenario>(source) }

pub fn Scenario.lineup(self) -> List<Role> {
  // A team has just the seats that the designer asked for.
  claim every role: Role {
    result.count(seat => seat == role) == if role < @roles.size { @roles[role].per_team } else { 0 }
  }

  var lineup = List<Role>()
  for role, wanted in @roles { lineup.grow_by(wanted.per_team, role) }
  lineup
}

pub fn Scenario.population_settings(self) -> population.Settings {
  population.Settings {
    accounts: @accounts,
    largest_party: @party_sizes.size,
    newcomer_percent: @newcomer_percent,
    flexible_percent: @flexible_percent,
    role_popularity: @roles.map(role => role.popularity),
    skill: @skill,
    ratings: @ratings,
  }
}

// Whether a team with this chance of winning is hopelessly outmatched.
pub fn Terms.is_underdog(self, win_chance: F64) -> Bool {
  faces_favorite(win_chance, @lopsided_percent)
}

pub fn Terms.is_late_night(self, hour: Int) -> Bool {
  if @late_night_from < @late_night_until { return @late_night_from <= hour < @late_night_until }
  hour >= @late_night_from or hour < @late_night_until
}
