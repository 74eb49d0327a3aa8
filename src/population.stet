// Everyone who has an account. A player's talent is private to this module, and what it hands to
// the lobby has only a rating and a role.
import random
import ./arrivals { Weight }
import ./lobby { Match }
import ./rating
import ./skill { Odds, Percent }
import ./team { Member, PlayerId, Role, Team }

pub type Headcount = Int where 1 <= it <= 10_000_000

pub data Settings {
  accounts: Headcount,
  largest_party: Headcount,
  newcomer_percent: Percent,
  flexible_percent: Percent,
  role_popularity: List<Weight>,
  skill: skill.Model,
  ratings: rating.Rules,
}

// How many circles an arrival tries before it decides that everyone is online already.
const circles_to_try = 30

pub type Player {
  pub readonly rating: Int = rating.start,
  pub readonly games_played: Size = 0,
  favorite_role: Role?,
  talent: F64,
}

// Friends of similar talent. A party is some of one circle.
type Circle { average_talent: F64, friends: List<PlayerId> }

pub type Population {
  settings: Settings,
  pub readonly players: Map<PlayerId, Player> = Map(),
  circles: List<Circle> = [],
  accounts_opened: Int = 0,
}

pub fn Population.new(take settings: Settings, edit rng: random.Rng) -> Population {
  var population = Population { settings }
  while population.players.size < population.settings.accounts { population.add_circle(edit rng) }
  population
}

fn Population.add_circle(edit self, edit rng: random.Rng) {
  var circle = Circle { average_talent: @settings.skill.draw_circle(edit rng), friends: [] }
  for _ in 0..@settings.largest_party {
    circle.friends.push(@open_account(circle.average_talent, edit rng))
  }

  @circles.push(circle)
}

fn Population.open_account(edit self, circle_talent: F64, edit rng: random.Rng) -> PlayerId {
  talent = @settings.skill.draw_talent(circle_talent, edit rng)
  is_flexible = rng.chance(@settings.flexible_percent / 100.0)
  role = rng.weighted(@settings.role_popularity.map(weight => F64(weight)))
    else panic("some role has a weight")

  @accounts_opened += 1
  id = PlayerId(@accounts_opened)
  @players[id] = Player { talent, favorite_role: if is_flexible { none } else { role } }
  id
}

// Picks friends who aren't online. A newcomer takes the place of a player who has quit for good,
// so the population keeps its size.
pub fn Population.gather(
  edit self,
  size: Size,
  online: Set<PlayerId>,
  edit rng: random.Rng,
) -> List<PlayerId> {
  require 1 <= size <= @settings.largest_party

  at = @circle_with_offline(size, online, edit rng)
  var party = rng.sample(@circles[at].friends.filter(id => not online.has(id)), size)
  for edit id in party {
    if not rng.chance(@settings.newcomer_percent / 100.0) { continue }
    place = @circles[at].friends.find(id) else panic("the party is from this circle")
    _ = @players.swap_remove(id)
    id = @open_account(@circles[at].average_talent, edit rng)
    @circles[at].friends[place] = id
  }

  party
}

// An arrival is never turned away, so the population grows if it's too small for the traffic.
fn Population.circle_with_offline(
  edit self,
  size: Size,
  online: Set<PlayerId>,
  edit rng: random.Rng,
) -> Size {
  for _ in 0..circles_to_try {
    at = rng.below(@circles.size)
    if @circles[at].friends.count(id => not online.has(id)) >= size { return at }
  }

  @add_circle(edit rng)
  @circles.size - 1
}

// What the matchmaker may know of a party. A player whose friends have taken every seat of their
// favorite role offers to play any, so the party always fits on one team.
pub fn Population.members(self, party: [PlayerId], lineup: [Role]) -> List<Member> {
  var members = List<Member>()
  for id in party {
    player = @players[id]
    is_free = members.count(friend => friend.role == player.favorite_role)
      < lineup.count(seat => seat == player.favorite_role)
    role = if is_free { player.favorite_role } else { none }
    members.push(Member { player: id, rating: player.rating, role })
  }

  members
}

pub fn Population.skill(self, id: PlayerId) -> F64 {
  player = @players[id]
  @settings.skill.skill(player.talent, player.games_played)
}

// The talent that it takes to be in the best `percent` of players.
pub fn Population.top_talent(self, percent: Percent) -> F64 {
  best_first = @players.map((_, player) => player.talent).sorted_by(talent => -talent)
  count = (F64(best_first.size) * percent / 100.0).round().to_int() else panic("it's a share")
  if count == 0 { F64.infinity() } else { best_first[count - 1] }
}

pub fn Population.odds(self, game: Match) -> Odds {
  @settings.skill.odds(@skills(game.home), @skills(game.away))
}

fn Population.skills(self, side: Team) -> List<F64> {
  side.members().map(member => @skill(member.player))
}

pub fn Population.record_result(edit self, winners: Team, losers: Team) {
  expected = rating.expected_score(
    winners.members().map(member => member.rating),
    losers.members().map(member => member.rating),
  )

  @rate(winners, expected, won: true)
  @rate(losers, 1000 - expected, won: false)
}

fn Population.rate(edit self, side: Team, expected: rating.PerMille, won: Bool) {
  for member in side.members() {
    edit player = @players[member.player]
    player.rating += rating.change(@settings.ratings.step_after(player.games_played), expected, won)
    player.games_played += 1
  }
}
