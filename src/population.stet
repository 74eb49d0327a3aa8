// Everyone who has an account. A player's talent is private to this module, and what it hands to
// the lobby has only a rating and a role.
import random
import sorted
import ./arrivals { Weight }
import ./lobby { Match }
import ./policy { Percent }
import ./rating
import ./skill { Odds }
import ./team { Member, PlayerId, Role, Team }

pub type Headcount = Int where 1 <= it <= 10_000_000

pub data Settings {
  accounts: Headcount,
  largest_party: Headcount,
  newcomer_percent: Percent,
  flexible_percent: Percent,
  role_popularity: List<Weight>,
  skill: skill.Model,
  ratings: rating.Rules,
}

// How many circles an arrival tries before it decides that everyone is online already.
const circles_to_try = 30

pub type Player {
  pub readonly rating: Int = rating.start,
  pub readonly games_played: Size = 0,
  favorite_role: Role?,
  talent: F64,
}

// Friends of similar talent. A party is some of one circle.
type Circle { average_talent: F64, friends: List<PlayerId> }

pub type Population {
  settings: Settings,
  pub readonly players: Map<PlayerId, Player> = Map(),
  circles: List<Circle> = [],
  accounts_opened: Int = 0,
}
  claim every id, _ in @players { Int(id) <= @accounts_opened }
  // Only a result changes a player, and a new account is unrated whatever its talent.
  claim every method except [record_result, rate] {
    @accounts_opened >= old @accounts_opened and every id, player in @players {
      is_new = Int(id) > old @accounts_opened
      if is_new { is_unrated(player) } else { identical((old @players).get(id), some(player)) }
    }
  }

spec fn is_unrated(player: Player) -> Bool { player.rating == 1500 and player.games_played == 0 }

pub fn Population.new(take settings: Settings, edit rng: random.Rng) -> Population {
  claim every _, player in result.players { is_unrated(player) }

  var population = Population { settings }
  while population.players.size < population.settings.accounts { population.add_circle(edit rng) }
  population
}

fn Population.add_circle(edit self, edit rng: random.Rng) {
  var circle = Circle { average_talent: @settings.skill.draw_circle(edit rng), friends: [] }
  for _ in 0..@settings.largest_party {
    circle.friends.push(@open_account(circle.average_talent, edit rng))
  }

  @circles.push(circle)
}

fn Population.open_account(edit self, circle_talent: F64, edit rng: random.Rng) -> PlayerId {
  talent = @settings.skill.draw_talent(circle_talent, edit rng)
  is_flexible = rng.chance(@settings.flexible_percent / 100.0)
  role = rng.weighted(@settings.role_popularity.map(weight => F64(weight)))
    else panic("some role has a weight")

  @accounts_opened += 1
  id = PlayerId(@accounts_opened)
  @players[id] = Player { talent, favorite_role: if is_flexible { none } else { role } }
  id
}

// Picks friends who aren't online. A newcomer takes the place of a player who has quit for good,
// so the population keeps its size.
pub fn Population.gather(
  edit self,
  size: Size,
  online: Set<PlayerId>,
  edit rng: random.Rng,
) -> List<PlayerId> {
  require 1 <= size <= @settings.largest_party

  at = @circle_with_offline(size, online, edit rng)
  var party = rng.sample(@circles[at].friends.filter(id => not online.has(id)), size)
  for edit id in party {
    if not rng.chance(@settings.newcomer_percent / 100.0) { continue }
    place = @circles[at].friends.find(id) else panic("the party is from this circle")
    _ = @players.swap_remove(id)
    id = @open_account(@circles[at].average_talent, edit rng)
    @circles[at].friends[place] = id
  }

  party
}

// An arrival is never turned away, so the population grows if it's too small for the traffic.
fn Population.circle_with_offline(
  edit self,
  size: Size,
  online: Set<PlayerId>,
  edit rng: random.Rng,
) -> Size {
  for _ in 0..circles_to_try {
    at = rng.below(@circles.size)
    if @circles[at].friends.count(id => not online.has(id)) >= size { return at }
  }

  @add_circle(edit rng)
  @circles.size - 1
}

// What the matchmaker may know of a party. A player whose friends have taken every seat of their
// favorite role offers to play any, so the party always fits on one team.
pub fn Population.members(self, party: [PlayerId], lineup: [Role]) -> List<Member> {
  // Talent has no say in any of it.
  claim result.size == party.size and every at, member in result {
    member.player == party[at]
      and @players.get(party[at]) is some(player)
      and member.rating == player.rating
      and member.role == role_to_ask_for(player.favorite_role, result[..at], lineup)
  }

  var members = List<Member>()
  for id in party {
    player = @players[id]
    is_free = members.count(friend => friend.role == player.favorite_role)
      < lineup.count(seat => seat == player.favorite_role)
    role = if is_free { player.favorite_role } else { none }
    members.push(Member { player: id, rating: player.rating, role })
  }

  members
}

spec fn role_to_ask_for(favorite: Role?, friends: [Member], lineup: [Role]) -> Role? {
  taken = friends.count(friend => friend.role == favorite)
  if taken < lineup.count(seat => seat == favorite) { favorite } else { none }
}

pub fn Population.skill(self, id: PlayerId) -> F64 {
  player = @players[id]
  @settings.skill.skill(player.talent, player.games_played)
}

// The skill that it takes to be in the best `percent` of players, as they are now.
pub fn Population.top_skill(self, percent: Percent) -> F64 {
  var skills =
    @players.map((_, player) => @settings.skill.skill(player.talent, player.games_played))
  count = places_by_skill(skills.size, percent)
  if count == 0 { return F64.infinity() }
  sorted.select_nth(edit skills, count - 1, (a, b) => a > b)
  skills[count - 1]
}

// How many accounts the report calls top players. This rounds a product of floats, so it can put a
// half on the other side than `places_by_rating` does: 2.3% of 1,500 is 34 here, and 35 there. Both
// answers show in the output, so the two can't be merged.
fn places_by_skill(accounts: Size, percent: Percent) -> Int {
  (F64(accounts) * percent / 100.0).round().to_int() else panic("it's a share")
}

// The best `percent` of accounts by rating, as they are now, and all who tie with the last of them.
pub fn Population.top_rated(self, percent: Percent) -> Set<PlayerId> {
  // Talent has no say in it.
  claim are_best_rated(result, @players, places_by_rating(@players.size, percent))

  @best_rated(places_by_rating(@players.size, percent))
}

// Whether `best` has just the players who have fewer than `count` rated above them.
spec fn are_best_rated(best: Set<PlayerId>, players: Map<PlayerId, Player>, count: Int) -> Bool {
  (every id in best { players.has(id) }) and every id, player in players {
    best.has(id) == (players.values().count(other => other.rating > player.rating) < count)
  }
}

fn Population.best_rated(self, count: Size) -> Set<PlayerId> {
  claim are_best_rated(result, @players, count)

  if count == 0 { return Set() }
  ratings = @players.values().map(player => player.rating)
  prove every points: Int {
    ratings.count(other => other > points)
      == @players.values().count(other => other.rating > points)
  }

  bar = nth_highest(ratings, count)
  prove every points: Int {
    (points >= bar) == (@players.values().count(other => other.rating > points) < count)
  }

  var best = Set<PlayerId>()
  for id, player in @players {
    if player.rating >= bar { best.add(id) }
  }

  prove every id, player in @players { best.has(id) == (player.rating >= bar) }
  best
}

fn nth_highest(take ratings: List<Int>, place: Size) -> Int {
  require 1 <= place <= ratings.size

  claim every points: Int {
    (points >= result) == ((old ratings).count(other => other > points) < place)
  }

  ratings.sort_by_int(points => points)
  at = ratings.size - place
  prove every points: Int {
    (points >= ratings[at]) == (ratings.count(other => other > points) < place)
  } by {
    prove if points >= ratings[at] { ratings[..at + 1].count(other => other > points) == 0 }
    prove if points < ratings[at] { ratings[at..].count(other => other > points) == place }
  }

  ratings[at]
}

// How many accounts get a policy's top rate, rounded to the nearest, halves up. Rounding a product,
// as `places_by_skill` does, would miss some halves, since in floats 2.3% of 1,500 is just under
// 34.5. So this works out the percentage that's halfway, which is the same float as writing it is.
fn places_by_rating(accounts: Size, percent: Percent) -> Size {
  whole = (F64(accounts) * percent / 100.0).floor().to_int() else panic("it's a share")
  halfway = F64(100 * whole + 50) / F64(accounts)
  if percent >= halfway { whole + 1 } else { whole }
}

pub fn Population.odds(self, game: Match) -> Odds {
  @settings.skill.odds(@skills(game.home), @skills(game.away))
}

fn Population.skills(self, side: Team) -> List<F64> {
  side.members().map(member => @skill(member.player))
}

pub fn Population.record_result(edit self, winners: Team, losers: Team) {
  // A rating moves by the formula, which is given only ratings, games played and who won.
  claim every id: PlayerId {
    expected = rating.expected_score(
      winners.members().map(member => member.rating),
      losers.members().map(member => member.rating),
    )

    (was, now) = ((old @players).get(id), @players.get(id))
    (wins, losses) = (seats_of(id, winners.members()), seats_of(id, losers.members()))
    (if wins == 0 and losses == 0 { identical(now, was) })
      and (if wins == 1 and losses == 0 { is_rated(was, now, @settings.ratings, expected, true) })
      and if wins == 0 and losses == 1 {
        is_rated(was, now, @settings.ratings, 1000 - expected, false)
      }
  }

  expected = rating.expected_score(
    winners.members().map(member => member.rating),
    losers.members().map(member => member.rating),
  )

  @rate(winners, expected, won: true)
  @rate(losers, 1000 - expected, won: false)
}

fn Population.rate(edit self, side: Team, expected: rating.PerMille, won: Bool) {
  claim identical(@settings, old @settings)
  claim every id: PlayerId {
    (was, now, seats) = ((old @players).get(id), @players.get(id), seats_of(id, side.members()))
    (if seats == 0 { identical(now, was) })
      and if seats == 1 { is_rated(was, now, @settings.ratings, expected, won) }
  }

  members = side.members()
  for at, member in members {
    invariant every id: PlayerId {
      (was, now, seats) = ((old @players).get(id), @players.get(id), seats_of(id, members[..at]))
      (if seats == 0 { identical(now, was) })
        and if seats == 1 { is_rated(was, now, @settings.ratings, expected, won) }
    }

    edit player = @players[member.player]
    player.rating += rating.change(@settings.ratings.step_after(player.games_played), expected, won)
    player.games_played += 1
  }
}

// The lobby proves that this is never above 1 in a match.
spec fn seats_of(id: PlayerId, members: [Member]) -> Int {
  members.count(member => member.player == id)
}

// Whether one game, and nothing else, took a player from `was` to `now`.
spec fn is_rated(
  was: Player?,
  now: Player?,
  rules: rating.Rules,
  expected: rating.PerMille,
  won: Bool,
) -> Bool {
  (some(before), some(after)) = (was, now) else return false
  step = if before.games_played < rules.placement_games { rules.placement_step } else { rules.step }
  after.rating == before.rating + rating.change(step, expected, won)
    and after.games_played == before.games_played + 1
    and after.favorite_role == before.favorite_role
    and identical(after.talent, before.talent)
}
