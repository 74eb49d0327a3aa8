import ./team { Party }

const trios = Settings {
  accounts: 6,
  largest_party: 3,
  newcomer_percent: 0.0,
  flexible_percent: 0.0,
  role_popularity: [0.0, 1.0],
  skill: skill.Model { spread: 300, friend_spread: 100 },
  ratings: rating.Rules { step: 20, placement_step: 100, placement_games: 1 },
}

test "every arrival finds players who are offline, however few accounts there are" (
  seed: u8,
  has_newcomers: Bool,
) {
  var rng = random.new(seed), online = Set<PlayerId>()
  settings = Settings { ..trios, newcomer_percent: if has_newcomers { 50.0 } else { 0.0 } }
  var population = Population(settings, edit rng)
  for size in [1, 3, 2, 2, 1, 3, 1] {
    before = online.size
    online.extend(population.gather(size, online, edit rng))
    expect online.size == before + size and online.all(id => population.players.has(id))
  }
}

test "a newcomer replaces a player" {
  var rng = random.new(1)
  var population = Population(Settings { ..trios, newcomer_percent: 100.0 }, edit rng)
  expect population.gather(2, Set(), edit rng) == [PlayerId(7), PlayerId(8)]
  expect population.players.size == 6
}

test "a third friend who wants one of two seats offers to play anything" {
  var rng = random.new(1), population = Population(trios, edit rng)
  members = population.members(population.gather(3, Set(), edit rng), [0, 1, 1])
  expect members.map(member => member.role) == [1, 1, none]
}

fn Population.solo_team(self, id: Int) -> Team {
  Team { parties: [Party { members: @members([PlayerId(id)], [1]), joined: 0 }], roles: [1] }
}

test "a result moves each rating by that player's own step" {
  var rng = random.new(1), population = Population(trios, edit rng)
  population.record_result(population.solo_team(1), population.solo_team(2))
  population.record_result(population.solo_team(3), population.solo_team(1))
  expect [1, 2, 3, 4].map(id => population.players[PlayerId(id)].rating) == [1539, 1450, 1557, 1500]
}

test "the top skill is reached by the given share of players" {
  var rng = random.new(1), population = Population(Settings { ..trios, accounts: 300 }, edit rng)
  percent = each(0, 5, 100)
  bar = population.top_skill(F64(percent))
  expect population.players.count((id, _) => population.skill(id) >= bar) == 3 * percent
}

test "favorite roles and flexible players come in the given shares" {
  settings = Settings {
    ..trios,
    accounts: 30_000,
    flexible_percent: 20.0,
    role_popularity: [1.0, 3.0],
  }

  var rng = random.new(1), population = Population(settings, edit rng)
  (role, expected) = each((none, 6000), (some(0), 6000), (some(1), 18_000))
  expect (population.players.count((_, player) => player.favorite_role == role) - expected).abs()
    < 300
}

test "the given share of arriving players are newcomers, and nobody else opens an account" {
  var rng = random.new(1), online = Set<PlayerId>(), newcomers = 0
  var population =
    Population(Settings { ..trios, accounts: 30_000, newcomer_percent: 10.0 }, edit rng)
  for _ in 0..5000 {
    party = population.gather(2, online, edit rng)
    newcomers += party.count(id => Int(id) > 30_000)
    online.extend(party)
  }

  expect 900 < newcomers < 1100 and population.players.size == 30_000
}

test "a party is made of friends, even if some are newcomers" {
  // Friends differ only by the spread among friends, which is 0 here.
  model = skill.Model { spread: 300, friend_spread: 0 }
  settings = Settings { ..trios, accounts: 300, newcomer_percent: 50.0, skill: model }
  var rng = random.new(1), population = Population(settings, edit rng), seen = Set<u64>()
  for _ in 0..50 {
    skills = population.gather(3, Set(), edit rng).map(id => population.skill(id))
    expect skills == List.filled(3, skills[0])
    seen.add(skills[0].bits())
  }

  expect seen.size > 25
}
