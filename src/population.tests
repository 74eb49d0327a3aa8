import ./team { Party }

const trios = Settings {
  accounts: 6,
  largest_party: 3,
  newcomer_percent: 0.0,
  flexible_percent: 0.0,
  role_popularity: [0.0, 1.0],
  skill: skill.Model { spread: 300, friend_spread: 100 },
  ratings: rating.Rules { step: 20, placement_step: 100, placement_games: 1 },
}

test "every arrival finds players who are offline, however few accounts there are" (
  seed: u8,
  has_newcomers: Bool,
) {
  var rng = random.new(seed), online = Set<PlayerId>()
  settings = Settings { ..trios, newcomer_percent: if has_newcomers { 50.0 } else { 0.0 } }
  var population = Population(settings, edit rng)
  for size in [1, 3, 2, 2, 1, 3, 1] {
    before = online.size
    online.extend(population.gather(size, online, edit rng))
    expect online.size == before + size and online.all(id => population.players.has(id))
  }
}

test "a newcomer replaces a player" {
  var rng = random.new(1)
  var population = Population(Settings { ..trios, newcomer_percent: 100.0 }, edit rng)
  expect population.gather(2, Set(), edit rng) == [PlayerId(7), PlayerId(8)]
  expect population.players.size == 6
}

test "a third friend who wants one of two seats offers to play anything" {
  var rng = random.new(1), population = Population(trios, edit rng)
  members = population.members(population.gather(3, Set(), edit rng), [0, 1, 1])
  expect members.map(member => member.role) == [1, 1, none]
}

fn Population.solo_team(self, id: Int) -> Team {
  Team { parties: [Party { members: @members([PlayerId(id)], [1]), joined: 0 }], roles: [1] }
}

test "a result moves each rating by that player's own step" {
  var rng = random.new(1), population = Population(trios, edit rng)
  population.record_result(population.solo_team(1), population.solo_team(2))
  population.record_result(population.solo_team(3), population.solo_team(1))
  expect [1, 2, 3, 4].map(id => population.players[PlayerId(id)].rating) == [1539, 1450, 1557, 1500]
}

test "the top skill is reached by the given share of players" {
  var rng = random.new(1), population = Population(Settings { ..trios, accounts: 300 }, edit rng)
  percent = each(0, 5, 100)
  bar = population.top_skill(F64(percent))
  expect population.players.count((id, _) => population.skill(id) >= bar) == 3 * percent
}

test "the top rated go by rating alone, and include all who tie with the last" {
  var rng = random.new(each(1, 2)), population = Population(trios, edit rng)
  expect population.top_rated(8.0).is_empty() and population.top_rated(9.0).size == 6

  // This leaves players 1 to 6 at 1539, 1450, 1557, 1500, 1500 and 1500.
  population.record_result(population.solo_team(1), population.solo_team(2))
  population.record_result(population.solo_team(3), population.solo_team(1))
  (percent, best): (F64, List<Int>) = each(
    (0.0, []),
    (24.9, [3]),
    (25.0, [1, 3]),
    (50.0, [1, 3, 4, 5, 6]),
    (91.0, [1, 3, 4, 5, 6]),
    (100.0, [1, 2, 3, 4, 5, 6]),
  )

  expect population.top_rated(percent) == Set.of(best.map(id => PlayerId(id)))
}

expect places_by_skill(1500, 2.3) == 34
expect places_by_rating(1500, 2.3) == 35 and places_by_rating(1500, 2.299) == 34

expect places_by_rating(400, 0.1) == 0
  and places_by_rating(400, 0.125) == 1
  and places_by_rating(400, 99.875) == 400

test "every percentage of up to three decimals is rounded as it's written, halves up" {
  accounts = each(1, 3, 250, 375, 1000, 1500, 6000, 50_000, 9_999_999, 10_000_000)
  for thousandths in 0..=100_000 {
    expect places_by_rating(accounts, F64(thousandths) / 1000.0)
      == (accounts * thousandths + 50_000) / 100_000
  }
}

test "favorite roles and flexible players come in the given shares" {
  settings = Settings {
    ..trios,
    accounts: 30_000,
    flexible_percent: 20.0,
    role_popularity: [1.0, 3.0],
  }

  var rng = random.new(1), population = Population(settings, edit rng)
  (role, expected) = each((none, 6000), (some(0), 6000), (some(1), 18_000))
  expect (population.players.count((_, player) => player.favorite_role == role) - expected).abs()
    < 300
}

test "the given share of arriving players are newcomers, and nobody else opens an account" {
  var rng = random.new(1), online = Set<PlayerId>(), newcomers = 0
  var population =
    Population(Settings { ..trios, accounts: 30_000, newcomer_percent: 10.0 }, edit rng)
  for _ in 0..5000 {
    party = population.gather(2, online, edit rng)
    newcomers += party.count(id => Int(id) > 30_000)
    online.extend(party)
  }

  expect 900 < newcomers < 1100 and population.players.size == 30_000
}

test "a party is made of friends, even if some are newcomers" {
  // Friends differ only by the spread among friends, which is 0 here.
  model = skill.Model { spread: 300, friend_spread: 0 }
  settings = Settings { ..trios, accounts: 300, newcomer_percent: 50.0, skill: model }
  var rng = random.new(1), population = Population(settings, edit rng), seen = Set<u64>()
  for _ in 0..50 {
    skills = population.gather(3, Set(), edit rng).map(id => population.skill(id))
    expect skills == List.filled(3, skills[0])
    seen.add(skills[0].bits())
  }

  expect seen.size > 25
}
