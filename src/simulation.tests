import ./policy { Percent, Quiet, Top }
import ./rating
import ./replay { Record }
import ./scenario { MatchMinutes, PlayAgain, TeamRole, Terms }
import ./skill

// The example, with few enough accounts that the same players keep coming back.
fn small_scenario() -> Scenario {
  Scenario { ..scenario.parse(scenario.example), accounts: 100 }
}

fn record_of(given: Scenario, policy_at: Int, seed: Int, hours: Int) -> Record {
  policy = given.policies[policy_at]
  var simulation = Simulation(given, policy, seed), searches = List<Search>(), online = List<F64>()
  var midnights = List<Map<PlayerId, Int>>()
  for number in 0..hours {
    if number % 24 == 0 {
      ratings = simulation.population.players.map((id, player) => (id, player.rating))
      midnights.push(Map.of_pairs(ratings))
    }

    hour = simulation.play_hour()
    searches.extend(hour.searches)
    online.push(hour.online)
  }

  Record {
    scenario: given,
    policy,
    searches: searches + simulation.unfinished(),
    online,
    midnights,
  }
}

fn play(given: Scenario, policy_at: Int, seed: Int, hours: Int = 4) -> List<Search> {
  record_of(given, policy_at, seed, hours).searches
}

// Checks the record of a run against the rules, without the lobby's help.
fn audit(searches: [Search], roles: [TeamRole]) {
  var free_at = Map<PlayerId, Int>(), seats = Map<MatchId, List<(Side, Role)>>()
  for search in searches {
    expect search.party.joined <= search.ended
    for at, member in search.party.members {
      expect (free_at.get(member.player) else 0) <= search.party.joined
      free_at[member.player] = search.ended
      :played(game) = search.outcome else continue
      free_at[member.player] = game.ends
      expect member.role is none or member.role == game.roles[at]
      seats.get_or_insert(game.id, []).push((game.side, game.roles[at]))
    }
  }

  for _, taken in seats {
    for role, wanted in roles {
      for side in Side.all {
        expect taken.count(seat => seat == (side, role)) == wanted.per_team
      }
    }
  }
}

test "under each policy, matches are full, in range and even, and nobody is in two places" {
  given = small_scenario()
  record = record_of(given, each(0..5), seed: each(1, 2), hours: 4)
  expect record.searches.any(search => search.outcome is :played(_))
  audit(record.searches, given.roles)
  record.check_online()
  record.check_ranges()
  record.check_teams()
}

type Seats = Int where 1 <= it <= 3

// The team and its parties are small so that a run is quick. All else can be anything that's
// allowed.
test "the rules hold for any teams, skills, patience and policy" (
  seats: [Seats; 2],
  party_weights: [Bool; 5],
  skills: skill.Model,
  ratings: rating.Rules,
  patience: arrivals.Patience,
  policy: Policy,
  percents: [Percent; 3],
  seed: Int,
) {
  var party_sizes = List<arrivals.Weight>()
  for is_used in party_weights[..seats.sum() - 1] {
    party_sizes.push(if is_used { 1.0 } else { 0.0 })
  }

  party_sizes.push(1.0)

  small = small_scenario()
  given = Scenario {
    ..small,
    accounts: 1,
    roles: [
      TeamRole { name: "front", per_team: seats[0], popularity: 1.0 },
      TeamRole { name: "back", per_team: seats[1], popularity: 2.0 },
    ],
    party_sizes,
    newcomer_percent: percents[0],
    flexible_percent: percents[1],
    terms: Terms { top_percent: percents[2] },
    skill: skills,
    ratings,
    patience,
    search_every_seconds: 60,
    policies: [policy],
  }

  record = record_of(given, 0, seed, hours: 1)
  audit(record.searches, given.roles)
  record.check_ratings()
  record.check_newcomers()
  record.check_top_rated()
  record.check_online()
  record.check_ranges()
  record.check_teams()
}

// The example with matches of a minute or two, so that players have long careers in a short run.
fn brisk_scenario() -> Scenario {
  Scenario {
    ..small_scenario(),
    match_minutes: MatchMinutes { shortest: 1, longest: 2 },
    play_again_percent: PlayAgain { after_win: 90.0, after_loss: 85.0, after_lopsided_loss: 80.0 },
  }
}

test "every rating that the matchmaker sees follows from wins and losses alone" {
  record = record_of(brisk_scenario(), policy_at: each(2, 4), seed: 1, hours: 6)
  expect record.turns().count(turn => turn.games_played > 40) > 100
  record.check_ratings()
}

test "games are decided by talent, less what's left of each player's handicap" {
  given = Scenario {
    ..brisk_scenario(),
    accounts: 400,
    newcomer_percent: 0.0,
    terms: Terms { newcomer_games: 7, top_percent: 20.0 },
  }

  // With no handicap, a player's skill is their talent.
  learned = Scenario { ..given, skill: skill.Model { ..given.skill, newcomer_handicap: 0 } }
  twin = Simulation(learned, learned.policies[4], 1).population
  best_first = twin.players.map((id, _) => twin.skill(id)).sorted_by(talent => -talent)

  record = record_of(given, policy_at: 4, seed: 1, hours: 6)
  expect record.turns().any(turn => turn.games_played > given.skill.learning_games)

  // At the first midnight, everyone has the whole handicap.
  top_skill = best_first[80 - 1] - F64(given.skill.newcomer_handicap)
  record.check_skills(id => twin.skill(id), top_skill)
  record.check_newcomers()
}

test "someone who joins later starts unrated, and with the whole handicap" {
  brisk = brisk_scenario()
  given = Scenario {
    ..brisk,
    newcomer_percent: 20.0,
    skill: skill.Model { ..brisk.skill, spread: 0, friend_spread: 0, learning_games: 5 },
  }

  record = record_of(given, policy_at: 4, seed: 1, hours: 4)
  expect record.turns().count(turn => turn.games_played == 0) > 200
  record.check_skills(_ => 0.0, top_skill: -F64(given.skill.newcomer_handicap))
  record.check_newcomers()
  record.check_ratings()
}

test "the quiet rate applies exactly while fewer than its number of players are online" {
  // Either rate may be the faster one.
  (usual_rate, quiet_rate) = each((10, 300), (300, 10))
  policy = Policy {
    name: "night",
    start_range: 20,
    widen_per_minute: usual_rate,
    mutual: each(false, true),
    quiet: Quiet { below_online: 14, widen_per_minute: quiet_rate },
  }

  given = Scenario {
    ..brisk_scenario(),
    // Quiet hours and busy ones take turns, so the number online keeps crossing the line.
    arrivals: [List.filled_by(24, hour => if hour % 2 == 0 { 20.0 } else { 90.0 })],
    roles: [TeamRole { name: "any", per_team: 2, popularity: 1.0 }],
    party_sizes: [2.0, 1.0],
    search_every_seconds: 15,
    policies: [policy],
  }

  record = record_of(given, 0, seed: each(1, 2), hours: 8)
  online = record.online_by_second()
  expect online.count(players => players < 14) > 3600
  expect online.count(players => players >= 14) > 3600
  record.check_ranges()
  record.check_no_match_was_missed()
}

const favoring = Policy {
  name: "favoring",
  start_range: 20,
  widen_per_minute: 5,
  top: Top { percent: 20.0, widen_per_minute: 90 },
}

// Players come only around midnight, so that many searches span it. Accounts keep being replaced.
fn around_midnight(policy: Policy) -> Scenario {
  Scenario {
    ..brisk_scenario(),
    arrivals: [List.filled_by(24, hour => if hour is 0 | 23 { 60.0 } else { 0.0 })],
    accounts: 60,
    newcomer_percent: 10.0,
    roles: [TeamRole { name: "any", per_team: 2, popularity: 1.0 }],
    party_sizes: [2.0, 1.0],
    search_every_seconds: 60,
    policies: [policy],
  }
}

test "the top rate goes to each midnight's best rated, and lasts for a whole search" {
  policy = Policy {
    ..favoring,
    mutual: each(false, true),
    max_range: each(none, some(150)),
    quiet: Quiet { below_online: 10, widen_per_minute: each(0, 200) },
  }

  record = record_of(around_midnight(policy), 0, seed: 1, hours: 3 * 24 + 1)
  record.check_top_rated()
  record.check_ranges()
  record.check_no_match_was_missed()

  // Everyone ties on the first day, so only the later ones tell players apart.
  later = record.searches.filter(search => search.ended >= 24 * 3600)
  has_top_rated = each(false, true)
  expect later.count(search => search.party.has_top_rated == has_top_rated) > 100
  expect later.any(search => {
    search.party.has_top_rated == has_top_rated
      and search.party.joined / 86_400 < search.ended / 86_400
  })
}

test "a seed gives the same run each time, and another seed doesn't" {
  given = small_scenario()
  expect play(given, 1, seed: 7) == play(given, 1, seed: 7)
  expect play(given, 1, seed: 7) != play(given, 1, seed: 8)
}

test "another seed has other players" {
  given = small_scenario()
  expect Simulation(given, given.policies[0], 7).population.top_skill(5.0)
    != Simulation(given, given.policies[0], 8).population.top_skill(5.0)
}

// Who arrives in the first four hours, with no policy in sight.
fn arrivals_in(given: Scenario, seed: Int) -> List<Arrival> {
  var rng = random.stream(seed, 1), arrived = List<Arrival>()
  for hour in 0..4 {
    arrived.append(
      arrivals.during(hour, given.arrivals, given.party_sizes, given.patience, edit rng)
    )
  }

  arrived
}

test "every policy meets the same arrivals, and records each search once" {
  never_again = PlayAgain { after_win: 0.0, after_loss: 0.0, after_lopsided_loss: 0.0 }
  given = Scenario { ..small_scenario(), play_again_percent: never_again }
  searches = play(given, each(0..5), seed: 3)
  expect searches.map(search => (search.party.joined, search.party.members.size)).sorted()
    == arrivals_in(given, seed: 3).map(arrival => (arrival.at, Int(arrival.size))).sorted()
}

test "a party that queues again is whole and as patient as before, and changes no arrival" {
  // With this many accounts, no arrival draws a party in the very second that its match ends.
  given = Scenario { ..small_scenario(), accounts: 20_000 }
  var to_come = arrivals_in(given, seed: 3), gave_up_later = 0

  // The patience of each party that has had a match, by when that ends and who is in it.
  var returning = Map<(Int, List<PlayerId>), List<Int>>()
  arrived = to_come.group_by(arrival => (arrival.at, Int(arrival.size)))
  for search in play(given, each(0..5), seed: 3) {
    (joined, players) = (search.party.joined, players_of(search))
    is_back = returning.has((joined, players))
    if not is_back {
      at = to_come.find_where(arrival => arrival.at == joined and arrival.size == players.size)
      _ = to_come.remove(at else panic("a party that isn't back whole is an arrival"))
    }

    // The record doesn't tell apart two parties of one size that arrive in the same second.
    patiences = returning.get((joined, players))
      else arrived[(joined, players.size)].map(arrival => arrival.patience)
    waited = search.ended - joined
    if search.outcome is :played(game) { returning[(game.ends, players)] = patiences }
    if search.outcome is :gave_up {
      expect patiences.has(waited)
      if is_back { gave_up_later += 1 }
    } else {
      expect patiences.any(patience => waited <= patience)
    }
  }

  expect to_come.is_empty() and gave_up_later > 0
}

// Who was matched with whom, and when, leaving out all that hidden skill decides.
fn pairings(searches: [Search]) -> List<(Party, Int, (MatchId, Side)?)> {
  searches.map(search => {
    place = if search.outcome is :played(game) { some((game.id, game.side)) } else { none }
    (search.party, search.ended, place)
  })
}

test "if results move neither ratings nor players, hidden skill makes no difference to matches" {
  unmoved = Scenario {
    ..small_scenario(),
    ratings: rating.Rules { step: 0, placement_step: 0 },
    play_again_percent: PlayAgain { after_win: 70.0, after_loss: 70.0, after_lopsided_loss: 70.0 },
  }

  all_equal = Scenario { ..unmoved, skill: skill.Model { spread: 0, friend_spread: 0 } }
  expect pairings(play(unmoved, 1, seed: 1)) == pairings(play(all_equal, 1, seed: 1))
  expect play(unmoved, 1, seed: 1) != play(all_equal, 1, seed: 1)
}

test "nor does hidden skill decide who gets the top rate" {
  unmoved = Scenario {
    ..around_midnight(favoring),
    ratings: rating.Rules { step: 0, placement_step: 0 },
    play_again_percent: PlayAgain { after_win: 70.0, after_loss: 70.0, after_lopsided_loss: 70.0 },
  }

  all_equal = Scenario { ..unmoved, skill: skill.Model { spread: 0, friend_spread: 0 } }
  expect pairings(play(unmoved, 0, seed: 1, hours: 49))
    == pairings(play(all_equal, 0, seed: 1, hours: 49))
}

test "a party that can't be matched waits as long as its patience, and no longer" {
  patience = arrivals.Patience { typical_seconds: 200, spread: 1.0 }
  searches = play(Scenario { ..small_scenario(), party_sizes: [0.0, 1.0], patience }, 4, seed: 1)
  expect searches.size > 100
  for search in searches {
    expect search.ended == min(search.party.joined + 200, 4 * 3600)
    expect search.outcome == if search.ended < 4 * 3600 { :gave_up } else { :still_waiting }
  }
}

test "whether a party plays again depends on how its game went" {
  (kind, lopsided_from) = (each(0..3), each(60.0, 75.0))
  play_again_percent = PlayAgain {
    after_win: if kind == 0 { 100.0 } else { 0.0 },
    after_loss: if kind == 1 { 100.0 } else { 0.0 },
    after_lopsided_loss: if kind == 2 { 100.0 } else { 0.0 },
    lopsided_from,
  }

  searches = play(Scenario { ..small_scenario(), accounts: 5000, play_again_percent }, 4, seed: 1)
  joins = Set.of(searches.map(search => (search.party.joined, players_of(search))))
  for search in searches {
    :played(game) = search.outcome else continue
    if game.ends >= 4 * 3600 { continue }
    rivals_chance = 1.0 - game.win_chance
    how_it_went = if game.won { 0 } else if rivals_chance < lopsided_from / 100.0 { 1 } else { 2 }
    expect joins.has((game.ends, players_of(search))) == (how_it_went == kind)
  }
}

test "the given share of parties plays again, and a match lasts from its shortest to its longest" {
  play_again_percent = PlayAgain { after_win: 60.0, after_loss: 60.0, after_lopsided_loss: 60.0 }
  given = Scenario { ..brisk_scenario(), accounts: 5000, play_again_percent }
  searches = play(given, 4, seed: 1, hours: 24)
  joins = Set.of(searches.map(search => (search.party.joined, players_of(search))))
  var lengths = List<Int>(), played_again = 0
  for search in searches {
    :played(game) = search.outcome else continue
    lengths.push(game.ends - search.ended)
    if joins.has((game.ends, players_of(search))) { played_again += 1 }
  }

  expect 58 * lengths.size < 100 * played_again < 62 * lengths.size
  expect lengths.min() == 60 and lengths.max() == 120
}

fn players_of(search: Search) -> List<PlayerId> {
  search.party.members.map(member => member.player)
}

test "favorites win as often as their odds say, and the best players climb" {
  given = Scenario { ..small_scenario(), accounts: 1000, party_sizes: [1.0] }
  var favored = 0.0, expected_wins = 0.0, wins = 0.0, top_ratings = List<Int>()
  for search in play(given, 4, seed: 1, hours: 48) {
    :played(game) = search.outcome else continue
    if search.standings[0].is_top_by_skill and search.ended > 40 * 3600 {
      top_ratings.push(search.party.rating())
    }

    if game.win_chance <= 0.5 { continue }
    favored += 1.0
    expected_wins += game.win_chance
    if game.won { wins += 1.0 }
  }

  expect expected_wins / favored > 0.6 and (wins - expected_wins).abs() / favored < 0.02
  expect top_ratings.sum() / top_ratings.size > 1700
}

test "about one search in twenty is a top player's, however many accounts there were at first" {
  // One account soon grows to hundreds. Of 20,000, most still have their handicap.
  given = Scenario { ..small_scenario(), accounts: each(1, 20_000), party_sizes: [1.0] }
  second_day = play(given, 4, seed: 1, hours: 48).filter(search => search.ended >= 24 * 3600)
  by_top_players = second_day.count(search => search.standings[0].is_top_by_skill)
  expect 35 * second_day.size < 1000 * by_top_players < 70 * second_day.size
}

test "a top player ranks within the given share of everyone who had an account that morning" (
  accounts: u8,
  skills: skill.Model,
  newcomer_percent: Percent,
  top_percent: Percent,
  seed: Int,
) {
  given = Scenario {
    ..small_scenario(),
    arrivals: [List.filled(24, 30.0)],
    accounts: 1 + Int(accounts),
    newcomer_percent,
    party_sizes: [1.0],
    roles: [TeamRole { name: "duelist", per_team: 1, popularity: 1.0 }],
    skill: skills,
    // A match outlasts the hour that it begins in, so its players' skill is then as it was.
    match_minutes: MatchMinutes { shortest: 61, longest: 70 },
    search_every_seconds: 300,
    terms: Terms { top_percent },
  }

  var simulation = Simulation(given, given.policies[4], seed), at_midnight = List<F64>()
  for hour in 0..50 {
    if hour % 24 == 0 {
      at_midnight = simulation.population.players.map((id, _) => simulation.population.skill(id))
    }

    places = (F64(at_midnight.size) * top_percent / 100.0).round()
    for search in simulation.play_hour().searches {
      if search.outcome is not :played(_) { continue }
      own = simulation.population.skill(search.party.members[0].player)
      expect search.standings[0].is_top_by_skill
        == (F64(at_midnight.count(other => other > own)) < places)
    }
  }
}

test "games and arrivals don't share their random numbers" {
  given = small_scenario()
  var simulation = Simulation(given, given.policies[0], each(0..3))
  expect simulation.games_rng.next() != simulation.arrivals_rng.next()
}

// All that happened in a run, leaving out what the report calls each player.
fn events(record: Record) -> (List<(Party, Int, Outcome)>, List<F64>) {
  (record.searches.map(search => (search.party, search.ended, search.outcome)), record.online)
}

test "no choice of terms changes who plays whom, when, or who wins" (terms: Terms, seed: u8) {
  usual = Scenario { ..brisk_scenario(), search_every_seconds: 30 }
  expect events(record_of(Scenario { ..usual, terms }, 4, Int(seed), hours: 1))
    == events(record_of(usual, 4, Int(seed), hours: 1))
}

test "nor does the report's share of top players change who gets the top rate" {
  usual = around_midnight(favoring)
  terms = Terms { top_percent: each(0.0, 20.0, 100.0) }
  expect events(record_of(Scenario { ..usual, terms }, 0, seed: 1, hours: 49))
    == events(record_of(usual, 0, seed: 1, hours: 49))
}

data Abandoned {}

test "a run with a long queue can be abandoned in the middle of an hour" {
  // Pairs can't make up a team of five, so they all wait.
  given = Scenario { ..small_scenario(), party_sizes: [0.0, 1.0] }
  var simulation = Simulation(given, given.policies[1], 1), checkpoints = 0
  expect simulation.play_hour(() => {
    checkpoints += 1
    if checkpoints == 2 { fail Abandoned {} }
  }) fails Abandoned {}

  expect 0 < simulation.now < 1800
}
