// Goes back over the record of a run, and works out by the README's rules what should have happened
// in it. It calls none of the code that it checks, so that one slip can't be in both.
import ./lobby { MatchId }
import ./policy { Policy }
import ./samples
import ./scenario { Scenario }
import ./seating { Side }
import ./simulation { Game, Search, Standing }
import ./skill
import ./team { Member, Party, PlayerId }

// A run from its first second. `searches` is in the order that they ended, and `online` has the
// average that the simulation gave for each hour. `midnights` has every account's rating as each
// day began.
pub data Record {
  scenario: Scenario,
  policy: Policy,
  searches: List<Search>,
  online: List<F64>,
  midnights: List<Map<PlayerId, Int>>,
}

// One player's part in a search, and how many games they had played before it.
pub data Turn { member: Member, standing: Standing, games_played: Int, game: Game? }

pub fn Record.turns(self) -> List<Turn> {
  var turns = List<Turn>(), games = Map<PlayerId, Int>()
  for search in @searches {
    game = if search.outcome is :played(played) { some(played) } else { none }
    for at, member in search.party.members {
      games_played = games.get(member.player) else 0
      turns.push(Turn { member, standing: search.standings[at], games_played, game })
      if game is not none { games.increment(member.player) }
    }
  }

  turns
}

// The players of each team.
fn teams_in(turns: [Turn]) -> Map<(MatchId, Side), List<Turn>> {
  var teams = Map<(MatchId, Side), List<Turn>>()
  for turn in turns {
    if turn.game is some(game) { teams.get_or_insert((game.id, game.side), []).push(turn) }
  }

  teams
}

fn opposite(side: Side) -> Side {
  if side == :home { :away } else { :home }
}

fn average(numbers: [F64]) -> F64 { numbers.sum() / F64(numbers.size) }

// A lead of 400 wins ten games for each loss.
fn chance_with(lead: F64) -> F64 { 1.0 / (1.0 + 10.0.pow(-lead / 400.0)) }

// Every rating that the matchmaker saw has to follow from who beat whom, and from nothing else.
pub fn Record.check_ratings(self) {
  (turns, rules) = (@turns(), @scenario.ratings)
  teams = teams_in(turns)
  var ratings = Map<PlayerId, Int>()
  for turn in turns {
    expect turn.member.rating == (ratings.get(turn.member.player) else 1500)
    game = turn.game else continue

    winner = if game.won { game.side } else { opposite(game.side) }
    lead = average(teams[(game.id, winner)].map(each => F64(each.member.rating)))
      - average(teams[(game.id, opposite(winner))].map(each => F64(each.member.rating)))
    surprise = 1000.0 - (1000.0 * chance_with(lead)).round()
    step = if turn.games_played < rules.placement_games { rules.placement_step } else { rules.step }
    points = (F64(step) * surprise / 1000.0).round().to_int() else panic("it's at most a step")
    ratings[turn.member.player] = turn.member.rating + if game.won { points } else { -points }
  }
}

// How many players were in the queue or in a match, in each second of the run.
pub fn Record.online_by_second(self) -> List<Int> {
  var online = List.filled(3600 * @online.size, 0), changes = Map<Int, Int>(), count = 0
  for search in @searches {
    left = if search.outcome is :played(game) { game.ends } else { search.ended }
    changes.get_or_insert(search.party.joined, 0) += search.party.members.size
    changes.get_or_insert(left, 0) -= search.party.members.size
  }

  for second in 0..online.size {
    count += changes.get(second) else 0
    online[second] = count
  }

  online
}

// The simulation counts who is online in the lobby, and not from the record. So the two disagree if
// a search is left out of the record, or is there twice.
pub fn Record.check_online(self) {
  expect @online == @online_by_second().chunks(3600).map(hour => F64(hour.sum()) / 3600.0)
}

// Each match began at one of the matchmaker's looks, within the range of one of its parties.
pub fn Record.check_ranges(self) {
  online = @online_by_second()
  for _, searches in @matches() {
    (now, parties) = (searches[0].ended, searches.map(search => search.party))
    expect now % @scenario.search_every_seconds == 0
    expect parties.any(searcher => {
      parties.all(other => samples.may_take(searcher, other, @policy, now, online[now]))
    })
  }
}

// After each look, nobody who was still waiting could have had a match. It's slow for large teams.
pub fn Record.check_no_match_was_missed(self) {
  (online, lineup) = (@online_by_second(), @scenario.lineup())
  for now in 0..online.size by @scenario.search_every_seconds {
    waiting = @searches.filter_map(search => {
      if search.party.joined <= now < search.ended { some(search.party) } else { none }
    })

    for searcher in waiting {
      others = waiting.filter(other => {
        other != searcher and samples.may_take(searcher, other, @policy, now, online[now])
      })

      expect not samples.can_complete([searcher], [], others, lineup)
    }
  }
}

// No other division of a match's parties would have been more even.
pub fn Record.check_teams(self) {
  for _, searches in @matches() {
    (home, away) = (parties_on(:home, searches), parties_on(:away, searches))
    expect samples.gap(home, away) == samples.smallest_gap(home + away, @scenario.lineup())
  }
}

// The searches that ended in each match.
fn Record.matches(self) -> Map<MatchId, List<Search>> {
  var matches = Map<MatchId, List<Search>>()
  for search in @searches {
    if search.outcome is :played(game) { matches.get_or_insert(game.id, []).push(search) }
  }

  matches
}

fn parties_on(side: Side, searches: [Search]) -> List<Party> {
  searches
    .filter(search => search.outcome is :played(game) and game.side == side)
    .map(search => search.party)
}

// A party has the top rate just if one of its players was rated highly enough at the midnight
// before it joined, whenever its search ended.
pub fn Record.check_top_rated(self) {
  for search in @searches {
    ratings = @midnights[search.party.joined / (24 * 3600)]
    places = (F64(ratings.size) * @policy.top.percent / 100.0).round()
    expect search.party.has_top_rated == search.party.members.any(member => {
      ratings.get(member.player) is some(own)
        and F64(ratings.count((_, other) => other > own)) < places
    })
  }
}

pub fn Record.check_newcomers(self) {
  for turn in @turns() {
    expect turn.standing.is_newcomer == (turn.games_played < @scenario.terms.newcomer_games)
  }
}

// Each game's odds and skill gap, and who is a top player, follow from talent and games played.
// `top_skill` is what it takes to be one, so the run has to end within its first day.
pub fn Record.check_skills(self, talent_of: fn(PlayerId) -> F64, top_skill: F64) {
  (turns, model) = (@turns(), @scenario.skill)
  teams = teams_in(turns)
  for turn in turns {
    own_skill = skill_in(turn, talent_of(turn.member.player), model)
    expect turn.standing.is_top_by_skill == (own_skill >= top_skill)
    game = turn.game else continue

    [ours, theirs] = [game.side, opposite(game.side)].map(side => {
      teams[(game.id, side)].map(each => skill_in(each, talent_of(each.member.player), model))
    }) else panic("there are two sides")

    everyone = (ours + theirs).sorted_by(skill => skill)
    expect is_near(game.skill_gap, everyone[everyone.size - 1] - everyone[0])
    expect is_near(game.win_chance, chance_with(strength(ours, model) - strength(theirs, model)))
    expect teams[(game.id, opposite(game.side))].all(rival => rival.game?.won == not game.won)
  }
}

fn skill_in(turn: Turn, talent: F64, model: skill.Model) -> F64 {
  games_to_go = max(model.learning_games - turn.games_played, 0)
  talent - F64(model.newcomer_handicap * games_to_go) / F64(model.learning_games)
}

fn strength(skills: [F64], model: skill.Model) -> F64 {
  best = skills.sorted_by(skill => -skill)[0]
  (model.carry_percent * best + (100.0 - model.carry_percent) * average(skills)) / 100.0
}

// Allows for nothing but rounding.
fn is_near(a: F64, b: F64) -> Bool { (a - b).abs() < 1e-9 }
