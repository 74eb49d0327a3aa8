// Goes back over the record of a run, and works out by the README's rules what should have happened
// in it. It calls none of the code that it checks, so that one slip can't be in both.
import ./lobby { MatchId }
import ./packing { Side }
import ./scenario { Scenario }
import ./simulation { Game, Search, Standing }
import ./team { Member, Party, PlayerId }

// A run from its first second. `searches` is in the order that they ended.
pub data Record { scenario: Scenario, searches: List<Search> }

// One player's part in a search, and how many games they had played before it.
pub data Turn { member: Member, standing: Standing, games_played: Int, game: Game? }

pub fn Record.turns(self) -> List<Turn> {
  var turns = List<Turn>(), games = Map<PlayerId, Int>()
  for search in @searches {
    game = if search.outcome is :played(played) { some(played) } else { none }
    for at, member in search.party.members {
      games_played = games.get(member.player) else 0
      turns.push(Turn { member, standing: search.standings[at], games_played, game })
      if game is not none { games.increment(member.player) }
    }
  }

  turns
}

// The players of each team.
fn teams_in(turns: [Turn]) -> Map<(MatchId, Side), List<Turn>> {
  var teams = Map<(MatchId, Side), List<Turn>>()
  for turn in turns {
    if turn.game is some(game) { teams.get_or_insert((game.id, game.side), []).push(turn) }
  }

  teams
}

fn opposite(side: Side) -> Side {
  if side == :home { :away } else { :home }
}

fn average(numbers: [F64]) -> F64 { numbers.sum() / F64(numbers.size) }

// A lead of 400 wins ten games for each loss.
fn chance_with(lead: F64) -> F64 { 1.0 / (1.0 + 10.0.pow(-lead / 400.0)) }

// Every rating that the matchmaker saw has to follow from who beat whom, and from nothing else.
pub fn Record.check_ratings(self) {
  (turns, rules) = (@turns(), @scenario.ratings)
  teams = teams_in(turns)
  var ratings = Map<PlayerId, Int>()
  for turn in turns {
    expect turn.member.rating == (ratings.get(turn.member.player) else 1500)
    game = turn.game else continue

    winner = if game.won { game.side } else { opposite(game.side) }
    lead = average(teams[(game.id, winner)].map(each => F64(each.member.rating)))
      - average(teams[(game.id, opposite(winner))].map(each => F64(each.member.rating)))
    surprise = 1000.0 - (1000.0 * chance_with(lead)).round()
    step = if turn.games_played < rules.placement_games { rules.placement_step } else { rules.step }
    points = (F64(step) * surprise / 1000.0).round().to_int() else panic("it's at most a step")
    ratings[turn.member.player] = turn.member.rating + if game.won { points } else { -points }
  }
}
