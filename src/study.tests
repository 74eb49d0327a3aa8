import ./lobby { MatchId }
import ./samples { party_of }
import ./simulation { Game }

const regular = Standing { is_newcomer: false, is_top_by_skill: false }

fn played(win_chance: F64) -> Outcome {
  :played(Game {
    id: MatchId(1),
    side: :home,
    roles: [],
    ends: 0,
    win_chance,
    skill_gap: 0.0,
    won: true,
  })
}

fn search_of(standings: [Standing], joined: Int) -> Search {
  party = party_of(List.filled(standings.size, none), joined: joined)
  Search { party, standings, ended: joined + 120, outcome: played(0.5) }
}

// How many searches each group gains from this one.
fn counts(search: Search) -> List<Int> {
  var results = SeedResults()
  results.add(search, Terms {})
  results.by_group.map(row => row.tally.searches)
}

test "each player counts in their own groups, by the hour that they joined" {
  newcomer = Standing { ..regular, is_newcomer: true }
  star = Standing { ..regular, is_top_by_skill: true }
  expect counts(search_of([newcomer, star, star], joined: 2 * 3600 - 1)) == [3, 1, 2, 0, 0]
  expect counts(search_of([regular], joined: 26 * 3600)) == [1, 0, 0, 1, 0]
  expect counts(search_of([regular, newcomer], joined: 7 * 3600 - 1)) == [2, 1, 0, 2, 2]
}

test "a game is lopsided by its odds, whoever won" {
  expect [0.0, 0.25, 0.26, 0.74, 0.75, 1.0].map(chance => judge(played(chance), Terms {}))
    == [:outmatched, :outmatched, :fair, :fair, :favored, :favored]
  expect judge(each(:gave_up, :still_waiting), Terms {}) == :no_match
}

test "a search counts in the hour that it began, unless it ended in the warm-up" {
  // In each day's last hour a player arrives every minute, waits an hour in vain and leaves.
  given = scenario.parse(`
    {
      "arrivals": [[0, 0, 0, 0, 0, 0, 0, 0, 0, 0, 0, 0, 0, 0, 0, 0, 0, 0, 0, 0, 0, 0, 0, 60]],
      "accounts": 1000,
      "party_sizes": [1],
      "roles": [
        { "name": "loved", "per_team": 1, "popularity": 1 },
        { "name": "shunned", "per_team": 1, "popularity": 0 }
      ],
      "skill": { "spread": 0, "friend_spread": 0 },
      "patience": { "typical_seconds": 3600, "spread": 1 },
      "search_every_seconds": 3600,
      "policies": [{ "name": "any", "start_range": 0, "widen_per_minute": 0 }]
    }
    `)

  both_weeks = compare(given, given.policies, Run { seed: 1, weeks: 2, warm_up: 0 })[0]
  arrived = both_weeks.tally(:everyone).searches
  expect 760 < arrived < 920 and both_weeks.by_hour[23].tally.searches == arrived
  expect 25.0 < both_weeks.online(23) < 35.0 and both_weeks.online(1) == 0.0

  // Sunday's arrivals are still waiting when the first week ends, so they count in the second.
  second_week = compare(given, given.policies, Run { seed: 1, weeks: 1, warm_up: 1 })[0]
  expect 420 < second_week.tally(:everyone).searches < 540
}
