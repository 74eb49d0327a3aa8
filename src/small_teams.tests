import random
import ./large_teams
import ./samples { party_of, pieces_of }
import ./team { Role }

fn lineup_of(seats: [Int]) -> List<Role> {
  var lineup = List<Role>()
  for role, count in seats { lineup.grow_by(count, role) }
  lineup
}

test "a team is small if one more than each role's seats multiply to at most 64" {
  (seats, is_small): (List<Int>, Bool) = each(
    ([1, 1, 1, 1, 1, 1], true),
    ([1, 1, 1, 1, 1, 1, 1], false),
    ([3, 3, 3], true),
    ([4, 12], false),
    ([63], true),
    ([64], false),
    (List.filled(1000, 1), false),
  )

  expect (SmallTeams.of(Vacancies(lineup_of(seats))) is not none) == is_small
}

// Any team of up to six, or one of the largest that are still small. Some parties come in threes.
fn draw_game(edit rng: random.Rng) -> (List<Role>, List<Party>) {
  largest: List<List<Int>> = [[1, 1, 1, 1, 1, 1], [3, 3, 3], [1, 3, 7], [1, 31], [63]]
  var lineup = List<Role>(), parties = List<Party>()
  for _ in 0..rng.between(1, 6) { lineup.push(rng.below(6)) }
  if rng.chance(0.2) { lineup = lineup_of(largest[rng.below(largest.size)]) }

  (smallest, flexible) = (rng.between(1, 3) + lineup.size / 8, 0.2 * F64(rng.below(4)))
  for _ in 0..rng.between(1, 30) {
    size = min(rng.between(smallest, smallest + 3), lineup.size)
    var roles = List<Role?>()
    for seat in rng.sample(lineup, size) {
      roles.push(if rng.chance(flexible) { none } else { seat })
    }

    parties.grow_by(if rng.chance(0.2) { 3 } else { 1 }, party_of(roles))
  }

  (lineup, parties)
}

// The search is checked against brute force in its own tests.
test "it takes the same parties as the search does, and puts them on the same sides" {
  var rng = random.new(each(0..1000))
  (lineup, parties) = draw_game(edit rng)
  (pieces, empty) = (pieces_of(parties), Vacancies(lineup))
  teams = SmallTeams.of(empty) else panic("the team is small")
  expect teams.pack(pieces) == large_teams.pack(pieces, empty)
  expect teams.pack([]) is none
}

// The harm would be to rule out a party that has a match, since it then doesn't get its turn.
test "no shape is called unplayable if a party of that shape could be in a match" {
  var rng = random.new(each(0..300))
  (lineup, parties) = draw_game(edit rng)
  (pieces, empty) = (pieces_of(parties), Vacancies(lineup))
  teams = SmallTeams.of(empty) else panic("the team is small")
  unplayable = teams.unplayable(pieces)
  for at, piece in pieces {
    if not unplayable.has(piece.shape) { continue }
    var with_it_first = copy pieces
    with_it_first.swap(0, at)
    expect large_teams.pack(with_it_first, empty) is none
  }
}

test "a party that nobody completes is unplayable, even if others have a match" {
  (pair, trio) = (party_of([0, 1]), party_of([0, 1, 1]))
  teams = SmallTeams.of(Vacancies([0, 1, 1])) else panic("the team is small")
  expect teams.unplayable(pieces_of([pair, trio, trio])).list() == [0]
  expect teams.unplayable(pieces_of([pair, trio])).list() == [0, 1]
  expect teams.unplayable(pieces_of([pair, trio, party_of([none])])).is_empty()
}
