import random
import ./samples { Format, Sample, party_of, pieces_of }
import ./team { Party, Role }

fn total(parties: [Party]) -> Int { parties.flat_map(party => party.members).sum(m => m.rating) }

// Evens out these teams, and returns the new ones.
fn evened(home: [Party], away: [Party], lineup: [Role]) -> (List<Party>, List<Party>) {
  parties = home + away
  before = List.filled(home.size, Side.home) + List.filled(away.size, Side.away)

  var teams = (List<Party>(), List<Party>())
  for at, side in even_out(pieces_of(parties), before, Vacancies(lineup)) {
    if side == :home { teams.0.push(parties[at]) } else { teams.1.push(parties[at]) }
  }

  teams
}

fn solos(ratings: [Int]) -> List<Party> { ratings.map(rating => party_of([none], rating)) }

test "the best and the worst player team up" {
  expect evened(solos([2000, 1600]), solos([1400, 1000]), [0, 0])
    == (solos([2000, 1000]), solos([1600, 1400]))
}

test "a strong party stays together" {
  duo = party_of([none, none], 2000)
  expect evened([duo], solos([1000, 1100]), [0, 0]) == ([duo], solos([1000, 1100]))
}

test "a match too large to try in full is still made even" {
  ratings = List.filled_by(64, at => 1000 + at * at)
  (home, away) = evened(solos(ratings[..32]), solos(ratings[32..]), List.filled(32, 0))
  expect home.size == 32 and (total(home) - total(away)).abs() < 32
}

test "teams of seven are as even as they can be, even if every division has to be tried" {
  // With ratings this far apart, few divisions are good and a perfect one is rare.
  var rng = random.new(each(0..10)), ratings = List<Int>()
  for _ in 0..14 { ratings.push(rng.below(1_000_000)) }
  lineup = List.filled(7, Role(0))
  (home, away) = evened(solos(ratings[..7]), solos(ratings[7..]), lineup)
  expect samples.gap(home, away) == samples.smallest_gap(solos(ratings), lineup)
}

test "no division is more even" (drawn: [Sample; 6], format: Format) {
  matches = samples.every_match(drawn.map(sample => sample.party()), format.lineup)
  (first_home, first_away) = matches.first() else return
  chosen = first_home + first_away
  smallest_gap = samples.every_match(chosen, format.lineup)
    .map(((home, away)) => (total(home) - total(away)).abs())
    .min()

  (home, away) = evened(first_home, first_away, format.lineup)
  expect samples.is_team(home, format.lineup) and samples.is_team(away, format.lineup)
  expect (total(home) - total(away)).abs() == smallest_gap
}
