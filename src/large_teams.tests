import random
import ./samples { Format, Sample, party_of, pieces_of }
import ./team { Party, Role }

fn pack_all(parties: [Party], lineup: [Role], effort: Effort = Effort {}) -> List<Placement>? {
  pack(pieces_of(parties), Vacancies(lineup), effort)
}

const early_short_cuts = Effort { dead_ends_before_short_cuts: 1 }

fn on_side(parties: [Party], placements: [Placement], side: Side) -> List<Party> {
  placements.filter(placed => placed.side == side).map(placed => parties[placed.at])
}

test "a solo player is passed over if a party needs the room" {
  parties = [party_of([0, 1]), party_of([0]), party_of([none, none])]
  expect pack_all(parties, [0, 1])
    == [Placement { at: 0, side: :home }, Placement { at: 2, side: :away }]
}

test "a party isn't split, even if that would make a match" {
  duo = party_of([none, none])
  expect pack_all([duo, duo, duo], [0, 1, 1]) is none
}

test "finds a match whenever there is one, as early in the list as possible" (
  drawn: [Sample; 7],
  format: Format,
) {
  parties = drawn.map(sample => sample.party())
  fewest = List.filled_by(parties.size + 1, count => count).find_where(count => {
    not samples.every_match(parties[..count], format.lineup).is_empty()
  })

  placements = pack_all(parties, format.lineup, each(Effort {}, early_short_cuts)) else {
    expect fewest is none
    return
  }

  positions = placements.map(placed => Int(placed.at))
  expect positions[0] == 0 and Set.of(positions).size == positions.size
  expect positions.max().map(last => last + 1) == fewest
  for side in Side.all {
    expect samples.is_team(on_side(parties, placements, side), format.lineup)
  }
}

test "has_match says whether any party could be in a match" (drawn: [Sample; 7], format: Format) {
  parties = drawn.map(sample => sample.party())
  effort = each(Effort {}, early_short_cuts)
  expect has_match(pieces_of(parties), Vacancies(format.lineup), effort)
    == any first in 0..parties.size {
      samples.every_match(parties[first..], format.lineup).size > 0
    }
}

// Large enough for a search to meet dead ends, and to take its short cuts past them.
fn draw_game(edit rng: random.Rng) -> (List<Role>, List<Party>) {
  var lineup = List<Role>(), parties = List<Party>()
  for _ in 0..rng.between(3, 6) { lineup.push(rng.below(4)) }
  smallest = rng.between(1, 2)
  for _ in 0..9 {
    var roles = List<Role?>()
    for seat in rng.sample(lineup, rng.between(smallest, min(4, lineup.size))) {
      roles.push(if rng.chance(0.2) { none } else { seat })
    }

    parties.push(party_of(roles))
  }

  (lineup, parties)
}

test "no short cut loses a match, whatever the roles and the sizes of the parties" {
  var rng = random.new(each(0..300))
  (lineup, parties) = draw_game(edit rng)
  placements = pack_all(parties, lineup, each(Effort {}, early_short_cuts)) else {
    expect not samples.can_complete(parties[..1], [], parties[1..], lineup)
    return
  }

  for side in Side.all {
    expect samples.is_team(on_side(parties, placements, side), lineup)
  }

  positions = Set.of(placements.map(placed => Int(placed.at)))
  expect positions.size == placements.size
  farthest = positions.keys().max() else panic("a match has parties")
  expect not samples.can_complete(parties[..1], [], parties[1..farthest], lineup)
}

// The harm would be to answer "no match", or with the best so far, when the work runs out.
test "a search that runs out of work fails, and never gives another answer" {
  var rng = random.new(each(0..300))
  (lineup, parties) = draw_game(edit rng)
  pieces = pieces_of(parties)
  (empty, limit) = (Vacancies(lineup), Effort { ..early_short_cuts, most_work: rng.below(200) })
  if each(true, false) {
    expect (pack(pieces, empty, limit) catch _ { return }) == pack(pieces, empty)
  } else {
    expect (has_match(pieces, empty, limit) catch _ { return }) == has_match(pieces, empty)
  }
}

test "each party that's tried costs one for each role" {
  // The first party is seated for nothing, and the other five are each tried once.
  lineup: List<Role> = [0, 1, 2]
  parties = (lineup + lineup).map(role => party_of([role]))
  expect pack_all(parties, lineup, Effort { most_work: 15 }) is not none
  expect pack_all(parties, lineup, Effort { most_work: 14 }) fails TooHard {}
}
