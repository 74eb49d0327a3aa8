// Fits whole parties into the two teams of a lineup. There are two ways to do that, which pick the
// same parties and sides, and only this module knows which one a lineup gets.
import bitset { BitSet }
import ./large_teams
import ./seating { Piece, Placement, Vacancies }
import ./small_teams { SmallTeams }
import ./team { Role }

type Method = small(SmallTeams) | large

// `empty` has all the seats of both teams.
pub type Packer { pub readonly empty: Vacancies, method: Method }

pub fn Packer.new(lineup: [Role]) -> Packer {
  empty = Vacancies(lineup)
  method: Method = match SmallTeams.of(empty) {
    some(teams) => :small(teams)
    none => :large
  }

  Packer { empty, method }
}

// Returns two full teams that include the first piece, and reach as short a way down the list as
// any could. Returns none only if there are no such teams.
pub fn Packer.pack(self, pieces: [Piece]) -> List<Placement>? {
  claim if succeeds and result is some(placements) { placements.size > 0 and placements[0].at == 0 }

  match @method {
    :small(teams) => teams.pack(pieces)
    :large => large_teams.pack(pieces, @empty)
  }
}

// Shapes that can't be in any match among these pieces. It may miss some.
pub fn Packer.unplayable(self, pieces: [Piece]) -> BitSet {
  match @method {
    :small(teams) => teams.unplayable(pieces)
    :large => large_teams.unplayable(pieces, @empty)
  }
}
