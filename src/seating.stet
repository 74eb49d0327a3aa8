// What every way of filling or dividing teams works with: the parties as pieces, and the seats that
// are still free.
import ./team { Party, Role }

pub type Side = home | away

// A party's position in the list that was searched, and its team.
pub data Placement { at: Size, side: Side }

// Parties have the same shape if they ask for the same roles, and then they fit in the same places.
pub type Piece { pub readonly party: read Party, pub readonly shape: Size }

// Numbers the shapes. Pieces that are packed together have to come from the same one.
pub type Shapes { known: Map<List<Role?>, Size> = Map(), scratch: List<Role?> = [] }

pub fn Shapes.new() -> Shapes { Shapes {} }

pub fn Shapes.piece(edit self, party: Party) -> Piece {
  @scratch.clear()
  for member in party.members { @scratch.push(member.role) }
  @scratch.sort_by(role => (role is none, role else 0))
  Piece { party, shape: @known.get_or_insert(@scratch, @known.size) }
}

// For each shape, the most parties that one match could hold.
pub fn Shapes.most_in_a_match(self, empty: Vacancies) -> List<Int> {
  @known.map((roles, _) => {
    var per_team = empty.home.seats / roles.size
    for wish in roles {
      role = wish else continue
      per_team = min(per_team, empty.home.by_role[role] / roles.count(other => other == wish))
    }

    2 * per_team
  })
}

// What one team still has room for. A flexible player takes a seat but no role, since whichever
// role is left over will do. If `by_role` is empty, roles are ignored.
type Room { seats: Int, by_role: List<Int> }

pub type Vacancies { home: Room, away: Room }

pub fn Vacancies.new(lineup: [Role]) -> Vacancies {
  var room = Room { seats: lineup.size, by_role: [] }
  for role in lineup {
    room.by_role.grow_to(role + 1, 0)
    room.by_role[role] += 1
  }

  Vacancies { home: room, away: room }
}

pub fn Vacancies.seats(self) -> Int { @home.seats + @away.seats }
pub fn Vacancies.seats_on(self, side: Side) -> Int { @room(side).seats }
pub fn Vacancies.roles(self) -> Size { @home.by_role.size }

// On both teams together.
pub fn Vacancies.seats_for(self, role: Role) -> Int { @home.free_for(role) + @away.free_for(role) }

fn Vacancies.room(self, side: Side) -> edit Room {
  if side == :home { @home } else { @away }
}

fn Room.free_for(self, role: Role) -> Int {
  if @by_role.is_empty() { @seats } else { @by_role[role] }
}

fn Room.adjust(edit self, party: Party, step: Int) {
  @seats += step * party.members.size
  if @by_role.is_empty() { return }
  for member in party.members {
    if member.role is some(role) { @by_role[role] += step }
  }
}

// Returns false, and changes nothing, if the party doesn't fit.
pub fn Vacancies.seat(edit self, party: Party, side: Side) -> Bool {
  edit room = @room(side)
  if party.members.size > room.seats { return false }
  room.adjust(party, -1)
  if room.by_role.all(free => free >= 0) { return true }
  room.adjust(party, 1)
  false
}

pub fn Vacancies.unseat(edit self, party: Party, side: Side) { @room(side).adjust(party, 1) }

// Easier vacancies, each of which can be filled if these can: the seats without their roles, each
// team alone, and both as one large team. None of them has easier ones in its turn.
pub fn Vacancies.easier(self) -> List<Vacancies> {
  if @home.seats == 0 or @away.seats == 0 or @home.by_role.is_empty() { return [] }
  roles = @home.by_role.size
  full = Room { seats: 0, by_role: List.filled(roles, 0) }
  both = Room {
    seats: @seats(),
    by_role: List.filled_by(roles, role => @home.by_role[role] + @away.by_role[role]),
  }

  [
    Vacancies { home: Room { ..@home, by_role: [] }, away: Room { ..@away, by_role: [] } },
    Vacancies { home: @home, away: full },
    Vacancies { home: @away, away: full },
    Vacancies { home: both, away: full },
  ]
}
