// Fits whole parties into two teams. Taking whoever fits next isn't enough on a quiet night: one
// solo player can leave no room for the only party that would complete the match.
import ./team { Party, Role }

pub type Side = home | away

// A party's position in the list that was searched, and its team.
pub data Placement { at: Size, side: Side }

// What one team still has room for. A flexible player takes a seat but no role, since whichever
// role is left over will do.
type Room { seats: Int, by_role: List<Int> }

pub type Vacancies { home: Room, away: Room }

pub fn Vacancies.new(lineup: [Role]) -> Vacancies {
  var room = Room { seats: lineup.size, by_role: [] }
  for role in lineup {
    room.by_role.grow_to(role + 1, 0)
    room.by_role[role] += 1
  }

  Vacancies { home: room, away: room }
}

pub fn Vacancies.seats(self) -> Int { @home.seats + @away.seats }

fn Vacancies.room(self, side: Side) -> edit Room {
  if side == :home { @home } else { @away }
}

fn Room.adjust(edit self, party: Party, step: Int) {
  @seats += step * party.members.size
  for member in party.members {
    if member.role is some(role) { @by_role[role] += step }
  }
}

// Returns false, and changes nothing, if the party doesn't fit.
pub fn Vacancies.seat(edit self, party: Party, side: Side) -> Bool {
  edit room = @room(side)
  if party.members.size > room.seats { return false }
  room.adjust(party, -1)
  if room.by_role.all(free => free >= 0) { return true }
  room.adjust(party, 1)
  false
}

pub fn Vacancies.unseat(edit self, party: Party, side: Side) { @room(side).adjust(party, 1) }

// Running totals of the roles that a list of parties asks for. Row n counts the first n parties,
// and its last column is for flexible players.
pub type Supply { columns: Size, totals: List<Int> }

pub fn Supply.new(parties: [read Party], vacancies: Vacancies) -> Supply {
  columns = vacancies.home.by_role.size + 1
  var totals = List.filled((parties.size + 1) * columns, 0)
  for at, party in parties {
    row = (at + 1) * columns
    for column in row..row + columns { totals[column] = totals[column - columns] }
    for member in party.members { totals[row + (member.role else columns - 1)] += 1 }
  }

  Supply { columns, totals }
}

// Whether the parties in from..to could fill the vacancies if they could be split. If not, there's
// no need to search.
pub fn Supply.is_enough(self, from: Size, to: Size, vacancies: Vacancies) -> Bool {
  first = @totals[from * @columns..]
  last = @totals[to * @columns..]
  var usable = last[@columns - 1] - first[@columns - 1]
  for role in 0..@columns - 1 {
    room = vacancies.home.by_role[role] + vacancies.away.by_role[role]
    usable += min(last[role] - first[role], room)
  }

  usable >= vacancies.seats()
}

type Search {
  supply: Supply,
  vacancies: Vacancies,
  placements: List<Placement> = [],
  // Vacancies that can't be filled by the parties from this position on.
  dead_ends: Map<Vacancies, Size> = Map(),
}

// Returns two full teams that include the first party, and reach as short a way down the list as
// any could. Returns none only if there are no such teams.
pub fn pack(parties: [read Party], empty: Vacancies) -> List<Placement>? {
  var vacancies = empty
  if not vacancies.seat(try parties.first(), :home) { return none }
  var search = Search { supply: Supply(parties, empty), vacancies }
  var best: List<Placement>? = none, reach = parties.size
  while search.fill(parties[..reach], 1) {
    found = [Placement { at: 0, side: :home }] + replace(edit search.placements, [])
    reach = found[found.size - 1].at
    best = found
    search.vacancies = vacancies
  }

  best
}

// Fills the vacancies from parties[from..], or else leaves them as they were.
fn Search.fill(edit self, parties: [read Party], from: Size) -> Bool {
  if @vacancies.seats() == 0 { return true }
  if not @supply.is_enough(from, parties.size, @vacancies) { return false }

  known_to_fail = min(@dead_ends.get(@vacancies) else parties.size, parties.size)
  for at in from..known_to_fail {
    for side in Side.all {
      if not @vacancies.seat(parties[at], side) { continue }
      @placements.push(Placement { at, side })
      if @fill(parties, at + 1) { return true }
      _ = @placements.pop()
      @vacancies.unseat(parties[at], side)
    }
  }

  if from < known_to_fail { @dead_ends[@vacancies] = from }
  false
}
