// Fits parties into two teams as src/large_teams does, but without a search. A small team has so
// few ways to be part full that all of them can be followed at once, in the bits of a word. So each
// party costs about the same, however badly the parties fit.
import bitset { BitSet }
import masks
import ./seating { Piece, Placement, Vacancies }
import ./team { Party, Role }

// A *way* says how many seats of each role a team has filled. It's a number with a digit for each
// role, so 0 is an empty team, and two ways that fit together add up. This is a set of them, with a
// bit for each. A flexible player could have any role, so the same players can fill several ways.
type Ways = u64

// This is enough for any team of up to six.
const most_ways = 64
const only_empty: Ways = 1

// One more player in a role adds `step` to a way, if it's one that has a seat for them.
type Digit { step: Int, has_seat: Ways }

pub type SmallTeams {
  ways: Int,
  digits: List<Digit>,   // one for each role
  room_for: List<Ways>,  // for each way, those that it can be added to
}

// Returns none if a team has too many ways to be part full.
pub fn SmallTeams.of(empty: Vacancies) -> SmallTeams? {
  var ways = 1
  for role in 0..empty.roles() {
    ways *= seats_per_team(empty, role) + 1
    if ways > most_ways { return none }
  }

  var teams = SmallTeams { ways, digits: [], room_for: [below(ways)] }
  for role in 0..empty.roles() { teams.add_digit(seats_per_team(empty, role)) }
  teams
}

// A way describes one team, but `empty` has the seats of both, which are alike.
fn seats_per_team(empty: Vacancies, role: Role) -> Int { empty.seats_for(role) / 2 }

fn below(way: Int) -> Ways {
  if way == most_ways { Ways.max_value() } else { (only_empty << way) - 1 }
}

inline fn for_each_way(ways: Ways, visit: fn(Int)) {
  var left = ways
  while left != 0 {
    visit(masks.first_set_bit(left))
    left = masks.clear_first_set_bit(left)
  }
}

fn SmallTeams.add_digit(edit self, seats: Int) {
  step = @room_for.size
  var has_seat: Ways = 0
  for start in 0..@ways by step * (seats + 1) { has_seat |= below(step * seats) << start }
  @digits.push(Digit { step, has_seat })

  // Each new way is an earlier one with one more player in this role.
  for earlier in 0..step * seats { @room_for.push(has_seat & (@room_for[earlier] >> step)) }
}

fn Digit.seat(self, ways: Ways) -> Ways { (ways & @has_seat) << @step }

// What a team that's in one of these ways can become, once the party has joined it.
fn SmallTeams.seat(self, party: Party, before: Ways) -> Ways {
  var ways = before
  for member in party.members {
    if member.role is some(role) {
      ways = @digits[role].seat(ways)
    } else {
      var in_any_role: Ways = 0
      for digit in @digits { in_any_role |= digit.seat(ways) }
      ways = in_any_role
    }
  }

  ways
}

fn SmallTeams.full(self) -> Int { @ways - 1 }
fn SmallTeams.has_full(self, ways: Ways) -> Bool { ways >> @full() != 0 }

// `before` has what some parties can fill: for each way of the home team, the away team's ways.
// This sets `after` to what they can fill with one more party, which may also be left out.
simd fn SmallTeams.offer(self, party: Party, before: [Ways], edit after: [Ways]) {
  require before.size == after.size

  after.copy_from(before)
  for_each_way(@seat(party, only_empty), way => {
    room = @room_for[way]
    for home in 0..before.size { after[home] |= (before[home] & room) <<% way }
    for_each_way(room, home => { after[home + way] |= before[home] })
  })
}

// The shapes of those pieces that can't be in any match among them. It can miss one that would
// only fit beside more of its own shape than there are.
pub fn SmallTeams.unplayable(self, pieces: [Piece]) -> BitSet {
  var filled = List.filled(@ways, Ways(0)), next = List.filled(@ways, Ways(0))
  filled[0] = only_empty
  for piece in pieces {
    @offer(piece.party, filled, edit next)
    swap(edit filled, edit next)
  }

  // A party in a match completes one team, while the other is full.
  beside_full = filled[@full()]
  var shapes = BitSet()
  for piece in pieces {
    is_playable = @has_full(beside_full) and @has_full(@seat(piece.party, beside_full))
    if not is_playable { shapes.add(piece.shape) }
  }

  shapes
}

// Returns just what `large_teams.pack` does. That's two full teams that include the first piece and
// reach as short a way down the list as any could, with each piece in turn taken if it can be.
pub fn SmallTeams.pack(self, pieces: [Piece]) -> List<Placement>? {
  claim if result is some(placements) { placements.size > 0 and placements[0].at == 0 }

  var home = @seat((try pieces.first()).party, only_empty), away = only_empty
  reach = try @shortest_reach(pieces, home)

  // Row n has what the pieces after n can fill, within the reach.
  var later = List.filled(reach * @ways, Ways(0))
  later[(reach - 1) * @ways] = only_empty
  for at in reverse 1..reach {
    row = at * @ways
    @offer(pieces[at].party, later[row..row + @ways], edit later[row - @ways..row])
  }

  var placements: List<Placement> = [Placement { at: 0, side: :home }]
  for at in 1..reach {
    (party, rest) = (pieces[at].party, later[at * @ways..(at + 1) * @ways])
    if @can_finish(@seat(party, home), away, rest) {
      home = @seat(party, home)
      placements.push(Placement { at, side: :home })
    } else if @can_finish(home, @seat(party, away), rest) {
      away = @seat(party, away)
      placements.push(Placement { at, side: :away })
    }
  }

  placements
}

// How many of the pieces it takes to make a match. The first is at home, in one of these ways.
fn SmallTeams.shortest_reach(self, pieces: [Piece], first: Ways) -> Int? {
  var filled = List.filled(@ways, Ways(0)), next = List.filled(@ways, Ways(0))
  for_each_way(first, home => { filled[home] = only_empty })
  for at in 1..pieces.size {
    @offer(pieces[at].party, filled, edit next)
    swap(edit filled, edit next)
    if @has_full(filled[@full()]) { return at + 1 }
  }

  none
}

// Whether `rest` can fill just what both teams lack.
fn SmallTeams.can_finish(self, home: Ways, away: Ways, rest: [Ways]) -> Bool {
  var offered: Ways = 0
  for_each_way(home, way => { offered |= rest[@full() - way] })

  // A team in way w lacks the way `full - w`. Reversing the word moves bit w to 63 - w, and the
  // shift brings it down to `full - w`, so this finds what each of the away team's ways lacks.
  lacking = away.reverse_bits() >> (most_ways - @ways)
  offered & lacking != 0
}
