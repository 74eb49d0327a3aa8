// Fits whole parties into two teams by a search. That suits a team of any size, but it can be too
// hard, so it's only used for those that src/small_teams can't take. Tests compare the two.
//
// Taking whoever fits next isn't enough on a quiet night: one solo player can leave no room for the
// only party that would complete the match.
import bitset { BitSet }
import ./seating { Piece, Placement, Side, Vacancies }

// Running totals of the roles that a list of parties asks for. Row n counts the first n parties,
// and its last column is for flexible players.
type Supply { columns: Size, totals: List<Int>, remainders: List<Remainders> }

// Running totals of what's left when each party's size is divided by `divisor`. A team's parties
// leave at least as much as its seats do: two teams of five need two parties of odd size.
type Remainders { divisor: Int, totals: List<Int> }

fn Remainders.new(pieces: [Piece], divisor: Int) -> Remainders {
  var totals = List.filled(pieces.size + 1, 0)
  for at, piece in pieces {
    totals[at + 1] = totals[at] + piece.party.members.size % divisor
  }

  Remainders { divisor, totals }
}

fn Remainders.is_enough(self, from: Size, to: Size, vacancies: Vacancies) -> Bool {
  @totals[to] - @totals[from]
    >= vacancies.seats_on(:home) % @divisor + vacancies.seats_on(:away) % @divisor
}

fn Supply.new(pieces: [Piece], vacancies: Vacancies) -> Supply {
  columns = vacancies.roles() + 1
  var totals = List.filled((pieces.size + 1) * columns, 0), sizes = List<Int>()
  for at, piece in pieces {
    if piece.party.members.size > 1 { _ = sizes.push_unique(piece.party.members.size) }
    row = (at + 1) * columns
    for column in row..row + columns { totals[column] = totals[column - columns] }
    for member in piece.party.members { totals[row + (member.role else columns - 1)] += 1 }
  }

  Supply { columns, totals, remainders: sizes.map(size => Remainders(pieces, size)) }
}

// Whether the parties in from..to have the roles and the sizes that the vacancies need. If not,
// there's no need to search.
fn Supply.is_enough(self, from: Size, to: Size, vacancies: Vacancies) -> Bool {
  first = @totals[from * @columns..]
  last = @totals[to * @columns..]
  var usable = last[@columns - 1] - first[@columns - 1]
  for role in 0..@columns - 1 {
    usable += min(last[role] - first[role], vacancies.seats_for(role))
  }

  usable >= vacancies.seats() and @remainders.all(left => left.is_enough(from, to, vacancies))
}

// A piece that's worth trying. `at` is its place in the caller's list, and `previous_alike` is the
// last option before it that has the same shape.
type Option { at: Size, previous_alike: Size? }

// How a search spends its time. Only tests use other figures, to get there with a few parties.
pub data Effort {
  // Each party that's tried costs one for each role, since its time and memory grow with those.
  most_work: Size = 60_000_000,
  dead_ends_before_short_cuts: Size = 100,
}

// A search ran out of work, so nobody knows whether it had a match, or which.
pub data TooHard {}

// The state of one search for teams.
type Filler {
  effort: Effort,
  roles: Size,
  work: Int = 0,
  pieces: List<Piece>,
  options: List<Option>,  // one for each piece
  supply: Supply,
  vacancies: Vacancies,
  placements: List<Placement> = [],
  // Vacancies that can't be filled by the pieces from this position on.
  dead_ends: Map<Vacancies, Size> = Map(),
}

// Keeps no more pieces of each shape than a match could hold, so a long queue is no harder to
// search than a short one.
fn Filler.new(offered: [Piece], empty: Vacancies, effort: Effort) -> Filler {
  var pieces = List<Piece>(), options = List<Option>()
  var players_by_shape = List<Int>(), latest_by_shape = List<Size?>()
  for at, piece in offered {
    players_by_shape.grow_to(piece.shape + 1, 0)
    latest_by_shape.grow_to(piece.shape + 1, none)
    players_by_shape[piece.shape] += piece.party.members.size
    if players_by_shape[piece.shape] > empty.seats() { continue }

    options.push(Option { at, previous_alike: latest_by_shape[piece.shape] })
    latest_by_shape[piece.shape] = pieces.size
    pieces.push(piece)
  }

  Filler {
    effort,
    roles: empty.roles(),
    supply: Supply(pieces, empty),
    pieces,
    options,
    vacancies: empty,
  }
}

// The shapes of all of these pieces if they make no match, and otherwise none. A search for each
// shape would tell more, but could be too hard.
pub fn unplayable(pieces: [Piece], empty: Vacancies) -> BitSet {
  if has_match(pieces, empty) { BitSet() } else { BitSet.of(pieces.map(piece => piece.shape)) }
}

// Whether any of these pieces make two full teams.
fn has_match(pieces: [Piece], empty: Vacancies, effort: Effort = Effort {}) -> Bool {
  // Large parties are the hardest to fit, so starting with them reaches dead ends soonest.
  var filler = Filler(pieces.sorted_by(piece => -piece.party.members.size), empty, effort)
  filler.fill(0, filler.pieces.size)
}

// Returns two full teams that include the first piece, and reach as short a way down the list as
// any could. Returns none only if there are no such teams.
pub fn pack(pieces: [Piece], empty: Vacancies, effort: Effort = Effort {}) -> List<Placement>? {
  claim if succeeds and result is some(placements) { placements.size > 0 and placements[0].at == 0 }

  var filler = Filler(pieces, empty, effort)
  if not filler.vacancies.seat((try pieces.first()).party, :home) { return none }
  vacancies = filler.vacancies
  var best: List<Placement>? = none, reach = filler.pieces.size
  while filler.fill(1, reach) {
    found = [Placement { at: 0, side: :home }] + replace(edit filler.placements, [])
    reach = filler.options.partition_point(option => option.at < found[found.size - 1].at)
    best = found
    filler.vacancies = vacancies
  }

  best
}

// Fills the vacancies from pieces[from..to], or else leaves them as they were.
fn Filler.fill(edit self, from: Size, to: Size) -> Bool {
  if @vacancies.seats() == 0 { return true }
  if not @supply.is_enough(from, to, @vacancies) { return false }

  known_to_fail = min(@dead_ends.get(@vacancies) else to, to)
  if from >= known_to_fail { return false }
  if @is_hopeless(from, to) {
    @dead_ends[@vacancies] = from
    return false
  }

  for next in from..known_to_fail {
    @work += @roles
    if @work > @effort.most_work { fail TooHard {} }

    (party, option) = (@pieces[next].party, @options[next])
    if option.previous_alike is some(alike) and alike >= from { continue }  // That one failed.
    if not @supply.is_enough(next, to, @vacancies) { break }
    for side in Side.all {
      if not @vacancies.seat(party, side) { continue }
      @placements.push(Placement { at: option.at, side })
      if @fill(next + 1, to) { return true }
      _ = @placements.pop()
      @vacancies.unseat(party, side)
    }
  }

  @dead_ends[@vacancies] = from
  false
}

// Two teams have about the square of one team's ways to be part full, so it's far quicker to find
// that an easier search fails. But most searches meet few dead ends, and for them it's a waste.
fn Filler.is_hopeless(edit self, from: Size, to: Size) -> Bool {
  if @dead_ends.size < @effort.dead_ends_before_short_cuts { return false }
  for easier in take @vacancies.easier() {
    (real, placed) = (replace(edit @vacancies, easier), @placements.size)
    is_filled = @fill(from, to)
    @vacancies = real
    @placements.truncate(placed)
    if not is_filled { return true }
  }

  false
}
