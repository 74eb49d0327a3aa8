// Divides a match's parties so that the teams' ratings are as close as they can be.
import ./seating { Piece, Side, Vacancies }

// Enough to try every division of a match with up to seven a side. A larger match gets the best
// that was found, since the number of divisions doubles with each party.
const most_steps = 10_000

// The division that's being tried, and the most even so far.
type Divider {
  totals: List<Int>,  // each party's ratings, added up
  vacancies: Vacancies,
  sides: List<Side> = [],
  best: List<Side>,
  best_gap: Int,
  steps: Int = 0,
}

fn signed(total: Int, side: Side) -> Int {
  if side == :home { total } else { -total }
}

// `sides` is any division that makes two full teams. The result does too, and is no less even.
pub fn even_out(pieces: [Piece], take sides: List<Side>, empty: Vacancies) -> List<Side> {
  claim if (old sides).size == pieces.size { result.size == pieces.size }

  totals = pieces.map(piece => piece.party.members.sum(member => member.rating))
  var lead = 0
  for at, side in sides { lead += signed(totals[at], side) }

  var divider = Divider { totals, vacancies: empty, best: sides, best_gap: lead.abs() }
  divider.place_next(pieces, 0)
  divider.best
}

// `lead` is how far the home team is ahead so far.
fn Divider.place_next(edit self, pieces: [Piece], lead: Int) {
  claim if old @best.size == pieces.size { @best.size == pieces.size }

  at = @sides.size
  if at == pieces.size {
    if lead.abs() < @best_gap { (@best, @best_gap) = (@sides, lead.abs()) }
    return
  }

  // Helping the weaker team first finds a good division early.
  order: [Side; 2] = if lead <= 0 { [:home, :away] } else { [:away, :home] }
  for side in order {
    is_mirror_image = at == 0 and side == :away
    if is_mirror_image or @best_gap == 0 or @steps >= most_steps { return }
    if not @vacancies.seat(pieces[at].party, side) { continue }
    @steps += 1
    @sides.push(side)
    @place_next(pieces, lead + signed(@totals[at], side))
    _ = @sides.pop()
    @vacancies.unseat(pieces[at].party, side)
  }
}
