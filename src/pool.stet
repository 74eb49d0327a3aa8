// The parties that are still waiting, during one look at the queue. They're filed by shape and by
// role, so that a search touches hardly more of them in a queue of thousands than in a short one.
import ./lobby { SearchId }
import ./seating { Piece, Vacancies }
import ./team { Role }

pub data Entry { id: SearchId, piece: Piece, rating: Int, range: Size }

// A range of ratings, with both ends.
pub data Span { low: Int, high: Int }

pub fn Span.covers(self, other: Span) -> Bool { @low <= other.low and other.high <= @high }

// `at` is a party's position in the list that the pool was made from. The pool answers with those.
type Card { rating: Int, at: Size }

// The parties of one shape, by rating and then by position. They all fit in the same places, so a
// search needs no more of them than `most`, which is what one match could hold.
type Shelf { most: Int, cards: List<Card> = [] }

pub type Pool {
  shelves: List<Shelf>,
  // Each party's rating, once for each member who asks for the role, from lowest to highest.
  by_role: List<List<Int>>,
  flexible: List<Int> = [],
  pub readonly is_matched: List<Bool>,
  // The lowest and the highest rating that there were at first.
  pub readonly extent: Span,
}

pub fn Pool.new(entries: [Entry], most_by_shape: [Int], roles: Size) -> Pool {
  require entries.size > 0

  var cards = List.filled_by(entries.size, at => Card { rating: entries[at].rating, at })
  cards.sort_by_int(card => card.rating)
  var pool = Pool {
    shelves: most_by_shape.map(most => Shelf { most }),
    by_role: List.filled(roles, List<Int>()),
    is_matched: List.filled(entries.size, false),
    extent: Span { low: cards[0].rating, high: cards[cards.size - 1].rating },
  }

  for card in cards {
    piece = entries[card.at].piece
    pool.shelves[piece.shape].cards.push(card)
    for member in piece.party.members { pool.asking_for(member.role).push(card.rating) }
  }

  pool
}

fn Pool.asking_for(self, wish: Role?) -> edit List<Int> {
  if wish is some(role) { @by_role[role] } else { @flexible }
}

pub fn Pool.remove(edit self, entry: Entry, at: Size) {
  @is_matched[at] = true
  edit cards = @shelves[entry.piece.shape].cards
  _ = cards.remove(cards.partition_point(card => (card.rating, card.at) < (entry.rating, at)))
  for member in entry.piece.party.members {
    edit ratings = @asking_for(member.role)
    _ = ratings.remove(ratings.partition_point(rating => rating <= entry.rating) - 1)
  }
}

// The ratings within `range` of `rating`, as far as the pool extends.
pub fn Pool.span(self, rating: Int, range: Int) -> Span {
  Span { low: max(rating - range, @extent.low), high: min(rating + range, @extent.high) }
}

// Whether the span has a player for every seat, if parties could be split.
pub fn Pool.has_players(self, span: Span, empty: Vacancies) -> Bool {
  var spare = count_within(@flexible, span)
  for role, ratings in @by_role {
    spare -= max(empty.seats_for(role) - count_within(ratings, span), 0)
    if spare < 0 { return false }
  }

  true
}

fn count_within(ratings: [Int], span: Span) -> Int {
  ratings.partition_point(rating => rating <= span.high)
    - ratings.partition_point(rating => rating < span.low)
}

// Enough of the span's wanted parties to make a match, if any of them can.
pub fn Pool.sample(self, span: Span, is_wanted: fn(Size) -> Bool) -> List<Size> {
  var found = List<Size>()
  for shelf in @shelves {
    cards = shelf.cards[shelf.start_of(span.low)..]
    collect(edit found, found.size + shelf.most, cards, span, is_wanted)
  }

  found
}

// Like `sample`, but it has those of each shape that are nearest to `rating`, above it and below.
// Of parties with the same rating, it prefers the earlier ones.
pub fn Pool.nearest(self, rating: Int, span: Span, is_wanted: fn(Size) -> Bool) -> List<Size> {
  claim every at in result { is_wanted(at) }

  var found = List<Size>()
  for shelf in @shelves {
    var end = shelf.start_of(rating)
    collect(edit found, found.size + shelf.most, shelf.cards[end..], span, is_wanted)

    // This goes down a whole rating at a time, to meet its parties in order.
    limit = found.size + shelf.most
    while found.size < limit and end > 0 and shelf.cards[end - 1].rating >= span.low {
      start = shelf.start_of(shelf.cards[end - 1].rating)
      collect(edit found, limit, shelf.cards[start..end], span, is_wanted)
      end = start
    }
  }

  found
}

fn Shelf.start_of(self, rating: Int) -> Int { @cards.partition_point(card => card.rating < rating) }

// Adds wanted parties until `found` has `limit`, or the cards pass the top of the span.
fn collect(
  edit found: List<Size>,
  limit: Int,
  cards: [Card],
  span: Span,
  is_wanted: fn(Size) -> Bool,
) {
  for card in cards {
    if found.size == limit or card.rating > span.high { return }
    if is_wanted(card.at) { found.push(card.at) }
  }
}
