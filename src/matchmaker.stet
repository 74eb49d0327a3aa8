// Proposes matches. All that it's given is the queue, which has only visible ratings.
import bitset { BitSet }
import ./balance
import ./lobby { Proposal, SearchId }
import ./packer { Packer }
import ./policy { Policy, allowed_range }
import ./pool { Entry, Pool, Span }
import ./seating { Piece, Shapes }
import ./team { Party, Role, average_rating }

// All that decides whether a search finds a match: the searching party's shape, and the shapes of
// those that it may take, up to the most of each that it could use.
type Prospects { shape: Size, shapes: List<Size> }

// A party of one of these shapes has no match among the parties in this span.
type Barren { span: Span, shapes: BitSet }

fn Barren.rules_out(self, span: Span, shape: Size) -> Bool {
  @span.covers(span) and @shapes.has(shape)
}

// Parties search one at a time, longest wait first. Each takes the nearest parties in its range
// that make a match. No party is in two of the proposals. It fails if a search is too hard, since
// to go on could pass over a match.
pub fn propose(
  queue: Map<SearchId, Party>,
  lineup: [Role],
  policy: Policy,
  now: Int,
  online: Size,
) -> List<Proposal> uses nothing {
  claim if succeeds {
    every proposal in result { is_in_range(proposal, queue, policy, now, online) }
  }

  // At night there often aren't enough players for any match.
  if queue.map((_, party) => party.members.size).sum() < 2 * lineup.size { return [] }

  var waiting = List<Entry>(), shapes = Shapes()
  for id, party in queue {
    invariant every entry in waiting { describes(entry, queue, policy, now, online) }

    range = policy.range(now - party.joined, online, party.has_top_rated)
    waiting.push(Entry { id, piece: shapes.piece(party), rating: party.rating(), range })
  }

  // A party is known by its position from here on, and a tie goes to the earlier search.
  waiting.sort_by_int(entry => Int(entry.id))
  var turns = List.filled_by(waiting.size, at => at)
  turns.sort_by_int(at => waiting[at].piece.party.joined)
  packer = Packer(lineup)
  var pool = Pool(waiting, shapes.most_in_a_match(packer.empty), packer.empty.roles())

  // In a clogged queue, most searches would fail just as an earlier one did.
  var barren = List<Barren>(), failed = Set<Prospects>()
  var proposals = List<Proposal>()
  for turn in turns {
    invariant every entry in waiting { describes(entry, queue, policy, now, online) }
    invariant every proposal in proposals { is_in_range(proposal, queue, policy, now, online) }

    searcher = waiting[turn]
    span = pool.span(searcher.rating, searcher.range)
    if pool.is_matched[turn] { continue }
    if barren.any(known => known.rules_out(span, searcher.piece.shape)) { continue }
    if not pool.has_players(span, packer.empty) { continue }
    prospects = Prospects(pool, waiting, searcher, policy.mutual)
    if failed.has(prospects) { continue }

    nearest = nearest_first(pool, waiting, turn, policy.mutual)
    candidates = nearest.map(at => waiting[at])
    proposal = make_teams(candidates, packer) else {
      failed.add(prospects)
      barren.append(barren_spans(pool, waiting, searcher, packer))
      continue
    }

    // The party whose turn it is can reach every candidate, and so all of the proposal.
    prove every entry in candidates {
      queue.has(entry.id) and is_allowed(queue[searcher.id], queue[entry.id], policy, now, online)
    }

    prove proposal.has(searcher.id) and is_in_range(proposal, queue, policy, now, online)

    for at in nearest {
      entry = waiting[at]
      if proposal.home.has(entry.id) or proposal.away.has(entry.id) { pool.remove(entry, at) }
    }

    proposals.push(proposal)
  }

  proposals
}

fn pieces_of(entries: [Entry]) -> List<Piece> { entries.map(entry => entry.piece) }

// Looks ever wider around a failed search, until a party of its shape may have a match. When the
// queue is clogged, what this finds spares hundreds of other parties from failing in the same way.
fn barren_spans(pool: Pool, waiting: [Entry], searcher: Entry, packer: Packer) -> List<Barren> {
  var found = List<Barren>(), range = searcher.range
  loop {
    span = pool.span(searcher.rating, range)
    pieces = pool.sample(span, _ => true).map(at => waiting[at].piece)
    shapes = packer.unplayable(pieces)
    is_last = span == pool.extent or not shapes.has(searcher.piece.shape)
    if not shapes.is_empty() { found.push(Barren { span, shapes }) }
    if is_last { return found }
    range = 2 * range + 1
  }
}

fn Prospects.new(pool: Pool, waiting: [Entry], searcher: Entry, is_mutual: Bool) -> Prospects {
  span = pool.span(searcher.rating, searcher.range)
  sample = pool.sample(span, at => can_take(searcher, waiting[at], is_mutual))
  Prospects { shape: searcher.piece.shape, shapes: sample.map(at => waiting[at].piece.shape) }
}

// Lists the searching party, and then those that it may take and could need.
fn nearest_first(pool: Pool, waiting: [Entry], turn: Size, is_mutual: Bool) -> List<Size> {
  claim result.size > 0 and result[0] == turn
  claim every at in result { can_take(waiting[turn], waiting[at], is_mutual) }

  searcher = waiting[turn]
  span = pool.span(searcher.rating, searcher.range)
  var others = pool.nearest(
    searcher.rating,
    span,
    at => at != turn and can_take(searcher, waiting[at], is_mutual),
  )
  others.sort_by(at => (distance(searcher, waiting[at]), at))
  [turn] + others
}

fn distance(a: Entry, b: Entry) -> Int { (a.rating - b.rating).abs() }

fn can_take(searcher: Entry, other: Entry, is_mutual: Bool) -> Bool {
  apart = distance(searcher, other)
  apart <= searcher.range and (not is_mutual or apart <= other.range)
}

fn make_teams(candidates: [Entry], packer: Packer) -> Proposal? {
  claim if succeeds and result is some(made) {
    candidates.size > 0 and made.has(candidates[0].id) and every id: SearchId {
      if made.has(id) {
        any entry in candidates { entry.id == id }
      }
    }
  }

  placements = try packer.pack(pieces_of(candidates))
  chosen = placements.map(placed => candidates[placed.at])
  sides = balance.even_out(pieces_of(chosen), placements.map(placed => placed.side), packer.empty)

  var proposal = Proposal { home: [], away: [] }
  for at, side in sides {
    invariant if at > 0 { proposal.has(chosen[0].id) }

    match side {
      :home => proposal.home.push(chosen[at].id)
      :away => proposal.away.push(chosen[at].id)
    }
  }

  proposal
}

// Whether the policy lets one party take another.
spec fn is_allowed(searcher: Party, other: Party, policy: Policy, now: Int, online: Int) -> Bool {
  apart = (average_rating(searcher) - average_rating(other)).abs()
  apart <= allowed_range(policy, now - searcher.joined, online, searcher.has_top_rated)
    and if policy.mutual {
      apart <= allowed_range(policy, now - other.joined, online, other.has_top_rated)
    }
}

// Whether one of the proposal's parties may take all of them.
pub spec fn is_in_range(
  proposal: Proposal,
  queue: Map<SearchId, Party>,
  policy: Policy,
  now: Int,
  online: Int,
) -> Bool {
  any searcher: SearchId {
    proposal.has(searcher) and queue.has(searcher) and every id: SearchId {
      if proposal.has(id) {
        queue.has(id) and is_allowed(queue[searcher], queue[id], policy, now, online)
      }
    }
  }
}

// Whether the entry has its party's real rating and range.
spec fn describes(
  entry: Entry,
  queue: Map<SearchId, Party>,
  policy: Policy,
  now: Int,
  online: Int,
) -> Bool {
  queue.get(entry.id) is some(party)
    and entry.rating == average_rating(party)
    and entry.range == allowed_range(policy, now - party.joined, online, party.has_top_rated)
}
