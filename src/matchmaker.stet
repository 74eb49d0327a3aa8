// Proposes matches. All that it's given is the queue, which has only visible ratings.
import ./balance
import ./lobby { Proposal, SearchId }
import ./packing { Piece, Shapes, Supply, Vacancies }
import ./policy { Policy, allowed_range }
import ./team { Party, Role, average_rating }

type Entry { id: SearchId, piece: Piece, rating: Int, range: Int }
type Span { low: Int, high: Int }

// All that decides whether a search finds a match: the searching party's shape, and how many of
// each shape it may take, up to the most that it could use.
type Prospects { shape: Size, counts: List<Int> }

// Parties search one at a time, longest wait first. Each takes the nearest parties in its range
// that make a match. No party is in two of the proposals.
pub fn propose(
  queue: Map<SearchId, Party>,
  lineup: [Role],
  policy: Policy,
  now: Int,
  online: Size,
) -> List<Proposal> uses nothing {
  claim every proposal in result { is_in_range(proposal, queue, policy, now, online) }

  var waiting = List<Entry>(), shapes = Shapes()
  for id, party in queue {
    invariant every entry in waiting { describes(entry, queue, policy, now, online) }

    range = policy.range(now - party.joined, online)
    waiting.push(Entry { id, piece: shapes.piece(party), rating: party.rating(), range })
  }

  // The waiting parties are kept in order of rating, so that a range is a slice of them.
  waiting.sort_by(entry => (entry.rating, entry.id))
  turns = waiting.map(entry => (entry.piece.party.joined, entry.id, entry.rating)).sorted()
  empty = Vacancies(lineup)
  var supply = Supply(pieces_of(waiting), empty)
  most_by_shape = shapes.most_in_a_match(empty)

  // In a clogged queue, most searches would fail just as an earlier one did.
  var barren = List<Span>(), failed = Set<Prospects>()
  var proposals = List<Proposal>()
  for (_, id, rating) in turns {
    invariant is_by_rating(waiting)
    invariant every entry in waiting { describes(entry, queue, policy, now, online) }
    invariant every proposal in proposals { is_in_range(proposal, queue, policy, now, online) }

    at = waiting.partition_point(entry => (entry.rating, entry.id) < (rating, id))
    if at == waiting.size or waiting[at].id != id { continue }  // It's in an earlier proposal.

    (from, to) = positions(waiting, rating, waiting[at].range)
    if not supply.is_enough(from, to, empty) { continue }
    if barren.any(span => span.covers(waiting[from..to])) { continue }
    prospects = Prospects(waiting[from..to], waiting[at], policy.mutual, most_by_shape)
    if failed.has(prospects) { continue }

    candidates = nearest_first(waiting[from..to], at - from, policy.mutual)
    proposal = make_teams(candidates, empty) else {
      failed.add(prospects)
      if barren_span(waiting, waiting[at], empty) is some(span) { barren.push(span) }
      continue
    }

    // The party whose turn it is can reach every candidate, and so all of the proposal.
    prove every entry in waiting[from..to] { (entry.rating - rating).abs() <= waiting[at].range }
    prove every entry in candidates {
      queue.has(entry.id) and is_allowed(queue[id], queue[entry.id], policy, now, online)
    }

    prove proposal.has(id) and is_in_range(proposal, queue, policy, now, online)

    waiting.retain(entry => not proposal.home.has(entry.id) and not proposal.away.has(entry.id))
    supply = Supply(pieces_of(waiting), empty)
    proposals.push(proposal)
  }

  proposals
}

fn pieces_of(entries: [Entry]) -> List<Piece> { entries.map(entry => entry.piece) }

// Where the parties within `range` of `rating` begin and end.
fn positions(waiting: [Entry], rating: Int, range: Int) -> (Int, Int) {
  proved require is_by_rating(waiting)
  claim every at, entry in waiting {
    (result.0 <= at) == (entry.rating >= rating - range)
      and (at < result.1) == (entry.rating <= rating + range)
  }

  (low, high) = (rating - range, rating + range)
  from = waiting.partition_point(entry => entry.rating < low)
  (from, waiting.partition_point(entry => entry.rating <= high))
}

// Finds ratings around a failed search among which there's no match for anyone. When a missing role
// clogs the queue, this spares hundreds of other parties from failing in the same way.
fn barren_span(waiting: [Entry], searcher: Entry, empty: Vacancies) -> Span? {
  proved require is_by_rating(waiting)

  var widest: Span? = none, range = searcher.range
  loop {
    (from, to) = positions(waiting, searcher.rating, range)
    if packing.has_match(pieces_of(waiting[from..to]), empty) { return widest }
    widest = Span { low: searcher.rating - range, high: searcher.rating + range }
    if to - from == waiting.size { return widest }
    range = 2 * range + 1
  }
}

fn Span.covers(self, entries: [Entry]) -> Bool {
  @low <= entries[0].rating and entries[entries.size - 1].rating <= @high
}

fn Prospects.new(in_range: [Entry], searcher: Entry, is_mutual: Bool, most: [Int]) -> Prospects {
  var counts = List.filled(most.size, 0)
  for entry in in_range {
    if entry.accepts(searcher, is_mutual) { counts[entry.piece.shape] += 1 }
  }

  for shape, edit count in counts { count = min(count, most[shape]) }
  Prospects { shape: searcher.piece.shape, counts }
}

// Lists the searching party, and then those that it may take. A tie goes to the earlier search.
fn nearest_first(in_range: [Entry], at: Size, is_mutual: Bool) -> List<Entry> {
  claim if in_range[at].range >= 0 { result.size > 0 and result[0].id == in_range[at].id }
  claim every entry in result {
    in_range.has(entry)
      and if is_mutual { (entry.rating - in_range[at].rating).abs() <= entry.range }
  }

  searcher = in_range[at]
  var candidates = in_range.filter(entry => entry.accepts(searcher, is_mutual))
  candidates.sort_by(entry => (entry.id != searcher.id, entry.distance(searcher), entry.id))
  candidates
}

fn Entry.distance(self, other: Entry) -> Int { (@rating - other.rating).abs() }

fn Entry.accepts(self, searcher: Entry, is_mutual: Bool) -> Bool {
  not is_mutual or @distance(searcher) <= @range
}

fn make_teams(candidates: [Entry], empty: Vacancies) -> Proposal? {
  claim if result is some(made) {
    candidates.size > 0 and made.has(candidates[0].id) and every id: SearchId {
      if made.has(id) {
        any entry in candidates { entry.id == id }
      }
    }
  }

  placements = try packing.pack(pieces_of(candidates), empty)
  chosen = placements.map(placed => candidates[placed.at])
  sides = balance.even_out(pieces_of(chosen), placements.map(placed => placed.side), empty)

  var proposal = Proposal { home: [], away: [] }
  for at, side in sides {
    invariant if at > 0 { proposal.has(chosen[0].id) }

    match side {
      :home => proposal.home.push(chosen[at].id)
      :away => proposal.away.push(chosen[at].id)
    }
  }

  proposal
}

// Whether the policy lets one party take another.
spec fn is_allowed(searcher: Party, other: Party, policy: Policy, now: Int, online: Int) -> Bool {
  apart = (average_rating(searcher) - average_rating(other)).abs()
  apart <= allowed_range(policy, now - searcher.joined, online)
    and if policy.mutual { apart <= allowed_range(policy, now - other.joined, online) }
}

// Whether one of the proposal's parties may take all of them.
pub spec fn is_in_range(
  proposal: Proposal,
  queue: Map<SearchId, Party>,
  policy: Policy,
  now: Int,
  online: Int,
) -> Bool {
  any searcher: SearchId {
    proposal.has(searcher) and queue.has(searcher) and every id: SearchId {
      if proposal.has(id) {
        queue.has(id) and is_allowed(queue[searcher], queue[id], policy, now, online)
      }
    }
  }
}

// Whether the entry has its party's real rating and range.
spec fn describes(
  entry: Entry,
  queue: Map<SearchId, Party>,
  policy: Policy,
  now: Int,
  online: Int,
) -> Bool {
  queue.get(entry.id) is some(party)
    and entry.rating == average_rating(party)
    and entry.range == allowed_range(policy, now - party.joined, online)
}

spec fn is_by_rating(entries: [Entry]) -> Bool {
  every i in 0..entries.size {
    every j in i..entries.size { entries[i].rating <= entries[j].rating }
  }
}
