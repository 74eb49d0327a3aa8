// Proposes matches. All that it's given is the queue, which has only visible ratings.
import ./balance
import ./lobby { Proposal, SearchId }
import ./packing { Supply, Vacancies }
import ./policy { Policy }
import ./team { Party, Role }

type Entry { id: SearchId, party: read Party, rating: Int, range: Int }

// Parties search one at a time, longest wait first. Each takes the nearest parties in its range
// that make a match. No party is in two of the proposals.
pub fn propose(
  queue: Map<SearchId, Party>,
  lineup: [Role],
  policy: Policy,
  now: Int,
  online: Size,
) -> List<Proposal> uses nothing {
  var waiting = List<Entry>(), proposals = List<Proposal>()
  for id, party in queue {
    range = policy.range(now - party.joined, online)
    waiting.push(Entry { id, party, rating: party.rating(), range })
  }

  // The waiting parties are kept in order of rating, so that a range is a slice of them.
  waiting.sort_by(entry => (entry.rating, entry.id))
  turns = waiting.map(entry => (entry.party.joined, entry.id, entry.rating)).sorted()
  empty = Vacancies(lineup)
  var supply = Supply(parties_of(waiting), empty)
  for (_, id, rating) in turns {
    at = waiting.partition_point(entry => (entry.rating, entry.id) < (rating, id))
    if at == waiting.size or waiting[at].id != id { continue }  // It's in an earlier proposal.

    range = waiting[at].range
    from = waiting.partition_point(entry => entry.rating < rating - range)
    to = waiting.partition_point(entry => entry.rating <= rating + range)
    if not supply.is_enough(from, to, empty) { continue }

    candidates = nearest_first(waiting[from..to], at - from, policy.mutual)
    proposal = make_teams(candidates, empty) else continue
    waiting.retain(entry => not proposal.home.has(entry.id) and not proposal.away.has(entry.id))
    supply = Supply(parties_of(waiting), empty)
    proposals.push(proposal)
  }

  proposals
}

fn parties_of(entries: [Entry]) -> List<read Party> {
  var parties = List<read Party>()
  for entry in entries { parties.push(entry.party) }
  parties
}

// Lists the searching party, and then those that it may take. A tie goes to the earlier search.
fn nearest_first(in_range: [Entry], at: Size, is_mutual: Bool) -> List<Entry> {
  searcher = in_range[at]
  var candidates =
    in_range.filter(entry => not is_mutual or entry.distance(searcher) <= entry.range)
  candidates.sort_by(entry => (entry.id != searcher.id, entry.distance(searcher), entry.id))
  candidates
}

fn Entry.distance(self, other: Entry) -> Int { (@rating - other.rating).abs() }

fn make_teams(candidates: [Entry], empty: Vacancies) -> Proposal? {
  placements = try packing.pack(parties_of(candidates), empty)
  chosen = placements.map(placed => candidates[placed.at])
  sides = balance.even_out(parties_of(chosen), placements.map(placed => placed.side), empty)

  var proposal = Proposal { home: [], away: [] }
  for at, side in sides {
    match side {
      :home => proposal.home.push(chosen[at].id)
      :away => proposal.away.push(chosen[at].id)
    }
  }

  proposal
}
