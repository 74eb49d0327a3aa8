import ./lobby { Lobby }
import ./samples { Format, Sample, party_of }

const steady = Policy { name: "steady", start_range: 100, widen_per_minute: 60 }

// The ratings that meet in one-on-one matches, given each player's rating and time of joining.
fn duels(players: [(Int, Int)], policy: Policy, now: Int) -> List<(Int, Int)> {
  var lobby = Lobby([0])
  for first_id, (rating, joined) in players {
    _ = lobby.join(party_of([0], rating, joined, first_id))
  }

  propose(lobby.queue, lobby.lineup, policy, now, lobby.online.size)
    .map(found => (lobby.queue[found.home[0]].rating(), lobby.queue[found.away[0]].rating()))
}

test "two players meet as soon as the range reaches, up or down" {
  rival = each(1300, 1700)
  expect duels([(1500, 0), (rival, 90)], steady, 99) == []
  expect duels([(1500, 0), (rival, 90)], steady, 100) == [(1500, rival)]
}

test "under a mutual policy, both ranges have to reach" {
  mutual = Policy { ..steady, mutual: true }
  expect duels([(1500, 0), (1700, 90)], mutual, 189) == []
  expect duels([(1500, 0), (1700, 90)], mutual, 190) == [(1500, 1700)]
}

test "the longest wait goes first, and takes the nearest rating" {
  expect duels([(1500, 0), (1590, 1), (1580, 2)], steady, 3) == [(1500, 1580)]
  expect duels([(1500, 0), (1510, 1), (1490, 2)], steady, 3) == [(1500, 1510)]
  expect duels([], steady, 0) == []
}

test "proposals are playable, keep to the range and leave no match unmade" (
  drawn: [Sample; 8],
  format: Format,
  start_range: u8,
  mutual: Bool,
) {
  // A range grows by 10 points each second, and one party joins each second.
  policy = Policy { name: "any", start_range: Int(start_range), widen_per_minute: 600, mutual }
  now = drawn.size
  var lobby = Lobby(copy format.lineup)
  for at, sample in drawn { _ = lobby.join(sample.party(joined: at, first_id: 2 * at)) }

  for proposal in propose(lobby.queue, lobby.lineup, policy, now, lobby.online.size) {
    id = lobby.start(proposal)
    parties = lobby.matches[id].home.parties + lobby.matches[id].away.parties
    expect parties.all(party => may_take(parties[0], party, policy, now))
  }

  left = lobby.queue.values()
  for searcher in left {
    others = left.filter(party => party != searcher and may_take(searcher, party, policy, now))
    expect samples.every_match(List.filled(1, searcher) + others, format.lineup) == []
  }
}

fn may_take(searcher: Party, other: Party, policy: Policy, now: Int) -> Bool {
  gap = (searcher.members[0].rating - other.members[0].rating).abs()
  joined = if policy.mutual { max(searcher.joined, other.joined) } else { searcher.joined }
  gap <= policy.start_range + 10 * (now - joined)
}
