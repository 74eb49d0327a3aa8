import random
import ./large_teams
import ./lobby { Lobby }
import ./policy { Quiet, Top }
import ./samples { Format, Sample, Wish, party_of }
import ./seating { Vacancies }
import ./team { Member, PlayerId }

const steady = Policy { name: "steady", start_range: 100, widen_per_minute: 60 }

// The ratings that meet in one-on-one matches, given each player's rating and time of joining.
fn duels(players: [(Int, Int)], policy: Policy, now: Int) -> List<(Int, Int)> {
  var lobby = Lobby([0])
  for first_id, (rating, joined) in players {
    _ = lobby.join(party_of([0], rating, joined, first_id))
  }

  propose(lobby.queue, lobby.lineup, policy, now, lobby.online.size)
    .map(found => (lobby.queue[found.home[0]].rating(), lobby.queue[found.away[0]].rating()))
}

test "two players meet as soon as the range reaches, up or down" {
  rival = each(1300, 1700)
  expect duels([(1500, 0), (rival, 90)], steady, 99) == []
  expect duels([(1500, 0), (rival, 90)], steady, 100) == [(1500, rival)]
}

test "under a mutual policy, both ranges have to reach" {
  mutual = Policy { ..steady, mutual: true }
  expect duels([(1500, 0), (1700, 90)], mutual, 189) == []
  expect duels([(1500, 0), (1700, 90)], mutual, 190) == [(1500, 1700)]
}

test "a top party reaches sooner, but under a mutual policy the other has to reach it too" {
  (mutual, top_rated, meet_at) = each(
    (false, [true, false], 50),
    (false, [false, true], 50),
    (true, [true, false], 200),
    (true, [false, true], 200),
    (true, [true, true], 50),
  )

  policy = Policy { ..steady, mutual, top: Top { percent: 5.0, widen_per_minute: 240 } }
  var lobby = Lobby([0])
  for first_id, rating in [1500, 1800] {
    _ = lobby.join(Party {
      ..party_of([0], rating, 0, first_id),
      has_top_rated: top_rated[first_id],
    })
  }

  expect propose(lobby.queue, lobby.lineup, policy, meet_at - 1, 2).size == 0
  expect propose(lobby.queue, lobby.lineup, policy, meet_at, 2).size == 1
}

test "the longest wait goes first, and takes the nearest rating" {
  expect duels([(1500, 0), (1590, 1), (1580, 2)], steady, 3) == [(1500, 1580)]
  expect duels([(1500, 0), (1510, 1), (1490, 2)], steady, 3) == [(1500, 1510)]
  expect duels([(1590, 2), (1580, 1), (1500, 0)], steady, 3) == [(1500, 1580)]
  expect duels([], steady, 0) == []
}

test "proposals are playable, keep to the range and leave no match unmade" (
  drawn: [Sample; 8],
  format: Format,
  start_range: u8,
  mutual: Bool,
) {
  // A range grows by 10 points each second, and one party joins each second.
  policy = Policy { name: "any", start_range: Int(start_range), widen_per_minute: 600, mutual }
  now = drawn.size
  var lobby = Lobby(copy format.lineup)
  for at, sample in drawn { _ = lobby.join(sample.party(joined: at, first_id: 2 * at)) }

  for proposal in propose(lobby.queue, lobby.lineup, policy, now, lobby.online.size) {
    id = lobby.start(proposal)
    parties = lobby.matches[id].home.parties + lobby.matches[id].away.parties
    expect parties.all(party => may_take(parties[0], party, policy, now))
  }

  left = lobby.queue.values()
  for searcher in left {
    others = left.filter(party => party != searcher and may_take(searcher, party, policy, now))
    expect samples.every_match(List.filled(1, searcher) + others, format.lineup) == []
  }
}

fn may_take(searcher: Party, other: Party, policy: Policy, now: Int) -> Bool {
  gap = (searcher.members[0].rating - other.members[0].rating).abs()
  joined = if policy.mutual { max(searcher.joined, other.joined) } else { searcher.joined }
  gap <= policy.start_range + 10 * (now - joined)
}

// Parties of one to three, whose members differ in rating, and who joined in the last minute.
fn draw_queue(size: Int, edit rng: random.Rng) -> List<Party> {
  var parties = List<Party>()
  for number in 0..size {
    var members = List<Member>()
    for seat in 0..1 + rng.below(3) {
      role = Wish.all[rng.below(Wish.all.size)].role
      members.push(Member {
        player: PlayerId(3 * number + seat),
        rating: rng.between(-150, 150),
        role,
      })
    }

    parties.push(Party { members, joined: rng.below(60) })
  }

  parties
}

// The seeds from `first_with_top` on have a top rate, and some parties that get it. The others draw
// nothing for it.
fn draw_top(seed: Int, first_with_top: Int, edit rng: random.Rng) -> Top {
  if seed < first_with_top { return steady.top }
  Top { percent: 30.0, widen_per_minute: rng.below(400) }
}

fn maybe_top(party: Party, top: Top, edit rng: random.Rng) -> Party {
  Party { ..party, has_top_rated: top.percent > 0.0 and rng.chance(top.percent / 100.0) }
}

// The README's account of one look at the queue, followed a party at a time by brute force.
test "the longest wait goes first, reaches no further than it must, and gets even teams" {
  seed = each(0..450)
  var rng = random.new(seed), lobby = Lobby([0, 1, 1])
  (now, online) = (60, rng.between(99, 100))
  policy = Policy {
    name: "any",
    start_range: rng.below(80),
    widen_per_minute: rng.below(200),
    max_range: if rng.chance(0.3) { 100 } else { none },
    mutual: rng.chance(0.5),
    quiet: Quiet { below_online: 100, widen_per_minute: rng.below(200) },
    top: draw_top(seed, first_with_top: 300, edit rng),
  }

  var waiting = draw_queue(14, edit rng)
  for edit party in waiting { party = maybe_top(party, policy.top, edit rng) }
  for party in waiting { _ = lobby.join(party) }

  var proposals = propose(lobby.queue, lobby.lineup, policy, now, online)
  for searcher in waiting.sorted_by(party => party.joined) {
    if not waiting.has(searcher) { continue }
    nearest = waiting
      .filter(other => other != searcher and samples.may_take(searcher, other, policy, now, online))
      .sorted_by(other => samples.distance(searcher, other))
    if not samples.can_complete([searcher], [], nearest, lobby.lineup) { continue }

    expect not proposals.is_empty()
    id = lobby.start(proposals.remove(0))
    (home, away) = (lobby.matches[id].home.parties, lobby.matches[id].away.parties)
    expect samples.gap(home, away) == samples.smallest_gap(home + away, lobby.lineup)

    taken = home + away
    expect taken.has(searcher) and taken.all(party => party == searcher or nearest.has(party))
    farthest = nearest.find_last_where(party => taken.has(party)) else panic("it has a rival")
    expect not samples.can_complete([searcher], [], nearest[..farthest], lobby.lineup)
    waiting.retain(party => not taken.has(party))
  }

  expect proposals == []
}

// With so few shapes, many searches look alike, and some of those fail while others mustn't.
test "a search isn't skipped for resembling one that failed" {
  seed = each(0..450)
  var rng = random.new(seed), lobby = Lobby([0, 1, 1])
  policy = Policy {
    name: "any",
    start_range: 20,
    widen_per_minute: 200,
    mutual: rng.chance(0.5),
    top: draw_top(seed, first_with_top: 300, edit rng),
  }

  shapes: List<List<Role?>> = [[0], [1], [1, 1], [0, 1], [0, 1, 1]]
  common = rng.sample(shapes, 3)
  for number in 0..12 {
    (rating, joined) = (rng.between(-150, 150), rng.below(60))
    party = party_of(common[rng.below(3)], rating, joined, first_id: 3 * number)
    _ = lobby.join(maybe_top(party, policy.top, edit rng))
  }

  online = lobby.online.size
  for proposal in propose(lobby.queue, lobby.lineup, policy, 60, online) {
    _ = lobby.start(proposal)
  }

  left = lobby.queue.values()
  for searcher in left {
    others = left.filter(
      other => other != searcher and samples.may_take(searcher, other, policy, 60, online)
    )
    expect not samples.can_complete([searcher], [], others, lobby.lineup)
  }
}

// One look at the queue with no short cuts: each party in turn sorts all whom it may take.
fn plain_look(lobby: Lobby, policy: Policy, now: Int) -> List<Proposal> {
  (queue, empty) = (lobby.queue, Vacancies(lobby.lineup))
  var left = queue.keys().sorted(), proposals = List<Proposal>()
  for searcher in left.sorted_by(id => queue[id].joined) {
    if not left.has(searcher) { continue }
    nearest = left
      .filter(id => samples.may_take(queue[searcher], queue[id], policy, now, lobby.online.size))
      .sorted_by(id => (id != searcher, samples.distance(queue[searcher], queue[id])))
    parties = nearest.map(id => queue[id])
    pieces = samples.pieces_of(parties)
    placements = large_teams.pack(pieces, empty) else continue
    chosen = placements.map(placed => pieces[placed.at])
    var proposal = Proposal { home: [], away: [] }
    for at, side in balance.even_out(chosen, placements.map(placed => placed.side), empty) {
      id = nearest[placements[at].at]
      if side == :home { proposal.home.push(id) } else { proposal.away.push(id) }
      left.retain(other => other != id)
    }

    proposals.push(proposal)
  }

  proposals
}

// This queue is too long for brute force. It has far more parties of a shape than a match could
// hold, and many share a rating or a time.
test "a long queue with a scarce role gets just the matches that a plain look would make" {
  seed = each(0..285)

  // The last seeds have a team that's too large for src/small_teams.
  lineup: List<Role> = if seed < 225 { [0, 1, 1, 2] } else { [0, 0, 0, 1, 1, 1, 1, 2, 2, 2] }
  var rng = random.new(seed), lobby = Lobby(lineup)
  policy = Policy {
    name: "any",
    start_range: rng.below(30),
    widen_per_minute: rng.below(200),
    mutual: rng.chance(0.5),
    top: draw_top(seed, first_with_top: 150, edit rng),
  }

  var wishes: List<Role?> = [0, 1, 2, none]
  for role in rng.sample([0, 1, 2], 2) { wishes.grow_by(rng.between(2, 8), role) }
  (rating_step, smallest) = (rng.between(1, 20), rng.between(1, 2))
  for number in 0..80 {
    roles = rng.sample(wishes, rng.between(smallest, 3))
    (rating, joined) = (rating_step * rng.between(-8, 8), rng.below(60))
    party = party_of(roles, rating, joined, first_id: 3 * number)
    _ = lobby.join(maybe_top(party, policy.top, edit rng))
  }

  expect propose(lobby.queue, lobby.lineup, policy, 60, lobby.online.size)
    == plain_look(lobby, policy, 60)
}
