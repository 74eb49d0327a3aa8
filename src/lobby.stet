// Who is in the queue and who is in a match. The matchmaker only proposes matches, so the rules
// here hold whatever it does.
import ./team { Party, PlayerId, Role, Team }

// A party gets a new one each time that it joins the queue.
pub type SearchId = distinct Int
pub type MatchId = distinct Int

pub data Match { home: Team, away: Team }
pub data Proposal { home: List<SearchId>, away: List<SearchId> }
pub data AlreadyOnline {}

pub spec fn Proposal.has(self, id: SearchId) -> Bool { @home.has(id) or @away.has(id) }

pub type Lobby {
  pub readonly lineup: List<Role>,
  pub readonly queue: Map<SearchId, Party> = Map(),
  pub readonly matches: Map<MatchId, Match> = Map(),
  pub readonly online: Set<PlayerId> = Set(),
  searches_begun: Int = 0,
  matches_begun: Int = 0,
}
  // Nobody is in two places at once, and `online` has just those who are in one.
  claim every player: PlayerId {
    times_queued(@queue, player) + times_playing(@matches, player)
      == if @online.has(player) { 1 } else { 0 }
  }
  // Both teams of every match have exactly the players and roles that they need.
  claim every _, game in @matches { is_full(game.home, @lineup) and is_full(game.away, @lineup) }
  claim every id, _ in @queue { Int(id) <= @searches_begun }
  claim every id, _ in @matches { Int(id) <= @matches_begun }
  claim every method { @lineup == old @lineup }

spec fn times_in(party: Party, player: PlayerId) -> Int {
  party.members.count(member => member.player == player)
}

spec fn times_among(parties: [Party], player: PlayerId) -> Int {
  parties.sum(party => times_in(party, player))
}

spec fn times_queued(queue: Map<SearchId, Party>, player: PlayerId) -> Int {
  queue.values().sum(party => times_in(party, player))
}

spec fn times_playing(matches: Map<MatchId, Match>, player: PlayerId) -> Int {
  matches.values()
    .sum(game => times_among(game.home.parties, player) + times_among(game.away.parties, player))
}

spec fn is_full(side: Team, lineup: [Role]) -> Bool {
  team.fills(side.parties.flat_map(party => party.members), side.roles, lineup)
}

pub fn Lobby.new(take lineup: List<Role>) -> Lobby {
  claim result.lineup == old lineup and result.queue.size == 0 and result.matches.size == 0

  Lobby { lineup }
}

pub fn Lobby.join(edit self, take party: Party) -> SearchId {
  // A party is let in whole, unless one of its players is already here or is listed twice.
  claim succeeds == every member in (old party).members {
    not (old @online).has(member.player) and times_in(old party, member.player) == 1
  }

  claim if succeeds {
    not (old @queue).has(result) and @queue.get(result) == old party
  }

  claim if succeeds {
    every other: SearchId {
      other == result or @queue.get(other) == (old @queue).get(other)
    }
  }

  claim identical(@matches, old @matches)
  claim if fails { identical(self, old self) }

  for member in party.members {
    is_listed_once = party.members.count(other => other.player == member.player) == 1
    if @online.has(member.player) or not is_listed_once { fail AlreadyOnline {} }
  }

  sign_in(edit @online, party)
  @searches_begun += 1
  id = SearchId(@searches_begun)
  @queue[id] = party
  id
}

// Returns none if the search has already ended.
pub fn Lobby.give_up(edit self, id: SearchId) -> Party? {
  // The whole party leaves, and nobody else does.
  claim result == (old @queue).get(id) and identical(@matches, old @matches)
  claim every other: SearchId {
    @queue.get(other) == if other == id { none } else { (old @queue).get(other) }
  }

  party = try @queue.swap_remove(id)
  sign_out(edit @online, party)
  party
}

// Panics if the proposal isn't a match, since that's a bug in the matchmaker.
pub fn Lobby.start(edit self, proposal: Proposal) -> MatchId {
  // Each party goes onto one team, just as it queued.
  claim @matches.get(result) is some(game)
    and is_as_queued(game.home.parties, proposal.home, old @queue)
    and is_as_queued(game.away.parties, proposal.away, old @queue)
  claim not (old @matches).has(result)
  claim every other: MatchId {
    other == result or @matches.get(other) == (old @matches).get(other)
  }

  claim every id: SearchId {
    is_chosen = proposal.home.has(id) or proposal.away.has(id)
    @queue.get(id) == if is_chosen { none } else { (old @queue).get(id) }
  }

  home = take_team(edit @queue, proposal.home, @lineup)
  away = take_team(edit @queue, proposal.away, @lineup)
  @matches_begun += 1
  id = MatchId(@matches_begun)
  @matches[id] = Match { home, away }
  id
}

// Its players are offline afterward. Returns none if there's no such match.
pub fn Lobby.finish(edit self, id: MatchId) -> Match? {
  claim result == (old @matches).get(id) and identical(@queue, old @queue)
  claim every other: MatchId {
    @matches.get(other) == if other == id { none } else { (old @matches).get(other) }
  }

  game = try @matches.swap_remove(id)
  sign_out_all(edit @online, game.home.parties)
  sign_out_all(edit @online, game.away.parties)
  game
}

spec fn is_as_queued(parties: [Party], ids: [SearchId], queue: Map<SearchId, Party>) -> Bool {
  parties.size == ids.size and every at in 0..ids.size { queue.get(ids[at]) == parties[at] }
}

fn take_team(edit queue: Map<SearchId, Party>, ids: [SearchId], lineup: [Role]) -> Team {
  claim is_full(result, lineup) and is_as_queued(result.parties, ids, old queue)
  claim every id: SearchId {
    queue.get(id) == if ids.has(id) { none } else { (old queue).get(id) }
  }

  claim every player: PlayerId {
    times_queued(queue, player) + times_among(result.parties, player)
      == times_queued(old queue, player)
  }

  var parties = List<Party>()
  for id in ids {
    parties.push(queue.swap_remove(id) else panic("a proposed party is in the queue"))
  }

  members = parties.flat_map(party => party.members)
  roles = team.assign_roles(members, lineup) else panic("a proposed team fills the lineup")
  Team { parties, roles }
}

fn sign_in(edit online: Set<PlayerId>, party: Party) {
  claim every player: PlayerId {
    online.has(player) == ((old online).has(player) or times_in(party, player) > 0)
  }

  for member in party.members { online.add(member.player) }
}

fn sign_out(edit online: Set<PlayerId>, party: Party) {
  claim every player: PlayerId {
    online.has(player) == ((old online).has(player) and times_in(party, player) == 0)
  }

  for member in party.members { online.swap_remove(member.player) }
}

fn sign_out_all(edit online: Set<PlayerId>, parties: [Party]) {
  claim every player: PlayerId {
    online.has(player) == ((old online).has(player) and times_among(parties, player) == 0)
  }

  for party in parties { sign_out(edit online, party) }
}
