// Parties for tests, and a slow, plain account of what makes a match.
import ./policy { Policy }
import ./seating { Piece, Shapes }
import ./team { Member, Party, PlayerId, Role }

// Each player's rating is `rating`. Their ids count up from `first_id`.
pub fn party_of(roles: [Role?], rating: Int = 1500, joined: Int = 0, first_id: Int = 0) -> Party {
  members = List.filled_by(roles.size, at => {
    Member { player: PlayerId(first_id + at), rating, role: roles[at] }
  })

  Party { members, joined }
}

pub fn pieces_of(parties: [Party]) -> List<Piece> {
  var shapes = Shapes(), pieces = List<Piece>()
  for party in parties { pieces.push(shapes.piece(party)) }
  pieces
}

// Generated parties are small and have few roles, so that they often make a match.
pub table Wish | role: Role? {
  tank         | 0
  damage       | 1
  anything     | none
}

pub data Sample { leader: Wish, friend: Wish?, rating: u8 }

pub fn Sample.party(self, joined: Int = 0, first_id: Int = 0) -> Party {
  var roles = List.filled(1, @leader.role)
  if @friend is some(friend) { roles.push(friend.role) }
  party_of(roles, Int(@rating), joined, first_id)
}

pub table Format | lineup: [Role] {
  pairs          | [0, 1]
  trios          | [0, 1, 1]
}

pub fn is_team(parties: [Party], lineup: [Role]) -> Bool {
  members = parties.flat_map(party => party.members)
  members.size == lineup.size and members.all(member => {
    member.role is not some(role)
      or members.count(other => other.role == role) <= lineup.count(seat => seat == role)
  })
}

// Tries every way to put each party at home, away or on neither team. The first is always at home.
pub fn every_match(parties: [Party], lineup: [Role]) -> List<(List<Party>, List<Party>)> {
  var found = List<(List<Party>, List<Party>)>()
  if parties.is_empty() { return found }
  for way in 0..3.pow(parties.size - 1) {
    var home: List<Party> = [parties[0]], away = List<Party>(), digits = way
    for party in parties[1..] {
      if digits % 3 == 1 { home.push(party) } else if digits % 3 == 2 { away.push(party) }
      digits /= 3
    }

    if is_team(home, lineup) and is_team(away, lineup) { found.push((home, away)) }
  }

  found
}

// Whether some of the others can be added to these two teams to fill them.
pub fn can_complete(home: [Party], away: [Party], others: [Party], lineup: [Role]) -> Bool {
  if headcount(home) > lineup.size or headcount(away) > lineup.size { return false }
  if headcount(home) + headcount(away) == 2 * lineup.size {
    return is_team(home, lineup) and is_team(away, lineup)
  }

  if others.is_empty() { return false }
  can_complete(home + others[..1], away, others[1..], lineup)
    or can_complete(home, away + others[..1], others[1..], lineup)
    or can_complete(home, away, others[1..], lineup)
}

fn headcount(parties: [Party]) -> Int { parties.sum(party => party.members.size) }
fn points(party: Party) -> Int { party.members.sum(member => member.rating) }

// How far apart two teams' ratings are, added up.
pub fn gap(home: [Party], away: [Party]) -> Int { (home.sum(points) - away.sum(points)).abs() }

// Tries every way to divide all of these parties into two teams.
pub fn smallest_gap(parties: [Party], lineup: [Role]) -> Int? {
  var gaps = List<Int>()
  for way in 0..2.pow(parties.size - 1) {
    var home = List<Party>(), away = List<Party>()
    for at, party in parties {
      if (way >> at) % 2 == 0 { home.push(party) } else { away.push(party) }
    }

    if is_team(home, lineup) and is_team(away, lineup) { gaps.push(gap(home, away)) }
  }

  gaps.min()
}

// Between the two parties' average ratings, each rounded down.
pub fn distance(a: Party, b: Party) -> Int {
  (points(a).floor_div(a.members.size) - points(b).floor_div(b.members.size)).abs()
}

// The README's rule for whom a party may take, at this time and with this many players online.
pub fn may_take(searcher: Party, other: Party, policy: Policy, now: Int, online: Int) -> Bool {
  reaches(searcher, other, policy, now, online)
    and (not policy.mutual or reaches(other, searcher, policy, now, online))
}

fn reaches(from: Party, to: Party, policy: Policy, now: Int, online: Int) -> Bool {
  per_minute = match policy.quiet {
    some(quiet) if online < quiet.below_online => quiet.widen_per_minute
    else => policy.widen_per_minute
  }

  apart = distance(from, to)
  (beyond_start, waited) = (60 * (apart - policy.start_range), now - from.joined)
  is_reached_as_top = from.has_top_rated and beyond_start <= policy.top.widen_per_minute * waited
  (beyond_start <= per_minute * waited or is_reached_as_top)
    and (policy.max_range is not some(most) or apart <= most)
}
