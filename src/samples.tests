// Parties for tests, and a slow, plain account of what makes a match.
import ./team { Member, Party, PlayerId, Role }

// Each player's rating is `rating`. Their ids count up from `first_id`.
pub fn party_of(roles: [Role?], rating: Int = 1500, joined: Int = 0, first_id: Int = 0) -> Party {
  members = List.filled_by(roles.size, at => {
    Member { player: PlayerId(first_id + at), rating, role: roles[at] }
  })

  Party { members, joined }
}

// Generated parties are small and have few roles, so that they often make a match.
pub table Wish | role: Role? {
  tank         | 0
  damage       | 1
  anything     | none
}

pub data Sample { leader: Wish, friend: Wish?, rating: u8 }

pub fn Sample.party(self, joined: Int = 0, first_id: Int = 0) -> Party {
  var roles = List.filled(1, @leader.role)
  if @friend is some(friend) { roles.push(friend.role) }
  party_of(roles, Int(@rating), joined, first_id)
}

pub table Format | lineup: [Role] {
  pairs          | [0, 1]
  trios          | [0, 1, 1]
}

pub fn is_team(parties: [Party], lineup: [Role]) -> Bool {
  members = parties.flat_map(party => party.members)
  members.size == lineup.size and members.all(member => {
    member.role is not some(role)
      or members.count(other => other.role == role) <= lineup.count(seat => seat == role)
  })
}

// Tries every way to put each party at home, away or on neither team. The first is always at home.
pub fn every_match(parties: [Party], lineup: [Role]) -> List<(List<Party>, List<Party>)> {
  var found = List<(List<Party>, List<Party>)>()
  if parties.is_empty() { return found }
  for way in 0..3.pow(parties.size - 1) {
    var home: List<Party> = [parties[0]], away = List<Party>(), digits = way
    for party in parties[1..] {
      if digits % 3 == 1 { home.push(party) } else if digits % 3 == 2 { away.push(party) }
      digits /= 3
    }

    if is_team(home, lineup) and is_team(away, lineup) { found.push((home, away)) }
  }

  found
}
