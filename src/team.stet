// Parties and teams. Everything here is what a real server could see, so there's no hidden skill.

pub type PlayerId = distinct Int

// A position in the scenario's list of roles.
pub type Role = Size

// A member with no `role` will play any.
pub data Member { player: PlayerId, rating: Int, role: Role? }

// One or more players who search together. `joined` is in seconds from the start of the first week.
// `has_top_rated` is whether one of them was then among the policy's top players, by rating.
pub data Party { members: List<Member>, joined: Int, has_top_rated: Bool = false }
  where members.size > 0

// `roles` has the role that each player was given, in the order of `members()`.
pub data Team { parties: List<Party>, roles: List<Role> }

// The average rating, rounded down.
pub fn Party.rating(self) -> Int {
  claim result == average_rating(self)

  @members.sum(member => member.rating).floor_div(@members.size)
}

pub spec fn average_rating(party: Party) -> Int {
  party.members.sum(member => member.rating).floor_div(party.members.size)
}

pub fn Team.members(self) -> List<Member> { @parties.flat_map(party => party.members) }

// A lineup has a role for each seat of a team, as in [tank, damage, damage, healer, healer].
pub spec fn can_fill(members: [Member], lineup: [Role]) -> Bool {
  members.size == lineup.size and every role: Role {
    members.count(member => member.role == role) <= lineup.count(seat => seat == role)
  }
}

// Each seat has one player, each player has one seat, and whoever asked for a role has it.
pub spec fn fills(members: [Member], roles: [Role], lineup: [Role]) -> Bool {
  members.size == lineup.size
    and roles.size == lineup.size
    and (every role: Role {
      roles.count(seat => seat == role) == lineup.count(seat => seat == role)
    })
    and every at in 0..members.size { members[at].role is none or members[at].role == roles[at] }
}

// Returns each member's role, or none if these members can't make a team.
pub fn assign_roles(members: [Member], lineup: [Role]) -> List<Role>? {
  claim (result is not none) == can_fill(members, lineup)
  claim if result is some(roles) { fills(members, roles, lineup) }

  if members.size != lineup.size { return none }
  var spare = try spare_seats(members, lineup), roles = List<Role>()
  for at, member in members {
    invariant roles.size == at
    invariant spare.size == members[at..].count(other => other.role is none)
    invariant every done in 0..at {
      members[done].role is none or members[done].role == roles[done]
    }

    invariant every role: Role {
      roles.count(seat => seat == role)
          + spare.count(seat => seat == role)
          + members[at..].count(other => other.role == role)
        == lineup.count(seat => seat == role)
    }

    roles.push(member.role else spare.pop() else panic("a seat is spare for each flexible player"))
  }

  roles
}

// Returns the seats that nobody asked for, or none if too many asked for the same role.
fn spare_seats(members: [Member], lineup: [Role]) -> List<Role>? {
  claim (result is not none) == every role: Role {
    members.count(member => member.role == role) <= lineup.count(seat => seat == role)
  }

  claim if result is some(spare) {
    spare.size + members.size == lineup.size + members.count(member => member.role is none)
      and every role: Role {
        spare.count(seat => seat == role) + members.count(member => member.role == role)
          == lineup.count(seat => seat == role)
      }
  }

  var spare = copy lineup
  for at, member in members {
    invariant spare.size + at == lineup.size + members[..at].count(other => other.role is none)
    invariant every role: Role {
      spare.count(seat => seat == role) + members[..at].count(other => other.role == role)
        == lineup.count(seat => seat == role)
    }

    wanted = member.role else continue
    _ = spare.remove(try spare.find(wanted))
  }

  spare
}
