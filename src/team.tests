const lineup: List<Role> = [0, 1, 1]

fn asking_for(roles: [Role?]) -> List<Member> {
  List.filled_by(roles.size, at => Member { player: PlayerId(at), rating: 1500, role: roles[at] })
}

test "flexible players take the seats that nobody asked for" {
  expect assign_roles(asking_for([none, 1, 1]), lineup) == [0, 1, 1]
  expect assign_roles(asking_for([none, none, 0]), lineup) == [1, 1, 0]
}

test "a team is refused if it's short, too large or has too many of a role" {
  expect assign_roles(asking_for([0, 1]), lineup) is none
  expect assign_roles(asking_for([0, 1, 1, none]), lineup) is none
  expect assign_roles(asking_for([0, 0, none]), lineup) is none
  expect assign_roles(asking_for([0, 1, 2]), lineup) is none
}

test "a party's rating is its average" {
  members =
    [1000, 1500, 2001].map(rating => Member { player: PlayerId(rating), rating, role: none })
  expect Party { members, joined: 0 }.rating() == 1500
}
