import sim
import tasks
import ./team { Member }

fn party_of(players: [Int]) -> Party {
  members = players.map(player => Member { player: PlayerId(player), rating: 1500, role: none })
  Party { members, joined: 0 }
}

test "a player can't queue while they wait or play, but can afterward" {
  var lobby = Lobby([0, 1])
  duo = lobby.join(party_of([1, 2]))
  expect lobby.join(party_of([3, 2])) fails AlreadyOnline {}
  expect lobby.join(party_of([3, 3])) fails AlreadyOnline {}

  solos = [lobby.join(party_of([3])), lobby.join(party_of([4]))]
  id = lobby.start(Proposal { home: [duo], away: copy solos })
  expect lobby.queue.is_empty() and lobby.online.size == 4
  expect lobby.join(party_of([4])) fails AlreadyOnline {}
  expect lobby.give_up(duo) is none

  expect lobby.finish(id)?.home.parties == [party_of([1, 2])]
  expect lobby.online.is_empty()
  expect lobby.join(party_of([1, 2])) != duo
}

test "a party gives up together" {
  var lobby = Lobby([0, 0])
  duo = lobby.join(party_of([1, 2]))
  _ = lobby.join(party_of([3]))
  expect lobby.give_up(duo) == party_of([1, 2])
  expect lobby.online.keys() == [PlayerId(3)]
}

test "a proposal with a short team, or with one party on both teams, is never played" {
  sim.allow_panics(1)
  is_short = each(true, false)
  expect tasks.isolated(() => {
    var lobby = Lobby([0, 0])
    duo = lobby.join(party_of([1, 2]))
    solo = lobby.join(party_of([3]))
    lobby.start(Proposal { home: [duo], away: [if is_short { solo } else { duo }] })
  }) fails tasks.StopReport { .. }
}
