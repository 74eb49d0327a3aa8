// Plays one policy through a scenario, an hour at a time. Times are in seconds from the start of
// the first Monday.
import random
import ./arrivals { Arrival, hours_per_day, seconds_per_hour }
import ./lobby { Lobby, MatchId, SearchId }
import ./matchmaker
import ./policy { Policy }
import ./population { Population }
import ./scenario { Scenario }
import ./seating { Side }
import ./team { Party, PlayerId, Role, Team }

// One party's time in the queue, and what came of it. `standings` is in the order of its members.
pub data Search { party: Party, standings: List<Standing>, ended: Int, outcome: Outcome }

// The report's groups that a player is in. A policy's top players go by rating, and are in `Party`.
pub data Standing { is_newcomer: Bool, is_top_by_skill: Bool }

pub type Outcome = played(Game) | gave_up | still_waiting

// A match as one party saw it. `win_chance` and `skill_gap` go by hidden skill.
pub data Game {
  id: MatchId,
  side: Side,
  roles: List<Role>,
  ends: Int,
  win_chance: F64,
  skill_gap: F64,
  won: Bool,
}

// The searches that ended in an hour, and how many players were online on average.
pub data Hour { number: Size, searches: List<Search>, online: F64 }

// The run can't go on, because a search for teams at this time was too hard.
pub data Refusal { policy: Text, seed: Int, at: Int }

type Event =
  | arrive(Arrival)
  | lose_patience(SearchId)
  | finish(id: MatchId, home_chance: F64, home_won: Bool)

// `order` keeps events that fall in the same second in the order that they were planned.
type Planned { at: Int, order: Int, event: Event }

fn is_sooner(a: Planned, b: Planned) -> Bool { (a.at, a.order) < (b.at, b.order) }

pub type Simulation {
  scenario: read Scenario,
  policy: read Policy,
  seed: Int,
  population: Population,
  lobby: Lobby,
  // Arrivals have their own generator, so that nothing a policy does can change them.
  arrivals_rng: random.Rng,
  games_rng: random.Rng,
  // A party keeps its patience until it goes offline. It's filed under its first member.
  patience: Map<PlayerId, Int> = Map(),
  // What it takes to be a top player in the report. It's set each midnight, since players learn,
  // come and go.
  top_skill: F64 = 0.0,
  // The policy's own top players for the day. They affect matches, so they go by rating.
  top_rated: Set<PlayerId> = Set(),
  agenda: Heap<Planned> = Heap(),
  events_planned: Int = 0,
  now: Int = 0,
  ended: List<Search> = [],
}
  // The lobby keeps every match to its lineup, and that's the scenario's.
  claim @lobby.lineup == @scenario.lineup()

pub fn Simulation.new(scenario: Scenario, policy: Policy, seed: Int) -> Simulation {
  var population_rng = random.stream(seed, 0)
  Simulation {
    scenario,
    policy,
    seed,
    population: Population(scenario.population_settings(), edit population_rng),
    lobby: Lobby(scenario.lineup()),
    arrivals_rng: random.stream(seed, 1),
    games_rng: random.stream(seed, 2),
  }
}

// A look at a queue of up to this many parties is always quick, and a checkpoint would slow it.
const short_queue = 12

// With no ports, nothing but the scenario and the seed can affect a run. `checkpoint` may abandon
// it by failing. An hour can take minutes, so that's also called before each look at a long queue.
pub fn Simulation.play_hour<E>(edit self, checkpoint: fn() fails E = carry_on) -> Hour
    uses nothing {
  claim never uses Lobby.join except [Simulation.queue_up]
  claim never uses Lobby.start except [Simulation.start_matches]

  // The policy's top players are the best rated at midnight, and stay the same all day.
  claim @top_rated
    == if old @now / 3600 % 24 == 0 {
      (old @population).top_rated(old @policy.top.percent)
    } else {
      old @top_rated
    }

  number = @now / seconds_per_hour
  if number % hours_per_day == 0 {
    @top_skill = @population.top_skill(@scenario.terms.top_percent)
    @top_rated = @population.top_rated(@policy.top.percent)
  }

  arriving = arrivals.during(
    number,
    @scenario.arrivals,
    @scenario.party_sizes,
    @scenario.patience,
    edit @arrivals_rng,
  )

  for arrival in arriving { @plan(arrival.at, :arrive(arrival)) }

  checkpoint()
  var seconds_online = 0
  for _ in 0..seconds_per_hour {
    while @next_due() is some(event) { @handle(event) }
    if @now % @scenario.search_every_seconds == 0 {
      if @lobby.queue.size > short_queue { checkpoint() }
      @start_matches()
    }

    seconds_online += @lobby.online.size
    @now += 1
  }

  Hour {
    number,
    searches: replace(edit @ended, []),
    online: F64(seconds_online) / F64(seconds_per_hour),
  }
}

// A `checkpoint` for a run that's never abandoned.
pub fn carry_on() {}

// The searches that haven't ended, with their waits so far.
pub fn Simulation.unfinished(self) -> List<Search> {
  @lobby.queue.map((_, party) => @search(party, :still_waiting))
}

fn Simulation.plan(edit self, at: Int, event: Event) {
  @events_planned += 1
  @agenda.push(Planned { at, order: @events_planned, event }, is_sooner)
}

fn Simulation.next_due(edit self) -> Event? {
  if (try @agenda.peek()).at > @now { return none }
  @agenda.pop(is_sooner)?.event
}

fn Simulation.handle(edit self, event: Event) {
  match event {
    :arrive(arrival) => {
      var rng = random.new(arrival.seed)
      @queue_up(@population.gather(arrival.size, @lobby.online, edit rng), arrival.patience)
    }
    :lose_patience(id) => {
      party = @lobby.give_up(id) else return  // It found a match in time.
      _ = @take_patience(party)
      @ended.push(@search(party, :gave_up))
    }
    :finish(id, home_chance, home_won) => {
      game = @lobby.finish(id) else panic("a match finishes once")
      if home_won {
        @population.record_result(winners: game.home, losers: game.away)
      } else {
        @population.record_result(winners: game.away, losers: game.home)
      }

      @queue_again_or_leave(game.home, home_chance, home_won)
      @queue_again_or_leave(game.away, 1.0 - home_chance, not home_won)
    }
  }
}

fn Simulation.queue_up(edit self, players: [PlayerId], patience: Int) {
  // The queue gets these players with their real ratings, and nothing is added on the way.
  claim before Lobby.join(_, party) {
    party.members == (old @population).members(players, old @lobby.lineup)
      and party.joined == old @now
      and party.has_top_rated == any player in players { (old @top_rated).has(player) }
  }

  party = Party {
    members: @population.members(players, @lobby.lineup),
    joined: @now,
    has_top_rated: players.any(player => @top_rated.has(player)),
  }

  id = @lobby.join(party) catch _ { panic("only players who are offline join the queue") }
  @patience[players[0]] = patience
  @plan(@now + patience, :lose_patience(id))
}

fn Simulation.take_patience(edit self, party: Party) -> Int {
  @patience.swap_remove(party.members[0].player) else panic("it was filed when the party queued")
}

fn Simulation.start_matches(edit self) {
  // The range goes by the time now, and by the number of players who are really online.
  claim before Lobby.start(_, proposal) {
    matchmaker.is_in_range(
      proposal,
      old @lobby.queue,
      old @policy,
      old @now,
      old @lobby.online.size,
    )
  }

  proposals = matchmaker.propose(
    @lobby.queue, @lobby.lineup, @policy, @now, @lobby.online.size,
  ) catch _ {
    fail Refusal { policy: @policy.name, seed: @seed, at: @now }
  }

  for proposal in proposals {
    id = @lobby.start(proposal)
    teams = @lobby.matches[id]
    odds = @population.odds(teams)
    home_won = @games_rng.chance(odds.home_chance)
    minutes = @scenario.match_minutes
    ends = @now + @games_rng.between(60 * minutes.shortest, 60 * minutes.longest)

    for side in Side.all {
      is_home = side == :home
      players = if is_home { teams.home } else { teams.away }
      var first_seat = 0
      for party in players.parties {
        game = Game {
          id,
          side,
          roles: players.roles[first_seat..first_seat + party.members.size],
          ends,
          win_chance: if is_home { odds.home_chance } else { 1.0 - odds.home_chance },
          skill_gap: odds.skill_gap,
          won: home_won == is_home,
        }

        @ended.push(@search(party, :played(game)))
        first_seat += party.members.size
      }
    }

    @plan(ends, :finish(id, odds.home_chance, home_won))
  }
}

fn Simulation.queue_again_or_leave(edit self, side: Team, win_chance: F64, won: Bool) {
  percent_again = @scenario.play_again_percent.after(won, win_chance)
  for party in side.parties {
    patience = @take_patience(party)
    if @games_rng.chance(percent_again / 100.0) {
      @queue_up(party.members.map(member => member.player), patience)
    }
  }
}

fn Simulation.search(self, party: Party, take outcome: Outcome) -> Search {
  standings = party.members.map(member => Standing {
    is_newcomer: @population.players[member.player].games_played < @scenario.terms.newcomer_games,
    is_top_by_skill: @population.skill(member.player) >= @top_skill,
  })

  Search { party, standings, ended: @now, outcome }
}
