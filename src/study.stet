// Plays whole weeks under each policy, and sorts what happened by who it happened to.
import cores
import tasks
import ./arrivals { hours_per_day, hours_per_week, seconds_per_hour }
import ./policy { Policy }
import ./row { Row, SeedRow }
import ./scenario { Scenario, Terms }
import ./simulation { Hour, Outcome, Search, Simulation, Standing, carry_on }
import ./tally { Tally, Ending }
import ./target { Target }

pub type Weeks = Int where 1 <= it <= 10_000
pub type WarmUpWeeks = Int where 0 <= it <= 10_000
pub type SeedCount = Int where 1 <= it <= 1000

// Everyone starts unrated, so the first weeks are played only to let ratings settle.
pub data Run { seed: Int, seeds: SeedCount = 1, weeks: Weeks, warm_up: WarmUpWeeks }

pub fn Run.last_seed(self) -> Int { @seed + (@seeds - 1) }

pub table Group      | title: Str {
  everyone           | "Everyone"
  newcomers          | "Newcomers"
  top_players        | "Top players"
  late_night         | "Late night"
  late_night_parties | "Late-night parties"
}

// One policy's results with one seed. `by_hour` and `online` have an item for each hour of the day.
// A search belongs to the hour in which it began, and `online` is the average number of players.
type SeedResults {
  by_group: List<SeedRow>,
  by_hour: List<SeedRow>,
  online: List<F64>,
  is_met: List<Bool> = [],  // for each of the scenario's targets
}

// One policy's results over all the seeds.
pub type Results {
  pub readonly policy: Policy,
  seeds: Int = 0,
  by_group: List<Row>,
  pub readonly by_hour: List<Row>,
  online_sums: List<F64>,  // the seeds' averages, added up
  // For each of the scenario's targets, how many seeds met it alone.
  pub readonly seeds_met: List<Int>,
}

pub fn Results.row(self, group: Group) -> read Row { @by_group[Int(group)] }
pub fn Results.tally(self, group: Group) -> read Tally { @row(group).tally }
pub fn Results.meets(self, target: Target) -> Bool { target.is_met(@tally(target.group)) }

// The average number of players who were online in this hour of the day.
pub fn Results.online(self, hour: Size) -> F64 { @online_sums[hour] / F64(@seeds) }

// One policy, by its position, with one seed.
type Trial { policy: Size, seed: Int }

// The task that was playing a trial was told to stop.
pub data Canceled {}

// Each policy's results cover all of the seeds. If several trials are refused, it fails with the
// first such policy's lowest seed, as soon as every trial before that one has ended. The later ones
// are canceled and dropped, so it only fails with `Canceled` if its own caller is.
pub fn compare(scenario: Scenario, policies: [Policy], run: Run) -> List<Results> uses tasks {
  var trials = List<Trial>()
  for policy in 0..policies.size {
    for seed in run.seed..=run.last_seed() { trials.push(Trial { policy, seed }) }
  }

  // A fold holds only a few trials' results at a time. It adds them in order, so that sums of
  // floats don't depend on which core finishes first.
  cores.fold(
    trials,
    :in_order,
    policies.map(policy => Results(policy, scenario.targets)),
    trial => {
      alone = Run { ..run, seed: trial.seed, seeds: 1 }
      (trial.policy, measure(scenario, policies[trial.policy], alone))
    },
    (edit totals, (at, seed)) => totals[at].add_seed(seed),
  )
}

// A trial that has been canceled only stops if it asks.
fn stop_if_canceled() {
  if not tasks.yield_now() { fail Canceled {} }
}

fn measure(scenario: Scenario, policy: Policy, run: Run) -> SeedResults {
  var results = SeedResults()
  play(
    scenario,
    policy,
    run,
    hour => {
      results.online[hour.number % hours_per_day] += hour.online / F64(7 * run.weeks)
      for search in hour.searches { results.add(search, scenario.terms) }
    },
    () => stop_if_canceled(),
  )

  results.is_met =
    scenario.targets.map(target => { target.is_met(results.by_group[Int(target.group)].tally) })

  results
}

// Passes on each hour after the warm-up, for one seed. The last also has the searches that haven't
// ended. `checkpoint` is as in `Simulation.play_hour`.
pub fn play<E>(
  scenario: Scenario,
  policy: Policy,
  run: Run,
  handle: fn(Hour) fails E,
  checkpoint: fn() fails E = carry_on,
) {
  require run.seeds == 1

  var simulation = Simulation(scenario, policy, run.seed)
  for _ in 0..run.warm_up * hours_per_week { _ = simulation.play_hour(checkpoint) }
  for _ in 1..run.weeks * hours_per_week { handle(simulation.play_hour(checkpoint)) }

  var last = simulation.play_hour(checkpoint)
  last.searches.append(simulation.unfinished())
  handle(last)
}

fn SeedResults.new() -> SeedResults {
  SeedResults {
    by_group: List.filled(Group.all.size, SeedRow()),
    by_hour: List.filled(hours_per_day, SeedRow()),
    online: List.filled(hours_per_day, 0.0),
  }
}

fn SeedResults.add(edit self, search: Search, terms: Terms) {
  waited = search.ended - search.party.joined
  ending = judge(search.outcome, terms)
  skill_gap = if search.outcome is :played(game) { game.skill_gap } else { 0.0 }
  hours = search.party.joined / seconds_per_hour
  (day, hour) = (hours / hours_per_day, hours % hours_per_day)
  is_late = terms.is_late_night(hour)
  for standing in search.standings {
    @by_hour[hour].add(day, waited, ending, skill_gap)
    for group in Group.all {
      if not group.has(standing, is_late, search.party.members.size) { continue }
      @by_group[Int(group)].add(day, waited, ending, skill_gap)
    }
  }
}

fn Results.new(policy: Policy, targets: [Target]) -> Results {
  Results {
    policy,
    by_group: List.filled(Group.all.size, Row()),
    by_hour: List.filled(hours_per_day, Row()),
    online_sums: List.filled(hours_per_day, 0.0),
    seeds_met: List.filled(targets.size, 0),
  }
}

fn Results.add_seed(edit self, seed: SeedResults) {
  @seeds += 1
  for at, row in seed.by_group { @by_group[at].add_seed(row) }
  for hour, row in seed.by_hour { @by_hour[hour].add_seed(row) }
  for hour, online in seed.online { @online_sums[hour] += online }
  for at, is_met in seed.is_met {
    if is_met { @seeds_met[at] += 1 }
  }
}

fn Group.has(self, player: Standing, is_late: Bool, party_size: Size) -> Bool {
  match self {
    :everyone => true
    :newcomers => player.is_newcomer
    :top_players => player.is_top_by_skill
    :late_night => is_late
    :late_night_parties => is_late and party_size > 1
  }
}

fn judge(outcome: Outcome, terms: Terms) -> Ending {
  match outcome {
    :gave_up | :still_waiting => :no_match
    :played(game) if terms.is_underdog(game.win_chance) => :outmatched
    :played(game) if terms.is_underdog(1.0 - game.win_chance) => :favored
    :played(_) => :fair
  }
}
