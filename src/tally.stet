// Adds up searches. Each member of a party counts as one.
import ./score { Score, Share }

// How a search turned out for the player. A lopsided game is `outmatched` for the weaker team.
pub type Verdict = no_match | fair | favored | outmatched

pub type Tally {
  pub readonly searches: Int = 0,
  pub readonly no_match: Int = 0,
  pub readonly fair: Int = 0,
  pub readonly favored: Int = 0,
  pub readonly outmatched: Int = 0,
  // How many searches took each number of seconds.
  waits: Map<Int, Int> = Map(),
  skill_gaps: F64 = 0.0,
  // A tally of one seed has `days`, and a tally of several has `seeds` instead.
  days: Map<Int, Share> = Map(),
  seeds: List<Score> = [],
}
  // Every search has one verdict and one wait, even if it found no match.
  claim @searches == @no_match + @fair + @favored + @outmatched
  claim @searches == @waits.values().sum()
  claim @searches >= 0

pub fn Tally.new() -> Tally { Tally {} }

// `skill_gap` is 0 if there was no match.
pub fn Tally.add(edit self, day: Int, waited: Int, verdict: Verdict, skill_gap: F64) {
  claim @searches == old @searches + 1

  @searches += 1
  @waits.get_or_insert(waited, 0) += 1
  @skill_gaps += skill_gap
  match verdict {
    :no_match => @no_match += 1
    :fair => @fair += 1
    :favored => @favored += 1
    :outmatched => @outmatched += 1
  }

  edit today = @days.get_or_insert(day, Share {})
  today.searches += 1
  if verdict == :fair { today.fair += 1 }
}

// Adds the searches of a later seed, once both have been played to the end.
pub fn Tally.add_seed(edit self, later: Tally) {
  claim @searches == old @searches + later.searches and @no_match == old @no_match + later.no_match
  claim @fair == old @fair + later.fair and @favored == old @favored + later.favored
  claim @outmatched == old @outmatched + later.outmatched
  claim every seconds: Int {
    (@waits.get(seconds) else 0)
      == ((old @waits).get(seconds) else 0) + (later.waits.get(seconds) else 0)
  }

  if @seeds.is_empty() { @seeds = @seed_scores() }
  @seeds.append(later.seed_scores())
  @days.clear()
  @searches += later.searches
  @no_match += later.no_match
  @fair += later.fair
  @favored += later.favored
  @outmatched += later.outmatched
  @skill_gaps += later.skill_gaps
  add_counts(edit @waits, later.waits)
}

fn add_counts(edit counts: Map<Int, Int>, more: Map<Int, Int>) {
  claim counts.values().sum() == (old counts).values().sum() + more.values().sum()

  for key, count in more { counts.get_or_insert(key, 0) += count }
}

pub fn Tally.share(self) -> Share { Share { searches: @searches, fair: @fair } }

pub fn Tally.score(self) -> Score {
  // Leads are judged by scores, so one seed's mustn't have a margin that's mostly from one day.
  claim if @seeds.is_empty() and result.margin is not none {
    every _, day in @days { 5 * day.searches <= 2 * @searches }
  }

  Score { share: @share(), margin: @fair_margin() }
}

// How each seed went alone, in order.
pub fn Tally.seed_scores(self) -> List<Score> {
  if @seeds.is_empty() { [@score()] } else { @seeds }
}

// The shortest time within which this percentage of searches ended. These figures are all none if
// there's nothing to measure.
pub fn Tally.wait(self, percent: Int) -> Int? {
  var ended = 0
  for seconds in @waits.keys().sorted() {
    ended += @waits[seconds]
    if 100 * ended >= percent * @searches { return seconds }
  }

  none
}

fn Tally.games(self) -> Int { @searches - @no_match }

fn ratio(total: F64, count: Int) -> F64? {
  if count == 0 { none } else { total / F64(count) }
}

fn percent_of(part: Int, whole: Int) -> F64? { ratio(100.0 * F64(part), whole) }

// These two are out of all searches.
pub fn Tally.no_match_percent(self) -> F64? { percent_of(@no_match, @searches) }
pub fn Tally.fair_percent(self) -> F64? { @share().percent() }

// These three are out of the games played.
pub fn Tally.lopsided_percent(self) -> F64? { percent_of(@favored + @outmatched, @games()) }
pub fn Tally.outmatched_percent(self) -> F64? { percent_of(@outmatched, @games()) }
pub fn Tally.skill_gap(self) -> F64? { ratio(@skill_gaps, @games()) }

// Two standard errors of `fair_percent`. The players in a match share its verdict, so this treats
// days as the independent samples, and not searches, or seeds if there are several. It takes two
// samples to tell.
pub fn Tally.fair_margin(self) -> F64? {
  // One seed has a margin just if it has several days, each with at most 2/5 of its searches.
  claim if @seeds.is_empty() {
    (result is not none)
      == (@days.size >= 2 and every _, day in @days { 5 * day.searches <= 2 * @searches })
  }

  samples = @samples()

  // A day that has much of the total pulls the share toward its own, and so seems to agree with it.
  if @seeds.is_empty() and samples.any(day => 5 * day.searches > 2 * @searches) { return none }

  @share().margin(samples)
}

fn Tally.samples(self) -> List<Share> {
  if @seeds.is_empty() { return @days.values() }
  @seeds.map(seed => seed.share).filter(share => share.searches > 0)
}
