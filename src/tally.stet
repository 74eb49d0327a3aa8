// Adds up searches. Each member of a party counts as one.
import ./score { Share }

// How a search turned out for the player. A lopsided game is `outmatched` for the weaker team.
pub type Ending = no_match | fair | favored | outmatched

pub type Tally {
  pub readonly searches: Int = 0,
  pub readonly no_match: Int = 0,
  pub readonly fair: Int = 0,
  pub readonly favored: Int = 0,
  pub readonly outmatched: Int = 0,
  // How many searches took each number of seconds.
  waits: Map<Int, Int> = Map(),
  skill_gaps: F64 = 0.0,
}
  // Every search has one ending and one wait, even if it found no match.
  claim @searches == @no_match + @fair + @favored + @outmatched
  claim @searches == @waits.values().sum()
  claim @searches >= 0

pub fn Tally.new() -> Tally { Tally {} }

// `skill_gap` is 0 if there was no match.
pub fn Tally.add(edit self, waited: Int, ending: Ending, skill_gap: F64) {
  claim @searches == old @searches + 1

  @searches += 1
  @waits.get_or_insert(waited, 0) += 1
  @skill_gaps += skill_gap
  match ending {
    :no_match => @no_match += 1
    :fair => @fair += 1
    :favored => @favored += 1
    :outmatched => @outmatched += 1
  }
}

pub fn Tally.add_all(edit self, other: Tally) {
  claim is_sum(self, old self, other)

  @searches += other.searches
  @no_match += other.no_match
  @fair += other.fair
  @favored += other.favored
  @outmatched += other.outmatched
  @skill_gaps += other.skill_gaps
  add_counts(edit @waits, other.waits)
}

// Whether `total` has exactly the searches, endings and waits of the other two.
pub spec fn is_sum(total: Tally, a: Tally, b: Tally) -> Bool {
  total.searches == a.searches + b.searches
    and total.no_match == a.no_match + b.no_match
    and total.fair == a.fair + b.fair
    and total.favored == a.favored + b.favored
    and total.outmatched == a.outmatched + b.outmatched
    and every seconds: Int {
      (total.waits.get(seconds) else 0)
        == (a.waits.get(seconds) else 0) + (b.waits.get(seconds) else 0)
    }
}

fn add_counts(edit counts: Map<Int, Int>, more: Map<Int, Int>) {
  claim counts.values().sum() == (old counts).values().sum() + more.values().sum()

  for key, count in more { counts.get_or_insert(key, 0) += count }
}

pub fn Tally.share(self) -> Share { Share { searches: @searches, fair: @fair } }

// The shortest time within which this percentage of searches ended. These figures are all none if
// there's nothing to measure.
pub fn Tally.wait(self, percent: Int) -> Int? {
  var ended = 0
  for seconds in @waits.keys().sorted() {
    ended += @waits[seconds]
    if 100 * ended >= percent * @searches { return seconds }
  }

  none
}

fn Tally.games(self) -> Int { @searches - @no_match }

fn ratio(total: F64, count: Int) -> F64? {
  if count == 0 { none } else { total / F64(count) }
}

fn percent_of(part: Int, whole: Int) -> F64? { ratio(100.0 * F64(part), whole) }

// These two are out of all searches.
pub fn Tally.no_match_percent(self) -> F64? { percent_of(@no_match, @searches) }
pub fn Tally.fair_percent(self) -> F64? { @share().percent() }

// These three are out of the games played.
pub fn Tally.lopsided_percent(self) -> F64? { percent_of(@favored + @outmatched, @games()) }
pub fn Tally.outmatched_percent(self) -> F64? { percent_of(@outmatched, @games()) }
pub fn Tally.skill_gap(self) -> F64? { ratio(@skill_gaps, @games()) }
