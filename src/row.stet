// A row of a report: its searches, and the margin on their share of fair games. The players in a
// match share its ending, so the samples for a margin are whole days or seeds, and not searches.
import ./score { Score, Share }
import ./tally { Tally, Ending, is_sum }

// One seed's part of a row, which is filled a search at a time.
pub type SeedRow { pub readonly tally: Tally = Tally(), days: Map<Int, Share> = Map() }

pub fn SeedRow.new() -> SeedRow { SeedRow {} }

// `day` is the day of the run on which the search began.
pub fn SeedRow.add(edit self, day: Int, waited: Int, ending: Ending, skill_gap: F64) {
  claim @tally.searches == old @tally.searches + 1

  @tally.add(waited, ending, skill_gap)
  edit today = @days.get_or_insert(day, Share {})
  today.searches += 1
  if ending == :fair { today.fair += 1 }
}

// The margin comes from how much the days differ.
pub fn SeedRow.score(self) -> Score {
  // One seed has a margin just if it has several days, each with at most 2/5 of its searches.
  claim (result.margin is not none)
    == (@days.size >= 2 and every _, day in @days { 5 * day.searches <= 2 * @tally.searches })

  // A day that has much of the total pulls the share toward its own, and so seems to agree with it.
  (share, days) = (@tally.share(), @days.values())
  if days.any(day => 5 * day.searches > 2 * share.searches) { return Score { share, margin: none } }
  Score { share, margin: share.margin(days) }
}

// A whole row, which is filled a seed at a time. `seeds` has how each went alone, in order.
pub type Row { pub readonly tally: Tally = Tally(), pub readonly seeds: List<Score> = [] }

pub fn Row.new() -> Row { Row {} }

pub fn Row.add_seed(edit self, seed: SeedRow) {
  claim is_sum(@tally, old @tally, seed.tally)
  claim identical(@seeds, old @seeds + [seed.score()])

  @tally.add_all(seed.tally)
  @seeds.push(seed.score())
}

// With several seeds, the margin comes from how much those that have searches differ.
pub fn Row.score(self) -> Score {
  claim if @seeds.size == 1 { identical(result.margin, @seeds[0].margin) }

  share = @tally.share()
  if @seeds is [only] { return Score { share, margin: only.margin } }
  samples = @seeds.map(seed => seed.share).filter(sample => sample.searches > 0)
  Score { share, margin: share.margin(samples) }
}
