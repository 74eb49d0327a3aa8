// Each day has 100 searches, of which this many are fair.
pub fn one_seed(fair_by_day: [Int]) -> SeedRow {
  var row = SeedRow()
  for day, fair in fair_by_day {
    for search in 0..100 {
      row.add(day, 0, if search < fair { :fair } else { :no_match }, 0.0)
    }
  }

  row
}

pub fn together(seeds: [SeedRow]) -> Row {
  var total = Row()
  for seed in seeds { total.add_seed(seed) }
  total
}

fn margin_of(seeds: [SeedRow]) -> F64? { together(seeds).score().margin }

test "the margin comes from how much the days differ" {
  expect margin_of([one_seed([40, 40, 70])]) == 20.0
  expect margin_of([one_seed([50, 50, 50])]) == 0.0
  expect margin_of([one_seed([40, 60])]) is none
  expect margin_of([one_seed([50])]) is none
}

test "a day may have two fifths of the searches, but no more" {
  var seed = one_seed([50, 50, 50])
  for _ in 0..200 { seed.add(3, 0, :fair, 0.0) }
  expect margin_of([seed]) is not none
  seed.add(3, 0, :fair, 0.0)
  expect margin_of([seed]) is none
}

test "with several seeds, it comes from how much those that have searches differ" {
  expect margin_of([one_seed([0, 80]), one_seed([60, 60])]) == 20.0
  expect margin_of([SeedRow(), one_seed([40]), SeedRow(), one_seed([60])]) == 20.0
  expect margin_of([one_seed([40, 60]), one_seed([60, 40])]) == 0.0
  expect margin_of([one_seed([40, 40, 70]), SeedRow()]) is none
  expect margin_of([SeedRow(), SeedRow()]) is none
}

test "each seed keeps its own score, with its margin by days" {
  expect together([one_seed([40, 40, 70]), SeedRow(), one_seed([70])]).seeds == [
    Score { share: Share { searches: 300, fair: 150 }, margin: 20.0 },
    Score { share: Share { searches: 0, fair: 0 }, margin: none },
    Score { share: Share { searches: 100, fair: 70 }, margin: none },
  ]
}

data Drawn { waited: u8, ending: Ending, skill_gap: u8 }

fn seed_of(searches: [Drawn]) -> SeedRow {
  var seed = SeedRow()
  for search in searches {
    seed.add(0, search.waited, search.ending, F64(search.skill_gap))
  }

  seed
}

test "seeds add up to all of their searches" (first: List<Drawn>, later: List<List<Drawn>>) {
  seeds = [first] + later
  expect together(seeds.map(seed_of)).tally == seed_of(seeds.flatten()).tally
}

fn score_of(fair_by_day: [Int]) -> Score { together([one_seed(fair_by_day)]).score() }

test "a lead is clear only if it's larger than the margins" {
  expect score_of([80, 80, 83]).clearly_beats(score_of([50, 50, 53]))
  expect not score_of([50, 50, 53]).clearly_beats(score_of([80, 80, 83]))
  expect not score_of([40, 40, 100]).clearly_beats(score_of([50, 50, 53]))
  expect not score_of([100]).clearly_beats(score_of([0]))

  // Margins of 6 and 8 combine to 10, since the two runs' luck is taken to be independent.
  expect score_of([58, 58, 67]).clearly_beats(score_of([46, 46, 58]))
  expect not score_of([56, 56, 65]).clearly_beats(score_of([46, 46, 58]))
}
