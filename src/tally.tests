// Each day has 100 searches, of which this many are fair.
pub fn one_seed(fair_by_day: [Int]) -> Tally {
  var tally = Tally()
  for day, fair in fair_by_day {
    for search in 0..100 {
      tally.add(day, 0, if search < fair { :fair } else { :no_match }, 0.0)
    }
  }

  tally
}

pub fn together(seeds: [Tally]) -> Tally {
  var total = seeds[0]
  for seed in seeds[1..] { total.add_seed(seed) }
  total
}

test "waits include searches that found no match, and shares of games don't" {
  var tally = Tally()
  tally.add(0, 600, :no_match, 0.0)
  tally.add(0, 10, :fair, 100.0)
  tally.add(0, 30, :fair, 200.0)
  tally.add(0, 20, :favored, 300.0)
  tally.add(0, 20, :outmatched, 600.0)
  expect (tally.wait(50), tally.wait(80), tally.wait(90)) == (20, 30, 600)
  expect (tally.no_match_percent(), tally.fair_percent()) == (20.0, 40.0)
  expect (tally.lopsided_percent(), tally.outmatched_percent()) == (50.0, 25.0)
  expect tally.skill_gap() == 300.0
}

test "with no games, there's no share of lopsided ones" {
  var tally = Tally()
  expect tally.wait(50) is none and tally.fair_percent() is none
  tally.add(0, 5, :no_match, 0.0)
  expect tally.lopsided_percent() is none and tally.fair_percent() == 0.0
}

test "a percentile is the wait at that rank" (waits: List<u8>) {
  var tally = Tally()
  for waited in waits { tally.add(0, waited, :fair, 0.0) }
  percent = each(50, 90)
  rank = (percent * waits.size).ceil_div(100)
  expect tally.wait(percent) == waits.sorted().get(rank - 1).map(waited => Int(waited))
}

test "the margin comes from how much the days differ" {
  expect one_seed([40, 40, 70]).fair_margin() == 20.0
  expect one_seed([50, 50, 50]).fair_margin() == 0.0
  expect one_seed([40, 60]).fair_margin() is none
  expect one_seed([50]).fair_margin() is none
}

test "a day may have two fifths of the searches, but no more" {
  var tally = one_seed([50, 50, 50])
  for _ in 0..200 { tally.add(3, 0, :fair, 0.0) }
  expect tally.fair_margin() is not none
  tally.add(3, 0, :fair, 0.0)
  expect tally.fair_margin() is none
}

test "with several seeds, it comes from how much those that have searches differ" {
  expect together([one_seed([0, 80]), one_seed([60, 60])]).fair_margin() == 20.0
  expect together([Tally(), one_seed([40]), Tally(), one_seed([60])]).fair_margin() == 20.0
  expect together([one_seed([40, 60]), one_seed([60, 40])]).fair_margin() == 0.0
  expect together([one_seed([40, 40, 70]), Tally()]).fair_margin() is none
  expect together([Tally(), Tally()]).fair_margin() is none
}

test "each seed keeps its own score, with its margin by days" {
  expect together([one_seed([40, 40, 70]), Tally(), one_seed([70])]).seed_scores() == [
    Score { share: Share { searches: 300, fair: 150 }, margin: 20.0 },
    Score { share: Share { searches: 0, fair: 0 }, margin: none },
    Score { share: Share { searches: 100, fair: 70 }, margin: none },
  ]
}

data Drawn { waited: u8, verdict: Verdict, skill_gap: u8 }

fn tally_of_drawn(searches: [Drawn]) -> Tally {
  var tally = Tally()
  for search in searches {
    tally.add(0, search.waited, search.verdict, F64(search.skill_gap))
  }

  tally
}

test "seeds add up to all of their searches" (first: List<Drawn>, later: List<List<Drawn>>) {
  seeds = [first] + later
  total = together(seeds.map(tally_of_drawn))

  // Only the margin's samples differ.
  expect total == Tally { ..tally_of_drawn(seeds.flatten()), days: total.days, seeds: total.seeds }
}

fn score_of(fair_by_day: [Int]) -> Score { one_seed(fair_by_day).score() }

test "a lead is clear only if it's larger than the margins" {
  expect score_of([80, 80, 83]).clearly_beats(score_of([50, 50, 53]))
  expect not score_of([50, 50, 53]).clearly_beats(score_of([80, 80, 83]))
  expect not score_of([40, 40, 100]).clearly_beats(score_of([50, 50, 53]))
  expect not score_of([100]).clearly_beats(score_of([0]))

  // Margins of 6 and 8 combine to 10, since the two runs' luck is taken to be independent.
  expect score_of([58, 58, 67]).clearly_beats(score_of([46, 46, 58]))
  expect not score_of([56, 56, 65]).clearly_beats(score_of([46, 46, 58]))
}
