// Each day has 100 searches, of which this many are fair.
fn one_seed(fair_by_day: [Int]) -> Tally {
  var tally = Tally()
  for day, fair in fair_by_day {
    for search in 0..100 {
      tally.add(day, 0, if search < fair { :fair } else { :no_match }, 0.0)
    }
  }

  tally
}

fn several(seeds: [List<Int>]) -> Entrant {
  var total = one_seed(seeds[0])
  for seed in seeds[1..] { total.add_seed(one_seed(seed)) }
  Entrant("any", total)
}

test "the best has the largest share, and not the most fair games, and the first wins a tie" {
  entrants = [
    Entrant("busy", one_seed([40, 40, 40])),
    Entrant("first", one_seed([50])),
    Entrant("second", one_seed([50, 50])),
  ]

  expect best(entrants)?.name == "first"
  expect best(entrants[..0]) is none
}

test "shares that are equal as floats aren't a tie" {
  larger = Score { fair: 1_000_000_001, searches: 2_000_000_001, margin: none }
  expect has_larger_share(larger, Score { ..larger, fair: 1_000_000_002, searches: 2_000_000_003 })
}

test "a record skips ties, and seeds where either has no searches" {
  ours = several([[51], [51], [0], [50], [], [90], []])
  theirs = several([[50], [50, 50], [1], [40, 60], [90], [], []])
  expect ours.record_against(theirs) == Record { wins: 2, losses: 1 }
  expect theirs.record_against(ours) == Record { wins: 1, losses: 2 }
}

test "a record is decisive if the lead is over twice the root of the seeds" {
  (wins, losses) = (each(0..=40), each(0..=40))
  expect Record { wins, losses }.is_decisive()
    == (F64(wins - losses) > 2.0 * F64(wins + losses).sqrt())
}

test "five narrow wins are clear, and four aren't" {
  seeds = each(4, 5)
  (ours, theirs) = (several(List.filled(seeds, [41, 60])), several(List.filled(seeds, [40, 60])))
  expect ours.clearly_beats(theirs) == (seeds == 5)
  expect not theirs.clearly_beats(ours)
}

test "fewer wins are clear if each is clear alone" {
  theirs = several([[50, 52], [10, 12]])
  expect several([[80, 82], [20, 22]]).clearly_beats(theirs)
  expect not several([[80, 82], [0, 42]]).clearly_beats(theirs)
  expect not several([[80, 82], []]).clearly_beats(theirs)
}

test "a seed where either has no searches isn't skipped, so only the record can be clear" {
  (ahead, behind): (List<Int>, List<Int>) = ([80, 82], [50, 52])
  (ours, theirs): (List<Int>, List<Int>) = each((ahead, []), ([], behind), ([], []))
  wins = each(4, 5)
  leader = several(List.filled(wins, ahead) + [ours])
  expect leader.clearly_beats(several(List.filled(wins, behind) + [theirs])) == (wins == 5)
}
