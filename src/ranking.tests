import random
import ./row { SeedRow, one_seed, together }
import ./tally { Ending }

fn entrant_of(seeds: [List<Int>]) -> Entrant {
  Entrant("any", together(seeds.map(days => one_seed(days))))
}

test "the best has the largest share, and not the most fair games, and the first wins a tie" {
  entrants = [entrant_of([[40, 40, 40]]), entrant_of([[50]]), entrant_of([[50, 50]])]
  expect best(entrants) == 1
  expect best(entrants[..0]) is none
}

test "shares that are equal as floats aren't a tie" {
  larger = Share { fair: 1_000_000_001, searches: 2_000_000_001 }
  expect is_larger(larger, Share { fair: 1_000_000_002, searches: 2_000_000_003 })
}

test "a record skips ties, and seeds where either has no searches" {
  ours = entrant_of([[51], [51], [0], [50], [], [90], []])
  theirs = entrant_of([[50], [50, 50], [1], [40, 60], [90], [], []])
  expect ours.record_against(theirs) == Record { wins: 2, losses: 1 }
  expect theirs.record_against(ours) == Record { wins: 1, losses: 2 }
}

test "a record is decisive if the lead is over twice the root of the seeds" {
  (wins, losses) = (each(0..=40), each(0..=40))
  expect Record { wins, losses }.is_decisive()
    == (F64(wins - losses) > 2.0 * F64(wins + losses).sqrt())
}

test "five narrow wins are clear, and four aren't" {
  seeds = each(4, 5)
  (ours, theirs) =
    (entrant_of(List.filled(seeds, [41, 40, 70])), entrant_of(List.filled(seeds, [40, 40, 70])))
  expect ours.clearly_beats(theirs) == (seeds == 5)
  expect not theirs.clearly_beats(ours)
}

test "fewer wins are clear if each is clear alone" {
  theirs = entrant_of([[50, 50, 53], [10, 10, 13]])
  expect entrant_of([[80, 80, 83], [20, 20, 23]]).clearly_beats(theirs)
  expect not entrant_of([[80, 80, 83], [0, 0, 63]]).clearly_beats(theirs)
  expect not entrant_of([[80, 80, 83], []]).clearly_beats(theirs)
}

test "a seed where either has no searches isn't skipped, so only the record can be clear" {
  (ahead, behind): (List<Int>, List<Int>) = ([80, 80, 83], [50, 50, 53])
  (ours, theirs): (List<Int>, List<Int>) = each((ahead, []), ([], behind), ([], []))
  wins = each(4, 5)
  leader = entrant_of(List.filled(wins, ahead) + [ours])
  expect leader.clearly_beats(entrant_of(List.filled(wins, behind) + [theirs])) == (wins == 5)
}

// How many searches began on each day of a short run, and a row in which all or none were fair.
fn draw_seed(ending: Ending, edit rng: random.Rng) -> (List<Int>, SeedRow) {
  var days = List<Int>(), drawn = SeedRow()
  for day in 0..rng.between(1, 7) {
    days.push(rng.between(1, if rng.chance(0.1) { 60 } else { 4 }))
    for _ in 0..days[day] { drawn.add(day, 0, ending, 0.0) }
  }

  (days, drawn)
}

// No lead could be larger or steadier, and there are too few seeds for a record to decide.
test "a lead is clear just if, in every seed, both policies' searches are spread over the days" {
  var rng = random.new(each(0..400)), totals = [Row(), Row()], is_spread = true
  for _ in 0..rng.between(1, 3) {
    for at, ending in [Ending.fair, :no_match] {
      (days, alone) = draw_seed(ending, edit rng)
      if days.any(searches => F64(searches) / F64(days.sum()) > 0.4) { is_spread = false }
      totals[at].add_seed(alone)
    }
  }

  expect Entrant("ahead", totals[0]).clearly_beats(Entrant("behind", totals[1])) == is_spread
}
