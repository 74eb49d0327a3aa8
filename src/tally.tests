test "waits include searches that found no match, and shares of games don't" {
  var tally = Tally()
  tally.add(600, :no_match, 0.0)
  tally.add(10, :fair, 100.0)
  tally.add(30, :fair, 200.0)
  tally.add(20, :favored, 300.0)
  tally.add(20, :outmatched, 600.0)
  expect (tally.wait(50), tally.wait(80), tally.wait(90)) == (20, 30, 600)
  expect (tally.no_match_percent(), tally.fair_percent()) == (20.0, 40.0)
  expect (tally.lopsided_percent(), tally.outmatched_percent()) == (50.0, 25.0)
  expect tally.skill_gap() == 300.0
}

test "with no games, there's no share of lopsided ones" {
  var tally = Tally()
  expect tally.wait(50) is none and tally.fair_percent() is none
  tally.add(5, :no_match, 0.0)
  expect tally.lopsided_percent() is none and tally.fair_percent() == 0.0
}

test "a percentile is the wait at that rank" (waits: List<u8>) {
  var tally = Tally()
  for waited in waits { tally.add(waited, :fair, 0.0) }
  percent = each(50, 90)
  rank = (percent * waits.size).ceil_div(100)
  expect tally.wait(percent) == waits.sorted().get(rank - 1).map(waited => Int(waited))
}
