// Three searches, of which one is fair. That's printed as 33.33%, and the rest as 66.67%.
fn one_in_three() -> Tally {
  var tally = Tally()
  tally.add(10, :fair, 100.0)
  tally.add(20, :no_match, 0.0)
  tally.add(30, :no_match, 0.0)
  tally
}

fn at_most(figure: Figure, limit: Limit) -> Target {
  Target { group: :everyone, figure, at_most: limit }
}

fn at_least(figure: Figure, limit: Limit) -> Target {
  Target { group: :everyone, figure, at_least: limit }
}

test "a target is judged on the printed figure, and equal counts as met" {
  tally = one_in_three()
  expect at_most(:fair_percent, 33.33).is_met(tally)
  expect not at_most(:fair_percent, 33.329).is_met(tally)
  expect not at_least(:fair_percent, 33.331).is_met(tally)
  expect at_least(:no_match_percent, 66.67).is_met(tally)
  expect not at_most(:no_match_percent, 66.669).is_met(tally)
  expect at_most(:median_wait_seconds, 20.0).is_met(tally)
  expect not at_most(:p90_wait_seconds, 29.9).is_met(tally)
}

test "a figure with nothing to measure is missed" {
  figure = each(Figure.all)
  expect not at_most(figure, 1_000_000.0).is_met(Tally())
  expect not at_least(figure, 0.0).is_met(Tally())

  var no_games = Tally()
  no_games.add(10, :no_match, 0.0)
  expect at_least(figure, 0.0).is_met(no_games)
    == (figure is not :lopsided_percent | :outmatched_percent | :skill_gap)
}

test "a wait misleads once the printed share with no match is above what it leaves out" {
  (figure, no_match, printed): (Figure, Int, Text?) = each(
    (:p90_wait_seconds, 2501, none),  // This is 10.004%.
    (:p90_wait_seconds, 2502, "10.01"),
    (:median_wait_seconds, 12_501, none),
    (:median_wait_seconds, 12_502, "50.01"),
    (:no_match_percent, 25_000, none),
  )

  var tally = Tally()
  for search in 0..25_000 {
    tally.add(10, if search < no_match { :no_match } else { :fair }, 0.0)
  }

  expect at_most(figure, 100.0).misleading_no_match(tally) == printed
  expect at_least(figure, 0.0).misleading_no_match(tally) is none
}

test "a title gives its limit in shortest form" {
  (limit, written) = each((300.0, "300"), (12.5, "12.5"), (1e6, "1000000"), (-0.0, "0"))
  expect at_most(:skill_gap, limit).title() == "everyone skill_gap at most {written}"
  expect at_least(:skill_gap, limit).title() == "everyone skill_gap at least {written}"
}
