const steady = Policy { name: "steady", start_range: 50, widen_per_minute: 30, max_range: 200 }

test "a range widens by the second, up to its limit" {
  expect [0, 1, 2, 60, 299, 300, 9999].map(waited => steady.range(waited, 10, has_top_rated: false))
    == [50, 50, 51, 80, 199, 200, 200]
  expect Policy { ..steady, max_range: none }.range(6000, 10, has_top_rated: false) == 3050
}

test "the quiet rate applies only while fewer than its number are online" {
  policy = Policy { ..steady, quiet: Quiet { below_online: 100, widen_per_minute: 120 } }
  expect policy.range(60, 99, has_top_rated: false) == 170
  expect policy.range(60, 100, has_top_rated: false) == 80
  expect policy.range(600, 99, has_top_rated: false) == 200
}

test "another rate replaces the quiet one, if there is one" {
  expect steady.at_rate(90).rate(online: 10) == 90
  policy = Policy { ..steady, quiet: Quiet { below_online: 100, widen_per_minute: 120 } }
  expect (policy.at_rate(90).rate(online: 99), policy.at_rate(90).rate(online: 100)) == (90, 30)
}

const favoring = Policy {
  ..steady,
  quiet: Quiet { below_online: 100, widen_per_minute: 120 },
  top: Top { percent: 5.0, widen_per_minute: 70 },
}

test "a top party gets the top rate, or its other rate if that's higher, within the same limits" {
  expect favoring.range(60, 100, has_top_rated: true) == 120
  expect favoring.range(60, 100, has_top_rated: false) == 80
  expect favoring.range(60, 99, has_top_rated: true) == 170
  expect Policy { ..favoring, widen_per_minute: 90 }.range(60, 100, has_top_rated: true) == 140
  expect [0, 600].map(waited => favoring.range(waited, 100, has_top_rated: true)) == [50, 200]
}

test "another rate leaves top as it is" {
  policy = each(favoring, Policy { ..favoring, quiet: none })
  expect policy.at_rate(10).top == favoring.top
  expect policy.at_rate(10).range(60, 99, has_top_rated: true) == 120
}
