const steady = Policy { name: "steady", start_range: 50, widen_per_minute: 30, max_range: 200 }

test "a range widens by the second, up to its limit" {
  expect [0, 1, 2, 60, 299, 300, 9999].map(waited => steady.range(waited, 10))
    == [50, 50, 51, 80, 199, 200, 200]
  expect Policy { ..steady, max_range: none }.range(6000, 10) == 3050
}

test "the quiet rate applies only while fewer than its number are online" {
  policy = Policy { ..steady, quiet: Quiet { below_online: 100, widen_per_minute: 120 } }
  expect policy.range(60, 99) == 170
  expect policy.range(60, 100) == 80
  expect policy.range(600, 99) == 200
}

test "another rate replaces the quiet one, if there is one" {
  expect steady.at_rate(90).rate(online: 10) == 90
  policy = Policy { ..steady, quiet: Quiet { below_online: 100, widen_per_minute: 120 } }
  expect (policy.at_rate(90).rate(online: 99), policy.at_rate(90).rate(online: 100)) == (90, 30)
}
