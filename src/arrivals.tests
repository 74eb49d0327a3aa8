const five_minutes = Patience { typical_seconds: 300, spread: 2.0 }

fn busy_at(busy_hour: Int, players: PlayersPerHour) -> Day {
  var day = List<PlayersPerHour>()
  for hour in 0..24 {
    day.push(if hour == busy_hour { players } else { 0.0 })
  }

  day
}

fn is_near(count: Int, expected: Int) -> Bool { (count - expected).abs() * 20 < expected }

test "arrivals count players, in the given mix of party sizes and patience" {
  var rng = random.new(1)
  parties = during(29, [busy_at(5, 30_000.0)], [3.0, 0.0, 1.0], five_minutes, edit rng)
  expect is_near(parties.sum(party => party.size), 30_000)
  expect is_near(parties.count(party => party.size == 3), 5_000)
  expect parties.count(party => party.size == 2) == 0

  expect is_near(parties.count(party => party.patience <= 300), 10_000)
  expect is_near(parties.count(party => 150 < party.patience <= 600), 13_650)

  times = parties.map(party => party.at)
  expect times.is_sorted() and times.min() == 29 * 3600 and times.max() == 30 * 3600 - 1
}

test "each day of the week has its own hours, and the week repeats" {
  var rng = random.new(1), week = List<Day>(), busy_hours = List<Int>()
  for day in 0..7 { week.push(busy_at(day, 50.0)) }
  for hour in 0..9 * 24 {
    if not during(hour, week, [1.0], five_minutes, edit rng).is_empty() { busy_hours.push(hour) }
  }

  expect busy_hours == [0, 25, 50, 75, 100, 125, 150, 168, 193]
}
