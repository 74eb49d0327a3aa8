const model = Model { spread: 300, friend_spread: 180, newcomer_handicap: 200, learning_games: 20 }

test "a newcomer's handicap fades" {
  expect [0, 10, 20, 99].map(games => model.skill(50.0, games)) == [-150.0, -50.0, 50.0, 50.0]
  expect Model { ..model, learning_games: 0 }.skill(50.0, 0) == 50.0
}

test "a star tips a game only if players can carry" {
  (star_and_novice, ordinary) = ([400.0, -400.0], [0.0, 0.0])
  expect model.odds(star_and_novice, ordinary) == Odds { home_chance: 0.5, skill_gap: 800.0 }

  carried = Model { ..model, carry_percent: 100.0 }
  expect carried.odds(star_and_novice, ordinary).home_chance.to_fixed(3) == "0.909"
  expect carried.odds(ordinary, star_and_novice).home_chance.to_fixed(3) == "0.091"
}

test "talent has the spreads that were asked for" {
  var rng = random.new(1), from_average = 0.0, from_circle = 0.0
  for _ in 0..20_000 {
    circle = model.draw_circle(edit rng)
    talent = model.draw_talent(circle, edit rng)
    from_average += talent.powi(2) / 20_000.0
    from_circle += (talent - circle).powi(2) / 20_000.0
  }

  expect 295.0 < from_average.sqrt() < 305.0 and 177.0 < from_circle.sqrt() < 183.0
}
