// test/audit.py checks the figures themselves, as CSV. These check that the text shows the same
// ones.
import ./policy { Quiet }
import ./scenario { Scenario, TeamRole }
import ./score { Score, Share }

const one_week = Run { seed: 1, weeks: 1, warm_up: 0 }

// The example on a smaller scale, which still has something to report for each group and hour.
fn small_scenario() -> Scenario {
  example = scenario.parse(scenario.example)
  Scenario {
    ..example,
    // Nights are so quiet that they call for another policy than days do.
    arrivals: [List.filled_by(24, hour => if hour < 8 { 15.0 } else { 100.0 })],
    accounts: 60,
    party_sizes: [2.0, 1.0],
    roles: [TeamRole { name: "any", per_team: 2, popularity: 1.0 }],
    search_every_seconds: 30,
    terms: Terms { lopsided_percent: 85.0 },
    policies: example.policies.filter(policy => policy.name is "strict" | "anyone"),
  }
}

// The lines under this title, without the names of the columns.
fn section(report: Str, title: Str) -> List<Text> {
  found = report.split_text("\n\n").first_where(part => part.starts_with(title))
    else panic("the report has this title")
  found.lines()[2..].map(line => line.words().list().join(" "))
}

fn minutes(wait: Int?) -> Text {
  seconds = wait else panic("someone searched")
  "{seconds / 60}:{seconds % 60 / 10}{seconds % 10}"
}

fn fixed(figure: F64?, places: Int) -> Text {
  (figure else panic("someone played")).to_fixed(places)
}

test "each figure is in its own row and column, and each table draws its own conclusion" {
  given = small_scenario()
  compared = study.compare(given, given.policies, one_week)
  report = text(compared, given.terms, one_week)

  var winners = Set<Text>()
  for group in Group.all {
    lines = section(report, group.title)
    for at, results in compared {
      tally = results.tally(group)

      // With so few accounts, most of the newcomers' games are on the first day.
      score = results.row(group).score()
      margin = if group == :newcomers { "-" } else { "±{fixed(score.margin, 1)}" }
      expect lines[at]
        == "{results.policy.name} {tally.searches.with_commas()} "
          + "{minutes(tally.wait(50))} {minutes(tally.wait(90))} "
          + "{fixed(tally.no_match_percent(), 1)}% {fixed(tally.lopsided_percent(), 1)}% "
          + "{fixed(tally.outmatched_percent(), 1)}% {fixed(tally.skill_gap(), 0)} "
          + "{fixed(tally.fair_percent(), 1)}% {margin}"
    }

    best = compared.first_where(results => compared.all(other => {
      (ours, theirs) = (results.tally(group), other.tally(group))
      ours.fair * theirs.searches >= theirs.fair * ours.searches
    })) else panic("some share is the largest")

    expect lines[compared.size].starts_with("Most fair games: {best.policy.name}.")
    winners.add(best.policy.name)
  }

  expect winners.size > 1

  for hour, line in section(report, "Hour by hour") {
    online = compared.map(results => results.online(hour)).sum() / 2.0
    cells = compared.map(results => {
      tally = results.by_hour[hour].tally
      "{minutes(tally.wait(90))} {fixed(tally.lopsided_percent(), 0)}%"
    })

    expect line == "{hour.zero_pad(2)}:00 {online.to_fixed(0)} {cells.join(" ")}"
  }
}

test "no policy is called the best if none found a fair game" {
  // Pairs can't make up a team of three.
  given = Scenario {
    ..small_scenario(),
    party_sizes: [0.0, 1.0],
    roles: [TeamRole { name: "any", per_team: 3, popularity: 1.0 }],
  }

  report = text(study.compare(given, given.policies, one_week), given.terms, one_week)
  expect section(report, "Everyone")[2] == "No policy found a fair game."
}

test "a sweep's heading says when its rates apply" {
  quiet = Quiet { below_online: 1500, widen_per_minute: 60 }
  expect sweep_heading(Policy { name: "night", start_range: 0, widen_per_minute: 20, quiet })
    == "Policy night, widening at each rate while fewer than 1,500 are online.\n"
}

test "a refusal gives the week, counting from 1, the day and the time" {
  (at, when) = each(
    (0, "week 1, on Monday at 00:00:00"),
    (7 * 86_400 - 1, "week 1, on Sunday at 23:59:59"),
    (30 * 86_400 + 20 * 3600 + 65, "week 5, on Wednesday at 20:01:05"),
  )

  expect refusal(Refusal { policy: "slow", seed: 7, at }, seeds: 1)
    == "policy slow: a search for teams was too hard in {when}. "
      + "Try fewer roles or more flexible players"
}

test "with several seeds, a refusal says which" {
  expect refusal(Refusal { policy: "slow", seed: 7, at: 0 }, seeds: 2)
    == "policy slow: with seed 7, a search for teams was too hard in week 1, "
      + "on Monday at 00:00:00. Try fewer roles or more flexible players"
}

test "a best with nobody to compare it with has no record" {
  alone = Entrant {
    name: "alone",
    total: Score { share: Share { searches: 2, fair: 1 }, margin: none },
    seeds: [],
  }

  expect verdict("Best", alone, [alone], Run { ..one_week, seeds: 3 }) == "Best: alone.\n"
}
