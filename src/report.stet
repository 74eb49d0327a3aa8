// The comparison, as text for a terminal.
import printf
import unicode
import ./arrivals { hours_per_day, hours_per_week, seconds_per_hour }
import ./choice { Decision, Warning }
import ./policy { Policy }
import ./ranking { Entrant }
import ./scenario { Scenario, Terms }
import ./simulation { Refusal }
import ./study { Group, Results, Run, SeedCount }

const legend = """
  searches    one for each player, each time that they join the queue
  wait        minutes and seconds in the queue, whether or not it ended in a match
  no match    searches that were given up, or still waiting at the end
  lopsided    games whose favorite had at least the chance given above, by hidden skill
  outmatched  games that were lopsided against this player
  skill gap   from a game's best player to its worst, in rating points, on average
  fair game   searches that ended in a game that wasn't lopsided
  """

const legend_for_one_seed = """
  margin      how far luck may have moved that share, judging by how much the days differed
              with these players. Another seed has other players, and can move it further
  online      players in the queue or in a match, on average over the days and the policies
  """

const legend_for_seeds = """
  margin      how far luck may have moved that share, judging by how much the seeds differed
  online      players in the queue or in a match, on average over the days, seeds and policies
  """

pub fn text(compared: [Results], terms: Terms, run: Run) -> Text {
  var sections: List<Text> = [heading(terms, run)]
  for group in Group.all { sections.push(group_table(compared, group, terms, run)) }
  sections.push(hourly_table(compared))
  sections.push("{legend}\n{if run.seeds == 1 { legend_for_one_seed } else { legend_for_seeds }}\n")
  sections.join("\n")
}

// How each policy did against each of the scenario's targets, and which to choose.
pub fn decision(decided: Decision, given: Scenario, run: Run) -> Text {
  var sections: List<Text> = [heading(given.terms, run)]
  for at, target in given.targets {
    var rows: List<List<Text>> = [["policy", "value", "result", "seeds met"]]
    for candidate in decided.candidates {
      check = candidate.checks[at]
      met = if check.is_met { "met" } else { "missed" }
      rows.push([candidate.name, check.value else "-", met, "{check.seeds_met}"])
    }

    sections.push("{target.title()}\n{aligned(rows)}")
  }

  last_lines = match decided.choice {
    some(choice) => verdict("Choose", choice.winner, choice.finalists, run)
    none => "No policy meets every target.\n"
  }

  sections.push(last_lines + decided.warnings.map(warning_line).join(""))
  sections.join("\n")
}

fn warning_line(warning: Warning) -> Text {
  "Warning: {warning.target.title()} is met, "
    + "but {warning.no_match_percent}% of those searches found no match.\n"
}

// Goes above the report, when its policies are this one at several rates.
pub fn sweep_heading(swept: Policy) -> Text {
  when = match swept.quiet {
    some(quiet) => "while fewer than {quiet.below_online.with_commas()} are online"
    none => "at all hours"
  }

  safe_line("Policy {swept.name}, widening at each rate {when}.")
}

const weekdays = ["Monday", "Tuesday", "Wednesday", "Thursday", "Friday", "Saturday", "Sunday"]

// Goes in place of the report, when a search for teams was too hard.
pub fn refusal(refused: Refusal, seeds: SeedCount) -> Text {
  (hours, seconds) = (refused.at / seconds_per_hour, refused.at % seconds_per_hour)
  (week, day) = (1 + hours / hours_per_week, weekdays[hours % hours_per_week / hours_per_day])
  time = [hours % hours_per_day, seconds / 60, seconds % 60].map(part => part.zero_pad(2)).join(":")
  seed = if seeds == 1 { "" } else { "with seed {refused.seed}, " }
  "policy {refused.policy}: {seed}a search for teams was too hard in week {week}, "
    + "on {day} at {time}. Try fewer roles or more flexible players"
}

fn heading(terms: Terms, run: Run) -> Text {
  seeds = if run.seeds == 1 { "seed {run.seed}" } else { "seeds {run.seed} to {run.last_seed()}" }
  "{run.weeks.with_noun("week", "weeks")} after {run.warm_up} of warm-up, with {seeds}. "
    + "A game is lopsided from a {terms.lopsided_percent}% chance.\n"
}

fn group_table(compared: [Results], group: Group, terms: Terms, run: Run) -> Text {
  var rows: List<List<Text>> = [
    [
      "policy", "searches", "median wait", "90% wait", "no match", "lopsided", "outmatched",
      "skill gap", "fair game", "margin",
    ],
  ]

  for results in compared {
    tally = results.tally(group)
    rows.push([
      results.policy.name,
      tally.searches.with_commas(),
      duration(tally.wait(50)),
      duration(tally.wait(90)),
      percent(tally.no_match_percent()),
      percent(tally.lopsided_percent()),
      percent(tally.outmatched_percent()),
      whole(tally.skill_gap()),
      percent(tally.fair_percent()),
      results.row(group).score().margin.map(margin => "±{margin.to_fixed(1)}") else "-",
    ])
  }

  "{group.title}{definition(group, terms)}\n{aligned(rows)}{conclusion(compared, group, run)}"
}

fn conclusion(compared: [Results], group: Group, run: Run) -> Text {
  if compared.size < 2 { return "" }
  entrants = compared.filter_map(results => {
    row = results.row(group)
    if row.tally.searches == 0 { none } else { Entrant(results.policy.name, row) }
  })

  best = entrants[ranking.best(entrants) else return ""]
  if best.total.share.fair == 0 { return "No policy found a fair game.\n" }
  verdict("Most fair games", best, entrants, run)
}

// Names the best of the entrants, and says how sure that is.
fn verdict(label: Str, best: Entrant, entrants: [Entrant], run: Run) -> Text {
  rivals = entrants.filter(entrant => entrant.name != best.name)
  close = rivals.filter(rival => not best.clearly_beats(rival))
  names = close.map(rival => rival.name).join(", ")
  doubt = if close.is_empty() { "" } else { " Too close to call: {names}." }
  named = safe_line("{label}: {best.name}.{doubt}")
  if run.seeds == 1 or rivals.is_empty() { return named }

  records = rivals.map(rival => {
    record = best.record_against(rival)
    "{rival.name}: {record.wins}-{record.losses}"
  })

  named + safe_line("Seeds won and lost against {records.join(", ")}.")
}

// Names come from the scenario, so they mustn't be able to control the terminal.
fn safe_line(sentence: Str) -> Text { printf.replace_control_chars(sentence) + "\n" }

fn definition(group: Group, terms: Terms) -> Text {
  hours = "queuing from {clock(terms.late_night_from)} to {clock(terms.late_night_until)}"
  match group {
    :everyone => ""
    :newcomers => " (in their first {terms.newcomer_games.with_noun("game", "games")})"
    :top_players => " (the best {terms.top_percent}% by hidden skill)"
    :late_night => " (anyone {hours})"
    :late_night_parties => " (two or more, {hours})"
  }
}

fn hourly_table(compared: [Results]) -> Text {
  var rows: List<List<Text>> = [["hour", "online"]]
  rows[0].append(compared.map(results => results.policy.name))
  for hour in 0..hours_per_day {
    online = compared.sum(results => results.online(hour)) / F64(compared.size)
    var row: List<Text> = [clock(hour), whole(online)]
    for results in compared {
      tally = results.by_hour[hour].tally
      row.push(
        "{duration(tally.wait(90))} {percent(tally.lopsided_percent(), places: 0).pad_start(4)}"
      )
    }

    rows.push(row)
  }

  "Hour by hour (the 90% wait, and the share of games that were lopsided)\n{aligned(rows)}"
}

// The first column is a label, and the rest are numbers.
fn aligned(rows: [List<Text>]) -> Text {
  unicode.format_table(rows, List.filled_by(rows[0].size, at => if at == 0 {
    unicode.Align.left
  } else {
    :right
  }))
}

fn clock(hour: Int) -> Text { "{hour.zero_pad(2)}:00" }

// A dash stands for a figure that has nothing to measure.
fn duration(seconds: Int?) -> Text { seconds.map(s => "{s / 60}:{(s % 60).zero_pad(2)}") else "-" }

fn percent(share: F64?, places: Int = 1) -> Text {
  share.map(value => "{value.to_fixed(places)}%") else "-"
}

fn whole(number: F64?) -> Text { number.map(value => value.to_fixed(0)) else "-" }

expect [5, 60, 3725].map(seconds => duration(seconds)) == ["0:05", "1:00", "62:05"]
expect percent(12.34) == "12.3%" and percent(none) == "-"
