// The CSV outputs: the comparison's figures, the choice of a policy, and a log of every search.
import csv
import ./choice { Decision }
import ./figure { Figure, decimal }
import ./row { Row }
import ./scenario { TeamRole }
import ./simulation { Search }
import ./study { Group, Results }

// Names come from the scenario, so a spreadsheet mustn't run one as a formula.
fn writer() -> csv.Writer { csv.Writer.for_people(',', line_ending: :lf) }

// Excel garbles names that aren't ASCII unless the file begins with this mark. Other files go
// without, since it trips up some scripts.
fn byte_order_mark(names: [Text]) -> Text {
  if names.all(name => name.is_ascii()) { "" } else { "\u{feff}" }
}

const figures_header = "policy,group,hour,online,searches,median_wait_seconds,p90_wait_seconds,"
  + "no_match_percent,lopsided_percent,outmatched_percent,skill_gap,fair_percent,fair_margin\n"

// Each policy has a row for each group, and then a row for everyone in each hour of the day.
pub fn figures(compared: [Results]) -> Text {
  var out = writer()
  for results in compared {
    for group in Group.all {
      write_figures(edit out, [results.policy.name, group.name, "", ""], results.row(group))
    }

    for hour, row in results.by_hour {
      online = decimal(results.online(hour)) else ""
      write_figures(edit out, [results.policy.name, Group.everyone.name, "{hour}", online], row)
    }
  }

  byte_order_mark(compared.map(results => results.policy.name)) + figures_header + out.take_text()
}

// A figure that has nothing to measure is left blank.
fn write_figures(edit out: csv.Writer, labels: [Text], row: Row) {
  var cells = labels + ["{row.tally.searches}"]
  for column in Figure.all { cells.push(column.printed(row.tally) else "") }
  cells.push(decimal(row.score().margin) else "")
  out.write_row(cells)
}

const decision_header = "policy,target,value,met,seeds_met,chosen\n"

// Each policy has a row for each of the scenario's targets.
pub fn decision(decided: Decision) -> Text {
  var out = writer()
  for at, candidate in decided.candidates {
    for check in candidate.checks {
      row: List<Text> = [
        candidate.name,
        check.target.title(),
        check.value else "",
        "{check.is_met}",
        "{check.seeds_met}",
        "{decided.choice?.at == at}",
      ]

      out.write_row(row)
    }
  }

  names = decided.candidates.map(candidate => candidate.name)
  byte_order_mark(names) + decision_header + out.take_text()
}

const log_columns = "player,party_leader,party_size,rating,newcomer,top,asked_role,joined,"
  + "left_queue,outcome,match,team,role,match_ends,win_chance\n"

pub fn log_header(roles: [TeamRole]) -> Text {
  byte_order_mark(roles.map(role => role.name)) + log_columns
}

// A row for each player in each search.
pub fn log_rows(searches: [Search], roles: [TeamRole]) -> Text {
  var out = writer()
  for search in searches {
    party = search.party
    for at, member in party.members {
      outcome: List<Text> = match search.outcome {
        :gave_up => ["gave_up", "", "", "", "", ""]
        :still_waiting => ["still_waiting", "", "", "", "", ""]
        :played(game) => [
          if game.won { "won" } else { "lost" },
          "{Int(game.id)}",
          game.side.name,
          roles[game.roles[at]].name,
          "{game.ends}",
          game.win_chance.to_fixed(6),
        ]
      }

      player: List<Text> = [
        "{Int(member.player)}",
        "{Int(party.members[0].player)}",
        "{party.members.size}",
        "{member.rating}",
        "{search.standings[at].is_newcomer}",
        "{search.standings[at].is_top_by_skill}",
        member.role.map(role => roles[role].name) else "",
        "{party.joined}",
        "{search.ended}",
      ]

      out.write_row(player + outcome)
    }
  }

  out.take_text()
}
