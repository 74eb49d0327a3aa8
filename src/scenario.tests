// Why the example is refused once `from` is replaced by `to`.
fn refusal(from: Str, to: Str) -> Text {
  _ = parse(example.replace(from, to)) catch e { return "{e}" }
  "accepted"
}

expect parse(example).lineup() == [0, 1, 1, 2, 2]

test "a mistake is reported with its place" {
  expect refusal("flexible_percent", "flexible")
    == `line 19: the name at column 3 isn't allowed here. Did you mean flexible_percent?`
  expect refusal("[560, 360,", "[360,") == `"arrivals[5]": needs 24 hours`
  expect refusal("[330,", "[-1,") == `"arrivals[0][0]": must be 0 to 1000000`
  expect refusal("[330,", "[1e999,") == `"arrivals[0][0]": is out of range`
  expect refusal("[66, 21, 7, 2, 4]", "[0, 0]") == `"party_sizes": needs a weight above 0`
  expect refusal("[66, 21, 7, 2, 4]", "[1, 1, 1, 1, 1, 1]")
    == `party_sizes lists a party that's larger than a team`
  expect refusal(`"per_team": 1`, `"per_team": 0`) == `"roles[0].per_team": must be 1 to 1000`
  expect refusal(`"per_team": 1`, `"per_team": 997`)
    == `"roles": a team can have at most 1000 players`
  expect refusal(`"tank"`, `"damage"`) == `"roles": two roles have the same name`
  expect refusal(`"fast"`, `"slow"`) == `"policies": two policies have the same name`
  expect refusal(`"max_range": 200`, `"max_range": 49`)
    == `"policies[0]": max_range is below start_range`
  expect refusal(`"friend_spread": 150`, `"friend_spread": 351`)
    == `"skill": friend_spread is above spread`
  expect refusal(`"longest": 30`, `"longest": 14`) == `"match_minutes": shortest is above longest`
}

test "late night may run past midnight" {
  hours = List.filled_by(24, hour => Int(hour))
  expect hours.filter(hour => Terms {}.is_late_night(hour)) == [2, 3, 4, 5, 6]
  overnight = Terms { late_night_from: 22, late_night_until: 2 }
  expect hours.filter(hour => overnight.is_late_night(hour)) == [0, 1, 22, 23]
}

expect Terms {}.is_underdog(0.25) and not Terms {}.is_underdog(0.2501)
expect PlayAgain {}.after(false, 0.25) == 45.0 and PlayAgain {}.after(false, 0.2501) == 64.0

test "lopsided_from is above 50, and at most 100" {
  field = `"after_lopsided_loss": 45`
  expect refusal(field, `"lopsided_from": ` + each("50.01", "100")) == "accepted"
  expect refusal(field, `"lopsided_from": ` + each("-75", "50", "100.01"))
    == `"play_again_percent.lopsided_from": must be above 50, and at most 100`
}

fn refusal_of_targets(targets: Str) -> Text {
  refusal(`"policies"`, "\"targets\": {targets}, \"policies\"")
}

const good_target = `[{ "group": "top_players", "figure": "skill_gap", "at_most": 300 }]`

test "a target has one limit, from 0 to 1,000,000" {
  limit = each(`"at_most": `, `"at_least": `) + each("0", "12.5", "1000000")
  expect refusal_of_targets(good_target.replace(`"at_most": 300`, limit)) == "accepted"
  expect refusal_of_targets("[]") == "accepted"
}

test "anything else is refused, naming targets" {
  (from, to) = each(
    ("top_players", "Top players"),
    ("skill_gap", "searches"),
    ("skill_gap", "fair_margin"),
    (`"group": "top_players",`, ""),
    (`"figure": "skill_gap",`, ""),
    (`, "at_most": 300`, ""),
    ("300", "-0.01"),
    ("300", "1000000.01"),
    ("300", `"300"`),
    ("300", `300, "at_least": 1`),
    ("300", `300, "at_least": null`),
    ("300", `300, "at_most": 1`),
    ("300", `300, "hour": 3`),
    (good_target, "null"),
    (good_target, "[300]"),
    (good_target, good_target.trim_chars(ascii_set("[]"))),
  )

  expect refusal_of_targets(good_target.replace(from, to)).starts_with(`"targets`)
}

fn refusal_of_top(top: Str) -> Text {
  refusal(`"name": "slow"`, "\"name\": \"slow\", \"top\": {top}")
}

const good_top = `{ "percent": 5, "widen_per_minute": 70 }`

test "top has a percent from 0 to 100, and a rate like any other" {
  top = good_top.replace("5", each("0", "0.125", "100")).replace("70", each("0", "1000000"))
  expect refusal_of_top(top) == "accepted"
}

test "anything else is refused, naming top" {
  (from, to) = each(
    (`"percent": 5,`, ""),
    (`, "widen_per_minute": 70`, ""),
    ("5", "-0.01"),
    ("5", "100.01"),
    ("5", `"5"`),
    ("5", `"NaN"`),
    ("5", "null"),
    ("5", `5, "percent": 5`),
    ("70", "-1"),
    ("70", "1000001"),
    ("70", "70.5"),
    ("70", "null"),
    ("70", `70, "max_range": 300`),
    (good_top, "null"),
    (good_top, "5"),
    (good_top, `{}`),
    (good_top, "[{good_top}]"),
  )

  expect refusal_of_top(good_top.replace(from, to)).starts_with(`"policies[1].top`)
}

test "a damaged scenario is read or refused, and never panics" (position: u16, new_byte: u8?) {
  var source = copy example
  at = Int(position) % source.size
  if new_byte is some(byte) { source[at] = byte } else { source.truncate(at) }
  _ = parse(source) catch _ { return }
}
