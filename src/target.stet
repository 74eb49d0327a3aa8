// What the designers promise their players, such as a limit on how long top players wait.
import json { Json }
import ./figure { Figure }
import ./study { Group }
import ./tally { Tally }

type Limit = F64 where 0.0 <= it <= 1_000_000.0

pub data Target { group: Group, figure: Figure, at_most: Limit? = none, at_least: Limit? = none }
  where (at_most is none) != (at_least is none), "needs exactly one of at_most and at_least"

Target is Json { null_is_none = false }

// `tally` has the searches of this target's group. It's judged on the figure after rounding, so
// that the result never contradicts the value that's printed beside it.
pub fn Target.is_met(self, tally: Tally) -> Bool {
  value = value_of(@figure.printed(tally) else return false)
  (@at_most is not some(most) or value <= most) and (@at_least is not some(least) or value >= least)
}

// A wait counts even if the player gave up, so it can be short just because players don't stay. If
// this limits a wait that has to count such searches, it returns their percentage, as it's printed.
pub fn Target.misleading_no_match(self, tally: Tally) -> Text? {
  if @at_most is none { return none }
  percent_left_out = match @figure {
    :median_wait_seconds => 50.0
    :p90_wait_seconds => 10.0
    else => return none
  }

  printed = try Figure.no_match_percent.printed(tally)
  if value_of(printed) > percent_left_out { printed } else { none }
}

fn value_of(printed: Str) -> F64 {
  printed.to_float() else panic("a figure is printed as a number")
}

pub fn Target.title(self) -> Text {
  limit = match (@at_most, @at_least) {
    (some(most), _) => "at most {most}"
    (_, some(least)) => "at least {least}"
    else => panic("a target has a limit")
  }

  "{@group.name} {@figure.name} {limit}"
}
