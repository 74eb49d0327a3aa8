// The figures that a target can name. The CSV prints them from here, so that both always agree.
import ./tally { Tally }

// These are the CSV's columns, in order.
pub type Figure =
  | median_wait_seconds
  | p90_wait_seconds
  | no_match_percent
  | lopsided_percent
  | outmatched_percent
  | skill_gap
  | fair_percent

// It's none if there's nothing to measure.
pub fn Figure.printed(self, tally: Tally) -> Text? {
  match self {
    :median_wait_seconds => seconds(tally.wait(50))
    :p90_wait_seconds => seconds(tally.wait(90))
    :no_match_percent => decimal(tally.no_match_percent())
    :lopsided_percent => decimal(tally.lopsided_percent())
    :outmatched_percent => decimal(tally.outmatched_percent())
    :skill_gap => decimal(tally.skill_gap())
    :fair_percent => decimal(tally.fair_percent())
  }
}

pub fn decimal(number: F64?) -> Text? { number.map(value => value.to_fixed(2)) }
fn seconds(wait: Int?) -> Text? { wait.map(value => "{value}") }
