// How far from its own rating a waiting party will look.

// Far more than any real gap in rating, and small enough that sums of these can't overflow.
pub type Points = Int where 0 <= it <= 1_000_000

pub type Percent = F64 where 0.0 <= it <= 100.0, "must be 0 to 100"

pub data Policy {
  name: Text,
  start_range: Points,
  widen_per_minute: Points,
  max_range: Points? = none,
  // Whether a party can only be picked for a search that's within its own range too.
  mutual: Bool = false,
  quiet: Quiet? = none,
  // By default nobody is a top player.
  top: Top = Top { percent: 0.0, widen_per_minute: 0 },
}
  where not name.is_blank(), "a policy needs a name",
    start_range <= (max_range else start_range), "max_range is below start_range"

// Another rate, for when few players are online.
pub data Quiet { below_online: Size, widen_per_minute: Points }

// A faster rate, for parties that have one of the best `percent` of accounts by rating.
pub data Top { percent: Percent, widen_per_minute: Points }

// The usual or quiet rate, which any party gets.
pub fn Policy.rate(self, online: Size) -> Points {
  if @quiet is some(quiet) and online < quiet.below_online { return quiet.widen_per_minute }
  @widen_per_minute
}

// This policy with another rate for quiet hours, or for all hours if it has only one rate.
pub fn Policy.at_rate(self, rate: Points) -> Policy {
  // A sweep compares like with like: only the one rate differs.
  claim result.start_range == @start_range and result.max_range == @max_range
  claim result.mutual == @mutual and result.quiet?.below_online == @quiet?.below_online
  claim identical(result.top, @top)
  claim every online: Size {
    is_busy = @quiet is some(quiet) and online >= quiet.below_online
    result.rate(online) == if is_busy { @widen_per_minute } else { rate }
  }

  name = "{rate}/min"
  quiet = @quiet else return Policy { ..self, name, widen_per_minute: rate }
  Policy { ..self, name, quiet: Quiet { ..quiet, widen_per_minute: rate } }
}

// The README's rule, which the matchmaker's claims are stated in.
pub spec fn allowed_range(policy: Policy, waited: Int, online: Int, has_top_rated: Bool) -> Int {
  otherwise = match policy.quiet {
    some(quiet) if online < quiet.below_online => quiet.widen_per_minute
    else => policy.widen_per_minute
  }

  top_rate = policy.top.widen_per_minute
  per_minute = if has_top_rated and top_rate > otherwise { top_rate } else { otherwise }
  reach = policy.start_range + per_minute * waited / 60
  if policy.max_range is some(most) and reach > most { most } else { reach }
}

// The range of a party that has waited this many seconds, while this many players are online.
// `has_top_rated` is whether it had one of this policy's top players, by rating, when it joined.
pub fn Policy.range(self, waited: Size, online: Size, has_top_rated: Bool) -> Int {
  claim result >= @start_range and (@max_range is not some(most) or result <= most)
  claim if waited == 0 { result == @start_range }
  claim result == allowed_range(self, waited, online, has_top_rated)

  rate = if has_top_rated { max(@rate(online), @top.widen_per_minute) } else { @rate(online) }
  widened = @start_range + rate * waited / 60
  min(widened, @max_range else widened)
}

// Waiting never narrows a search, unless the number of players online changes.
pub proof fn waiting_never_narrows(policy: Policy, shorter: Size, longer: Size, online: Size) {
  require shorter <= longer

  claim every has_top_rated: Bool {
    allowed_range(policy, shorter, online, has_top_rated)
      <= allowed_range(policy, longer, online, has_top_rated)
  }
}

// `top` can only widen a range, and never past its limit. Any other party has the range that it
// would have under a policy without `top`.
pub proof fn top_never_narrows(policy: Policy, waited: Size, online: Size, has_top_rated: Bool) {
  claim policy.range(waited, online, has_top_rated)
    >= without_top(policy).range(waited, online, has_top_rated)
  claim policy.max_range is not some(most) or policy.range(waited, online, has_top_rated) <= most
  claim policy.range(waited, online, false)
    == without_top(policy).range(waited, online, has_top_rated)
}

spec fn without_top(policy: Policy) -> Policy {
  Policy { ..policy, top: Top { percent: 0.0, widen_per_minute: 0 } }
}
