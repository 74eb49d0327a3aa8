// A policy's share of fair games, and how far luck may have moved it.

// Some searches, and how many of them ended in a fair game.
pub data Share { searches: Int = 0, fair: Int = 0 }

// `margin` is in percentage points, and is none if there's too little to go by.
pub data Score { share: Share, margin: F64? }

pub fn Share.percent(self) -> F64? {
  if @searches == 0 { none } else { 100.0 * F64(@fair) / F64(@searches) }
}

// Two standard errors of `percent`, if this share is made up of these samples, whose luck is
// independent. It takes two samples to tell.
pub fn Share.margin(self, samples: [Share]) -> F64? {
  if samples.size < 2 { return none }
  fraction = F64(@fair) / F64(@searches)
  squares = samples.sum(sample => (F64(sample.fair) - fraction * F64(sample.searches)).powi(2))
  200.0 * (squares * F64(samples.size) / F64(samples.size - 1)).sqrt() / F64(@searches)
}

// Whether this has a larger share of fair games than `other`, by more than their margins.
pub fn Score.clearly_beats(self, other: Score) -> Bool {
  claim if result { @margin is not none and other.margin is not none }

  (some(ours), some(theirs)) = (@share.percent(), other.share.percent()) else return false
  (some(margin), some(other_margin)) = (@margin, other.margin) else return false
  ours - theirs > margin.hypot(other_margin)
}
