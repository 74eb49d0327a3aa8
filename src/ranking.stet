// Which policy has the largest share of fair games, and whether luck could explain its lead.
import ./row { Row }
import ./score { Score, Share }

// A policy, with its score over all the seeds together and in each one alone.
pub data Entrant { name: Text, total: Score, seeds: List<Score> } where total.share.searches > 0

pub fn Entrant.new(name: Str, row: Row) -> Entrant {
  Entrant { name, total: row.score(), seeds: row.seeds }
}

// In how many seeds one policy had a larger share than another, and in how many a smaller.
pub data Record { wins: Size, losses: Size }

// Whether the first fraction is the larger. 0 of 0 is neither larger nor smaller than any other.
pub spec fn exceeds(part: Int, whole: Int, other_part: Int, other_whole: Int) -> Bool {
  part * other_whole > other_part * whole
}

spec fn is_ahead(ours: Entrant, theirs: Entrant) -> Bool {
  (our, their) = (ours.total.share, theirs.total.share)
  exceeds(our.fair, our.searches, their.fair, their.searches)
}

// The position of the best. A policy can only win by both finding matches in time and keeping them
// even.
pub fn best(entrants: [Entrant]) -> Size? {
  claim (result is none) == entrants.is_empty()
  claim if result is some(at) {
    at < entrants.size and every entrant in entrants { not is_ahead(entrant, entrants[at]) }
  }

  // The first wins a tie.
  claim if result is some(at) {
    every before in 0..at { is_ahead(entrants[at], entrants[before]) }
  }

  if entrants.is_empty() { return none }
  var leader = 0
  for at, entrant in entrants {
    invariant every other in 0..at { not is_ahead(entrants[other], entrants[leader]) }
    invariant every before in 0..leader { is_ahead(entrants[leader], entrants[before]) }

    if is_larger(entrant.total.share, entrants[leader].total.share) { leader = at }
  }

  leader
}

// This is exact, since floats would round close shares to a tie.
fn is_larger(ours: Share, theirs: Share) -> Bool {
  i128(ours.fair) * i128(theirs.searches) > i128(theirs.fair) * i128(ours.searches)
}

pub fn Entrant.record_against(self, rival: Entrant) -> Record {
  Record { wins: seeds_won(@seeds, rival.seeds), losses: seeds_won(rival.seeds, @seeds) }
}

fn seeds_won(ours: [Score], theirs: [Score]) -> Size {
  require ours.size == theirs.size

  var won = 0
  for at, our in ours {
    if is_larger(our.share, theirs[at].share) { won += 1 }
  }

  won
}

// Whether wins − losses > 2√(wins + losses), which takes at least five seeds.
fn Record.is_decisive(self) -> Bool {
  lead = @wins - @losses
  lead > 0 and lead * lead > 4 * (@wins + @losses)
}

// Whether this has a larger share of fair games than `rival`, by more than luck would explain.
pub fn Entrant.clearly_beats(self, rival: Entrant) -> Bool {
  if @record_against(rival).is_decisive() { return true }
  for at, alone in @seeds {
    if not alone.clearly_beats(rival.seeds[at]) { return false }
  }

  true
}
