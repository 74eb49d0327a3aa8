// Which policy has the largest share of fair games, and whether luck could explain its lead.
import ./tally { Score, Tally }

// A policy, with the searches that it's judged on.
pub data Entrant { name: Text, tally: Tally }

// In how many seeds one policy had a larger share than another, and in how many a smaller.
pub data Record { wins: Size, losses: Size }

// A policy can only win by both finding matches in time and keeping them even. The first wins a
// tie.
pub fn best(entrants: [Entrant]) -> read Entrant? {
  if entrants.is_empty() { return none }
  var leader = 0
  for at, entrant in entrants {
    (ours, theirs) = (entrant.tally, entrants[leader].tally)
    if is_larger(ours.fair, ours.searches, theirs.fair, theirs.searches) { leader = at }
  }

  entrants[leader]
}

// Compares two fractions exactly, since floats would round close ones to a tie. 0 of 0 is neither
// larger nor smaller than any other.
fn is_larger(part: Int, whole: Int, other_part: Int, other_whole: Int) -> Bool {
  i128(part) * i128(other_whole) > i128(other_part) * i128(whole)
}

pub fn record(ours: Tally, theirs: Tally) -> Record {
  (our_seeds, their_seeds) = (ours.scores(), theirs.scores())
  Record { wins: seeds_won(our_seeds, their_seeds), losses: seeds_won(their_seeds, our_seeds) }
}

fn seeds_won(ours: [Score], theirs: [Score]) -> Size {
  require ours.size == theirs.size

  var won = 0
  for at, our in ours {
    if is_larger(our.fair, our.searches, theirs[at].fair, theirs[at].searches) { won += 1 }
  }

  won
}

// Whether wins − losses > 2√(wins + losses), which takes at least five seeds.
fn Record.is_decisive(self) -> Bool {
  lead = @wins - @losses
  lead > 0 and lead * lead > 4 * (@wins + @losses)
}

// Whether `ours` has a larger share of fair games than `theirs`, by more than luck would explain.
pub fn clearly_beats(ours: Tally, theirs: Tally) -> Bool {
  if record(ours, theirs).is_decisive() { return true }
  their_seeds = theirs.scores()
  for at, our in ours.scores() {
    if not our.clearly_beats(their_seeds[at]) { return false }
  }

  true
}
