// Chooses a policy by the designers' targets.
import ./ranking { Entrant, exceeds }
import ./study { Results }
import ./target { Target }

// How one policy did against one target. `value` is the figure as it's printed, if there is one.
pub data Check { target: Target, value: Text?, is_met: Bool, seeds_met: Int }

// A policy that was compared, with a check for each target.
pub data Candidate { name: Text, checks: List<Check> }

// `at` is the winner's position among the policies. The finalists are all that meet every target.
pub data Choice { at: Size, winner: Entrant, finalists: List<Entrant> }

// A wait that the chosen policy may have kept short only by losing players.
pub data Warning { target: Target, no_match_percent: Text }

// All that `choose` prints, as text or as CSV.
pub data Decision { candidates: List<Candidate>, choice: Choice?, warnings: List<Warning> }

pub fn decide(compared: [Results], targets: [Target]) -> Decision {
  require not targets.is_empty()  // Meeting a target takes a search, so each finalist has a share.

  claim (result.choice is none) == not compared.any(results => meets_all(results, targets))
  claim if result.choice is some(choice) {
    compared.get(choice.at) is some(chosen)
      and meets_all(chosen, targets)
      and stands_for(choice.winner, chosen)
  }

  claim if result.choice is some(choice) {
    every results in compared {
      if meets_all(results, targets) {
        (tally, best) = (results.tally(:everyone), choice.winner.total.share)
        not exceeds(tally.fair, tally.searches, best.fair, best.searches)
      }
    }
  }

  // The winner is held up against every policy that meets the targets.
  claim if result.choice is some(choice) {
    every results in compared {
      if meets_all(results, targets) {
        any entrant in choice.finalists { stands_for(entrant, results) }
      }
    }
  }

  choice = choose(compared, targets)
  Decision {
    candidates: compared.map(results => Candidate(results, targets)),
    choice,
    warnings: if choice is some(made) { warnings(compared[made.at], targets) } else { [] },
  }
}

fn Candidate.new(results: Results, targets: [Target]) -> Candidate {
  checks = List.filled_by(targets.size, at => {
    target = targets[at]
    Check {
      target,
      value: target.figure.printed(results.tally(target.group)),
      is_met: results.meets(target),
      seeds_met: results.seeds_met[at],
    }
  })

  Candidate { name: results.policy.name, checks }
}

// Finalists are judged on everyone's searches, whichever groups the targets are about.
fn choose(compared: [Results], targets: [Target]) -> Choice? {
  positions = shortlist(compared, targets)
  finalists = positions.map(at => Entrant(compared[at].policy.name, compared[at].row(:everyone)))
  best = try ranking.best(finalists)
  Choice { at: positions[best], winner: finalists[best], finalists }
}

// The positions of the policies that meet every target, in order.
fn shortlist(compared: [Results], targets: [Target]) -> List<Size> {
  claim every at in 0..compared.size { result.has(at) == meets_all(compared[at], targets) }

  var positions = List<Size>()
  for at, results in compared {
    if meets_all(results, targets) { positions.push(at) }
  }

  positions
}

fn warnings(chosen: Results, targets: [Target]) -> List<Warning> {
  targets.filter_map(target => {
    Warning { target, no_match_percent: try target.misleading_no_match(chosen.tally(target.group)) }
  })
}

fn meets_all(results: Results, targets: [Target]) -> Bool {
  claim every target in targets {
    if result and target.is_met(results.tally(target.group)) returns is_met { is_met }
  }

  targets.all(target => results.meets(target))
}

spec fn stands_for(entrant: Entrant, results: Results) -> Bool {
  tally = results.tally(:everyone)
  entrant.name == results.policy.name
    and (entrant.total.share.fair, entrant.total.share.searches) == (tally.fair, tally.searches)
}
