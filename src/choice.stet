// Chooses a policy by the designers' targets.
import ./ranking { Entrant, exceeds }
import ./study { Results }
import ./target { Target }

fn meets_all(results: Results, targets: [Target]) -> Bool {
  claim every target in targets {
    if result and target.is_met(results.of_group(target.group)) returns is_met { is_met }
  }

  targets.all(target => results.meets(target))
}

spec fn stands_for(entrant: Entrant, results: Results) -> Bool {
  tally = results.of_group(:everyone)
  entrant.name == results.policy.name
    and (entrant.total.fair, entrant.total.searches) == (tally.fair, tally.searches)
}

// The policies that meet every target, in order. They're judged on everyone's searches, whichever
// groups the targets are about.
pub fn finalists(compared: [Results], targets: [Target]) -> List<Entrant> {
  require not targets.is_empty()  // Meeting a target takes a search, so each finalist has a share.

  claim every results in compared {
    if meets_all(results, targets) {
      any entrant in result { stands_for(entrant, results) }
    }
  }

  var entrants = List<Entrant>()
  for results in compared {
    if not meets_all(results, targets) { continue }
    entrants.push(Entrant(results.policy.name, results.of_group(:everyone)))
  }

  entrants
}

pub fn chosen(compared: [Results], targets: [Target]) -> Entrant? {
  require not targets.is_empty()

  claim (result is none) == not compared.any(results => meets_all(results, targets))
  claim if result is some(winner) {
    any results in compared { meets_all(results, targets) and stands_for(winner, results) }
  }

  claim if result is some(winner) {
    every results in compared {
      if meets_all(results, targets) {
        tally = results.of_group(:everyone)
        not exceeds(tally.fair, tally.searches, winner.total.fair, winner.total.searches)
      }
    }
  }

  entrants = finalists(compared, targets)
  ranking.best(entrants)
}
