// Chooses a policy by the designers' targets.
import ./ranking { Entrant }
import ./study { Results }
import ./target { Target }

// The policies that meet every target, in order. They're judged on everyone's searches, whichever
// groups the targets are about.
pub fn finalists(compared: [Results], targets: [Target]) -> List<Entrant> {
  compared.filter_map(results => {
    if not targets.all(target => results.meets(target)) { return none }
    Entrant { name: results.policy.name, tally: results.of_group(:everyone) }
  })
}

pub fn chosen(compared: [Results], targets: [Target]) -> Entrant? {
  entrants = finalists(compared, targets)
  ranking.best(entrants)
}
