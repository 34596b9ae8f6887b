// Finds a possible case for a chain to start from.
//
// Drawing from the tables until a case fits would seldom succeed if the evidence needs a few rare
// causes. A search that strikes out impossible states is usually quick, but it can meet dead ends.
// Looking ahead never does, but can cost far more and is out of reach in a large tangle, so it's
// only done if the search goes badly.

import ./candidates { find_candidates }
import ./clusters { ClusterTree, find_clusters }
import ./drawing { Count, NoCaseFound }
import ./lookahead
import ./scenario { Scenario }
import ./search { search }

// The zeros in the tables rule out every case that has the given values.
pub data ImpossibleValues {}

pub ImpossibleValues is Shown {
  fn text(self) -> Text { "the tables rule out every case that has the given values" }
}

// What's known about looking ahead. Once it's planned, `steps` says about how many it would take.
type Fallback = unplanned | planned(tree: ClusterTree, steps: Int) | unavailable

pub fn find<E>(scenario: Scenario, attempts: Count, random: fn() -> F64 fails E) -> List<Size> {
  claim if succeeds { scenario.allows(result) }

  candidates = find_candidates(scenario) else fail ImpossibleValues {}

  // Looking ahead is a second try, so it isn't for a caller who allows only one.
  var fallback: Fallback = if attempts > 1 { :unplanned } else { :unavailable }

  // The search may take as many steps as looking ahead would. So dead ends never waste much, and a
  // search that's soon over isn't cut short.
  found = search(scenario, candidates, attempts, steps => {
    // Looking ahead takes at least this many, and most searches end before it's worth planning.
    if steps > lookahead.setup_steps(scenario) { fallback.plan(scenario) }
    fallback.takes_fewer_than(steps)
  }, random)

  if found is some(states) { return states }

  fallback.plan(scenario)
  :planned(tree, _) = fallback else fail NoCaseFound { attempts }
  lookahead.draw(scenario, tree, random) else fail ImpossibleValues {}
}

// Builds the clusters, unless that's been tried already or isn't allowed.
fn Fallback.plan(edit self, scenario: Scenario) {
  if self is not :unplanned { return }
  self = match find_clusters(scenario) {
    some(tree) => {
      steps = lookahead.step_count(scenario, tree)
      :planned(tree, steps)
    }
    none => :unavailable
  }
}

fn Fallback.takes_fewer_than(self, steps: Int) -> Bool { self is :planned(_, own) and own < steps }
