// A start for the tests that call the condenser themselves, and collect only when they choose.

import ../causes { Cause }
import ../churn { Condenser, Incident, Settings }
import ../helpers { block, second }
import ../routes { Route }

pub const settings = Settings { quiet: 10s, max_wait: 30s, window: 5s }

// Sessions 1 and 2 both reach blocks 0 and 1 through the link 5-6.
pub fn loaded() -> Condenser {
  var condenser = Condenser(settings)
  condenser.announce(second(0), 1, [block(0), block(1)], [1, 5, 6])
  condenser.announce(second(0), 2, [block(0), block(1)], [2, 5, 6])
  _ = condenser.flush()
  condenser
}

pub fn routes_in(incident: Incident) -> List<Route> { incident.changes.map(change => change.route) }

pub fn causes_in(incident: Incident) -> List<Cause> {
  incident.candidates.map(candidate => candidate.cause)
}
