// Short ways for the tests to write times, routes and changes.

import ./causes { Cause, Link }
import ./routes { Block, Change, Network, Path, Route }

pub fn second(n: Int) -> Moment { Moment.from_seconds(n) }

// The nth block of 256 addresses.
pub fn block(n: Int) -> Block { Block { first: :v4(u32(n << 8)), length: 24 } }

pub fn route(session: Int, n: Int) -> Route { Route { session: u64(session), block: block(n) } }

pub fn lost(low: Network, high: Network) -> Cause { :lost(Link { low, high }) }

pub fn gained(low: Network, high: Network) -> Cause { :gained(Link { low, high }) }

// A change to session 1's route to the nth block.
pub fn change(n: Int, before: Path?, after: Path?) -> Change {
  Change {
    route: route(1, n),
    before,
    after,
    began: second(0),
    ended: second(0),
    updates: 1,
    settled_at: second(0),
    is_flapping: false,
    kind: :ordinary,
  }
}
