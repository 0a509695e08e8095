// What the library talks about: blocks, routes, paths, changes and flaps.

import addr { Addr }

// An address block, such as 192.0.2.0/24. No bit after the first `length` may be set, so that each
// block has one spelling.
pub data Block { first: Addr, length: u8 } where is_block(first, length)

// IPv4 first, then by address, then shortest first.
pub fn is_before(a: Block, b: Block) -> Bool {
  if a.first == b.first { a.length < b.length } else { a.first.is_before(b.first) }
}

// One session's way to one block. The collector chooses the sessions' numbers.
pub data Route { session: u64, block: Block }

// An autonomous system's number.
pub type Network = u32

// The networks that lead to a block, nearest first.
pub type Path = List<Network>

// Grouping a change can take time in the square of its path's networks, so longer ones are refused.
const max_networks = 255

// Each route keeps its own copy of its path. An ordinary BGP message holds about this many entries.
const max_entries = 1000

// Real paths are padded, so a network that's repeated next to itself counts as one network.
pub fn is_too_long(path: [Network]) -> Bool {
  if path.size > max_entries { return true }

  var networks = 0
  for at, network in path {
    if at == 0 or network != path[at - 1] { networks += 1 }
  }

  networks > max_networks
}

// Whether a change is its session's own. That's decided as it settles.
pub type Kind =
  | ordinary
  // Its last update was made by a down, and the session hasn't completed a table since.
  | went_down
  // It starts from no path, and its last update came while the session was loading.
  | came_up

// A route that settled on something other than what it had. A path of none means no route.
pub data Change {
  route: Route,
  before: Path?,
  after: Path?,
  // The times of the first and the last of the updates that led here, and how many there were.
  began: Moment,
  ended: Moment,
  updates: Int,
  // When it settled. The updates don't tell that, if its session's loading held it.
  settled_at: Moment,
  // The route never went quiet, so `after` is just where it stood when the wait ran out.
  is_flapping: Bool,
  kind: Kind,
} where before != after

// A route that never went quiet, and was just as it had been when its wait ran out. That isn't a
// change. The fields are as in a Change, and `path` stands for both its `before` and its `after`.
pub data Flap { route: Route, path: Path?, began: Moment, ended: Moment, updates: Int }

pub spec fn touches(changes: [Change], block: Block) -> Bool {
  any change in changes { change.route.block == block }
}

fn is_block(first: Addr, length: u8) -> Bool {
  addr.Net.new(first, length) is some(net) and net.first == first
}
