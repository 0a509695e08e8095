// What the tests in this folder share: a collector that watches a feed, and routes to start from.

import ../causes { Cause }
import ../churn { Condenser, Incident, default_settings }
import ../helpers { block, second }
import ../routes { Block, Network }

// 192.0.2.0/24, 198.51.100.0/24 and 2001:db8::/32
pub const x = block(0xC0_0002)
pub const y = block(0xC6_3364)
pub const z = Block { first: :v6(0x2001_0DB8 << 32, 0), length: 32 }

// A collector with the default settings. It asks for incidents every second and after each call,
// and keeps them all in `seen`, with the second at which it got each in `times`. To leave an
// incident uncollected, call the condenser itself.
pub data Watch {
  condenser: Condenser,
  now: Int = 0,
  times: List<Int> = [],
  seen: List<Incident> = [],
}

// Session 1 starts with the path to each of the blocks.
pub fn Watch.new(blocks: [Block], path: [Network]) -> Watch {
  var condenser = Condenser(default_settings())
  condenser.announce(second(0), 1, blocks, path)
  _ = condenser.flush()
  Watch { condenser }
}

// Session 1 starts with routes to x, y and z, and session 2 with one to x.
pub fn two_sessions() -> Watch {
  var condenser = Condenser(default_settings())
  condenser.announce(second(0), 1, [z], [1, 4, 7])
  condenser.announce(second(0), 1, [y], [1, 3, 8])
  condenser.announce(second(0), 1, [x], [1, 2, 9])
  condenser.announce(second(0), 2, [x], [5, 2, 9])
  _ = condenser.flush()
  Watch { condenser }
}

pub fn Watch.until(edit self, end: Int) {
  for at in @now..=end { @skip_to(at) }
}

// Asks just once, however long it has been.
pub fn Watch.skip_to(edit self, at: Int) {
  for incident in @condenser.advance(second(at)) {
    @times.push(at)
    @seen.push(incident)
  }

  @now = at
}

pub fn Watch.announce(edit self, at: Int, session: u64, blocks: [Block], path: [Network]) {
  @call(at, (edit condenser) => condenser.announce(second(at), session, blocks, path))
}

pub fn Watch.withdraw(edit self, at: Int, session: u64, blocks: [Block]) {
  @call(at, (edit condenser) => condenser.withdraw(second(at), session, blocks))
}

pub fn Watch.down(edit self, at: Int, session: u64) {
  @call(at, (edit condenser) => condenser.down(second(at), session))
}

pub fn Watch.up(edit self, at: Int, session: u64) {
  @call(at, (edit condenser) => condenser.up(second(at), session))
}

pub fn Watch.complete(edit self, at: Int, session: u64) {
  @call(at, (edit condenser) => condenser.complete(second(at), session))
}

fn Watch.call<E>(edit self, at: Int, call: fn(edit Condenser) fails E) {
  @until(at)
  call(edit @condenser)
  @until(at)
}

// An incident, with the second at which it finished, and just the session and block of each change.
pub data Outline {
  at: Int,
  routes: List<(Int, Block)> = [],
  causes: List<Cause> = [],
  // The total for all its candidates.
  other_routes: Int = 0,
  lists: List<Block> = [],
}

// Waits for all the incidents. Nothing in them may flap.
pub fn Watch.outlines(edit self) -> List<Outline> {
  @until(2000)
  expect @condenser.flush().is_empty()

  var outlines = List<Outline>()
  for n, incident in @seen {
    expect incident.flaps.is_empty() and not incident.changes.any(change => change.is_flapping)
    outlines.push(Outline {
      at: @times[n],
      routes: incident.changes.map(change => (Int(change.route.session), change.route.block)),
      causes: incident.candidates.map(candidate => candidate.cause),
      other_routes: incident.candidates.sum(candidate => candidate.other_routes),
      lists: incident.unreachable,
    })
  }

  outlines
}

// Each outage's block, and the second since when.
pub fn outages_of(condenser: Condenser) -> List<(Block, Int)> {
  condenser.outages().map(outage => (outage.block, outage.since.seconds()))
}

// This skips ahead, so that an outage's time can't just be when its incident was collected.
pub fn Watch.outages_at(edit self, at: Int) -> List<(Block, Int)> {
  @skip_to(at)
  outages_of(@condenser)
}
