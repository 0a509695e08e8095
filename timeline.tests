// Feeds with the default settings, and the second at which each of their incidents finishes.

import ./causes { Cause }
import ./churn { Incident }
import ./helpers { block, gained, lost, route, second }
import ./routes { Block, Flap, Route }
import ./feeds/watch { Watch, outages_of, two_sessions, x, y, z }

fn first_blocks(count: Int) -> List<Block> { List.filled_by(count, n => block(n)) }

fn blocks_of(incident: Incident) -> List<Block> {
  incident.changes.map(change => change.route.block)
}

// Each candidate, with its count of other routes.
fn blame(incident: Incident) -> List<(Cause, Int)> {
  incident.candidates.map(candidate => (candidate.cause, candidate.other_routes))
}

test "a new block on the backup doesn't hide the link that failed" {
  moved = first_blocks(100)
  var watch = Watch(moved, [1, 2, 9])
  watch.announce(0, 1, moved, [1, 3, 9])
  watch.announce(1, 1, [x], [1, 3, 8])
  watch.until(1000)
  expect watch.times == [130, 130] and watch.seen.map(blocks_of) == [moved, [x]]
  expect blame(watch.seen[0])
    == [(lost(1, 2), 0), (lost(2, 9), 0), (gained(3, 9), 0), (gained(1, 3), 1)]
  expect blame(watch.seen[1]) == [(gained(3, 8), 0), (gained(1, 3), 100)]
}

// Block x appears on the backup just before the others move to it.
fn fail_over(moved: [Block]) -> Watch {
  var watch = Watch(moved, [1, 2, 9])
  watch.announce(0, 1, [x], [1, 3, 8])
  watch.announce(1, 1, moved, [1, 3, 9])
  watch.until(1000)
  watch
}

test "nine changes in ten are cut out, and the part with the oldest change comes first" {
  watch = fail_over(first_blocks(9))
  expect watch.times == [130, 130] and watch.seen.map(blocks_of) == [[x], first_blocks(9)]
  expect watch.seen[1].candidates[0].cause == lost(1, 2)
}

test "eight changes in nine aren't cut out" {
  watch = fail_over(first_blocks(8))
  expect watch.times == [130] and watch.seen.map(blocks_of) == [[x] + first_blocks(8)]
  expect blame(watch.seen[0]) == [(gained(1, 3), 0)]
}

// For an hour, x is down for 59 s of every minute. Session n + 1 begins that at starts[n].
fn flapping(starts: [Int]) -> Watch {
  var watch = Watch([x], [1, 2, 3])
  for n in 1..starts.size {
    watch.condenser.announce(second(0), u64(n + 1), [x], [1, 2, 3])
  }

  _ = watch.condenser.flush()

  for at in 0..5000 {
    for n, start in starts {
      if not start <= at < start + 3600 { continue }
      if (at - start) % 60 == 0 { watch.withdraw(at, u64(n + 1), [x]) }
      if (at - start) % 60 == 59 { watch.announce(at, u64(n + 1), [x], [1, 2, 3]) }
    }
  }

  watch.until(5000)
  watch
}

test "a route that's down for 59 s of every minute is reported each time its wait runs out" {
  watch = flapping([0])
  expect watch.times == [660, 1260, 1860, 2460, 3060, 3660]
  expect watch.seen == List.filled_by(6, n => Incident { flaps: [flap_of(1, began: 600 * n)] })
}

fn flap_of(session: u64, began: Int) -> Flap {
  Flap {
    route: Route { session, block: x },
    path: [1, 2, 3],
    began: second(began),
    ended: second(began + 599),
    updates: 20,
  }
}

test "flaps that run out within a window of the first are one incident" {
  later = each(30, 59)
  watch = flapping([0, later])
  expect watch.times[0] == 660
  expect watch.seen[0] == Incident { flaps: [flap_of(1, began: 0), flap_of(2, began: later)] }
}

test "a flap that runs out a whole window after the first is in another incident" {
  watch = flapping([0, 60])
  expect watch.times[..2] == [660, 720]
  expect watch.seen[..2].map(incident => incident.flaps)
    == [[flap_of(1, began: 0)], [flap_of(2, began: 60)]]
}

test "a route with no path flaps too, unless it's quiet by the time that its wait runs out" {
  var watch = Watch([], [])
  for at in 0..=480 by 60 {
    watch.announce(at, 1, [x], [1, 2, 3])
    if at < 480 { watch.withdraw(at + 1, 1, [x]) }
  }

  last = each(530, 531)
  watch.withdraw(last, 1, [x])
  flap = Flap { ..flap_of(1, began: 0), path: none, ended: second(last), updates: 18 }
  expect watch.condenser.flush() == if last == 530 { [] } else { [Incident { flaps: [flap] }] }
}

test "a route that's down for 59 s just once stays silent" {
  var watch = Watch([x], [1, 2, 3])
  watch.withdraw(0, 1, [x])
  watch.announce(59, 1, [x], [1, 2, 3])
  watch.until(5000)
  expect watch.seen.is_empty() and watch.condenser.flush().is_empty()
}

test "a block is an outage from when its incident finishes, for as long as it's gone" {
  var watch = two_sessions()
  expect outages_of(watch.condenser).is_empty()
  watch.withdraw(0, 1, [y])
  expect watch.outages_at(129).is_empty()
  for at in [130, 130, 1_000_000] { expect watch.outages_at(at) == [(y, 130)] }
}

test "outages are in order of address, and leave out a block that another session has" {
  var watch = two_sessions()
  watch.withdraw(0, 1, [z])
  watch.withdraw(10, 1, [y])
  watch.withdraw(20, 1, [x])
  expect watch.outages_at(200) == [(y, 140), (z, 130)]
}

test "a block that comes back and is lost again has a new time" {
  var watch = two_sessions()
  watch.withdraw(0, 1, [y])
  watch.announce(1000, 1, [y], [1, 3, 8])
  expect watch.outages_at(1130).is_empty()
  watch.withdraw(2000, 1, [y])
  expect watch.outages_at(2130) == [(y, 2130)]
}

test "a block that's listed twice keeps its first time" {
  var watch = two_sessions()
  watch.withdraw(0, 1, [x])
  watch.down(10, 2)
  watch.until(140)
  expect watch.times == [130, 140] and watch.seen.all(incident => incident.unreachable == [x])
  expect watch.outages_at(140) == [(x, 130)]
}

test "an incident makes an outage before it's collected, and asking doesn't collect it" {
  var condenser = two_sessions().condenser
  condenser.withdraw(second(0), 1, [y])
  condenser.announce(second(200), 2, [x], [5, 6, 9])
  expect outages_of(condenser) == [(y, 130)]
  expect condenser.advance(second(200)).map(incident => incident.unreachable) == [[y]]
}

test "an incident with no changes makes an outage too" {
  var watch = two_sessions()
  watch.down(0, 1)
  watch.up(80, 1)
  watch.announce(90, 1, [y], [1, 3, 8])
  expect watch.outages_at(130) == [(z, 130)]
  watch.condenser.down(second(140), 1)
  expect outages_of(watch.condenser) == [(y, 140), (z, 130)]
}

test "a flush's outages have the times at which their incidents would have finished" {
  nine = Block { first: :v4(0x0900_0000), length: 8 }
  ten = Block { first: :v4(0x0A00_0000), length: 8 }
  within_ten = Block { ..ten, length: 16 }
  var condenser = two_sessions().condenser
  condenser.announce(second(0), 3, [within_ten, ten, nine], [6, 7])
  condenser.down(second(1000), 3)
  for _ in 0..2 {
    _ = condenser.flush()
    expect outages_of(condenser) == [(nine, 1130), (ten, 1130), (within_ten, 1130)]
  }
}

test "a listed block isn't an outage while it has a route, tried or settled" {
  var watch = two_sessions()
  watch.withdraw(0, 1, [y])
  watch.announce(1000, 1, [y], [1, 3, 8])
  for at in 1000..=1130 { expect watch.outages_at(at).is_empty() }
}

test "flickering and flaps don't change an outage's time" {
  var watch = two_sessions()
  watch.withdraw(0, 1, [y])
  for at in 1000..3000 by 60 {
    watch.announce(at, 2, [y], [5, 8])
    watch.withdraw(at + 1, 2, [y])
    expect outages_of(watch.condenser) == [(y, 130)]
  }

  expect watch.seen[1..].map(incident => incident.flaps.size) == [1, 1, 1]
}

test "a block that an incident leaves out for a tried route has a new time if it's listed again" {
  var watch = two_sessions()
  watch.withdraw(0, 1, [x])
  watch.down(10, 2)
  expect watch.outages_at(130) == [(x, 130)]
  watch.announce(135, 3, [x], [6, 9])
  watch.withdraw(150, 3, [x])
  expect outages_of(watch.condenser) == [(x, 150)]
}
