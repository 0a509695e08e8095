// The list of outages: which blocks are on it, in what order, and since when.

import ../churn { ClockAhead }
import ../helpers { gained, lost, second }
import ../routes { Block }
import ./watch { Outline, outages_of, two_sessions, x, y, z }

test "a block is an outage from when its incident finishes, for as long as it's gone" {
  var watch = two_sessions()
  expect outages_of(watch.condenser).is_empty()
  watch.withdraw(0, 1, [y])
  expect watch.outages_at(129).is_empty()
  for at in [130, 130, 1_000_000] { expect watch.outages_at(at) == [(y, 130)] }
}

test "outages are in order of address, and leave out a block that another session has" {
  var watch = two_sessions()
  watch.withdraw(0, 1, [z])
  watch.withdraw(10, 1, [y])
  watch.withdraw(20, 1, [x])
  expect watch.outages_at(200) == [(y, 140), (z, 130)]
}

test "an incident makes an outage before it's collected, and asking doesn't collect it" {
  var condenser = two_sessions().condenser
  condenser.withdraw(second(0), 1, [y])
  condenser.announce(second(200), 2, [x], [5, 6, 9])
  expect outages_of(condenser) == [(y, 130)]
  expect condenser.advance(second(200)).map(incident => incident.unreachable) == [[y]]
}

test "an incident with no changes makes an outage too" {
  var watch = two_sessions()
  watch.down(0, 1)
  watch.up(80, 1)
  watch.announce(90, 1, [y], [1, 3, 8])
  expect watch.outages_at(130) == [(z, 130)]
  watch.condenser.down(second(140), 1)
  expect outages_of(watch.condenser) == [(y, 140), (z, 130)]
}

test "a flush's outages have the times at which their incidents would have finished" {
  nine = Block { first: :v4(0x0900_0000), length: 8 }
  ten = Block { first: :v4(0x0A00_0000), length: 8 }
  within_ten = Block { ..ten, length: 16 }
  var condenser = two_sessions().condenser
  condenser.announce(second(0), 3, [within_ten, ten, nine], [6, 7])
  condenser.down(second(1000), 3)
  for _ in 0..2 {
    _ = condenser.flush()
    expect outages_of(condenser) == [(nine, 1130), (ten, 1130), (within_ten, 1130)]
  }
}

test "a listed block isn't an outage while it has a route, tried or settled" {
  var watch = two_sessions()
  watch.withdraw(0, 1, [y])
  watch.announce(1000, 1, [y], [1, 3, 8])
  for at in 1000..=1130 { expect watch.outages_at(at).is_empty() }
}

test "a block that's listed twice keeps its first time" {
  var watch = two_sessions()
  watch.withdraw(0, 1, [x])
  watch.down(10, 2)
  watch.until(140)
  expect watch.times == [130, 140] and watch.seen.all(incident => incident.unreachable == [x])
  expect watch.outages_at(140) == [(x, 130)]
}

test "flickering and flaps don't change an outage's time" {
  var watch = two_sessions()
  watch.withdraw(0, 1, [y])
  for at in 1000..3000 by 60 {
    watch.announce(at, 2, [y], [5, 8])
    watch.withdraw(at + 1, 2, [y])
    expect outages_of(watch.condenser) == [(y, 130)]
  }

  expect watch.seen[1..].map(incident => incident.flaps.size) == [1, 1, 1]
}

test "a block that comes back and is lost again has a new time" {
  var watch = two_sessions()
  watch.withdraw(0, 1, [y])
  watch.announce(1000, 1, [y], [1, 3, 8])
  expect watch.outages_at(1130).is_empty()
  watch.withdraw(2000, 1, [y])
  expect watch.outages_at(2130) == [(y, 2130)]
}

test "a block that an incident leaves out for a tried route has a new time if it's listed again" {
  var watch = two_sessions()
  watch.withdraw(0, 1, [x])
  watch.down(10, 2)
  expect watch.outages_at(130) == [(x, 130)]
  watch.announce(135, 3, [x], [6, 9])
  watch.withdraw(150, 3, [x])
  expect outages_of(watch.condenser) == [(x, 150)]
}

test "a block that's replaced by its two halves stays an outage" {
  halves = [Block { ..y, length: 25 }, Block { first: :v4(0xC633_6480), length: 25 }]
  var watch = two_sessions()
  watch.withdraw(0, 1, [y])
  watch.announce(0, 1, halves, [1, 3, 8])
  [loss, gain] = watch.outlines() else panic("expected two incidents")
  causes = [lost(1, 3), lost(3, 8)]
  expect loss == Outline { at: 130, routes: [(1, y)], causes, other_routes: 4, lists: [y] }
  expect watch.seen[0].candidates.all(candidate => candidate.other_routes == 2)
  expect gain == Outline {
    at: 130,
    routes: halves.map(half => (1, half)),
    causes: [gained(1, 3), gained(3, 8)],
  }

  expect outages_of(watch.condenser) == [(y, 130)]
}

test "a stamp from far ahead leaves its time on an outage, even after a flush" {
  var condenser = two_sessions().condenser
  condenser.announce(second(1_000_000_000), 2, [x], [5, 2, 9])
  condenser.withdraw(second(10), 1, [y])
  expect condenser.advance(second(10)) fails ClockAhead { .. }
  expect outages_of(condenser).is_empty()
  expect condenser.flush().map(incident => incident.unreachable) == [[y]]
  expect condenser.advance(second(20)).is_empty()
  expect outages_of(condenser) == [(y, 1_000_000_130)]
}
