// Which ordinary changes go together, and the links that their incident names.

import random
import ../causes { Cause }
import ../churn { Condenser, Incident, Settings, default_settings }
import ../helpers { block, gained, lost, route, second }
import ../routes { Block, Network, Route }
import ./short_waits { causes_in, loaded, routes_in, settings }
import ./watch { Watch, x }

test "a failed link makes one incident, however many paths are tried" {
  var condenser = loaded()
  both = [block(0), block(1)]
  condenser.announce(second(0), 1, both, [1, 2, 5, 6])
  condenser.announce(second(1), 2, both, [2, 1, 5, 6])
  condenser.announce(second(2), 1, both, [1, 7, 6])
  condenser.withdraw(second(4), 2, both)
  expect condenser.advance(second(16)).is_empty()

  [incident] = condenser.advance(second(17)) else panic("expected one incident")
  expect routes_in(incident) == [route(1, 0), route(1, 1), route(2, 0), route(2, 1)]
  expect causes_in(incident) == [lost(5, 6)]
  expect condenser.advance(second(1000)).is_empty()
}

test "announcing a whole table again makes no incident" {
  var condenser = loaded()
  condenser.announce(second(0), 1, [block(0), block(1), block(0)], [1, 5, 6])
  expect condenser.flush().is_empty()
}

test "changes that are a window apart are separate incidents, however late the caller asks" {
  var condenser = loaded()
  condenser.withdraw(second(0), 1, [block(0)])
  condenser.withdraw(second(5), 1, [block(1)])
  expect condenser.advance(second(1000)).size == 2
}

test "a link that fails and comes back is two incidents, in that order" {
  var condenser = Condenser(Settings { quiet: 10s, max_wait: 10s, window: 10s })
  condenser.announce(second(0), 1, [block(0)], [1, 2])
  condenser.withdraw(second(10), 1, [block(0)])
  condenser.announce(second(20), 1, [block(0)], [1, 2])
  causes = condenser.flush().flat_map(causes_in)
  expect causes == [gained(1, 2), lost(1, 2), gained(1, 2)]
}

test "a link is blamed by a route's settled path, even if the route is on its way back" {
  var condenser = Condenser(default_settings())
  condenser.announce(second(0), 1, [block(0)], [1, 2, 3])
  _ = condenser.flush()
  condenser.withdraw(second(100), 1, [block(0)])
  condenser.announce(second(200), 1, [block(0)], [1, 2, 3])
  expect condenser.advance(second(229)).is_empty()

  [outage] = condenser.advance(second(230)) else panic("expected the outage")
  expect causes_in(outage) == [lost(1, 2), lost(2, 3)] and outage.unreachable.is_empty()

  [repair] = condenser.advance(second(330)) else panic("expected the repair")
  expect causes_in(repair) == [gained(1, 2), gained(2, 3)]
}

test "a stray change just before a link fails doesn't shatter the failure" {
  // 200 networks have two blocks each behind the link 5-6, and block 400 is the stray one.
  var condenser = Condenser(settings)
  for n in 0..=400 {
    condenser.announce(second(0), 1, [block(n)], [5, 6, Network(100 + n / 2)])
  }

  _ = condenser.flush()

  // Only the first few of the failure's changes have settled when the stray one's window ends.
  condenser.withdraw(second(0), 1, [block(400)])
  condenser.withdraw(second(4), 1, List.filled_by(24, n => block(n)))
  condenser.withdraw(second(6), 1, List.filled_by(376, n => block(24 + n)))
  incidents = condenser.flush()
  expect incidents.map(incident => incident.changes.size) == [1, 400]
  expect causes_in(incidents[1]) == [lost(5, 6)]
}

// No path, or one that avoids the link 5-6.
fn Condenser.reroute(edit self, at: Int, key: Route, owner: Network, edit rng: random.Rng) {
  if rng.chance(0.5) {
    @withdraw(second(at), key.session, [key.block])
  } else {
    @announce(second(at), key.session, [key.block], [Network(7 + rng.below(20)), owner])
  }
}

test "a link that fails within a window is one incident, but for what earlier changes took" {
  var rng = random.new(u64(each(0..100))), condenser = Condenser(settings)

  // Each route changes once: a few strays before time 0, and then the rest, slowly at first.
  (strays, size, blocks_each) = (rng.between(0, 6), rng.between(20, 200), rng.between(1, 4))
  times = List.filled_by(strays, _ => rng.between(-6, -1))
    + List.filled_by(size, n => if n < size / 10 { 0 } else { rng.between(1, 4) })

  owners = List.filled_by(strays, _ => Network(rng.between(90, 100)))
    + List.filled_by(size, n => Network(100 + n / blocks_each))

  for n, owner in owners { condenser.announce(second(0), 1, [block(n)], [5, 6, owner]) }
  _ = condenser.flush()

  for now in -6..5 {
    for n, at in times {
      if at == now { condenser.reroute(at, route(1, n), owners[n], edit rng) }
    }
  }

  without_strays =
    condenser.flush().filter(incident => incident.changes.all(change => change.began >= second(0)))
  expect without_strays.size <= 1
  expect without_strays.all(incident => causes_in(incident).has(lost(5, 6)))
}

fn first_blocks(count: Int) -> List<Block> { List.filled_by(count, n => block(n)) }

fn blocks_of(incident: Incident) -> List<Block> {
  incident.changes.map(change => change.route.block)
}

// Each candidate, with its count of other routes.
fn blame(incident: Incident) -> List<(Cause, Int)> {
  incident.candidates.map(candidate => (candidate.cause, candidate.other_routes))
}

test "a new block on the backup doesn't hide the link that failed" {
  moved = first_blocks(100)
  var watch = Watch(moved, [1, 2, 9])
  watch.announce(0, 1, moved, [1, 3, 9])
  watch.announce(1, 1, [x], [1, 3, 8])
  watch.until(1000)
  expect watch.times == [130, 130] and watch.seen.map(blocks_of) == [moved, [x]]
  expect blame(watch.seen[0])
    == [(lost(1, 2), 0), (lost(2, 9), 0), (gained(3, 9), 0), (gained(1, 3), 1)]
  expect blame(watch.seen[1]) == [(gained(3, 8), 0), (gained(1, 3), 100)]
}

// Block x appears on the backup just before the others move to it.
fn fail_over(moved: [Block]) -> Watch {
  var watch = Watch(moved, [1, 2, 9])
  watch.announce(0, 1, [x], [1, 3, 8])
  watch.announce(1, 1, moved, [1, 3, 9])
  watch.until(1000)
  watch
}

test "nine changes in ten are cut out, and the part with the oldest change comes first" {
  watch = fail_over(first_blocks(9))
  expect watch.times == [130, 130] and watch.seen.map(blocks_of) == [[x], first_blocks(9)]
  expect watch.seen[1].candidates[0].cause == lost(1, 2)
}

test "eight changes in nine aren't cut out" {
  watch = fail_over(first_blocks(8))
  expect watch.times == [130] and watch.seen.map(blocks_of) == [[x] + first_blocks(8)]
  expect blame(watch.seen[0]) == [(gained(1, 3), 0)]
}

test "a link whose routes all fail over is named, though a few others join the backup" {
  var rng = random.new(u64(each(0..100))), condenser = Condenser(settings)

  // The blocks below `size` are behind the link 5-6. The others are new, or have a link each.
  (size, blocks_each) = (rng.between(9, 200), rng.between(1, 4))
  owners = List.filled_by(size + rng.between(0, size / 9), n => Network(100 + n / blocks_each))
  for n, owner in owners {
    if n < size {
      condenser.announce(second(0), 1, [block(n)], [5, 6, owner])
    } else if rng.chance(0.5) {
      condenser.announce(second(0), 1, [block(n)], [5, Network(1000 + n), owner])
    }
  }

  _ = condenser.flush()

  times = owners.map(_ => rng.below(5))
  for now in 0..5 {
    for n, at in times {
      if at == now {
        condenser.announce(second(at), 1, [block(n)], [5, 7, owners[n]])
      }
    }
  }

  named = condenser.flush().filter(incident => causes_in(incident).has(lost(5, 6)))
  expect named.map(incident => incident.changes.size) == [size]
}
