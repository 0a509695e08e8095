import random
import ./helpers { block, gained, lost, route, second }
import ./feeds/short_waits { causes_in, loaded, routes_in, settings }

test "a failed link makes one incident, however many paths are tried" {
  var condenser = loaded()
  both = [block(0), block(1)]
  condenser.announce(second(0), 1, both, [1, 2, 5, 6])
  condenser.announce(second(1), 2, both, [2, 1, 5, 6])
  condenser.announce(second(2), 1, both, [1, 7, 6])
  condenser.withdraw(second(4), 2, both)
  expect condenser.advance(second(16)).is_empty()

  [incident] = condenser.advance(second(17)) else panic("expected one incident")
  expect routes_in(incident) == [route(1, 0), route(1, 1), route(2, 0), route(2, 1)]
  expect causes_in(incident) == [lost(5, 6)]
  expect condenser.advance(second(1000)).is_empty()
}

test "a stray change just before a link fails doesn't shatter the failure" {
  // 200 networks have two blocks each behind the link 5-6, and block 400 is the stray one.
  var condenser = Condenser(settings)
  for n in 0..=400 {
    condenser.announce(second(0), 1, [block(n)], [5, 6, Network(100 + n / 2)])
  }

  _ = condenser.flush()

  // Only the first few of the failure's changes have settled when the stray one's window ends.
  condenser.withdraw(second(0), 1, [block(400)])
  condenser.withdraw(second(4), 1, List.filled_by(24, n => block(n)))
  condenser.withdraw(second(6), 1, List.filled_by(376, n => block(24 + n)))
  incidents = condenser.flush()
  expect incidents.map(incident => incident.changes.size) == [1, 400]
  expect causes_in(incidents[1]) == [lost(5, 6)]
}

// No path, or one that avoids the link 5-6.
fn Condenser.reroute(edit self, at: Int, key: Route, owner: Network, edit rng: random.Rng) {
  if rng.chance(0.5) {
    @withdraw(second(at), key.session, [key.block])
  } else {
    @announce(second(at), key.session, [key.block], [Network(7 + rng.below(20)), owner])
  }
}

test "a link that fails within a window is one incident, but for what earlier changes took" {
  var rng = random.new(u64(each(0..100))), condenser = Condenser(settings)

  // Each route changes once: a few strays before time 0, and then the rest, slowly at first.
  (strays, size, blocks_each) = (rng.between(0, 6), rng.between(20, 200), rng.between(1, 4))
  times = List.filled_by(strays, _ => rng.between(-6, -1))
    + List.filled_by(size, n => if n < size / 10 { 0 } else { rng.between(1, 4) })

  owners = List.filled_by(strays, _ => Network(rng.between(90, 100)))
    + List.filled_by(size, n => Network(100 + n / blocks_each))

  for n, owner in owners { condenser.announce(second(0), 1, [block(n)], [5, 6, owner]) }
  _ = condenser.flush()

  for now in -6..5 {
    for n, at in times {
      if at == now { condenser.reroute(at, route(1, n), owners[n], edit rng) }
    }
  }

  without_strays =
    condenser.flush().filter(incident => incident.changes.all(change => change.began >= second(0)))
  expect without_strays.size <= 1
  expect without_strays.all(incident => causes_in(incident).has(lost(5, 6)))
}

test "a link whose routes all fail over is named, though a few others join the backup" {
  var rng = random.new(u64(each(0..100))), condenser = Condenser(settings)

  // The blocks below `size` are behind the link 5-6. The others are new, or have a link each.
  (size, blocks_each) = (rng.between(9, 200), rng.between(1, 4))
  owners = List.filled_by(size + rng.between(0, size / 9), n => Network(100 + n / blocks_each))
  for n, owner in owners {
    if n < size {
      condenser.announce(second(0), 1, [block(n)], [5, 6, owner])
    } else if rng.chance(0.5) {
      condenser.announce(second(0), 1, [block(n)], [5, Network(1000 + n), owner])
    }
  }

  _ = condenser.flush()

  times = owners.map(_ => rng.below(5))
  for now in 0..5 {
    for n, at in times {
      if at == now {
        condenser.announce(second(at), 1, [block(n)], [5, 7, owners[n]])
      }
    }
  }

  named = condenser.flush().filter(incident => causes_in(incident).has(lost(5, 6)))
  expect named.map(incident => incident.changes.size) == [size]
}

test "announcing a whole table again makes no incident" {
  var condenser = loaded()
  condenser.announce(second(0), 1, [block(0), block(1), block(0)], [1, 5, 6])
  expect condenser.flush().is_empty()
}

test "changes that are a window apart are separate incidents, however late the caller asks" {
  var condenser = loaded()
  condenser.withdraw(second(0), 1, [block(0)])
  condenser.withdraw(second(5), 1, [block(1)])
  expect condenser.advance(second(1000)).size == 2
}

test "a link that fails and comes back is two incidents, in that order" {
  var condenser = Condenser(Settings { quiet: 10s, max_wait: 10s, window: 10s })
  condenser.announce(second(0), 1, [block(0)], [1, 2])
  condenser.withdraw(second(10), 1, [block(0)])
  condenser.announce(second(20), 1, [block(0)], [1, 2])
  causes = condenser.flush().flat_map(causes_in)
  expect causes == [gained(1, 2), lost(1, 2), gained(1, 2)]
}

test "a link is blamed by a route's settled path, even if the route is on its way back" {
  var condenser = Condenser(default_settings())
  condenser.announce(second(0), 1, [block(0)], [1, 2, 3])
  _ = condenser.flush()
  condenser.withdraw(second(100), 1, [block(0)])
  condenser.announce(second(200), 1, [block(0)], [1, 2, 3])
  expect condenser.advance(second(229)).is_empty()

  [outage] = condenser.advance(second(230)) else panic("expected the outage")
  expect causes_in(outage) == [lost(1, 2), lost(2, 3)] and outage.unreachable.is_empty()

  [repair] = condenser.advance(second(330)) else panic("expected the repair")
  expect causes_in(repair) == [gained(1, 2), gained(2, 3)]
}

test "an update with a late stamp counts as coming now" {
  var condenser = loaded()
  _ = condenser.advance(second(100))
  condenser.withdraw(second(98), 1, [block(0)])
  expect condenser.advance(second(114)).is_empty()
  expect condenser.advance(second(115)).map(incident => incident.changes[0].began) == [second(100)]
}

test "nothing is lost at the end of time, or with endless waits" {
  forever = Duration.from_seconds(Int.max_value())
  endless = Settings { quiet: forever, max_wait: forever, window: forever }
  var condenser = Condenser(each(settings, endless))
  at = each(second(0) - forever, second(0), second(0) + forever)
  condenser.announce(at, 1, [block(0), block(1)], [1, 2])
  expect condenser.flush().flat_map(routes_in) == [route(1, 0), route(1, 1)]
}

test "settings that are out of order are refused" {
  expect Condenser(Settings { ..settings, window: each(-1s, 0s, 11s) }) fails BadSettings { .. }
  expect Condenser(Settings { ..settings, max_wait: 9s }) fails BadSettings { .. }
  _ = Condenser(default_settings())
}

// The networks from 1 to `networks`, with the last repeated to make that many entries.
fn padded(networks: Int, entries: Int) -> List<Network> {
  List.filled_by(entries, n => Network(min(n + 1, networks)))
}

test "a path of over 255 networks or 1,000 entries is refused, and doesn't even move the clock" {
  var condenser = loaded()
  path = each(padded(256, 256), padded(3, 1001), padded(255, 1255), padded(3, 8000))
  expect condenser.announce(second(1000), 1, [block(0)], path) fails PathTooLong {}
  expect condenser.advance(second(0)).is_empty() and condenser.flush().is_empty()
}

test "a path at those limits is kept whole, with all its padding" {
  var condenser = loaded()
  path = padded(each(3, 255), 1000)
  condenser.announce(second(each(0, 1000)), 1, [block(0)], path)
  expect condenser.flush().map(incident => incident.changes[0].after) == [some(path)]
}

test "a stamp from far in the future is reported, and a flush recovers from it" {
  var condenser = loaded()
  condenser.withdraw(second(1_000_000), 1, [block(0)])
  condenser.withdraw(second(1), 2, [block(0)])
  expect condenser.advance(second(2)) fails ClockAhead { .. }
  expect condenser.flush().flat_map(routes_in) == [route(1, 0), route(2, 0)]

  condenser.withdraw(second(3), 1, [block(1)])
  expect condenser.advance(second(18)).size == 1
}

test "the caller may be up to a quiet time behind the clock" {
  var condenser = loaded()
  _ = condenser.advance(second(100))
  expect condenser.advance(second(90)).is_empty()
  expect condenser.advance(second(89)) fails ClockAhead { .. }
}
