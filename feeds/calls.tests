// The settings, paths and times that the calls accept, and those that they refuse.

import ../churn { BadSettings, ClockAhead, Condenser, PathTooLong, Settings, default_settings }
import ../helpers { block, route, second }
import ../routes { Network }
import ./short_waits { loaded, routes_in, settings }

test "settings that are out of order are refused" {
  expect Condenser(Settings { ..settings, window: each(-1s, 0s, 11s) }) fails BadSettings { .. }
  expect Condenser(Settings { ..settings, max_wait: 9s }) fails BadSettings { .. }
  _ = Condenser(default_settings())
}

// The networks from 1 to `networks`, with the last repeated to make that many entries.
fn padded(networks: Int, entries: Int) -> List<Network> {
  List.filled_by(entries, n => Network(min(n + 1, networks)))
}

test "a path of over 255 networks or 1,000 entries is refused, and doesn't even move the clock" {
  var condenser = loaded()
  path = each(padded(256, 256), padded(3, 1001), padded(255, 1255), padded(3, 8000))
  expect condenser.announce(second(1000), 1, [block(0)], path) fails PathTooLong {}
  expect condenser.advance(second(0)).is_empty() and condenser.flush().is_empty()
}

test "a path at those limits is kept whole, with all its padding" {
  var condenser = loaded()
  path = padded(each(3, 255), 1000)
  condenser.announce(second(each(0, 1000)), 1, [block(0)], path)
  expect condenser.flush().map(incident => incident.changes[0].after) == [some(path)]
}

test "an update with a late stamp counts as coming now" {
  var condenser = loaded()
  _ = condenser.advance(second(100))
  condenser.withdraw(second(98), 1, [block(0)])
  expect condenser.advance(second(114)).is_empty()
  expect condenser.advance(second(115)).map(incident => incident.changes[0].began) == [second(100)]
}

test "the caller may be up to a quiet time behind the clock" {
  var condenser = loaded()
  _ = condenser.advance(second(100))
  expect condenser.advance(second(90)).is_empty()
  expect condenser.advance(second(89)) fails ClockAhead { .. }
}

test "a stamp from far in the future is reported, and a flush recovers from it" {
  var condenser = loaded()
  condenser.withdraw(second(1_000_000), 1, [block(0)])
  condenser.withdraw(second(1), 2, [block(0)])
  expect condenser.advance(second(2)) fails ClockAhead { .. }
  expect condenser.flush().flat_map(routes_in) == [route(1, 0), route(2, 0)]

  condenser.withdraw(second(3), 1, [block(1)])
  expect condenser.advance(second(18)).size == 1
}

test "nothing is lost at the end of time, or with endless waits" {
  forever = Duration.from_seconds(Int.max_value())
  endless = Settings { quiet: forever, max_wait: forever, window: forever }
  var condenser = Condenser(each(settings, endless))
  at = each(second(0) - forever, second(0), second(0) + forever)
  condenser.announce(at, 1, [block(0), block(1)], [1, 2])
  expect condenser.flush().flat_map(routes_in) == [route(1, 0), route(1, 1)]
}
