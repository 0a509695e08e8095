// Routes that never go quiet, and the incidents that their flaps make.

import random
import ../churn { Incident }
import ../helpers { block, route, second }
import ../routes { Flap, Path, Route }
import ./short_waits { loaded, routes_in, settings }
import ./watch { Watch, outages_of, two_sessions, x, y, z }

// For an hour, x is down for 59 s of every minute. Session n + 1 begins that at starts[n].
fn flapping(starts: [Int]) -> Watch {
  var watch = Watch([x], [1, 2, 3])
  for n in 1..starts.size {
    watch.condenser.announce(second(0), u64(n + 1), [x], [1, 2, 3])
  }

  _ = watch.condenser.flush()

  for at in 0..5000 {
    for n, start in starts {
      if not start <= at < start + 3600 { continue }
      if (at - start) % 60 == 0 { watch.withdraw(at, u64(n + 1), [x]) }
      if (at - start) % 60 == 59 { watch.announce(at, u64(n + 1), [x], [1, 2, 3]) }
    }
  }

  watch.until(5000)
  watch
}

fn flap_of(session: u64, began: Int) -> Flap {
  Flap {
    route: Route { session, block: x },
    path: [1, 2, 3],
    began: second(began),
    ended: second(began + 599),
    updates: 20,
  }
}

test "a route that's down for 59 s of every minute is reported each time its wait runs out" {
  watch = flapping([0])
  expect watch.times == [660, 1260, 1860, 2460, 3060, 3660]
  expect watch.seen == List.filled_by(6, n => Incident { flaps: [flap_of(1, began: 600 * n)] })
}

test "a route that's down for 59 s just once stays silent" {
  var watch = Watch([x], [1, 2, 3])
  watch.withdraw(0, 1, [x])
  watch.announce(59, 1, [x], [1, 2, 3])
  watch.until(5000)
  expect watch.seen.is_empty() and watch.condenser.flush().is_empty()
}

test "flaps that run out within a window of the first are one incident" {
  later = each(30, 59)
  watch = flapping([0, later])
  expect watch.times[0] == 660
  expect watch.seen[0] == Incident { flaps: [flap_of(1, began: 0), flap_of(2, began: later)] }
}

test "a flap that runs out a whole window after the first is in another incident" {
  watch = flapping([0, 60])
  expect watch.times[..2] == [660, 720]
  expect watch.seen[..2].map(incident => incident.flaps)
    == [[flap_of(1, began: 0)], [flap_of(2, began: 60)]]
}

test "flaps come after an incident of changes that finishes with them, and make no outage" {
  var watch = two_sessions()
  for at in 0..=540 by 60 {
    watch.withdraw(at, 1, [y])
    if at == 480 { watch.withdraw(530, 1, [z]) }
    watch.announce(at + 59, 1, [y], [1, 3, 8])
  }

  watch.until(2000)
  expect watch.times == [660, 660]
  expect routes_in(watch.seen[0]) == [Route { session: 1, block: z }]
  expect watch.seen[0].unreachable == [z] and watch.seen[0].flaps.is_empty()

  flap = Flap { ..flap_of(1, began: 0), route: Route { session: 1, block: y }, path: [1, 3, 8] }
  expect watch.seen[1] == Incident { flaps: [flap] }
  expect outages_of(watch.condenser) == [(z, 660)]
}

test "a route with no path flaps too, unless it's quiet by the time that its wait runs out" {
  var watch = Watch([], [])
  for at in 0..=480 by 60 {
    watch.announce(at, 1, [x], [1, 2, 3])
    if at < 480 { watch.withdraw(at + 1, 1, [x]) }
  }

  last = each(530, 531)
  watch.withdraw(last, 1, [x])
  flap = Flap { ..flap_of(1, began: 0), path: none, ended: second(last), updates: 18 }
  expect watch.condenser.flush() == if last == 530 { [] } else { [Incident { flaps: [flap] }] }
}

test "a route that never goes quiet is heard of after every wait, whatever paths it takes" {
  var rng = random.new(u64(each(0..100))), condenser = loaded()
  paths: List<Path?> = [some([1, 5, 6]), none, some([1, 7, 6])]

  // Block 0 starts on the first of those paths, and block 2 has none.
  var at_path = rng.below(2), next_update = 0, last_heard = 0
  target = block(2 * at_path)
  for now in 0..300 {
    if not condenser.advance(second(now)).is_empty() { last_heard = now }

    // The next wait begins less than a quiet time after the last one ran out.
    expect (now - last_heard) * 1s < settings.quiet + settings.max_wait
    if now < next_update { continue }

    next_update = now + rng.between(1, 9)
    at_path = (at_path + rng.between(1, 2)) % 3
    if paths[at_path] is some(path) {
      condenser.announce(second(now), 1, [target], path)
    } else {
      condenser.withdraw(second(now), 1, [target])
    }
  }
}
