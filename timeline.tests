// Feeds with the default settings, and the second at which each of their incidents finishes.

import random
import ./causes { Cause }
import ./churn { Condenser, Incident, PathTooLong, default_settings }
import ./helpers { block, gained, lost, second }
import ./routes { Block, Flap, Network, Route }

// 192.0.2.0/24
const b = block(0xC0_0002)

// A collector that asks for incidents every second, and after each update.
type Watch { condenser: Condenser, now: Int = 0, times: List<Int> = [], seen: List<Incident> = [] }

// Session 1 starts with the path to each of the blocks.
fn Watch.new(blocks: [Block], path: [Network]) -> Watch {
  var condenser = Condenser(default_settings())
  condenser.announce(second(0), 1, blocks, path)
  _ = condenser.flush()
  Watch { condenser }
}

fn Watch.until(edit self, end: Int) {
  for at in @now..=end {
    for incident in @condenser.advance(second(at)) {
      @times.push(at)
      @seen.push(incident)
    }
  }

  @now = end
}

fn Watch.announce(edit self, at: Int, session: u64, blocks: [Block], path: [Network]) {
  @until(at)
  @condenser.announce(second(at), session, blocks, path)
  @until(at)
}

fn Watch.withdraw(edit self, at: Int, session: u64, blocks: [Block]) {
  @until(at)
  @condenser.withdraw(second(at), session, blocks)
  @until(at)
}

fn first_blocks(count: Int) -> List<Block> { List.filled_by(count, n => block(n)) }

fn blocks_of(incident: Incident) -> List<Block> {
  incident.changes.map(change => change.route.block)
}

// Each candidate, with its count of other routes.
fn blame(incident: Incident) -> List<(Cause, Int)> {
  incident.candidates.map(candidate => (candidate.cause, candidate.other_routes))
}

test "a new block on the backup doesn't hide the link that failed" {
  moved = first_blocks(100)
  var watch = Watch(moved, [1, 2, 9])
  watch.announce(0, 1, moved, [1, 3, 9])
  watch.announce(1, 1, [b], [1, 3, 8])
  watch.until(1000)
  expect watch.times == [130, 130] and watch.seen.map(blocks_of) == [moved, [b]]
  expect blame(watch.seen[0])
    == [(lost(1, 2), 0), (lost(2, 9), 0), (gained(3, 9), 0), (gained(1, 3), 1)]
  expect blame(watch.seen[1]) == [(gained(3, 8), 0), (gained(1, 3), 100)]
}

// Block b appears on the backup just before the others move to it.
fn fail_over(moved: [Block]) -> Watch {
  var watch = Watch(moved, [1, 2, 9])
  watch.announce(0, 1, [b], [1, 3, 8])
  watch.announce(1, 1, moved, [1, 3, 9])
  watch.until(1000)
  watch
}

test "nine changes in ten are cut out, and the part with the oldest change comes first" {
  watch = fail_over(first_blocks(9))
  expect watch.times == [130, 130] and watch.seen.map(blocks_of) == [[b], first_blocks(9)]
  expect watch.seen[1].candidates[0].cause == lost(1, 2)
}

test "eight changes in nine aren't cut out" {
  watch = fail_over(first_blocks(8))
  expect watch.times == [130] and watch.seen.map(blocks_of) == [[b] + first_blocks(8)]
  expect blame(watch.seen[0]) == [(gained(1, 3), 0)]
}

// For an hour, b is down for 59 s of every minute. Session n + 1 begins that at starts[n].
fn flapping(starts: [Int]) -> Watch {
  var watch = Watch([b], [1, 2, 3])
  for n in 1..starts.size {
    watch.condenser.announce(second(0), u64(n + 1), [b], [1, 2, 3])
  }

  _ = watch.condenser.flush()

  for at in 0..5000 {
    for n, start in starts {
      if not start <= at < start + 3600 { continue }
      if (at - start) % 60 == 0 { watch.withdraw(at, u64(n + 1), [b]) }
      if (at - start) % 60 == 59 { watch.announce(at, u64(n + 1), [b], [1, 2, 3]) }
    }
  }

  watch.until(5000)
  watch
}

test "a route that's down for 59 s of every minute is reported each time its wait runs out" {
  watch = flapping([0])
  expect watch.times == [660, 1260, 1860, 2460, 3060, 3660]
  expect watch.seen == List.filled_by(6, n => Incident { flaps: [flap_of(1, began: 600 * n)] })
}

fn flap_of(session: u64, began: Int) -> Flap {
  Flap {
    route: Route { session, block: b },
    path: [1, 2, 3],
    began: second(began),
    ended: second(began + 599),
    updates: 20,
  }
}

test "flaps that run out within a window of the first are one incident" {
  later = each(30, 59)
  watch = flapping([0, later])
  expect watch.times[0] == 660
  expect watch.seen[0] == Incident { flaps: [flap_of(1, began: 0), flap_of(2, began: later)] }
}

test "a flap that runs out a whole window after the first is in another incident" {
  watch = flapping([0, 60])
  expect watch.times[..2] == [660, 720]
  expect watch.seen[..2].map(incident => incident.flaps)
    == [[flap_of(1, began: 0)], [flap_of(2, began: 60)]]
}

test "a route with no path flaps too, unless it's quiet by the time that its wait runs out" {
  var watch = Watch([], [])
  for at in 0..=480 by 60 {
    watch.announce(at, 1, [b], [1, 2, 3])
    if at < 480 { watch.withdraw(at + 1, 1, [b]) }
  }

  last = each(530, 531)
  watch.withdraw(last, 1, [b])
  flap = Flap { ..flap_of(1, began: 0), path: none, ended: second(last), updates: 18 }
  expect watch.condenser.flush() == if last == 530 { [] } else { [Incident { flaps: [flap] }] }
}

test "a route that's down for 59 s just once stays silent" {
  var watch = Watch([b], [1, 2, 3])
  watch.withdraw(0, 1, [b])
  watch.announce(59, 1, [b], [1, 2, 3])
  watch.until(5000)
  expect watch.seen.is_empty() and watch.condenser.flush().is_empty()
}

test "a lost block is listed on time, though two sessions take turns to announce it all day" {
  var watch = Watch([b], [1, 2, 3])
  watch.withdraw(0, 1, [b])
  for minute in 1..=24 * 60 {
    session = u64(3 - minute % 2)
    watch.announce(60 * minute, session, [b], [5, 3])
    watch.withdraw(60 * minute + 1, session, [b])
  }

  expect watch.times == [130] and watch.seen[0].unreachable == [b]
  expect watch.condenser.flush().is_empty()
}

test "a block that a tried route kept off the list is listed as that route is withdrawn" {
  var watch = Watch([b], [1, 2, 3])
  watch.withdraw(0, 1, [b])
  watch.announce(120, 2, [b], [5, 3])
  watch.withdraw(140, 2, [b])
  watch.until(5000)
  expect watch.times == [130, 140] and watch.seen[0].unreachable.is_empty()
  expect watch.seen[1] == Incident { unreachable: [b] }
}

test "however a lost block flickers, it's listed once, as soon as it's both due and dark" {
  var rng = random.new(u64(each(0..100))), watch = Watch([b], [1, 2, 3])
  watch.withdraw(0, 1, [b])

  // Each of these sessions announces the block once, and withdraws it before it can settle.
  starts = List.filled_by(rng.below(20), _ => rng.below(300))
  ends = starts.map(start => start + rng.below(70))
  var lit = 0, dark_at: Int? = none
  for now in 0..500 {
    if now == 130 and lit == 0 { dark_at = now }
    for n in 0..starts.size {
      if starts[n] == now {
        watch.announce(now, u64(2 + n), [b], [5, 3])
        lit += 1
      }

      if ends[n] == now {
        watch.withdraw(now, u64(2 + n), [b])
        lit -= 1
        if now >= 130 and lit == 0 and dark_at is none { dark_at = now }
      }
    }
  }

  watch.until(1000)
  [listing] = watch.seen.filter(incident => incident.unreachable.has(b)) else {
    panic("expected one listing")
  }

  expect watch.seen.last() == listing and watch.times.last() == dark_at
}

test "a path of 256 networks is refused, and doesn't even move the clock" {
  var condenser = Watch([b], [1, 2, 3]).condenser
  path = List.filled_by(256, n => Network(n + 1))
  expect condenser.announce(second(1000), 1, [b], path) fails PathTooLong {}
  expect condenser.advance(second(0)).is_empty() and condenser.flush().is_empty()
}

test "a path of 255 networks is kept whole, with all its padding" {
  var condenser = Watch([b], [1, 2, 3]).condenser
  path = List.filled_by(1255, n => Network(min(n + 1, 255)))
  condenser.announce(second(0), 1, [b], path)
  expect condenser.flush().map(incident => incident.changes[0].after) == [some(path)]
}
