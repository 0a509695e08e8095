// Which blocks an incident lists as unreachable, and when.

import random
import ../churn { Condenser, Incident }
import ../helpers { block, second }
import ./short_waits { loaded, settings }
import ./watch { Outline, Watch, outages_of, two_sessions, x, y, z }

test "a block is unreachable once every session has lost it, and is listed once" {
  var condenser = loaded()
  condenser.withdraw(second(0), 1, [block(0), block(1)])
  condenser.withdraw(second(0), 2, [block(1)])
  expect condenser.flush().map(incident => incident.unreachable) == [[block(1)]]
}

test "a block is listed by the incident that has its last route" {
  var condenser = loaded()
  condenser.withdraw(second(0), 1, [block(0)])
  condenser.withdraw(second(14), 2, [block(0)])
  expect condenser.flush().map(incident => incident.unreachable.size) == [0, 1]
}

test "an incident says what was unreachable when it finished, however late it's collected" {
  var condenser = loaded()
  for session in [u64(1), 2] { condenser.withdraw(second(0), session, [block(0)]) }
  condenser.announce(second(15), 1, [block(0)], [1, 5, 6])
  expect condenser.advance(second(16)).map(incident => incident.unreachable) == [[block(0)]]
}

test "a block that only flickers into view is never reported" {
  var condenser = loaded()
  condenser.announce(second(0), 1, [block(9)], [1, 9])
  condenser.withdraw(second(1), 1, [block(9)])
  expect condenser.flush().is_empty()
}

// Both routes to block 0 are gone, but a third session announces it before the incident is due.
fn with_late_rescue() -> Condenser {
  var condenser = loaded()
  for session in [u64(1), 2] { condenser.withdraw(second(0), session, [block(0)]) }
  condenser.announce(second(14), 3, [block(0)], [3, 6])
  condenser
}

test "a block that has just been announced again isn't unreachable" {
  var condenser = with_late_rescue()
  expect condenser.flush().map(incident => incident.unreachable.size) == [0, 0]
}

test "if that announcement comes to nothing, the block is reported after all" {
  var condenser = with_late_rescue()
  condenser.withdraw(second(16), 3, [block(0)])
  [first, last] = condenser.flush() else panic("expected two incidents")
  expect first.changes.size == 2 and first.unreachable.is_empty()
  expect last == Incident { changes: [], candidates: [], unreachable: [block(0)] }
}

test "a settled route counts while its withdrawal is settling" {
  var condenser = with_late_rescue()
  condenser.withdraw(second(24), 3, [block(0)])
  expect condenser.advance(second(38)).map(incident => incident.unreachable.size) == [0, 0]
  expect condenser.advance(second(39)).map(incident => incident.unreachable) == [[block(0)]]
}

test "routes that were tried and withdrawn don't keep a lost block off the list" {
  var condenser = with_late_rescue()
  condenser.withdraw(second(14), 3, [block(0)])
  for n in 0..20 {
    (at, session) = (second(20 + 6 * n), u64(4 + n % 2))
    condenser.announce(at, session, [block(0)], [4, 6])
    condenser.withdraw(at, session, [block(0)])
  }

  expect condenser.advance(second(134)).map(incident => incident.unreachable) == [[block(0)]]
  expect condenser.flush().is_empty()
}

test "a block that was listed, and then left out for a route that vanishes, is listed again" {
  var condenser = Condenser(settings)
  for session in [u64(1), 2] { condenser.announce(second(0), session, [block(0)], []) }
  _ = condenser.flush()
  condenser.withdraw(second(0), 1, [block(0)])
  condenser.withdraw(second(2), 2, [block(0)])
  condenser.announce(second(15), 3, [block(0)], [3])
  condenser.withdraw(second(17), 3, [block(0)])
  sizes = condenser.flush().map(incident => (incident.changes.size, incident.unreachable.size))
  expect sizes == [(1, 1), (1, 0), (0, 1)]
}

test "a block that a tried route kept off the list is listed as that route is withdrawn" {
  var watch = Watch([x], [1, 2, 3])
  watch.withdraw(0, 1, [x])
  watch.announce(120, 2, [x], [5, 3])
  watch.withdraw(140, 2, [x])
  watch.until(5000)
  expect watch.times == [130, 140] and watch.seen[0].unreachable.is_empty()
  expect watch.seen[1] == Incident { unreachable: [x] }
}

test "a lost block is listed on time, though two sessions take turns to announce it all day" {
  var watch = Watch([x], [1, 2, 3])
  watch.withdraw(0, 1, [x])
  for minute in 1..=24 * 60 {
    session = u64(3 - minute % 2)
    watch.announce(60 * minute, session, [x], [5, 3])
    watch.withdraw(60 * minute + 1, session, [x])
  }

  expect watch.times == [130] and watch.seen[0].unreachable == [x]
  expect watch.condenser.flush().is_empty()
}

test "however a lost block flickers, it's listed once, as soon as it's both due and dark" {
  var rng = random.new(u64(each(0..100))), watch = Watch([x], [1, 2, 3])
  watch.withdraw(0, 1, [x])

  // Each of these sessions announces the block once, and withdraws it before it can settle.
  starts = List.filled_by(rng.below(20), _ => rng.below(300))
  ends = starts.map(start => start + rng.below(70))
  var lit = 0, dark_at: Int? = none
  for now in 0..500 {
    if now == 130 and lit == 0 { dark_at = now }
    for n in 0..starts.size {
      if starts[n] == now {
        watch.announce(now, u64(2 + n), [x], [5, 3])
        lit += 1
      }

      if ends[n] == now {
        watch.withdraw(now, u64(2 + n), [x])
        lit -= 1
        if now >= 130 and lit == 0 and dark_at is none { dark_at = now }
      }
    }
  }

  watch.until(1000)
  [listing] = watch.seen.filter(incident => incident.unreachable.has(x)) else {
    panic("expected one listing")
  }

  expect watch.seen.last() == listing and watch.times.last() == dark_at
}

test "the blocks that one withdrawal leaves dark share an incident" {
  var condenser = loaded()
  both = [block(1), block(0)]
  for session in [u64(1), 2] { condenser.withdraw(second(0), session, both) }
  condenser.announce(second(14), 3, both, [3, 6])
  condenser.withdraw(second(16), 3, both)
  listed = condenser.advance(second(16)).map(incident => incident.unreachable)
  expect listed == [[], [block(1), block(0)]]
}

test "a down lists a block that only a half-sent table kept off the list" {
  var watch = two_sessions()
  watch.down(0, 1)
  watch.up(80, 1)
  watch.announce(90, 1, [y], [1, 3, 8])
  watch.down(140, 1)
  expect watch.outlines() == [
    Outline { at: 130, routes: [(1, x), (1, y), (1, z)], causes: [:went_down(1)], lists: [z] },
    Outline { at: 140, lists: [y] },
  ]
}

// Session 1's table is back, but hasn't settled, when the incident of its down finishes.
fn half_back() -> Watch {
  var watch = two_sessions()
  watch.down(0, 1)
  watch.up(80, 1)
  watch.announce(90, 1, [z], [1, 4, 7])
  watch.announce(90, 1, [y], [1, 3, 8])
  watch.announce(90, 1, [x], [1, 2, 9])
  watch
}

const first_down = Outline { at: 130, routes: [(1, x), (1, y), (1, z)], causes: [:went_down(1)] }

test "a down or an up lists all that a resent table kept off the list in one incident" {
  var watch = half_back()
  if each(true, false) { watch.down(140, 1) } else { watch.up(140, 1) }
  expect watch.outlines() == [first_down, Outline { at: 140, lists: [y, z] }]
  expect outages_of(watch.condenser) == [(y, 140), (z, 140)]
}

test "a withdrawal lists each block once, in the order that it withdrew them" {
  var watch = half_back()
  watch.withdraw(140, 1, [z, x, y, z])
  expect watch.outlines() == [first_down, Outline { at: 140, lists: [z, y] }]
}

test "separate withdrawals never share an incident, even in the same moment" {
  var watch = half_back()
  watch.until(140)
  watch.condenser.withdraw(second(140), 1, [z])
  watch.condenser.withdraw(second(140), 1, [x, y])
  expect watch.outlines()
    == [first_down, Outline { at: 140, lists: [z] }, Outline { at: 140, lists: [y] }]
}

test "a down leaves a block that another session is trying to that session's withdrawal" {
  var watch = half_back()
  watch.announce(135, 3, [y], [6, 8])
  watch.down(140, 1)
  watch.withdraw(150, 3, [y])
  expect watch.outlines()
    == [first_down, Outline { at: 140, lists: [z] }, Outline { at: 150, lists: [y] }]
  expect outages_of(watch.condenser) == [(y, 150), (z, 140)]
}
