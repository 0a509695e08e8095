// Sessions that go down, come up and load their tables, and which changes are then their own.

import ../causes { Cause }
import ../churn { Condenser, Settings }
import ../helpers { block, gained, lost, route, second }
import ../routes { Change }
import ./short_waits { loaded, routes_in }
import ./watch { Outline, Watch, two_sessions, x, y, z }

// The seconds of a change's first and last updates, and how many it had.
fn span(change: Change) -> (Int, Int, Int) {
  (change.began.seconds(), change.ended.seconds(), change.updates)
}

test "a session that goes down is one incident, and saying so again changes nothing" {
  var watch = two_sessions()
  watch.down(0, 1)
  if each(false, true) {
    watch.down(50, 1)
    watch.complete(50, 1)
    watch.down(50, 9)
  }

  expect watch.outlines() == [
    Outline { at: 130, routes: [(1, x), (1, y), (1, z)], causes: [:went_down(1)], lists: [y, z] },
  ]
  expect watch.seen[0].changes.all(change => change.after is none and span(change) == (0, 0, 1))
}

test "a down withdraws what the session last announced, settled or not, and nothing else" {
  var condenser = loaded()
  condenser.withdraw(second(0), 1, [block(1)])
  condenser.announce(second(0), 1, [block(2)], [1, 5, 6])
  condenser.down(second(1), 1)
  [withdrawal, down] = condenser.flush() else panic("expected two incidents")
  expect (withdrawal.changes + down.changes).map(
    change => (change.route, change.ended, change.updates)
  ) == [(route(1, 1), second(0), 1), (route(1, 0), second(1), 1)]
}

test "an announcement after a down is accepted, even without an up" {
  var condenser = loaded()
  condenser.down(second(0), 1)
  condenser.announce(second(1), 1, [block(0)], [1, 5, 6])
  expect condenser.flush().map(routes_in) == [[route(1, 1)]]
}

test "withdrawals before a down stay ordinary, and don't join its incident" {
  var watch = two_sessions()
  watch.withdraw(0, 1, [y])
  watch.withdraw(5, 2, [x])
  watch.down(10, 1)
  expect watch.outlines() == [
    Outline { at: 130, routes: [(1, y)], causes: [lost(1, 3), lost(3, 8)], lists: [y] },
    Outline { at: 135, routes: [(2, x)], causes: [lost(2, 5), lost(2, 9)], lists: [x] },
    Outline { at: 140, routes: [(1, x), (1, z)], causes: [:went_down(1)], lists: [x, z] },
  ]
}

test "a session that resets and slowly sends the same table makes no incident" {
  var watch = two_sessions()
  if each(true, false) { watch.down(0, 1) }
  watch.up(30, 1)
  watch.announce(40, 1, [x], [1, 2, 9])
  watch.announce(150, 1, [y], [1, 3, 8])
  watch.announce(290, 1, [z], [1, 4, 7])
  if each(true, false) { watch.complete(300, 1) }
  expect watch.outlines().is_empty()
}

test "a second reset is silent only if the routes had settled after the first" {
  var watch = Watch([y], [1, 3, 8])
  watch.down(0, 1)
  watch.up(30, 1)
  watch.announce(40, 1, [y], [1, 3, 8])
  watch.complete(300, 1)

  again = each(369, 370)
  watch.down(again, 1)
  watch.up(390, 1)
  watch.announce(700, 1, [y], [1, 3, 8])
  watch.complete(710, 1)
  firsts = watch.outlines().map(outline => outline.causes[0])
  expect firsts == if again == 370 { [] } else { [Cause.went_down(1), Cause.came_up(1)] }
}

test "a session that goes down again while it's loading is one incident" {
  var watch = two_sessions()
  watch.down(0, 1)
  watch.up(30, 1)
  watch.announce(40, 1, [y], [1, 3, 8])
  watch.down(100, 1)
  expect watch.outlines() == [
    Outline { at: 230, routes: [(1, x), (1, y), (1, z)], causes: [:went_down(1)], lists: [y, z] },
  ]
  expect watch.seen[0].changes.map(span) == [(0, 0, 1), (0, 100, 3), (0, 0, 1)]
}

test "what a complete table moves or leaves out is ordinary" {
  var watch = two_sessions()
  watch.up(0, 1)
  watch.announce(10, 1, [x], [1, 6, 9])
  watch.announce(10, 1, [y], [1, 3, 8])
  watch.complete(100, 1)
  watch.announce(110, 2, [x], [5, 6, 9])
  expect watch.outlines() == [
    Outline { at: 230, routes: [(1, x), (2, x)], causes: [lost(2, 9), gained(6, 9)] },
    Outline { at: 230, routes: [(1, z)], causes: [lost(1, 4), lost(4, 7)], lists: [z] },
  ]
  expect span(watch.seen[0].changes[0]) == (0, 10, 2)
}

test "a route that's never sent again went down, unless a table was completed in time" {
  var watch = two_sessions()
  watch.up(0, 2)
  (at, first) = each((0, lost(2, 5)), (599, lost(2, 5)), (600, Cause.went_down(2)))
  watch.complete(at, 2)
  if each(false, true) { watch.down(at, 2) }
  expect watch.outlines().map(outline => outline.causes[0]) == [first]
}

test "a down in the same moment as a complete, but after it, is still the session's own" {
  var watch = two_sessions()
  watch.up(0, 2)
  watch.announce(0, 2, [x], [5, 2, 9])
  watch.complete(0, 2)
  watch.down(0, 2)

  // Session 1 is still on 2-9.
  causes: List<Cause> = [:went_down(2), lost(2, 5), lost(2, 9)]
  expect watch.outlines() == [Outline { at: 130, routes: [(2, x)], causes, other_routes: 1 }]
}

test "a new session's table is one incident, and doesn't hold up another session's" {
  var watch = two_sessions()
  watch.up(0, 3)
  watch.announce(0, 3, [x], [6, 9])
  watch.withdraw(10, 1, [y])
  watch.announce(100, 3, [z], [6, 7])
  watch.announce(200, 3, [y], [6, 8])
  watch.complete(210, 3)
  expect watch.outlines() == [
    Outline { at: 140, routes: [(1, y)], causes: [lost(1, 3), lost(3, 8)], lists: [y] },
    Outline { at: 340, routes: [(3, x), (3, z), (3, y)], causes: [:came_up(3)] },
  ]
}

test "loading runs out, and an announcement at that moment is ordinary" {
  var watch = two_sessions()
  watch.up(0, 3)
  watch.announce(0, 3, [x], [6, 9])
  watch.announce(100, 3, [z], [6, 7])
  watch.announce(600, 3, [y], [6, 8])
  expect watch.outlines() == [
    Outline { at: 660, routes: [(3, x)], causes: [:came_up(3), gained(6, 9)] },
    Outline { at: 730, routes: [(3, z)], causes: [:came_up(3), gained(6, 7)] },
    Outline { at: 730, routes: [(3, y)], causes: [gained(6, 8)] },
  ]
}

test "a complete that comes just as loading runs out completes nothing" {
  var watch = two_sessions()
  watch.up(0, 3)
  watch.announce(100, 3, [z], [6, 7])
  (at, finish) = each((599, 729), (600, 730), (650, 730))
  watch.complete(at, 3)
  expect watch.outlines().map(outline => outline.at) == [finish]
}

test "a flush lets loading run out, however long that is, and time then starts afresh" {
  max_wait = each(30s, Duration.from_seconds(Int.max_value()))
  var condenser = Condenser(Settings { quiet: 1us, max_wait, window: 1us })
  condenser.up(second(1000), 1)
  condenser.announce(second(1000), 1, [block(0)], [1, 2])
  expect condenser.flush().size == 1

  condenser.withdraw(second(0), 1, [block(0)])
  expect condenser.advance(second(1)).size == 1
}

test "changes that two sessions' loading held come in the order that they began" {
  var watch = two_sessions()
  watch.up(0, 2)
  watch.announce(0, 2, [x], [5, 6, 9])
  watch.up(10, 1)
  watch.announce(10, 1, [x], [1, 6, 9])
  watch.announce(10, 1, [y], [1, 3, 8])
  watch.announce(10, 1, [z], [1, 4, 7])
  watch.complete(200, 1)
  watch.complete(200, 2)
  expect watch.outlines()
    == [Outline { at: 330, routes: [(2, x), (1, x)], causes: [lost(2, 9), gained(6, 9)] }]
}

test "a second up gives the session longer to load, but its routes no longer to wait" {
  var watch = two_sessions()
  watch.up(0, 2)
  watch.up(500, 2)
  watch.announce(900, 2, [x], [5, 2, 9])
  watch.complete(1000, 2)
  expect watch.outlines().map(outline => (outline.at, outline.causes[0], outline.routes))
    == [(660, Cause.went_down(2), [(2, x)]), (1130, Cause.came_up(2), [(2, x)])]
  expect watch.seen.all(incident => incident.unreachable.is_empty())
}
