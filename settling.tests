import random
import ./helpers { route, second }

// Route 0 has settled on 1 2 3. Routes settle after 10 s of quiet, or else after 30 s.
fn loaded() -> Table {
  var table = Table.new(10s, 30s)
  table.hear(0, [1, 2, 3], at: -100)
  _ = table.changes_by(0)
  table
}

fn Table.hear(edit self, n: Int, path: Path?, at: Int) {
  _ = @record(route(1, n), path, second(at), :feed)
}

fn Table.changes_by(edit self, at: Int) -> List<Change> {
  var changes = List<Change>()
  while @next_timer() is some(due) and due <= second(at) {
    if @wake() is some(:changed(change)) { changes.push(change) }
  }

  changes
}

test "only the path that a route ends on is reported, once it has been quiet" {
  var table = loaded()
  table.hear(0, [1, 4, 3], at: 0)
  table.hear(0, none, at: 4)
  table.hear(0, [1, 5, 3], at: 9)
  expect table.changes_by(18).is_empty()

  expected = Change {
    route: route(1, 0),
    before: [1, 2, 3],
    after: [1, 5, 3],
    began: second(0),
    ended: second(9),
    updates: 3,
    settled_at: second(19),
    is_flapping: false,
    kind: :ordinary,
  }

  expect table.changes_by(19) == [expected]
  expect table.next_timer() is none
}

test "repeating a settled path, or withdrawing an unknown route, does nothing" {
  var table = loaded()
  table.hear(0, [1, 2, 3], at: 0)
  table.hear(1, none, at: 0)
  expect table.next_timer() is none and table.settled == loaded().settled
}

test "repeating a new path doesn't put off its settling" {
  var table = loaded()
  table.hear(0, [1, 4], at: 0)
  table.hear(0, [1, 4], at: 9)
  expect table.changes_by(10).map(change => change.updates) == [1]
}

test "a route that comes back to its old path hasn't changed" {
  var table = loaded()
  table.hear(0, none, at: 0)
  table.hear(0, [1, 2, 3], at: 5)
  expect table.changes_by(100).is_empty()
}

test "a withdrawn route takes no room" {
  var table = loaded()
  table.hear(0, none, at: 0)
  expect table.changes_by(10).map(change => change.after is none) == [true]
  expect table.settled.is_empty() and table.settling.is_empty()
}

test "an empty path is a route, and not a withdrawal" {
  var table = loaded()
  table.hear(1, Path(), at: 0)
  expect table.changes_by(10).map(change => change.after is not none) == [true]
}

test "a route that never goes quiet is reported as flapping" {
  var table = loaded()
  for at in 0..30 by 5 { table.hear(0, [1, Network(at)], at) }
  expect table.changes_by(29).is_empty()
  expect table.changes_by(30).map(change => change.is_flapping) == [true]
}

test "routes that are due together settle in the order they began" {
  var table = loaded()
  for n in [5, 3, 4] { table.hear(n, [1], at: 0) }
  expect table.changes_by(10).map(change => change.route) == [route(1, 5), route(1, 3), route(1, 4)]
}

test "a held route goes quiet from when loading stops, or runs out of its own wait" {
  var table = loaded()
  table.begin_loading(1, second(0))
  table.hear(0, none, at: 0)
  (stop, due) = each((5, 15), (15, 25), (25, 30))
  expect table.changes_by(stop).is_empty()

  table.stop_loading(1, second(stop), is_complete: true)
  expect table.changes_by(due - 1).is_empty()
  expect table.changes_by(due).map(change => change.is_flapping) == [false]
}

test "a hold that has ended doesn't move its route's next change up the order" {
  var table = Table.new(10s, 100s)
  table.begin_loading(1, second(0))
  table.hear(0, [1], at: 0)
  expect table.changes_by(20).is_empty()

  // The hold would have run out at 100, which is when its next change is due too.
  table.stop_loading(1, second(20), is_complete: true)
  expect table.changes_by(90).size == 1
  for n in [1, 0] { table.hear(n, [2], at: 90) }
  expect table.changes_by(100).map(change => change.route) == [route(1, 1), route(1, 0)]
}

// Only a route's own news may make work for it, so loading's starts and stops are free.
test "timers go off at most twice for each update, however often sessions reset" {
  var rng = random.new(u64(each(0..30))), table = Table.new(3s, each(3s, 20s, 1000s))
  (news, resets) = (each(0.01, 0.3), each(0.2, 0.9))
  var updates = 0, wakes = 0
  for at in 0..2000 {
    while table.next_timer() is some(due) and due <= second(at) {
      _ = table.wake()
      wakes += 1
    }

    if at >= 900 { continue }

    session = rng.below(2)
    if rng.chance(news) {
      _ = table.record(route(session, rng.below(9)), [Network(at)], second(at), :feed)
      updates += 1
    }

    if rng.chance(resets) {
      table.stop_loading(u64(session), second(at), is_complete: rng.chance(0.5))
      if rng.chance(0.7) { table.begin_loading(u64(session), second(at)) }
    }
  }

  expect wakes <= 2 * updates and table.next_timer() is none
}
