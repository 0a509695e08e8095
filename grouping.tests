import ./helpers { change, gained, lost, route, second }
import ./routes { Kind, Network, Path }

// A pool that has seen block n announced with paths[n], and has nothing waiting.
fn pool_with(paths: [Path]) -> Pool {
  var pool = Pool.new(10s)
  for n, path in paths { pool.add(change(n, none, path), second(-100)) }
  _ = pool.take_all()
  pool
}

fn Pool.take_all(edit self) -> List<Group> {
  var groups = List<Group>()
  while @next_deadline() is not none { groups.append(@take_groups()) }
  groups
}

fn Pool.take_one(edit self) -> Group {
  [group] = @take_groups() else panic("expected one group")
  group
}

fn Group.is_of(self, blocks: [Int]) -> Bool {
  @changes.map(change => change.route) == blocks.map(n => route(1, n))
}

fn Group.causes(self) -> List<Cause> { @candidates.map(candidate => candidate.cause) }

test "two failures at once make two groups" {
  paths: List<Path> = [[1, 2, 3], [5, 6, 7], [1, 2, 4], [5, 6, 8]]
  var pool = pool_with(paths)
  for n, path in paths { pool.add(change(n, path, none), second(0)) }

  [first, other] = pool.take_all() else panic("expected two groups")
  expect first.is_of([0, 2]) and first.causes() == [lost(1, 2)]
  expect other.is_of([1, 3]) and other.causes() == [lost(5, 6)]
  expect pool.sharers.is_empty() and pool.usage.is_empty()
}

test "a change that shares nothing is a group of its own, with all its causes" {
  var pool = pool_with([[1, 2, 3], [1, 2]])
  pool.add(change(0, [1, 2, 3], none), second(0))
  expect pool.take_one().candidates == [
    Candidate { cause: lost(2, 3), other_routes: 0 },
    Candidate { cause: lost(1, 2), other_routes: 1 },
  ]
}

test "routes that come back from different detours are grouped by the link they gain" {
  var pool = pool_with([[1, 7, 3], [1, 8, 4]])
  pool.add(change(0, [1, 7, 3], [1, 2, 3]), second(0))
  pool.add(change(1, [1, 8, 4], [1, 2, 4]), second(0))
  group = pool.take_one()
  expect group.is_of([0, 1]) and group.causes() == [gained(1, 2)]
}

test "a stray change on a busy link doesn't hide the link that failed" {
  // Every route passes through 1-2. Then 2-3 fails, just before or after block 0 is withdrawn.
  var paths = List<Path>()
  for n in 0..20 {
    paths.push([1, 2, if 1 <= n <= 4 { 3 } else { Network(100 + n) }])
  }

  var pool = pool_with(paths)
  for n in each([0, 1, 2, 3, 4], [1, 2, 3, 4, 0]) { pool.add(change(n, paths[n], none), second(0)) }

  groups = pool.take_all().sorted_by(group => group.changes.size)
  expect groups.size == 2 and groups[0].is_of([0]) and groups[1].is_of([1, 2, 3, 4])
  expect groups[1].causes() == [lost(2, 3), lost(1, 2)]
}

test "an older, unrelated change doesn't cut a burst in two" {
  var pool = pool_with([[8, 9], [1, 2], [1, 2]])
  pool.add(change(0, [8, 9], none), second(0))
  pool.add(change(1, [1, 2], none), second(9))
  expect pool.next_deadline() == second(10) and pool.take_one().is_of([0])

  pool.add(change(2, [1, 2], none), second(11))
  expect pool.next_deadline() == second(19) and pool.take_one().is_of([1, 2])
}

test "one network's padding is one group" {
  var pool = pool_with([[1, 2, 3], [4, 2, 5]])
  pool.add(change(0, [1, 2, 3], [1, 2, 2, 3]), second(0))
  pool.add(change(1, [4, 2, 5], [4, 2, 2, 5]), second(0))
  group = pool.take_one()
  expect group.is_of([0, 1]) and group.causes() == [Cause.network(2)]
}

test "long paths keep just the causes that they share" {
  long = List.filled_by(40, n => Network(n))
  var pool = pool_with([long, long[10..]])
  pool.add(change(0, long, none), second(0))
  pool.add(change(1, copy long[10..], none), second(0))
  expect pool.take_one().causes() == List.filled_by(29, n => lost(u32(n + 10), u32(n + 11)))
}

test "between links of equal weight, the lower network numbers win" {
  // Block 0 shares one link with block 1, and another with block 2.
  paths: List<Path> = each([[1, 2, 3], [2, 3], [1, 2]], [[3, 1, 2], [3, 1], [1, 2]])
  var pool = pool_with(paths)
  for n, path in paths { pool.add(change(n, path, none), second(0)) }
  expect pool.take_one().is_of([0, 2])
}

test "a lost link wins over a gained one of equal weight, even with higher numbers" {
  var pool = pool_with([[8, 9], [8, 9]])
  pool.add(change(0, [8, 9], [1, 2]), second(0))
  pool.add(change(2, none, [1, 2]), second(0))
  pool.add(change(1, [8, 9], none), second(0))
  expect pool.take_one().is_of([0, 1])
}

test "a link that only one change lost doesn't keep it from a busy link that it shares" {
  var pool = pool_with([[1, 2, 3], [1, 2, 4], [1, 2], [1, 2], [1, 2], [1, 2]])
  pool.add(change(0, [1, 2, 3], none), second(0))
  pool.add(change(1, [1, 2, 4], none), second(0))
  expect pool.take_one().is_of([0, 1])
}

test "a change that was left out of a group can still be grouped by that cause later" {
  // Three routes stay on 1-2, so blocks 1 and 2 back 2-3, and block 0 leaves alone.
  paths: List<Path> = [[1, 2], [1, 2, 3], [2, 3], [1, 2], [1, 2], [1, 2]]
  var pool = pool_with(paths)
  for n in 0..3 { pool.add(change(n, paths[n], none), second(n)) }
  expect pool.take_one().is_of([0])

  // Now 1-2 weighs more, so block 1 backs that.
  for n in 3..6 { pool.add(change(n, paths[n], none), second(10)) }
  expect pool.take_one().is_of([1, 3, 4, 5])
  expect pool.take_one().is_of([2])
}

// Block n moves from paths[n] to the backup 7-8, and the `staying` routes keep their paths.
fn fail_over(paths: [Path], staying: [Path] = []) -> List<Group> {
  var pool = pool_with(paths + staying)
  for n, path in paths { pool.add(change(n, path, [7, 8]), second(0)) }
  pool.take_all()
}

fn sizes(groups: [Group]) -> List<Int> { groups.map(group => group.changes.size) }

fn times(count: Int, path: Path) -> List<Path> { List.filled(count, path) }

test "a group is cut only if the changes outnumber the routes that are still on the link" {
  paths = times(9, [1, 2]) + times(1, [3, 4])
  expect sizes(fail_over(paths, staying: times(8, [1, 2]))) == [9, 1]
  expect sizes(fail_over(paths, staying: times(9, [1, 2]))) == [10]
}

test "a group is cut by the link that most changes lost, and neither part is cut again" {
  paths = times(18, [1, 2, 3]) + times(1, [2, 3]) + times(1, [5, 6])
  expect sizes(fail_over(paths)) == [19, 1]
}

test "of links that as many changes lost, the lowest cuts the group" {
  paths = times(1, [2, 3]) + times(8, [3, 2, 1]) + times(1, [1, 2])
  expect fail_over(paths).map(group => group.causes()[0]) == [lost(2, 3), lost(1, 2)]
  expect sizes(fail_over(paths)) == [1, 9]
}

test "a group stays whole if all its changes lost the link" {
  expect sizes(fail_over(times(10, [1, 2]), staying: times(1, [1, 2]))) == [10]
}

test "a group that shares a lost link isn't cut" {
  paths = times(9, [1, 2, 3]) + times(1, [1, 2])
  var pool = pool_with(paths)
  for n, path in paths { pool.add(change(n, path, none), second(0)) }
  expect sizes(pool.take_all()) == [10]
}

test "a group is cut even if its whole first tenth lost nothing" {
  expect sizes(fail_over(times(3, []) + times(27, [1, 2]))) == [3, 27]
  expect sizes(fail_over(times(3, []) + times(26, [1, 2]))) == [29]
}

fn own(kind: Kind, n: Int, before: Path?, after: Path?) -> Change {
  Change { ..change(n, before, after), kind }
}

test "a session's own changes go together by session and kind, whatever their links" {
  var pool = pool_with([[1, 2], [1, 2], [3, 4]])
  pool.add(own(:went_down, 0, [1, 2], none), second(0))
  pool.add(change(1, [1, 2], none), second(0))
  pool.add(own(:came_up, 3, none, [5, 6]), second(0))
  pool.add(Change { ..own(:came_up, 3, none, [5, 6]), route: route(2, 3) }, second(0))
  pool.add(own(:went_down, 2, [3, 4], none), second(9))
  groups = pool.take_all()
  expect groups[0].is_of([0, 2]) and pool.sharers.is_empty()
  expect groups.map(group => group.causes()) == [
    [Cause.went_down(1)],
    [lost(1, 2)],
    [Cause.came_up(1), gained(5, 6)],
    [Cause.came_up(2), gained(5, 6)],
  ]

  expect groups[2].candidates[1].other_routes == 1
}

test "a session's own changes add no weight to a cause of ordinary ones" {
  paths: List<Path> = [[1, 2, 3], [1, 2], [2, 3], [2, 3], [2, 3]]
  var pool = pool_with(paths)
  for n in 0..3 { pool.add(change(n, paths[n], none), second(0)) }
  for n in 3..5 { pool.add(own(:went_down, n, paths[n], none), second(0)) }
  expect pool.take_one().is_of([0, 1])
}
