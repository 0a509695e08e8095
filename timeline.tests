// Feeds with the default settings, and the second at which each of their incidents finishes.

import ./causes { Cause }
import ./churn { Incident }
import ./helpers { block, gained, lost }
import ./routes { Block }
import ./feeds/watch { Watch, x }

fn first_blocks(count: Int) -> List<Block> { List.filled_by(count, n => block(n)) }

fn blocks_of(incident: Incident) -> List<Block> {
  incident.changes.map(change => change.route.block)
}

// Each candidate, with its count of other routes.
fn blame(incident: Incident) -> List<(Cause, Int)> {
  incident.candidates.map(candidate => (candidate.cause, candidate.other_routes))
}

test "a new block on the backup doesn't hide the link that failed" {
  moved = first_blocks(100)
  var watch = Watch(moved, [1, 2, 9])
  watch.announce(0, 1, moved, [1, 3, 9])
  watch.announce(1, 1, [x], [1, 3, 8])
  watch.until(1000)
  expect watch.times == [130, 130] and watch.seen.map(blocks_of) == [moved, [x]]
  expect blame(watch.seen[0])
    == [(lost(1, 2), 0), (lost(2, 9), 0), (gained(3, 9), 0), (gained(1, 3), 1)]
  expect blame(watch.seen[1]) == [(gained(3, 8), 0), (gained(1, 3), 100)]
}

// Block x appears on the backup just before the others move to it.
fn fail_over(moved: [Block]) -> Watch {
  var watch = Watch(moved, [1, 2, 9])
  watch.announce(0, 1, [x], [1, 3, 8])
  watch.announce(1, 1, moved, [1, 3, 9])
  watch.until(1000)
  watch
}

test "nine changes in ten are cut out, and the part with the oldest change comes first" {
  watch = fail_over(first_blocks(9))
  expect watch.times == [130, 130] and watch.seen.map(blocks_of) == [[x], first_blocks(9)]
  expect watch.seen[1].candidates[0].cause == lost(1, 2)
}

test "eight changes in nine aren't cut out" {
  watch = fail_over(first_blocks(8))
  expect watch.times == [130] and watch.seen.map(blocks_of) == [[x] + first_blocks(8)]
  expect blame(watch.seen[0]) == [(gained(1, 3), 0)]
}
