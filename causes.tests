import ./helpers { change, gained, lost }

fn between(before: Path?, after: Path?) -> List<Cause> { causes_of(change(0, before, after)) }

test "a detour loses one link and gains two" {
  expect between([1, 2, 3], [1, 2, 9, 3]) == [lost(2, 3), gained(2, 9), gained(3, 9)]
}

test "a withdrawal loses every link, and a new route gains them" {
  expect between([1, 2, 3], none) == [lost(1, 2), lost(2, 3)]
  expect between(none, [1, 2, 3]) == [gained(1, 2), gained(2, 3)]
}

test "a link that's now crossed the other way isn't lost" {
  expect between([1, 2, 3, 4], [1, 3, 2, 4]) == [lost(1, 2), lost(3, 4), gained(1, 3), gained(2, 4)]
}

test "padding and loops make no extra links" {
  expect between([1, 1, 2, 2, 1], none) == [lost(1, 2)]
}

test "when no link moves, the cause is the network that's named more or less often" {
  expect between([1, 2, 3], [1, 2, 2, 3]) == [Cause.network(2)]
  expect between([7], none) == [Cause.network(7)]
}

test "some changes have no cause to show" {
  expect between([1, 2], [2, 1]).is_empty()
  expect between(none, Path()).is_empty()
}
