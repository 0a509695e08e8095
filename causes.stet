// Compares the paths before and after a change, to find what could have caused it.

import ./routes { Change, Network, Path }

// Two different networks that are neighbors on a path, in either order.
pub data Link { low: Network, high: Network } where low < high

pub type Cause =
  // The link may have failed: the route used it before, and no longer does.
  | lost(Link)
  // The link may have come up: the route uses it now, and didn't before.
  | gained(Link)
  // No link was lost or gained, but the path names this network more or fewer times. That happens
  // when a network pads a path with its own number, or is the only one on it.
  | network(Network)
  // The change is this session's own, and of this kind.
  | went_down(u64)
  | came_up(u64)

pub spec fn crosses(path: [Network], link: Link) -> Bool {
  any i in 1..path.size {
    (path[i - 1] == link.low and path[i] == link.high)
      or (path[i - 1] == link.high and path[i] == link.low)
  }
}

pub spec fn travels(path: Path?, link: Link) -> Bool { path is some(hops) and crosses(hops, link) }

pub spec fn has_lost(change: Change, link: Link) -> Bool {
  travels(change.before, link) and not travels(change.after, link)
}

pub spec fn has_gained(change: Change, link: Link) -> Bool {
  travels(change.after, link) and not travels(change.before, link)
}

pub spec fn is_session(cause: Cause) -> Bool { cause is :went_down(_) | :came_up(_) }

// The cause names a session, and the change is that session's own, of that kind.
pub spec fn is_own(change: Change, cause: Cause) -> Bool {
  match cause {
    :went_down(session) => change.route.session == session and change.kind is :went_down
    :came_up(session) => change.route.session == session and change.kind is :came_up
    else => false
  }
}

pub spec fn are_causes_of(causes: [Cause], change: Change) -> Bool {
  (every link: Link {
    causes.has(:lost(link)) == has_lost(change, link)
      and causes.has(:gained(link)) == has_gained(change, link)
  })
    and every cause: Cause {
      if is_session(cause) { causes.has(cause) == is_own(change, cause) }
    }
}

// Returns all that could have caused the change, with no repeats.
pub fn causes_of(change: Change) -> List<Cause> {
  claim are_causes_of(result, change)

  before = links_of(hops_of(change.before))
  after = links_of(hops_of(change.after))
  var causes = List<Cause>()
  for link in before {
    invariant every other: Link {
      causes.has(:lost(other))
          == (before.has(other) and not after.has(other) and not _rest.has(other))
        and not causes.has(:gained(other))
    }

    invariant every cause in causes { not is_session(cause) }

    if not after.has(link) { causes.push(:lost(link)) }
  }

  for link in after {
    invariant every other: Link {
      causes.has(:lost(other)) == (before.has(other) and not after.has(other))
        and causes.has(:gained(other))
          == (after.has(other) and not before.has(other) and not _rest.has(other))
    }

    invariant every cause in causes { not is_session(cause) }

    if not before.has(link) { causes.push(:gained(link)) }
  }

  if causes.is_empty() {
    for network in recounted(hops_of(change.before), hops_of(change.after)) {
      invariant every cause in causes { cause is :network(_) }

      causes.push(:network(network))
    }
  }

  if own_cause(change) is some(cause) { causes.push(cause) }
  causes
}

// Returns the change's session, if the change is its own.
pub fn own_cause(change: Change) -> Cause? {
  match change.kind {
    :ordinary => none
    :went_down => :went_down(change.route.session)
    :came_up => :came_up(change.route.session)
  }
}

fn hops_of(path: Path?) -> [Network] {
  if path is some(hops) { hops } else { [] }
}

fn links_of(path: [Network]) -> Set<Link> {
  claim every link: Link { result.has(link) == crosses(path, link) }

  var links = Set<Link>()
  for i in 1..path.size {
    (a, b) = (path[i - 1], path[i])
    if a != b { links.add(Link { low: min(a, b), high: max(a, b) }) }
  }

  links
}

// Returns the networks that the two paths name a different number of times.
fn recounted(before: [Network], after: [Network]) -> List<Network> {
  var growth = Map<Network, Int>()
  for network in before { growth.get_or_insert(network, 0) -= 1 }
  for network in after { growth.get_or_insert(network, 0) += 1 }
  growth.filter_map((network, by) => if by != 0 { network } else { none })
}
