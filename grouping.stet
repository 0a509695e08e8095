// Holds settled changes for a while, and groups those that share a cause.

import ./causes {
  Cause, Link, are_causes_of, causes_of, has_gained, has_lost, is_own, is_session, own_cause,
}
import ./routes { Block, Change, touches }

// A cause that fits every change of a group. `other_routes` counts the settled routes outside the
// group that use its link, so the fewer there are, the likelier it is that the whole link went down
// or came up. It's 0 for a network or a session.
pub data Candidate { cause: Cause, other_routes: Int }

// The changes are in the order they settled, and the likeliest candidate is first.
pub data Group { changes: List<Change>, candidates: List<Candidate> }

pub type Pool {
  pub readonly window: Duration,
  // The changes that aren't in a group yet, by ids that count up from 0.
  pub readonly waiting: Map<Int, Entry>,
  oldest: Int,
  next_id: Int,
  // The ids of the waiting changes that can be grouped by each cause.
  sharers: Map<Cause, Set<Int>>,
  // How many settled routes use each link.
  usage: Map<Link, Int>,
}
  claim every id, _ in @waiting { @oldest <= id < @next_id }
  claim @oldest == @next_id or @waiting.has(@oldest)
  claim every id, entry in @waiting {
    every later_id, later in @waiting { later_id < id or entry.deadline <= later.deadline }
  }
  claim every cause: Cause {
    every id: Int {
      if @shares(cause, id) {
        id < @next_id and if @waiting.get(id) is some(entry) { may_back(entry.change, cause) }
      }
    }
  }

pub type Entry { pub readonly change: Change, causes: List<Cause>, pub readonly deadline: Moment }
  claim are_causes_of(@causes, @change)

// A link is a candidate exactly when every one of the changes lost it, or every one gained it.
pub spec fn are_candidates_of(candidates: [Candidate], changes: [Change]) -> Bool {
  every link: Link {
    names(candidates, :lost(link)) == changes.all(change => has_lost(change, link))
      and names(candidates, :gained(link)) == changes.all(change => has_gained(change, link))
  }
}

// A session is a candidate only if all the changes are its own, of that kind, and is if any is.
pub spec fn name_sessions_fairly(candidates: [Candidate], changes: [Change]) -> Bool {
  every cause: Cause {
    every change in changes {
      if is_session(cause) { names(candidates, cause) == is_own(change, cause) }
    }
  }
}

spec fn Pool.shares(self, cause: Cause, id: Int) -> Bool {
  @sharers.get(cause) is some(ids) and ids.has(id)
}

spec fn may_back(change: Change, cause: Cause) -> Bool {
  if is_session(cause) { is_own(change, cause) } else { change.kind is :ordinary }
}

// The changes with these ids are all ordinary, or else all of one session and kind.
spec fn Pool.are_alike(self, ids: [Int]) -> Bool {
  every id in ids {
    every other_id in ids {
      if @waiting.get(id) is some(a) and @waiting.get(other_id) is some(b) {
        a.change.kind == b.change.kind
          and (a.change.kind is :ordinary or a.change.route.session == b.change.route.session)
      }
    }
  }
}

spec fn names(candidates: [Candidate], cause: Cause) -> Bool {
  any candidate in candidates { candidate.cause == cause }
}

// No entry has been added or altered.
pub spec fn Pool.is_part_of(self, before: Pool) -> Bool {
  every id, entry in @waiting { identical(before.waiting.get(id), entry) }
}

// How many times the change is waiting.
pub spec fn Pool.copies(self, change: Change) -> Int {
  @waiting.values().count(entry => entry.change == change)
}

pub spec fn copies_in_groups(groups: [Group], change: Change) -> Int {
  groups.sum(group => group.changes.count(other => other == change))
}

pub spec fn Pool.has_change_to(self, block: Block) -> Bool {
  any change: Change { change.route.block == block and @copies(change) > 0 }
}

pub fn Pool.new(window: Duration) -> Pool {
  claim every change: Change { result.copies(change) == 0 }

  Pool { window, waiting: Map(), oldest: 0, next_id: 0, sharers: Map(), usage: Map() }
}

// Adds a change that settled at `now`. It has to be told of every change, to keep count of links.
pub fn Pool.add(edit self, take change: Change, now: Moment) {
  proved require every _, entry in @waiting { entry.deadline <= now + @window }
  claim every id, entry in @waiting {
    identical((old @waiting).get(id), entry)
      or (entry.change == change and entry.deadline == now + @window)
  }

  claim every other: Change {
    @copies(other) == (old self).copies(other) + Int(other == change)
  }

  causes = causes_of(change)
  for cause in causes {
    invariant every other: Cause {
      every id: Int {
        if @shares(other, id) {
          (old self).shares(other, id) or (id == @next_id and may_back(change, other))
        }
      }
    }

    prove if can_group(cause, change) { may_back(change, cause) }
    if can_group(cause, change) { @sharers.get_or_insert(cause, Set()).add(@next_id) }
    match cause {
      :lost(link) => {
        @usage[link] -= 1
        if @usage[link] == 0 { @usage.swap_remove(link) }
      }
      :gained(link) => @usage.increment(link)
      :network(_) | :went_down(_) | :came_up(_) => {}
    }
  }

  @waiting[@next_id] = Entry { change, causes, deadline: now + @window }
  @next_id += 1
}

// An ordinary change can be grouped by any of its causes. A session's own change has other causes
// too, but is grouped only by its session.
fn can_group(cause: Cause, change: Change) -> Bool {
  session = own_cause(change) else return true
  cause == session
}

// When the oldest change has waited long enough for others to join it.
pub fn Pool.next_deadline(self) -> Moment? {
  claim if result is none {
    every change: Change { @copies(change) == 0 }
  }

  claim if result is some(first) {
    every _, entry in @waiting { first <= entry.deadline }
  }

  @waiting.get(@oldest)?.deadline
}

// Removes the oldest change and those that go with it, as one group or two. The rest go on waiting,
// so each group has a window of its own, and noise on other links can't cut a burst in two.
pub fn Pool.take_groups(edit self) -> List<Group> {
  require @next_deadline() is not none
  claim every group in result {
    not group.changes.is_empty()
      and are_candidates_of(group.candidates, group.changes)
      and name_sessions_fairly(group.candidates, group.changes)
  }

  claim every change: Change {
    @copies(change) + copies_in_groups(result, change) == (old self).copies(change)
  }

  claim every block: Block {
    (old self).has_change_to(block)
      == (@has_change_to(block) or result.any(group => touches(group.changes, block)))
  }

  claim @is_part_of(old self) and @waiting.size < old @waiting.size

  var groups = List<Group>()
  for at, ids in @gather(@oldest) {
    invariant @waiting.size <= old @waiting.size - at

    groups.push(@take_group(ids))
  }

  groups
}

fn Pool.take_group(edit self, ids: [Int]) -> Group {
  proved require @are_alike(ids)
  claim not result.changes.is_empty() and are_candidates_of(result.candidates, result.changes)
  claim name_sessions_fairly(result.candidates, result.changes)
  claim every change: Change {
    @copies(change) + result.changes.count(other => other == change) == (old self).copies(change)
  }

  claim @is_part_of(old self) and @waiting.size < old @waiting.size

  var entries = List<Entry>()
  for at, id in ids {
    invariant entries.size == at
      and every n in 0..at { identical((old @waiting).get(ids[n]), entries[n]) }
    invariant every change: Change {
      @copies(change) + entries.count(entry => entry.change == change) == (old self).copies(change)
    }

    entries.push(@remove(id))
  }

  candidates = @candidates(common_causes(entries), entries.size)
  var changes = List<Change>()
  spec removed = entries
  for at, entry in take entries {
    invariant changes == removed[..at].map(each => each.change)

    changes.push(take entry.change)
  }

  Group { changes, candidates }
}

// Frees the room that a burst took.
pub fn Pool.shrink(edit self) {
  @waiting.shrink_to_fit()
  @sharers.shrink_to_fit()
}

// Returns, in order, the ids of the changes whose best cause is the same as this one's. If that's a
// gained link that hides a failed one, they're in two parts: those that lost it, and the rest.
// A session's own change goes with all of its session and kind.
fn Pool.gather(self, id: Int) -> List<List<Int>> {
  claim not result.is_empty()
  claim every ids in result { @are_alike(ids) }

  if own_cause(@waiting[id].change) is some(own) { return [@sharers[own].keys().sorted()] }

  cause = @best_cause(@waiting[id].causes) else return [[id]]
  var ids = @sharers[cause].keys()
  ids.retain(other => @best_cause(@waiting[other].causes) == cause)
  ids.sort()
  prove not is_session(cause)
  prove every other in ids { @shares(cause, other) }
  prove every other in ids {
    if @waiting.get(other) is some(entry) { entry.change.kind is :ordinary }
  }

  if cause is :gained(_) and @failed_link(ids) is some(link) {
    losers = @sharers[Cause.lost(link)]
    parts = ids.group_by(other => losers.has(other)).values()
    prove every part in parts {
      every other in part { ids.has(other) }
    }

    return parts
  }

  [ids]
}

// Returns a link that at least nine in ten of the changes lost, if they outnumber the routes that
// are still on it. Of several, it's the one that most lost, and then the lowest.
fn Pool.failed_link(self, ids: [Int]) -> Link? {
  claim if ids.is_empty() { result is none }

  var losses = Map<Link, Int>()
  for at, id in ids {
    // Once more than a tenth have lost nothing, as in the first tables, no link can qualify.
    if losses.is_empty() and 10 * at > ids.size { return none }

    for cause in @waiting[id].causes {
      if cause is :lost(link) { losses.increment(link) }
    }
  }

  losses.retain((link, lost) => 10 * lost >= 9 * ids.size and lost > (@usage.get(link) else 0))
  losses.keys().min_by(link => (-losses[link], link.low, link.high))
}

// Returns the weightiest of a waiting change's causes that it shares with another.
fn Pool.best_cause(self, causes: [Cause]) -> Cause? {
  claim if result is some(cause) { causes.has(cause) }

  var best: Cause? = none, best_weight = 0.0
  for cause in causes {
    changes = @sharers[cause].size
    if changes < 2 { continue }

    weight = weigh(changes, @other_routes(cause, changes))
    if weight > best_weight
        or (weight == best_weight and best is some(b) and rank(cause) < rank(b)) {
      best = cause
      best_weight = weight
    }
  }

  best
}

// A cause weighs the number of changes that it explains, times their share of the link's routes.
// By number alone, a busy link that many paths merely pass through would hide the one that failed.
fn weigh(changes: Int, other_routes: Int) -> F64 {
  F64(changes) * F64(changes) / F64(changes + other_routes)
}

// How many routes use the cause's link, apart from those of `changes` changes that have that cause.
fn Pool.other_routes(self, cause: Cause, changes: Int) -> Int {
  match cause {
    :lost(link) => @usage.get(link) else 0
    :gained(link) => @usage[link] - changes
    :network(_) | :went_down(_) | :came_up(_) => 0
  }
}

// Breaks ties between causes. No change has two that name a session.
fn rank(cause: Cause) -> (Int, u32, u32) {
  match cause {
    :went_down(_) | :came_up(_) => (-1, 0, 0)
    :lost(link) => (0, link.low, link.high)
    :gained(link) => (1, link.low, link.high)
    :network(network) => (2, network, 0)
  }
}

fn Pool.remove(edit self, id: Int) -> Entry {
  claim every change: Change {
    @copies(change) + Int(result.change == change) == (old self).copies(change)
  }

  claim @is_part_of(old self) and @waiting.size == old @waiting.size - 1
  claim identical((old @waiting).get(id), result)

  entry = @waiting.swap_remove(id) else panic("only waiting changes are gathered")
  while @oldest < @next_id and not @waiting.has(@oldest) { @oldest += 1 }
  for cause in entry.causes {
    if not can_group(cause, entry.change) { continue }

    edit sharers = @sharers[cause]
    sharers.swap_remove(id)
    if sharers.is_empty() { @sharers.swap_remove(cause) }
  }

  entry
}

fn Pool.candidates(self, causes: [Cause], changes: Int) -> List<Candidate> {
  claim every cause: Cause { names(result, cause) == causes.has(cause) }

  var candidates =
    causes.map(cause => Candidate { cause, other_routes: @other_routes(cause, changes) })
  candidates.sort_by(candidate => (candidate.other_routes, rank(candidate.cause)))
  candidates
}

fn common_causes(entries: [Entry]) -> List<Cause> {
  require not entries.is_empty()
  claim every cause: Cause {
    result.has(cause) == entries.all(entry => entry.causes.has(cause))
  }

  var common = copy entries[0].causes
  for at in 1..entries.size { keep_common(edit common, entries[at].causes) }

  common
}

fn keep_common(edit common: List<Cause>, causes: [Cause]) {
  claim every cause: Cause {
    common.has(cause) == ((old common).has(cause) and causes.has(cause))
  }

  // A burst soon has few causes in common, but a hostile path can have hundreds.
  if common.size <= 16 {
    common.retain(cause => causes.has(cause))
  } else {
    lookup = Set.of(causes)
    common.retain(cause => lookup.has(cause))
  }
}
