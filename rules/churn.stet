// The terms that the claims in churn.stet are written in. None of this is built.

part of churn

// Every incident so far, in order, whether or not the caller has collected it.
spec fn Condenser.finished(self) -> [Incident] { @reported + @ready }

spec fn copies_of_change(incidents: [Incident], change: Change) -> Int {
  incidents.sum(incident => incident.changes.count(other => other == change))
}

spec fn copies_of_flap(incidents: [Incident], flap: Flap) -> Int {
  incidents.sum(incident => incident.flaps.count(other => other == flap))
}

// How many of the incidents have no change and no flap, and so only list unreachable blocks.
spec fn count_with_only_blocks(incidents: [Incident]) -> Int {
  incidents.count(incident => incident.changes.is_empty() and incident.flaps.is_empty())
}

spec fn Condenser.new_with_only_blocks(self, before: Condenser) -> Int {
  count_with_only_blocks(@finished()) - count_with_only_blocks(before.finished())
}

spec fn blames_fairly(incident: Incident) -> Bool {
  if incident.changes.is_empty() {
    incident.candidates.is_empty()
  } else {
    are_candidates_of(incident.candidates, incident.changes)
      and name_sessions_fairly(incident.candidates, incident.changes)
  }
}

// Each of the session's routes to the blocks has the path, and no other route's was touched.
spec fn has_noted(
  after: Table,
  before: Table,
  session: u64,
  blocks: [Block],
  path: [Network]?,
) -> Bool {
  every route: Route {
    after.latest(route)
      == if route.session == session and blocks.has(route.block) {
        path
      } else {
        before.latest(route)
      }
  }
}

// Only the routes whose paths differ have had news, from `source`. The rest go on waiting as they
// were.
spec fn has_timed(after: Table, before: Table, now: Moment, source: Source) -> Bool {
  every route: Route {
    if after.latest(route) == before.latest(route) {
      after.settling.get(route) == before.episode_at(route, now)
    } else {
      has_news(after.settling.get(route), before.episode_at(route, now), now, source)
    }
  }
}

// The clock has moved to `at` unless it was already later, and the routes' waits follow it.
spec fn Condenser.has_kept_time(self, before: Condenser, at: Moment, source: Source) -> Bool {
  @clock == before.time_of(at) and has_timed(@table, before.table, before.time_of(at), source)
}

// The same, for a call that brings no news.
spec fn Condenser.has_only_waited(self, before: Condenser, at: Moment) -> Bool {
  @clock == before.time_of(at) and every route: Route {
    @table.settling.get(route) == before.table.episode_at(route, before.time_of(at))
  }
}

// When a call with this stamp counts as coming.
spec fn Condenser.time_of(self, at: Moment) -> Moment { max(@clock else at, at) }

// The session came up less than `max_wait` before a call with this stamp, and hasn't since gone
// down or completed its table.
spec fn Condenser.finds_loading(self, session: u64, at: Moment) -> Bool {
  @table.loads.sessions.get(session)?.phase is some(:begun(came_up))
    and @time_of(at) < came_up + @settings.max_wait
}

spec fn Condenser.source_of(self, session: u64, at: Moment) -> Source {
  if @finds_loading(session, at) { :load } else { :feed }
}

// A down has withdrawn each route that the session had announced, and touched no other.
spec fn Condenser.has_downed(self, before: Condenser, at: Moment, session: u64) -> Bool {
  @has_kept_time(before, at, :down(before.table.loads.tables(session))) and every route: Route {
    @table.latest(route) == if route.session == session { none } else { before.table.latest(route) }
  }
}

spec fn Condenser.is_done_until(self, now: Moment) -> Bool {
  (if @table.next_timer() is some(timer) { now < timer })
    and (if @pool.next_deadline() is some(deadline) { now < deadline })
    and if @flaps.next_deadline() is some(deadline) { now < deadline }
}

// Earlier incidents stand, and the new ones only list blocks that no session has a route to. An
// update's call first lets time pass, so its own word may come just after a listing or just before.
spec fn lists_truly(after: Condenser, before: Condenser) -> Bool {
  before.finished().is_prefix_of(after.finished())
    and every at in before.finished().size..after.finished().size {
      every block in after.finished()[at].unreachable {
        has_lacked_routes(after.table, before.table, block)
      }
    }
}

spec fn has_lacked_routes(after: Table, before: Table, block: Block) -> Bool {
  every route: Route {
    route.block != block
      or (not after.settled.has(route)
        and (before.latest(route) is none or after.latest(route) is none))
  }
}

// What a reader of the incidents believes: the last one to mention the block didn't list it.
spec fn seems_reachable(incidents: [Incident], block: Block) -> Bool {
  last = incidents.last() else return false
  if last.unreachable.has(block) { return false }
  touches(last.changes, block) or seems_reachable(incidents[..incidents.size - 1], block)
}

// An incident has listed the block, and no later one has had a change to it without listing it.
spec fn stands_listed(incidents: [Incident], block: Block) -> Bool {
  claim if result { incidents.any(incident => incident.unreachable.has(block)) }

  last = incidents.last() else return false
  if last.unreachable.has(block) { return true }
  not touches(last.changes, block) and stands_listed(incidents[..incidents.size - 1], block)
}

// The block belongs on the list of outages.
spec fn Condenser.is_out(self, block: Block) -> Bool {
  stands_listed(@finished(), block) and @table.has_no_route_to(block)
}

// Unless it has just been announced, a block is out if it was before, or a new incident lists it.
spec fn keeps_outages(after: Condenser, before: Condenser, announced: [Block]) -> Bool {
  (every block: Block {
    if before.is_out(block) and not announced.has(block) { after.is_out(block) }
  })
    and every at in before.finished().size..after.finished().size {
      every block in after.finished()[at].unreachable {
        announced.has(block) or after.is_out(block)
      }
    }
}

// Unless one of a block's changes is waiting, it has been listed if it has no route, whatever is
// still settling. And it doesn't stand listed if it has a settled path.
spec fn Condenser.has_told_of_blocks(self) -> Bool {
  every block: Block {
    if not @pool.has_change_to(block) {
      if seems_reachable(@finished(), block) {
        not @table.has_no_route_to(block)
      } else {
        @table.settled_to(block) == 0
      }
    }
  }
}

proof fn always_tells_of_blocks(condenser: Condenser) {
  claim condenser.has_told_of_blocks()

  counts_find_every_route(condenser.table)
}
