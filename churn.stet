// Folds a torrent of route changes into a few incidents.
//
// An update goes first to `settling`, which waits for its route to go quiet, and then to
// `grouping`, which waits for other changes with the same cause. If the route never goes quiet and
// ends as it began, it goes to `flaps` instead. Time passes only as the caller says, so a recording
// gives the same incidents as the live feed did.

part rules/churn, rules/bookkeeping

import ./flaps { FlapPool }
import ./grouping { Candidate, Group, Pool, are_candidates_of, name_sessions_fairly }
import ./loading { Source }
import ./reach { Outage, Reach }
import ./routes { Block, Change, Flap, Network, Route, is_too_long, touches }
import ./settling { Table, counts_find_every_route, has_news, path_after }

// Times stop here instead of overflowing, so nothing is ever due later.
const end_of_time = Moment.epoch() + Duration.from_seconds(Int.max_value())

pub data Settings {
  // A route has settled once it has had no news for this long.
  quiet: Duration = 70s,
  // A route that keeps changing is taken as it stands this long after it began to. It's also the
  // longest that a session loads.
  max_wait: Duration = 10m,
  // How long a settled change, or a flap, waits for others to join its incident.
  window: Duration = 60s,
}

// The settings don't have 0 < window <= quiet <= max_wait.
pub data BadSettings { settings: Settings }

// The condenser has been given a time that's more than `quiet` after the caller's present one.
pub data ClockAhead { clock: Moment }

// The path has more than 1,000 entries, padding included, or more than 255 networks, where one
// that's repeated next to itself counts once.
pub data PathTooLong {}

pub data Incident {
  // In the order they settled. There are none if the incident only has flaps or unreachable blocks.
  changes: List<Change> = [],
  // What could have caused every one of the changes, with the likeliest first. If they're a
  // session's own, that's the session.
  candidates: List<Candidate> = [],
  // Blocks to which no session has a route. A session has one if it has a settled path, or its last
  // word on the block was an announcement. If the incident has changes, these are among their
  // blocks. If it has none, earlier incidents left them out for routes that were being tried, and
  // one call has now withdrawn the last of those.
  unreachable: List<Block> = [],
  // In the order that their waits ran out. An incident that has flaps has nothing else.
  flaps: List<Flap> = [],
}

pub type Condenser {
  settings: Settings,
  // The latest time that any call has given.
  clock: Moment?,
  table: Table,
  pool: Pool,
  flaps: FlapPool,
  reach: Reach,
  // Finished, but not yet handed to the caller.
  ready: List<Incident>,
  // Every incident that the caller has been handed.
  reported: ProofOnly<List<Incident>>,
}
  // Each settled change, and each flap, is either still waiting or in exactly one incident.
  claim every change: Change {
    @table.history.count(other => other == change)
      == @pool.copies(change) + copies_of_change(@finished(), change)
  }
  claim every flap: Flap {
    @table.flap_history.count(other => other == flap)
      == @flaps.copies(flap) + copies_of_flap(@finished(), flap)
  }
  // An incident only counts as reported when a call returns it.
  claim every method except [advance, flush, hand_over] { @reported == old @reported }
  // Links and sessions are blamed fairly, and never for a route that has since settled again.
  claim every incident in @ready { blames_fairly(incident) }
  claim every _, entry in @pool.waiting { @table.is_current(entry.change) }
  // A path that a route only tries on its way is never reported.
  claim every method {
    @table.has_ripened_since(old @table, @clock else end_of_time)
  }
  // A route flaps exactly when its wait runs out before it's quiet, and finds it as it was.
  claim every method {
    @table.has_flapped_since(old @table, @clock else end_of_time)
  }
  // An incident never lists a block to which some session has a route as the incident finishes.
  claim every method { lists_truly(self, old self) }
  // However many blocks a call withdraws, it makes at most one incident that only lists blocks.
  claim every method { @new_with_only_blocks(old self) <= 1 }
  claim every method except [withdraw, down, up, record] { @new_with_only_blocks(old self) == 0 }
  // A listed block is an outage until somebody announces it.
  claim every method except [announce, record] { keeps_outages(self, old self, announced: []) }
  // Only an update, or a down, can change what a session last said of a route.
  claim every method except [announce, withdraw, down, up, record] {
    every route: Route { @table.latest(route) == (old @table).latest(route) }
  }
  // Only a session's own calls and a flush start or stop its loading, unless its time runs out.
  claim every method except [down, up, complete, flush] {
    identical(@table.loads, old @table.loads)
  }
  // Each route keeps its own copy of its path, so none may have more than 1,000 entries.
  claim every route: Route {
    if @table.latest(route) is some(path) { path.size <= 1000 }
  }
  claim every method { @settings == old @settings }
  // The claims above are promises to the caller. These are just the bookkeeping that proves them.
  claim @parts_have_the_settings()
  claim @parts_keep_time()
  claim every block: Block { @reach_counts_routes_to(block) }
  claim every block: Block { @reach_knows_what_was_told_of(block) }
  claim every block: Block { @reach_knows_if_listed(block) }

export fn default_settings() -> Settings { Settings {} }

export fn Condenser.new(settings: Settings) -> Condenser fails BadSettings {
  claim succeeds == (0s < settings.window <= settings.quiet <= settings.max_wait)
  claim if succeeds {
    result.settings == settings
      and result.clock is none
      and result.finished().is_empty()
      and result.table.history.is_empty()
      and result.table.flap_history.is_empty()
      and result.table.is_at_rest()
      and result.table.loads.sessions.is_empty()
  }

  // With a longer window, a route could settle again before its last change was reported. Its
  // changes could then come out of order, or blame a link that it had gone back to.
  if not 0s < settings.window <= settings.quiet <= settings.max_wait {
    fail BadSettings { settings }
  }

  Condenser {
    settings,
    clock: none,
    table: Table.new(settings.quiet, settings.max_wait),
    pool: Pool.new(settings.window),
    flaps: FlapPool.new(settings.max_wait, settings.window),
    reach: Reach.new(),
    ready: [],
    reported: proof_only([]),
  }
}

// Notes that a session now reaches each of the blocks by this path.
export fn Condenser.announce(edit self, at: Moment, session: u64, blocks: [Block], path: [Network])
    fails PathTooLong {
  claim fails == is_too_long(path)
  claim if succeeds {
    has_noted(@table, old @table, session, blocks, path)
      and @has_kept_time(old self, at, (old self).source_of(session, at))
  } else {
    identical(self, old self)
  }

  claim keeps_outages(self, old self, announced: blocks)
  claim terminates

  if is_too_long(path) { fail PathTooLong {} }

  now = @move_clock(at)
  @record(now, session, blocks, path, @table.loads.source(session, now))
}

// Notes that a session no longer reaches any of the blocks.
export fn Condenser.withdraw(edit self, at: Moment, session: u64, blocks: [Block]) {
  claim has_noted(@table, old @table, session, blocks, none)
  claim @has_kept_time(old self, at, (old self).source_of(session, at))
  claim terminates

  now = @move_clock(at)
  @record(now, session, blocks, none, @table.loads.source(session, now))
}

// Notes that a session has gone down. That withdraws each of its routes whose last word was an
// announcement: IPv4 first, then by address, then shortest first.
export fn Condenser.down(edit self, at: Moment, session: u64) {
  claim @has_downed(old self, at, session)
  claim @table.loads.have_stopped(old @table.loads, session, (old self).time_of(at))
  claim @table.loads.tables(session) == (old @table.loads).tables(session)
  claim terminates

  now = @move_clock(at)
  blocks = @table.announced.blocks_of(session)
  @record(now, session, blocks, none, :down(@table.loads.tables(session)))
  @table.stop_loading(session, now, is_complete: false)
}

// Notes that a session has come up. That does all that `down` does, and the session is then loading
// until its table is complete, it goes down or `max_wait` has passed. Meanwhile none of its routes
// settles by going quiet.
export fn Condenser.up(edit self, at: Moment, session: u64) {
  claim @has_downed(old self, at, session)
  claim @table.loads.sessions.get(session)?.phase == some(:begun((old self).time_of(at)))
  claim @table.loads.end_of(session) == (old self).time_of(at) + @settings.max_wait
  claim @table.loads.differ_only_at(old @table.loads, session)
  claim @table.loads.tables(session) == (old @table.loads).tables(session)
  claim terminates

  @down(at, session)

  // Loading starts when the down counted as coming, which is after `at` if that stamp was late.
  now = @clock else panic("a down sets the clock")
  @table.begin_loading(session, now)
}

// Notes that a session has sent its whole table. If it isn't loading, this only lets time pass.
export fn Condenser.complete(edit self, at: Moment, session: u64) {
  claim @has_only_waited(old self, at)
  claim if (old self).finds_loading(session, at) {
    @table.loads.have_stopped(old @table.loads, session, (old self).time_of(at))
      and @table.loads.tables(session) == (old @table.loads).tables(session) + 1
  } else {
    identical(@table.loads, old @table.loads)
  }

  claim terminates

  now = @move_clock(at)
  if @table.loads.is_loading(session, now) { @table.stop_loading(session, now, is_complete: true) }
}

// Lets time pass until `now`, and returns the incidents that have finished since the last call.
//
// After one time from far in the future, or a clock that was set back, nothing would settle until
// `now` caught up. So this fails instead of going silent, and `flush` recovers.
export fn Condenser.advance(edit self, now: Moment) -> List<Incident> fails ClockAhead {
  claim terminates
  claim fails == (old @clock is some(clock) and clock - now > @settings.quiet)
  claim if succeeds {
    @reported == old @reported + result and @ready.is_empty()
  } else {
    identical(self, old self)
  }

  claim if succeeds {
    every incident in result { blames_fairly(incident) }
  }

  claim if succeeds { @has_only_waited(old self, now) }

  // No route is kept waiting past its time.
  claim if succeeds {
    every route, episode in @table.settling { now < @table.settles_at(route, episode) }
  }

  // However it's held, that's never beyond `max_wait`.
  claim if succeeds {
    every _, episode in @table.settling { now < episode.began + @settings.max_wait }
  }

  // Nor is any change kept waiting.
  claim if succeeds {
    every _, entry in @pool.waiting { now < entry.change.settled_at + @settings.window }
  }

  // Nor is any flap.
  claim if succeeds {
    every flap in @flaps.waiting { now < @flaps.ran_out_at(flap) + @settings.window }
  }

  claim if succeeds { @has_told_of_blocks() }

  if @clock is some(clock) and clock - now > @settings.quiet { fail ClockAhead { clock } }

  _ = @move_clock(now)
  proof always_tells_of_blocks(self)
  @hand_over()
}

// Returns all the incidents that would come if no more updates did, so it lets any loading run out.
// The routes are kept, and the clock starts afresh from the next call.
export fn Condenser.flush(edit self) -> List<Incident> {
  claim terminates
  claim @table.is_at_rest() and @table.loads.sessions.is_empty() and @clock is none
  claim @reported == old @reported + result
  claim every change: Change {
    @table.history.count(other => other == change) == copies_of_change(@reported, change)
  }

  claim every flap: Flap {
    @table.flap_history.count(other => other == flap) == copies_of_flap(@reported, flap)
  }

  // The changes lead each route to the last path that was announced for it.
  claim every route: Route {
    path_after(@table.history, route) == (old @table).latest(route)
  }

  claim every incident in result { blames_fairly(incident) }

  claim every block: Block {
    seems_reachable(@reported, block) != @table.has_no_route_to(block)
  }

  _ = @move_clock(end_of_time)
  @clock = none

  // A flush usually follows the first tables, which are a far larger burst than any that's to come.
  @table.restart()
  @pool.shrink()
  proof always_tells_of_blocks(self)
  prove every block: Block { not @pool.has_change_to(block) }
  prove every block: Block { @table.tried_to(block) == 0 }
  proof counts_find_every_route(@table)
  @hand_over()
}

// Returns the blocks that are still unreachable: IPv4 first, then by address, then shortest first.
// A block joins them when an incident lists it, collected or not, and leaves when a later one has a
// change to it and doesn't list it. Meanwhile it's left out whenever some session has a route to
// it. This lets no time pass.
export fn Condenser.outages(self) -> List<Outage> {
  claim every block: Block {
    result.count(outage => outage.block == block) == Int(@is_out(block))
  }

  // No block is made up, and none is called unreachable while some session has a route to it.
  claim every outage in result {
    @finished().any(incident => incident.unreachable.has(outage.block))
      and @table.has_no_route_to(outage.block)
  }

  claim terminates

  proof counts_find_every_route(@table)
  @reach.outages()
}

// Announcing the paths that routes already have does nothing but let time pass. It's public only so
// that it's proved, and nothing calls it.
pub fn repeats_do_nothing(
  start: Condenser,
  at: Moment,
  session: u64,
  blocks: [Block],
  path: [Network],
) -> ProofOnly<Bool> {
  proved require every block in blocks { start.table.latest(Route { session, block }) == path }
  claim if is_too_long(path) { fails } else { succeeds and result }

  var told = copy start, untold = copy start
  told.announce(at, session, blocks, path)
  _ = untold.move_clock(at)
  proof_only(identical(told, untold))
}

fn Condenser.hand_over(edit self) -> List<Incident> {
  @reported = proof_only(@reported + @ready)
  replace(edit @ready, [])
}

fn Condenser.record(
  edit self,
  now: Moment,
  session: u64,
  blocks: [Block],
  path: [Network]?,
  source: Source,
) {
  proved require @clock == now and (path?.size else 0) <= 1000
  proved require every route, episode in @table.settling { now < @table.settles_at(route, episode) }
  claim has_timed(@table, old @table, now, source)
  claim has_noted(@table, old @table, session, blocks, path)
  claim keeps_outages(self, old self, announced: if path is none { [] } else { blocks })
  claim if blocks.all(block => (old @table).latest(Route { session, block }) == path) {
    identical(self, old self)
  }

  claim path is none or @finished() == (old self).finished()

  // The spared blocks that lose their last routes here. They share one incident.
  var unreachable = List<Block>()
  for at, block in blocks {
    // A block that's named twice is news only the first time.
    invariant has_noted(@table, old @table, session, blocks[..at], path)
      and has_timed(@table, old @table, now, source)
    invariant every other: Block {
      @reach.settled_to(other) == @table.settled_to(other)
        and @reach.tried_to(other) == @table.tried_to(other)
    }

    // Table.record requires this. If the prover has to find it, the proofs that updates end can
    // fail.
    invariant every _, episode in @table.settling { episode.ended <= now }
    invariant path is none or unreachable.is_empty()
    invariant every other in unreachable { @reach.settled_to(other) + @reach.tried_to(other) == 0 }
    invariant every other: Block {
      @reach.is_settled_or_spared(other)
        == ((old @reach).is_settled_or_spared(other) and not unreachable.has(other))
    }

    invariant every other: Block {
      (@reach.listed_since(other) is not none)
        == ((old @reach).listed_since(other) is not none or unreachable.has(other))
    }

    match @table.record(Route { session, block }, path, now, source) {
      some(:begun) => @reach.begin_trial(block)
      some(:abandoned) => if @reach.abandon_trial(block, now) { unreachable.push(block) }
      none => {}
    }
  }

  prove every route, episode in @table.settling { now <= @table.settles_at(route, episode) }
  proof counts_find_every_route(@table)
  if not unreachable.is_empty() { @ready.push(Incident { unreachable }) }
}

// Does all that's due by `at`, and returns the time. Sessions race to report their updates, so `at`
// may be a little behind the clock, which then stays where it is.
fn Condenser.move_clock(edit self, at: Moment) -> Moment {
  claim @has_only_waited(old self, at) and @clock == result
  claim @is_done_until(result)
  claim terminates

  now = max(@clock else at, at)
  @clock = now
  while @step(now) {
    // No step brings news, so each route is as it was when the call began, until it settles.
    invariant @table.has_waited_since(old @table, now)

    // So a block that had no route at one step has none at the next.
    invariant every n in (old self).finished().size..@finished().size {
      every block in @finished()[n].unreachable { @table.has_no_route_to(block) }
    }

    // A step settles a route, or else sets an early timer again, or else finishes an incident.
    decreases (@table.settling.size, @table.idle_steps(), @pool.waiting.size + @flaps.waiting.size)
  }

  now
}

// Does the next thing that's due by `now`, if there's one, and returns whether there was.
fn Condenser.step(edit self, now: Moment) -> Bool {
  proved require @clock == now
  claim @table.has_waited_since(old @table, now)
  claim result or @is_done_until(now)
  claim if result {
    (@table.settling.size, @table.idle_steps(), @pool.waiting.size + @flaps.waiting.size)
      < (
        old @table.settling.size,
        (old @table).idle_steps(),
        old @pool.waiting.size + old @flaps.waiting.size,
      )
  }

  (changes_due, flaps_due) = (@pool.next_deadline(), @flaps.next_deadline())
  due = earlier(earlier(changes_due, flaps_due), @table.next_timer()) else return false
  if due > now { return false }

  // On a tie the incidents go first, so that no route ever has two changes waiting.
  if changes_due == due {
    @close_incidents(due)
  } else if flaps_due == due {
    @ready.push(Incident { flaps: @flaps.take_all() })
  } else {
    @wake(due)
  }

  true
}

fn earlier(a: Moment?, b: Moment?) -> Moment? {
  if a is some(first) { min(first, b else first) } else { b }
}

fn Condenser.wake(edit self, now: Moment) {
  proved require @table.next_timer() == now and @clock is some(clock) and now <= clock
  proved require every _, entry in @pool.waiting { now < entry.deadline }
  claim @table.has_waited_since(old @table, now)

  outcome = @table.wake() else return
  proof counts_find_every_route(@table)
  match take outcome {
    :changed(change) => {
      @reach.settle(change)
      prove @reach.settled_to(change.route.block) == @table.settled_to(change.route.block)
      prove every block: Block { @reach.settled_to(block) == @table.settled_to(block) }
      prove every block: Block { @reach.tried_to(block) == @table.tried_to(block) }
      @pool.add(change, now)
    }
    :flapped(flap) => {
      prove every route, episode in @table.settling {
        @flaps.ran_out_at(flap) <= @table.settles_at(route, episode)
      }

      @flaps.add(flap)
    }
    :unchanged => {}
  }
}

fn Condenser.close_incidents(edit self, now: Moment) {
  // A link is never blamed for a route that has since settled back on it.
  claim every at in old @ready.size..@ready.size {
    every change in @ready[at].changes { @table.settled.get(change.route) == change.after }
  }

  proof counts_find_every_route(@table)
  prove every change: Change {
    if @pool.copies(change) > 0 { @table.settled.get(change.route) == change.after }
  }

  groups = @pool.take_groups()
  spec taken = groups
  prove every group in taken {
    every change in group.changes { @table.settled.get(change.route) == change.after }
  }

  for at, group in take groups {
    invariant @ready.size == old @ready.size + at and lists_truly(self, old self)

    invariant every block: Block {
      @pool.has_change_to(block)
        or taken[at..].any(later => touches(later.changes, block))
        or seems_reachable(@finished(), block) == @reach.is_settled_or_spared(block)
    }

    Group { changes, candidates } = take group
    prove every block: Block {
      @table.has_no_route_to(block) == (@reach.settled_to(block) + @reach.tried_to(block) == 0)
    }

    unreachable = @reach.report(changes, now)
    prove every block in unreachable { @table.has_no_route_to(block) }

    @ready.push(Incident { changes, candidates, unreachable })
  }
}
