// Keeps every route's path, and waits for a route that's changing to settle.

part rules/settling

import ./loading { Loads, Source }
import ./route_set { RouteSet }
import ./routes { Block, Change, Flap, Network, Path, Route }

pub type Table {
  pub readonly quiet: Duration,
  pub readonly max_wait: Duration,
  pub readonly settled: Map<Route, Path>,
  pub readonly settling: Map<Route, Episode>,
  // The routes whose last word was an announcement.
  pub readonly announced: RouteSet,
  // While a session is loading, none of its routes settles by going quiet.
  pub readonly loads: Loads,
  // At least one for each episode. A timer is never moved, so it may go off early, or after its
  // episode has ended.
  timers: Heap<Timer>,
  // The routes whose timers count on loading's running out. If it stops sooner, they need new ones.
  put_off: RouteSet,
  episodes_begun: Int,
  // Every change that has ever settled.
  pub readonly history: ProofOnly<List<Change>>,
  // Every flap that there has ever been.
  pub readonly flap_history: ProofOnly<List<Flap>>,
}
  // No route is forgotten while it settles, and no timer goes off late.
  claim every route, _ in @settling {
    any timer in @timers.items() { timer.route == route and @is_in_time(timer) }
  }
  // Whatever its session does, a route has one timer while it settles, and none afterward.
  claim every route: Route {
    @timers.items().count(timer => timer.route == route) == Int(@settling.has(route))
  }
  claim every route: Route { @announced.has(route) == (@latest(route) is not none) }
  claim @loads.max_wait == @max_wait
  claim is_heap(@timers.items(), is_sooner)
  claim every _, episode in @settling { episode.began <= episode.ended }
  // A settled path never moves without a change that says where from and where to.
  claim every route: Route { @settled.get(route) == path_after(@history, route) }
  claim is_unbroken(@history)

// The updates that a route has had since it last settled.
pub data Episode {
  // The last update's path, and where it came from.
  latest: Path?,
  source: Source,
  began: Moment,
  ended: Moment,
  updates: Int,
  // How many episodes began before this one.
  order: Int,
}

// `order` makes routes that are due together settle in the order in which they began to change.
type Timer { due: Moment, order: Int, route: Route }

// How an episode ended.
pub type Outcome = changed(Change) | flapped(Flap) | unchanged

// A route is being tried while it has no settled path, and its last update was an announcement.
pub type Trial = begun | abandoned

pub fn Table.new(quiet: Duration, max_wait: Duration) -> Table {
  Table {
    quiet,
    max_wait,
    settled: Map(),
    settling: Map(),
    announced: RouteSet(),
    loads: Loads(max_wait),
    timers: Heap(),
    put_off: RouteSet(),
    episodes_begun: 0,
    history: proof_only([]),
    flap_history: proof_only([]),
  }
}

// Notes an announcement, or a withdrawal if `path` is none. Returns what that did to the route's
// trial, if anything.
pub fn Table.record(
  edit self,
  route: Route,
  path: [Network]?,
  now: Moment,
  source: Source,
) -> Trial? {
  proved require every _, episode in @settling { episode.ended <= now }
  claim if (old self).latest(route) == path { result is none and identical(self, old self) }
  claim if result is some(trial) { (trial is :abandoned) == (path is none) }
  claim every other: Route {
    @latest(other) == if other == route { path } else { (old self).latest(other) }
  }

  claim (old self).latest(route) == path
    or has_news(@settling.get(route), (old @settling).get(route), now, source)
  claim every other: Route {
    other == route or @settling.get(other) == (old @settling).get(other)
  }

  claim every block: Block {
    @settled_to(block) == (old self).settled_to(block)
      and @tried_to(block)
        == (old self).tried_to(block) + if block == route.block { trials_gained(result) } else { 0 }
  }

  if edit @settling.get(route) is some(episode) {
    if episode.latest == path { return none }

    was_withdrawn = episode.latest is none
    episode.latest = path
    episode.source = source
    episode.ended = now
    episode.updates += 1
    if was_withdrawn == (path is none) { return none }

    if was_withdrawn { @announced.add(route) } else { @announced.remove(route) }
    if @settled.has(route) { return none }
    return if was_withdrawn { :begun } else { :abandoned }
  }

  if @settled.get(route) == path { return none }

  episode = Episode {
    latest: path,
    source,
    began: now,
    ended: now,
    updates: 1,
    order: @episodes_begun,
  }

  // If the route is held, that's found when this timer goes off.
  due = episode.due(@quiet, @max_wait, held_until: none)
  @timers.push(Timer { due, order: episode.order, route }, is_sooner)
  @settling[route] = episode
  @episodes_begun += 1
  if path is none { @announced.remove(route) }
  if @settled.has(route) { return none }

  @announced.add(route)
  :begun
}

// Holds the session's routes until `stop_loading`, or else for `max_wait`.
pub fn Table.begin_loading(edit self, session: u64, now: Moment) {
  proved require @loads.are_as_of(now) and @max_wait > 0s

  @loads.begin(session, now)
}

// If the session is loading, its routes' quiet time starts now.
pub fn Table.stop_loading(edit self, session: u64, now: Moment, is_complete: Bool) {
  proved require @loads.are_as_of(now) and @max_wait > 0s

  @loads.stop(session, now, is_complete)
  blocks = @put_off.blocks_of(session)
  for at, block in blocks {
    invariant is_heap(@timers.items(), is_sooner)
    invariant every timer in (old @timers).items() { @timers.items().has(timer) }
    invariant every done, waiting in @settling {
      if done.session == session and blocks[..at].has(done.block) {
        @timers.items()
          .has(Timer { due: @settles_at(done, waiting), order: waiting.order, route: done })
      }
    }

    route = Route { session, block }
    episode = @settling.get(route) else continue
    due = episode.due(@quiet, @max_wait, held_until: @loads.end_of(session))
    @timers.push(Timer { due, order: episode.order, route }, is_sooner)
  }

  @put_off.remove_session(session)
  prove every timer in (old @timers).items() {
    if (old self).is_in_time(timer) {
      @is_in_time(timer) or (timer.route.session == session and blocks.has(timer.route.block))
    }
  }
}

// When `wake` should next be called. No route settles before then.
pub fn Table.next_timer(self) -> Moment? {
  claim if result is none { @is_at_rest() }
  claim if result is some(due) {
    every route, episode in @settling { due <= @settles_at(route, episode) }
  }

  @timers.peek()?.due
}

// Handles the next timer. Returns none if its episode has to wait longer, or has already ended.
pub fn Table.wake(edit self) -> Outcome? {
  claim every route: Route { @latest(route) == (old self).latest(route) }
  claim if (old self).next_timer() is some(now) {
    @has_waited_since(old self, now)
      and if result is some(:changed(change)) {
        (old self).is_ripe(change, now) and @is_current(change)
      }
  }

  // A route can't settle again within a quiet time of its last change.
  claim if (old self).next_timer() is some(now) and @quiet <= @max_wait {
    every change: Change {
      if (old self).is_current(change) and now < change.settled_at + @quiet { @is_current(change) }
    }
  }

  claim @history
    == if result is some(:changed(change)) { old @history + [change] } else { old @history }

  claim @flap_history
    == if result is some(:flapped(flap)) { old @flap_history + [flap] } else { old @flap_history }

  claim if (old self).next_timer() is some(now) {
    every flap: Flap {
      (result is some(:flapped(found)) and found == flap)
        == ((old self).is_flap(flap, now) and not @settling.has(flap.route))
    }
  }

  claim every block: Block {
    @settled_to(block) == (old self).settled_to(block) + routes_gained(result, block)
      and @tried_to(block) == (old self).tried_to(block) - Int(is_first_path(result, block))
  }

  // Each call makes progress.
  claim if result is none {
    identical(@settling, old @settling)
      and (@is_at_rest() or @idle_timers() < (old self).idle_timers())
  } else {
    @settling.size < old @settling.size
  }

  timer = copy try @timers.peek()
  due = @due_of(timer) else {
    @drop_timer()
    return none
  }

  if due > timer.due {
    @postpone(timer, due)
    return none
  }

  outcome = @settle(timer.route, due)
  @drop_timer()
  outcome
}

// Forgets when sessions loaded, so that time can start afresh, and frees the room that a burst
// took.
pub fn Table.restart(edit self) {
  proved require @is_at_rest()

  @loads = Loads(@max_wait)
  @put_off = RouteSet()
  @settling.shrink_to_fit()
  @timers.shrink_to_fit()
}

// When the timer's episode is due, or none if it has ended.
fn Table.due_of(self, timer: Timer) -> Moment? {
  claim result
    == if @settling.get(timer.route) is some(episode) and episode.order == timer.order {
      @settles_at(timer.route, episode)
    } else {
      none
    }

  episode = try @settling.get(timer.route)
  if episode.order != timer.order { return none }
  episode.due(@quiet, @max_wait, held_until: @loads.end_of(timer.route.session))
}

// Removes the next timer, whose episode has ended.
fn Table.drop_timer(edit self) {
  proved require @timers.peek() is some(timer) and @due_of(timer) is none
  claim @idle_timers() < (old self).idle_timers()

  @timers.pop(is_sooner)

  prove @timers.items().count(each => (old self).is_idle(each)) < (old self).idle_timers()
}

// Sets the next timer again, for when its episode is now due.
fn Table.postpone(edit self, timer: Timer, due: Moment) {
  proved require @timers.peek() == timer and @due_of(timer) == due and timer.due < due
  claim @idle_timers() < (old self).idle_timers()

  if @loads.is_loading(timer.route.session, @settling[timer.route].ended) {
    @put_off.add(timer.route)
  }

  @timers.replace_first(Timer { ..timer, due }, is_sooner)
  prove every route: Route {
    if (old @put_off).has(route) { @put_off.has(route) }
  }

  prove @timers.items().has(Timer { ..timer, due }) and @is_in_time(Timer { ..timer, due })
  prove every other in (old @timers).items() { other == timer or @timers.items().has(other) }
  prove @timers.items().count(each => (old self).is_idle(each)) < (old self).idle_timers()
  proof count_same(@timers.items(), each => @is_idle(each), each => (old self).is_idle(each))
}

fn Table.settle(edit self, route: Route, settled_at: Moment) -> Outcome {
  proved require @settling.get(route) is some(episode) and settled_at == @settles_at(route, episode)
  claim not @settling.has(route) and @settled.get(route) == (old self).latest(route)
  claim every other: Route {
    other == route
      or (@settling.get(other) == (old @settling).get(other)
        and @settled.get(other) == (old @settled).get(other))
  }

  claim if result is :changed(change) {
    change.route == route and (old self).is_ripe(change, settled_at)
  }

  claim every flap: Flap {
    (result is :flapped(found) and found == flap)
      == (flap.route == route and (old self).is_flap(flap, settled_at))
  }

  claim every block: Block {
    @settled_to(block) == (old self).settled_to(block) + routes_gained(result, block)
      and @tried_to(block) == (old self).tried_to(block) - Int(is_first_path(result, block))
  }

  episode = @settling.swap_remove(route) else panic("only a route that's settling is settled")
  is_flapping = episode.began + @max_wait < episode.ended + @quiet
  before = if episode.latest is some(path) {
    @settled.put(route, path)
  } else {
    @settled.swap_remove(route)
  }

  proof trials_ignore(route, @settling, old @settled, @settled)
  Episode { latest, source, began, ended, updates, .. } = take episode
  if before == latest {
    if not is_flapping { return :unchanged }

    flap = Flap { route, path: latest, began, ended, updates }
    @flap_history = proof_only(@flap_history + [flap])
    return :flapped(flap)
  }

  kind = @loads.kind_of(route.session, source, is_new: before is none)
  change = Change {
    route,
    before,
    after: latest,
    began,
    ended,
    updates,
    settled_at,
    is_flapping,
    kind,
  }

  @history = proof_only(@history + [change])
  :changed(change)
}

fn Episode.due(self, quiet: Duration, max_wait: Duration, held_until: Moment?) -> Moment {
  quiet_from = max(@ended, held_until else @ended)
  min(quiet_from + quiet, @began + max_wait)
}

fn is_sooner(a: Timer, b: Timer) -> Bool { (a.due, a.order) < (b.due, b.order) }
