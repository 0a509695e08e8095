// Keeps every route's path, and waits for a route that's changing to settle.

part rules/settling

import ./loading { Loads, Source }
import ./route_set { RouteSet }
import ./routes { Block, Change, Flap, Network, Path, Route }

pub type Table {
  pub readonly quiet: Duration,
  pub readonly max_wait: Duration,
  pub readonly settled: Map<Route, Path>,
  pub readonly settling: Map<Route, Episode>,
  // The routes whose last word was an announcement.
  pub readonly announced: RouteSet,
  // While a session is loading, none of its routes settles by going quiet.
  pub readonly loads: Loads,
  // At least one for each episode. A timer is never moved, so it may go off early, or after its
  // episode has ended.
  timers: Heap<Timer>,
  // The routes whose timers count on loading's running out. If it stops sooner, they need new ones.
  put_off: RouteSet,
  episodes_begun: Int,
  // Every change that has ever settled.
  pub readonly history: ProofOnly<List<Change>>,
  // Every flap that there has ever been.
  pub readonly flap_history: ProofOnly<List<Flap>>,
}
  // No route is forgotten while it settles, and no timer goes off late.
  claim every route, _ in @settling {
    any timer in @timers.items() { timer.route == route and @is_in_time(timer) }
  }
  claim is_heap(@timers.items(), is_sooner)
  claim every _, episode in @settling { episode.began <= episode.ended }
  // A settled path never moves without a change that says where from and where to.
  claim every route: Route { @settled.get(route) == path_after(@history, route) }
  claim is_unbroken(@history)

// The updates that a route has had since it last settled.
pub data Episode {
  // The last update's path, and where it came from.
  latest: Path?,
  source: Source,
  began: Moment,
  ended: Moment,
  updates: Int,
  // How many episodes began before this one.
  order: Int,
}

// `order` makes routes that are due together settle in the order in which they began to change.
type Timer { due: Moment, order: Int, route: Route }

// How an episode ended.
pub type Outcome = changed(Change) | flapped(Flap) | unchanged

// A route is being tried while it has no settled path, and its last update was an announcement.
pub type Trial = begun | abandoned

pub fn Table.new(quiet: Duration, max_wait: Duration) -> Table {
  Table {
    quiet,
    max_wait,
    settled: Map(),
    settling: Map(),
    announced: RouteSet(),
    loads: Loads(max_wait),
    timers: Heap(),
    put_off: RouteSet(),
    episodes_begun: 0,
    history: proof_only([]),
    flap_history: proof_only([]),
  }
}

// Notes an announcement, or a withdrawal if `path` is none. Returns what that did to the route's
// trial, if anything.
pub fn Table.record(
  edit self,
  route: Route,
  path: [Network]?,
  now: Moment,
  source: Source,
) -> Trial? {
  proved require every _, episode in @settling { episode.ended <= now }
  claim if (old self).latest(route) == path { result is none and identical(self, old self) }
  claim every other: Route {
    @latest(other) == if other == route { path } else { (old self).latest(other) }
  }

  claim (old self).latest(route) == path
    or has_news(@settling.get(route), (old @settling).get(route), now)
  claim every other: Route {
    other == route or @settling.get(other) == (old @settling).get(other)
  }

  claim every block: Block {
    @settled_to(block) == (old self).settled_to(block)
      and @tried_to(block)
        == (old self).tried_to(block) + if block == route.block { trials_gained(result) } else { 0 }
  }

  if edit @settling.get(route) is some(episode) {
    if episode.latest == path { return none }

    was_withdrawn = episode.latest is none
    episode.latest = path
    episode.source = source
    episode.ended = now
    episode.updates += 1
    if was_withdrawn == (path is none) { return none }

    if was_withdrawn { @announced.add(route) } else { @announced.remove(route) }
    if @settled.has(route) { return none }
    return if was_withdrawn { :begun } else { :abandoned }
  }

  if @settled.get(route) == path { return none }

  episode = Episode {
    latest: path,
    source,
    began: now,
    ended: now,
    updates: 1,
    order: @episodes_begun,
  }

  @timers.push(
    Timer { due: @due(episode, held_until: none), order: episode.order, route },
    is_sooner,
  )
  @settling[route] = episode
  @episodes_begun += 1
  if path is none { @announced.remove(route) }
  if @settled.has(route) { return none }

  @announced.add(route)
  :begun
}

// Holds the session's routes until `stop_loading`, or else for `max_wait`.
pub fn Table.begin_loading(edit self, session: u64, now: Moment) { @loads.begin(session, now) }

// If the session is loading, its routes' quiet time starts now.
pub fn Table.stop_loading(edit self, session: u64, now: Moment, is_complete: Bool) {
  @loads.stop(session, now, is_complete)
  for block in @put_off.blocks_of(session) {
    route = Route { session, block }
    episode = @settling.get(route) else continue
    due = @due(episode, @loads.end_of(session))
    @timers.push(Timer { due, order: episode.order, route }, is_sooner)
  }

  @put_off.remove_session(session)
}

// When `wake` should next be called. No route settles before then.
pub fn Table.next_timer(self) -> Moment? {
  claim if result is none { @is_at_rest() }
  claim if result is some(due) {
    every route, episode in @settling { due <= @settles_at(route, episode) }
  }

  proof heap_root_is_minimum(@timers.items(), is_sooner)
  @timers.peek()?.due
}

// Handles the next timer. Returns none if its episode has to wait longer, or has already ended.
pub fn Table.wake(edit self) -> Outcome? {
  claim every route: Route { @latest(route) == (old self).latest(route) }
  claim if (old self).next_timer() is some(now) {
    @has_waited_since(old self, now)
      and if result is some(:changed(change)) {
        (old self).is_ripe(change, now) and @is_current(change)
      }
  }

  // A route can't settle again within a quiet time of its last change.
  claim if (old self).next_timer() is some(now) and @quiet <= @max_wait {
    every change: Change {
      if (old self).is_current(change) and now < @settled_at(change) + @quiet {
        @is_current(change)
      }
    }
  }

  claim @history
    == if result is some(:changed(change)) { old @history + [change] } else { old @history }

  claim @flap_history
    == if result is some(:flapped(flap)) { old @flap_history + [flap] } else { old @flap_history }

  claim if (old self).next_timer() is some(now) {
    every flap: Flap {
      (result is some(:flapped(found)) and found == flap)
        == ((old self).is_flap(flap, now) and not @settling.has(flap.route))
    }
  }

  claim every block: Block {
    @settled_to(block) == (old self).settled_to(block) + routes_gained(result, block)
      and @tried_to(block) == (old self).tried_to(block) - Int(is_first_path(result, block))
  }

  // Each call makes progress.
  claim if result is none {
    identical(@settling, old @settling)
      and (@is_at_rest() or @idle_timers() < (old self).idle_timers())
  } else {
    @settling.size < old @settling.size
  }

  timer = copy try @timers.peek()
  @timers.pop(is_sooner)
  waiting = try @settling.get(timer.route)
  if waiting.order != timer.order { return none }

  due = @due(waiting, @loads.end_of(timer.route.session))
  if due > timer.due {
    if @loads.is_loading(timer.route.session, waiting.ended) { @put_off.add(timer.route) }
    @timers.push(Timer { ..timer, due }, is_sooner)
    prove @timers.items().count(each => (old self).is_idle(each)) < (old self).idle_timers()
    proof count_same(@timers.items(), each => @is_idle(each), each => (old self).is_idle(each))
    return none
  }

  episode = @settling.swap_remove(timer.route) else panic("each timer has an episode")
  outcome = @settle(timer.route, episode)
  proof trials_ignore(timer.route, @settling, old @settled, @settled)
  outcome
}

// Forgets when sessions loaded, so that time can start afresh, and frees the room that a burst
// took.
pub fn Table.restart(edit self) {
  proved require @is_at_rest()

  @loads = Loads(@max_wait)
  @put_off = RouteSet()
  @settling.shrink_to_fit()
  @timers.shrink_to_fit()
}

fn Table.settle(edit self, route: Route, take episode: Episode) -> Outcome {
  is_flapping = episode.began + @max_wait < episode.ended + @quiet
  before = if episode.latest is some(path) {
    @settled.put(route, path)
  } else {
    @settled.swap_remove(route)
  }

  Episode { latest, source, began, ended, updates, .. } = take episode
  if before == latest {
    if not is_flapping { return :unchanged }

    flap = Flap { route, path: latest, began, ended, updates }
    @flap_history = proof_only(@flap_history + [flap])
    return :flapped(flap)
  }

  kind = @loads.kind_of(route.session, source, is_new: before is none)
  change = Change { route, before, after: latest, began, ended, updates, is_flapping, kind }
  @history = proof_only(@history + [change])
  :changed(change)
}

fn Table.due(self, episode: Episode, held_until: Moment?) -> Moment {
  quiet_from = max(episode.ended, held_until else episode.ended)
  min(quiet_from + @quiet, episode.began + @max_wait)
}

fn is_sooner(a: Timer, b: Timer) -> Bool { (a.due, a.order) < (b.due, b.order) }
