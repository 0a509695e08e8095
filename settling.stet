// Keeps every route's path, and waits for a route that's changing to settle.

part rules/settling

import ./loading { Loads, Source }
import ./route_set { RouteSet }
import ./routes { Block, Change, Flap, Network, Path, Route }
import ./timers { Timer, Timers }

pub type Table {
  pub readonly quiet: Duration,
  pub readonly max_wait: Duration,
  pub readonly settled: Map<Route, Path>,
  pub readonly settling: Map<Route, Episode>,
  // The routes whose last word was an announcement.
  pub readonly announced: RouteSet,
  // While a session is loading, none of its routes settles by going quiet.
  pub readonly loads: Loads,
  // News doesn't move an episode's timer, so it may go off early. If it then finds its route held,
  // it's held too, and is due when the route's wait runs out.
  timers: Timers,
  // Every change that has ever settled.
  pub readonly history: ProofOnly<List<Change>>,
  // Every flap that there has ever been.
  pub readonly flap_history: ProofOnly<List<Flap>>,
}
  // Whatever its session does, a route has one timer while it settles, and none afterward.
  claim every route: Route { @timers.count_for(route) == Int(@settling.has(route)) }
  // No timer goes off late.
  claim every timer in @timers.unheld_ones() {
    @settling.get(timer.route) is some(episode)
      and timer.due <= min(episode.ended + @quiet, episode.began + @max_wait)
  }
  claim every session: u64 {
    every timer in @timers.held_by(session) {
      @settling.get(timer.route) is some(episode) and timer.due == episode.began + @max_wait
    }
  }
  claim every session: u64 {
    if @timers.end_of_hold(session) is some(end) {
      @loads.end_of(session) is some(loaded) and end == loaded + @quiet
    }
  }
  claim every route: Route { @announced.has(route) == (@latest(route) is not none) }
  claim @loads.max_wait == @max_wait
  claim every _, episode in @settling { episode.began <= episode.ended }
  // A settled path never moves without a change that says where from and where to.
  claim every route: Route { @settled.get(route) == path_after(@history, route) }
  claim is_unbroken(@history)

// The updates that a route has had since it last settled.
pub data Episode {
  // The last update's path, and where it came from.
  latest: Path?,
  source: Source,
  began: Moment,
  ended: Moment,
  updates: Int,
}

// How an episode ended.
pub type Outcome = changed(Change) | flapped(Flap) | unchanged

// A route is being tried while it has no settled path, and its last update was an announcement.
pub type Trial = begun | abandoned

pub fn Table.new(quiet: Duration, max_wait: Duration) -> Table {
  Table {
    quiet,
    max_wait,
    settled: Map(),
    settling: Map(),
    announced: RouteSet(),
    loads: Loads(max_wait),
    timers: Timers(),
    history: proof_only([]),
    flap_history: proof_only([]),
  }
}

// Notes an announcement, or a withdrawal if `path` is none. Returns what that did to the route's
// trial, if anything.
pub fn Table.record(
  edit self,
  route: Route,
  path: [Network]?,
  now: Moment,
  source: Source,
) -> Trial? {
  proved require every _, episode in @settling { episode.ended <= now }
  claim if (old self).latest(route) == path { result is none and identical(self, old self) }
  claim if result is some(trial) { (trial is :abandoned) == (path is none) }
  claim every other: Route {
    @latest(other) == if other == route { path } else { (old self).latest(other) }
  }

  claim (old self).latest(route) == path
    or has_news(@settling.get(route), (old @settling).get(route), now, source)
  claim every other: Route {
    other == route or @settling.get(other) == (old @settling).get(other)
  }

  claim every block: Block {
    @settled_to(block) == (old self).settled_to(block)
      and @tried_to(block)
        == (old self).tried_to(block) + if block == route.block { trials_gained(result) } else { 0 }
  }

  news = if edit @settling.get(route) is some(episode) {
    found = try news_of(path, last_word: episode.latest)
    episode.extend(path, source, now)
    found
  } else {
    found = try news_of(path, last_word: @settled.get(route))
    episode = Episode { latest: path, source, began: now, ended: now, updates: 1 }

    // If the route is held, that's found when this timer goes off.
    @timers.start(route, episode.due(@quiet, @max_wait, held_until: none))
    @settling[route] = episode
    prove every other: Route { @timers.count_for(other) == Int(@settling.has(other)) }
    found
  }

  prove every other: Route {
    @latest(other) == if other == route { path } else { (old self).latest(other) }
  }

  match news {
    :moved => return none
    :appeared => @announced.add(route)
    :vanished => @announced.remove(route)
  }

  if @settled.has(route) { none } else if news is :appeared { :begun } else { :abandoned }
}

// What an update does to a route that it doesn't just repeat.
type News = appeared | moved | vanished

fn news_of(path: [Network]?, last_word: [Network]?) -> News? {
  if path == last_word { return none }
  if last_word is none { :appeared } else if path is none { :vanished } else { :moved }
}

// Holds the session's routes until `stop_loading`, or else for `max_wait`.
pub fn Table.begin_loading(edit self, session: u64, now: Moment) {
  proved require @loads.are_as_of(now) and @max_wait > 0s

  @loads.begin(session, now)
  follow_loading(edit @timers, @loads, session, @quiet)
}

// If the session is loading, its routes' quiet time starts now.
pub fn Table.stop_loading(edit self, session: u64, now: Moment, is_complete: Bool) {
  proved require @loads.are_as_of(now) and @max_wait > 0s

  @loads.stop(session, now, is_complete)
  follow_loading(edit @timers, @loads, session, @quiet)
}

// A session's held routes may settle a quiet time after its loading ends.
fn follow_loading(edit timers: Timers, loads: Loads, session: u64, quiet: Duration) {
  if loads.end_of(session) is some(end) { timers.move_end_of_hold(session, end + quiet) }
}

// When `wake` should next be called. No route settles before then.
pub fn Table.next_timer(self) -> Moment? {
  claim if result is none { @is_at_rest() }
  claim if result is some(due) {
    every route, episode in @settling { due <= @settles_at(route, episode) }
  }

  proof timers_are_in_time(self)
  @timers.first()?.due
}

// Handles the next timer. Returns none if its episode has to wait longer.
pub fn Table.wake(edit self) -> Outcome? {
  claim every route: Route { @latest(route) == (old self).latest(route) }
  claim if (old self).next_timer() is some(now) {
    @has_waited_since(old self, now)
      and if result is some(:changed(change)) {
        (old self).is_ripe(change, now) and @is_current(change)
      }
  }

  // A route can't settle again within a quiet time of its last change.
  claim if (old self).next_timer() is some(now) and @quiet <= @max_wait {
    every change: Change {
      if (old self).is_current(change) and now < change.settled_at + @quiet { @is_current(change) }
    }
  }

  claim @history
    == if result is some(:changed(change)) { old @history + [change] } else { old @history }

  claim @flap_history
    == if result is some(:flapped(flap)) { old @flap_history + [flap] } else { old @flap_history }

  claim if (old self).next_timer() is some(now) {
    every flap: Flap {
      (result is some(:flapped(found)) and found == flap)
        == ((old self).is_flap(flap, now) and not @settling.has(flap.route))
    }
  }

  claim every block: Block {
    @settled_to(block) == (old self).settled_to(block) + routes_gained(result, block)
      and @tried_to(block) == (old self).tried_to(block) - Int(is_first_path(result, block))
  }

  // Each call makes progress.
  claim if result is none {
    identical(@settling, old @settling)
      and (@is_at_rest() or @idle_steps() < (old self).idle_steps())
  } else {
    @settling.size < old @settling.size
  }

  timer = try @timers.first()
  held_until = @loads.end_of(timer.route.session)
  due = @settling[timer.route].due(@quiet, @max_wait, held_until)
  if due > timer.due {
    @postpone(timer, due)
    return none
  }

  @settle(timer)
}

// Forgets when sessions loaded, so that time can start afresh, and frees the room that a burst
// took.
pub fn Table.restart(edit self) {
  proved require @is_at_rest()

  @loads = Loads(@max_wait)
  @timers = Timers()
  @settling.shrink_to_fit()
}

// Sets the first timer again, since its episode isn't due until `due`.
fn Table.postpone(edit self, timer: Timer, due: Moment) {
  proved require @timers.first() == timer
    and @settling.get(timer.route) is some(episode)
    and timer.due < due == @settles_at(timer.route, episode)
  claim @idle_steps() < (old self).idle_steps()

  episode = @settling[timer.route]
  if @loads.end_of(timer.route.session) is some(end) and episode.ended < end {
    // A held timer can't be early while its route is still held.
    prove @timers.unheld_ones().first() == timer
    @timers.hold(timer, due: episode.began + @max_wait, end: end + @quiet)
  } else {
    @timers.postpone(timer, due)
  }

  prove @timers.unheld_ones().count(each => (old self).is_early(each))
    == (old @timers).unheld_ones().count(each => (old self).is_early(each))
      - Int((old @timers).unheld_ones().first() == timer)
}

// Ends the first timer's episode.
fn Table.settle(edit self, first: Timer) -> Outcome {
  proved require @timers.first() == first
  proved require @settling.get(first.route) is some(episode)
    and first.due == @settles_at(first.route, episode)
  claim not @settling.has(first.route)
    and @settled.get(first.route) == (old self).latest(first.route)
  claim every other: Route {
    other == first.route
      or (@settling.get(other) == (old @settling).get(other)
        and @settled.get(other) == (old @settled).get(other))
  }

  claim if result is :changed(change) {
    change.route == first.route and (old self).is_ripe(change, first.due)
  }

  claim every flap: Flap {
    (result is :flapped(found) and found == flap)
      == (flap.route == first.route and (old self).is_flap(flap, first.due))
  }

  claim every block: Block {
    @settled_to(block) == (old self).settled_to(block) + routes_gained(result, block)
      and @tried_to(block) == (old self).tried_to(block) - Int(is_first_path(result, block))
  }

  Timer { route, due: settled_at, .. } = first
  @timers.remove(first)
  prove every session: u64 {
    every timer in @timers.held_by(session) { timer.route != route }
  }

  episode = @settling.swap_remove(route) else panic("only a route that's settling is settled")
  is_flapping = episode.began + @max_wait < episode.ended + @quiet
  before = if episode.latest is some(path) {
    @settled.put(route, path)
  } else {
    @settled.swap_remove(route)
  }

  proof trials_ignore(route, @settling, old @settled, @settled)
  Episode { latest, source, began, ended, updates, .. } = take episode
  if before == latest {
    if not is_flapping { return :unchanged }

    flap = Flap { route, path: latest, began, ended, updates }
    @flap_history = proof_only(@flap_history + [flap])
    return :flapped(flap)
  }

  kind = @loads.kind_of(route.session, source, is_new: before is none)
  change = Change {
    route,
    before,
    after: latest,
    began,
    ended,
    updates,
    settled_at,
    is_flapping,
    kind,
  }

  @history = proof_only(@history + [change])
  :changed(change)
}

fn Episode.extend(edit self, path: [Network]?, source: Source, now: Moment) {
  @latest = path
  @source = source
  @ended = now
  @updates += 1
}

fn Episode.due(self, quiet: Duration, max_wait: Duration, held_until: Moment?) -> Moment {
  quiet_from = max(@ended, held_until else @ended)
  min(quiet_from + quiet, @began + max_wait)
}
