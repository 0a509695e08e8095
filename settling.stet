// Keeps every route's path, and waits for a route that's changing to settle.

import ./routes { Block, Change, Network, Path, Route }

pub type Table {
  pub readonly quiet: Duration,
  pub readonly max_wait: Duration,
  pub readonly settled: Map<Route, Path>,
  pub readonly settling: Map<Route, Episode>,
  // One for each episode. An update doesn't move its route's timer, so a timer may go off early.
  timers: Heap<Timer>,
  episodes_begun: Int,
  // Every change that has ever settled.
  pub readonly history: ProofOnly<List<Change>>,
}
  // No route is forgotten while it settles, and no timer goes off late.
  claim every route: Route {
    @timers.items().count(timer => timer.route == route) == Int(@settling.has(route))
  }
  claim every timer in @timers.items() {
    @settling.get(timer.route) is some(episode) and timer.due <= @settles_at(episode)
  }
  claim is_heap(@timers.items(), is_sooner)
  claim every _, episode in @settling { episode.began <= episode.ended }
  // A settled path never moves without a change that says where from and where to.
  claim every route: Route { @settled.get(route) == path_after(@history, route) }
  claim is_unbroken(@history)

// The updates that a route has had since it last settled.
pub data Episode { latest: Path?, began: Moment, ended: Moment, updates: Int }

// `order` makes routes that are due together settle in the order in which they began to change.
type Timer { due: Moment, order: Int, route: Route }

// How an episode ended.
pub type Outcome = changed(Change) | unchanged(Route)

// The route's path as of the last update, whether or not it has settled.
pub spec fn Table.latest(self, route: Route) -> Path? {
  if @settling.get(route) is some(episode) { episode.latest } else { @settled.get(route) }
}

// A route settles when it has been quiet for long enough, or else when its wait runs out.
pub spec fn Table.settles_at(self, episode: Episode) -> Moment {
  min(episode.ended + @quiet, episode.began + @max_wait)
}

// The route's episode, unless it will have settled by `now`.
pub spec fn Table.episode_at(self, route: Route, now: Moment) -> Episode? {
  if @settling.get(route) is some(episode) and now < @settles_at(episode) { episode } else { none }
}

// The change takes a route from its settled path to the last one that was heard, and it's time to.
pub spec fn Table.is_ripe(self, change: Change, now: Moment) -> Bool {
  @settling.get(change.route) is some(episode)
    and change.before == @settled.get(change.route)
    and change.after == episode.latest
    and change.before != change.after
    and change.began == episode.began
    and change.ended == episode.ended
    and @settles_at(episode) <= now
    and change.is_flapping == (@settles_at(episode) < episode.ended + @quiet)
}

pub spec fn Table.settled_at(self, change: Change) -> Moment {
  min(change.ended + @quiet, change.began + @max_wait)
}

// The change still gives its route's settled path, and it came before all that's still to settle.
pub spec fn Table.is_current(self, change: Change) -> Bool {
  @settled.get(change.route) == change.after
    and (if @settling.get(change.route) is some(next) { @settled_at(change) <= next.began })
    and every _, episode in @settling { @settled_at(change) <= @settles_at(episode) }
}

// News at `now` restarts a route's quiet time, but never the wait that began with its first update.
pub spec fn has_news(after: Episode?, before: Episode?, now: Moment) -> Bool {
  after is some(episode) and episode.ended == now and episode.began == (before?.began else now)
}

// All that has happened is that some routes have settled, each no sooner than it was due by `now`.
pub spec fn Table.has_waited_since(self, before: Table, now: Moment) -> Bool {
  every route: Route {
    (@settling.get(route) == before.settling.get(route)
        and @settled.get(route) == before.settled.get(route))
      or (not @settling.has(route)
        and before.settling.has(route)
        and before.episode_at(route, now) is none)
  }
}

// Earlier changes stand, and each new one was ripe.
pub spec fn Table.has_ripened_since(self, before: Table, now: Moment) -> Bool {
  before.history.is_prefix_of(@history)
    and every at in before.history.size..@history.size { before.is_ripe(@history[at], now) }
}

// How many timers will go off early, because their routes have had news since they were set.
pub spec fn Table.early_timers(self) -> Int { @timers.items().count(timer => @is_early(timer)) }

spec fn Table.is_early(self, timer: Timer) -> Bool {
  @settling.get(timer.route) is some(episode) and timer.due < @settles_at(episode)
}

pub spec fn Table.is_at_rest(self) -> Bool {
  every route: Route { not @settling.has(route) }
}

// No session's last word on the block was an announcement.
pub spec fn Table.has_no_route_to(self, block: Block) -> Bool {
  every route: Route { route.block != block or @latest(route) is none }
}

// How many of the block's routes have a settled path.
pub spec fn Table.settled_to(self, block: Block) -> Int {
  @settled.keys().count(route => route.block == block)
}

pub spec fn Table.settling_to(self, block: Block) -> Int {
  @settling.keys().count(route => route.block == block)
}

pub proof fn counts_find_every_route(table: Table) {
  claim every block: Block {
    if table.settling_to(block) == 0 {
      table.has_no_route_to(block) == (table.settled_to(block) == 0)
    }
  }
}

// Where the changes, taken in order, leave a route that began with no path.
pub spec fn path_after(changes: [Change], route: Route) -> Path? {
  last = changes.last() else return none
  if last.route == route { last.after } else { path_after(changes[..changes.size - 1], route) }
}

// Each change starts from where the earlier ones left its route.
pub spec fn is_unbroken(changes: [Change]) -> Bool {
  last = changes.last() else return true
  earlier = changes[..changes.size - 1]
  last.before == path_after(earlier, last.route) and is_unbroken(earlier)
}

pub spec fn is_about(outcome: Outcome?, block: Block) -> Bool {
  match outcome {
    some(:changed(change)) => change.route.block == block
    some(:unchanged(route)) => route.block == block
    none => false
  }
}

pub spec fn routes_gained(outcome: Outcome?, block: Block) -> Int {
  if outcome is some(:changed(change)) and change.route.block == block {
    Int(change.after is not none) - Int(change.before is not none)
  } else {
    0
  }
}

pub fn Table.new(quiet: Duration, max_wait: Duration) -> Table {
  Table {
    quiet,
    max_wait,
    settled: Map(),
    settling: Map(),
    timers: Heap(),
    episodes_begun: 0,
    history: proof_only([]),
  }
}

// Notes an announcement, or a withdrawal if `path` is none. Returns whether it unsettled a route
// that was at rest.
pub fn Table.record(edit self, route: Route, path: [Network]?, now: Moment) -> Bool {
  proved require every _, episode in @settling { episode.ended <= now }
  claim if (old self).latest(route) == path { not result and identical(self, old self) }
  claim every other: Route {
    @latest(other) == if other == route { path } else { (old self).latest(other) }
  }

  claim (old self).latest(route) == path
    or has_news(@settling.get(route), (old @settling).get(route), now)
  claim every other: Route {
    other == route or @settling.get(other) == (old @settling).get(other)
  }

  claim every block: Block {
    @settled_to(block) == (old self).settled_to(block)
      and @settling_to(block)
        == (old self).settling_to(block) + Int(result and block == route.block)
  }

  if edit @settling.get(route) is some(episode) {
    if episode.latest == path { return false }

    episode.latest = path
    episode.ended = now
    episode.updates += 1
    return false
  }

  if @settled.get(route) == path { return false }

  episode = Episode { latest: path, began: now, ended: now, updates: 1 }
  @timers.push(Timer { due: @due(episode), order: @episodes_begun, route }, is_sooner)
  @settling[route] = episode
  @episodes_begun += 1
  true
}

// When `wake` should next be called. No route settles before then.
pub fn Table.next_timer(self) -> Moment? {
  claim if result is none { @is_at_rest() }
  claim if result is some(due) {
    every _, episode in @settling { due <= @settles_at(episode) }
  }

  proof heap_root_is_minimum(@timers.items(), is_sooner)
  @timers.peek()?.due
}

// Handles the next timer. Returns none if its route has had news since, and has to wait longer.
pub fn Table.wake(edit self) -> Outcome? {
  claim every route: Route { @latest(route) == (old self).latest(route) }
  claim if (old self).next_timer() is some(now) {
    @has_waited_since(old self, now)
      and if result is some(:changed(change)) {
        (old self).is_ripe(change, now) and @is_current(change)
      }
  }

  // A route can't settle again within a quiet time of its last change.
  claim if (old self).next_timer() is some(now) and @quiet <= @max_wait {
    every change: Change {
      if (old self).is_current(change) and now < @settled_at(change) + @quiet {
        @is_current(change)
      }
    }
  }

  claim @history
    == if result is some(:changed(change)) { old @history + [change] } else { old @history }

  claim every block: Block {
    @settled_to(block) == (old self).settled_to(block) + routes_gained(result, block)
      and @settling_to(block) == (old self).settling_to(block) - Int(is_about(result, block))
  }

  // Each call makes progress.
  claim if result is none {
    identical(@settling, old @settling)
      and (@is_at_rest() or @early_timers() < (old self).early_timers())
  } else {
    @settling.size < old @settling.size
  }

  timer = copy try @timers.peek()
  due = @due(@settling[timer.route])
  @timers.pop(is_sooner)
  if due > timer.due {
    @timers.push(Timer { ..timer, due }, is_sooner)
    prove @timers.items().count(each => (old self).is_early(each)) < (old self).early_timers()
    proof count_same(@timers.items(), each => @is_early(each), each => (old self).is_early(each))
    return none
  }

  episode = @settling.swap_remove(timer.route) else panic("each timer has an episode")
  @settle(timer.route, episode)
}

// Frees the room that a burst took.
pub fn Table.shrink(edit self) {
  @settling.shrink_to_fit()
  @timers.shrink_to_fit()
}

fn Table.settle(edit self, route: Route, take episode: Episode) -> Outcome {
  is_flapping = @due(episode) < episode.ended + @quiet
  before = if episode.latest is some(path) {
    @settled.put(route, path)
  } else {
    @settled.swap_remove(route)
  }

  if before == episode.latest { return :unchanged(route) }

  Episode { latest, began, ended, updates } = take episode
  change = Change { route, before, after: latest, began, ended, updates, is_flapping }
  @history = proof_only(@history + [change])
  :changed(change)
}

fn Table.due(self, episode: Episode) -> Moment {
  min(episode.ended + @quiet, episode.began + @max_wait)
}

fn is_sooner(a: Timer, b: Timer) -> Bool { (a.due, a.order) < (b.due, b.order) }
