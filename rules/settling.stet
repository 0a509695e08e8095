// The terms that the claims about a Table are written in. None of this is built.

part of settling

// The route's path as of the last update, whether or not it has settled.
pub spec fn Table.latest(self, route: Route) -> Path? {
  if @settling.get(route) is some(episode) { episode.latest } else { @settled.get(route) }
}

pub spec fn Table.is_at_rest(self) -> Bool {
  every route: Route { not @settling.has(route) }
}

// Where the changes, taken in order, leave a route that began with no path.
pub spec fn path_after(changes: [Change], route: Route) -> Path? {
  last = changes.last() else return none
  if last.route == route { last.after } else { path_after(changes[..changes.size - 1], route) }
}

// Each change starts from where the earlier ones left its route.
pub spec fn is_unbroken(changes: [Change]) -> Bool {
  last = changes.last() else return true
  earlier = changes[..changes.size - 1]
  last.before == path_after(earlier, last.route) and is_unbroken(earlier)
}

// A route settles when it has been quiet for long enough, or else when its wait runs out. The time
// before its session's loading stops doesn't count as quiet.
pub spec fn Table.settles_at(self, route: Route, episode: Episode) -> Moment {
  if @loads.end_of(route.session) is some(end) and episode.ended < end {
    min(end + @quiet, episode.began + @max_wait)
  } else {
    min(episode.ended + @quiet, episode.began + @max_wait)
  }
}

// The route's episode, unless it will have settled by `now`.
pub spec fn Table.episode_at(self, route: Route, now: Moment) -> Episode? {
  if @settling.get(route) is some(episode) and now < @settles_at(route, episode) {
    episode
  } else {
    none
  }
}

// News at `now` restarts a route's quiet time, but never the wait that began with its first update.
pub spec fn has_news(after: Episode?, before: Episode?, now: Moment, source: Source) -> Bool {
  after is some(episode)
    and episode.ended == now
    and episode.began == (before?.began else now)
    and episode.source == source
}

// The change takes a route from its settled path to the last one that was heard, and it's time to.
pub spec fn Table.is_ripe(self, change: Change, now: Moment) -> Bool {
  @settling.get(change.route) is some(episode)
    and change.before == @settled.get(change.route)
    and change.after == episode.latest
    and change.before != change.after
    and change.began == episode.began
    and change.ended == episode.ended
    and change.settled_at == @settles_at(change.route, episode)
    and change.settled_at <= now
    and (change.kind is :went_down)
      == (episode.source == :down(@loads.tables(change.route.session)))
    and (change.kind is :came_up) == (change.before is none and episode.source is :load)
    and change.is_flapping == (episode.began + @max_wait < episode.ended + @quiet)
}

// The change still gives its route's settled path, and it came before all that's still to settle.
pub spec fn Table.is_current(self, change: Change) -> Bool {
  @settled.get(change.route) == change.after
    and (if @settling.get(change.route) is some(next) { change.settled_at <= next.began })
    and every route, episode in @settling { change.settled_at <= @settles_at(route, episode) }
}

// All that has happened is that some routes have settled, each no sooner than it was due by `now`.
pub spec fn Table.has_waited_since(self, before: Table, now: Moment) -> Bool {
  identical(@loads, before.loads) and every route: Route {
    (@settling.get(route) == before.settling.get(route)
        and @settled.get(route) == before.settled.get(route))
      or (not @settling.has(route)
        and before.settling.has(route)
        and before.episode_at(route, now) is none)
  }
}

// Earlier changes stand, and each new one was ripe.
pub spec fn Table.has_ripened_since(self, before: Table, now: Moment) -> Bool {
  before.history.is_prefix_of(@history)
    and every at in before.history.size..@history.size { before.is_ripe(@history[at], now) }
}

// By `now` the route's wait has run out before it went quiet, and found it as it was before.
pub spec fn Table.is_flap(self, flap: Flap, now: Moment) -> Bool {
  @settling.get(flap.route) is some(episode)
    and flap.path == @settled.get(flap.route)
    and flap.path == episode.latest
    and flap.began == episode.began
    and flap.ended == episode.ended
    and flap.updates == episode.updates
    and episode.began + @max_wait <= now
    and episode.began + @max_wait < episode.ended + @quiet
}

// Each episode that has ended in a flap has been noted once, and nothing else has.
pub spec fn Table.has_flapped_since(self, before: Table, now: Moment) -> Bool {
  every flap: Flap {
    has_ended = @settling.get(flap.route) != before.settling.get(flap.route)
    @flap_history.count(other => other == flap)
      == before.flap_history.count(other => other == flap)
        + Int(has_ended and before.is_flap(flap, now))
  }
}

proof fn timers_are_in_time(table: Table) {
  claim every route, episode in table.settling {
    (any timer in table.timers.unheld_ones() { timer.due <= table.settles_at(route, episode) })
      or any timer in table.timers.held_by(route.session) {
        min(timer.due, table.timers.end_of_hold(route.session) else timer.due)
          <= table.settles_at(route, episode)
      }
  }
}

// This falls whenever a timer goes off with nothing to settle. An early timer may be held next, and
// a held one that goes off early is set for just the right time.
pub spec fn Table.idle_steps(self) -> Int {
  2 * @timers.unheld_ones().count(timer => @is_early(timer)) + @timers.held_count()
}

spec fn Table.is_early(self, timer: Timer) -> Bool {
  @settling.get(timer.route) is some(episode) and timer.due < @settles_at(timer.route, episode)
}

// No session has a settled path to the block, and no session's last word on it was an announcement.
pub spec fn Table.has_no_route_to(self, block: Block) -> Bool {
  every route: Route {
    route.block != block or (not @settled.has(route) and @latest(route) is none)
  }
}

// How many of the block's routes have a settled path.
pub spec fn Table.settled_to(self, block: Block) -> Int {
  @settled.keys().count(route => route.block == block)
}

// How many have none, but were last announced.
pub spec fn Table.tried_to(self, block: Block) -> Int { trials(@settling, @settled, block) }

spec fn trials(settling: Map<Route, Episode>, settled: Map<Route, Path>, block: Block) -> Int {
  settling.entry_list().count(entry => is_trial(entry.key, entry.value, settled, block))
}

spec fn is_trial(route: Route, episode: Episode, settled: Map<Route, Path>, block: Block) -> Bool {
  route.block == block and episode.latest is not none and not settled.has(route)
}

// The settled path of a route that's at rest makes no difference to the count.
proof fn trials_ignore(
  route: Route,
  settling: Map<Route, Episode>,
  before: Map<Route, Path>,
  after: Map<Route, Path>,
) {
  require not settling.has(route)
  require every other: Route { other == route or before.has(other) == after.has(other) }
  claim every block: Block {
    trials(settling, before, block) == trials(settling, after, block)
  }
}

pub proof fn counts_find_every_route(table: Table) {
  claim every block: Block {
    table.has_no_route_to(block) == (table.settled_to(block) + table.tried_to(block) == 0)
  }
}

pub spec fn trials_gained(trial: Trial?) -> Int {
  Int(trial is some(:begun)) - Int(trial is some(:abandoned))
}

// The outcome gave a settled path to one of the block's routes that had none.
pub spec fn is_first_path(outcome: Outcome?, block: Block) -> Bool {
  outcome is some(:changed(change)) and change.route.block == block and change.before is none
}

// How many settled routes the outcome gives the block, which is -1 if it takes one away.
pub spec fn routes_gained(outcome: Outcome?, block: Block) -> Int {
  if outcome is some(:changed(change)) and change.route.block == block {
    Int(change.after is not none) - Int(change.before is not none)
  } else {
    0
  }
}
