// Runs the condenser beside a slow model that follows README.md and NOTES.md a second at a time.
// The model works out every incident by itself, and the condenser has to give exactly those.

import random
import ./causes { Cause, Link }
import ./churn { ClockAhead, Condenser, Incident, Settings }
import ./grouping { Candidate }
import ./helpers { block, route, second }
import ./reach { Outage }
import ./routes { Block, Change, Flap, Kind, Network, Path, Route }

const most_blocks = 24

// The world is small, so that steps often meet.
type Few = Int where 0 <= it < 3
type Hop = u32 where it < 5
type Pause = Int where 1 <= it <= 6

// How many seconds a call's stamp is ahead of the true time. A late one is behind.
type Skew = Int where -6 <= it <= 6
type Update { skew: Skew, session: Few, blocks: List<Few> }
type Event = down | up | complete

type Step =
  | announce(Update, List<Hop>)
  | withdraw(Update)
  | tell(Event, Skew, Few)
  | advance(Skew)
  | flush
  | wait(Pause)

// The settings, in seconds.
table Waits | window: Int | quiet: Int | max_wait: Int {
  widest    | 4           | 4          | 9
  wide      | 3           | 4          | 9
  narrow    | 2           | 4          | 9
  narrowest | 1           | 4          | 9
  all_equal | 3           | 3          | 3
  patient   | 2           | 2          | 20
}

type Known {
  settled: Path? = none,
  latest: Path? = none,
  // The times of the updates since the route last settled.
  heard: List<Int> = [],
  // The last of those, or when its session stopped loading, if that was later.
  quiet_from: Int = 0,
  // Its last update was made by a down, and its session hasn't completed a table since.
  is_downed: Bool = false,
  // Its last update came while its session was loading.
  is_loaded: Bool = false,
}

// A change that no incident has had yet.
type Waiting { change: Change, settled_at: Int, causes: List<Cause> }

type Model {
  waits: Waits,
  // False until the first call, and again after a flush. The next call then sets `now`.
  has_clock: Bool = false,
  now: Int = 0,
  routes: Map<Route, Known> = Map(),
  // The sessions that are loading, and when each came up.
  loading: Map<u64, Int> = Map(),
  // In the order they began to change.
  settling: List<Route> = [],
  // In the order they settled.
  waiting: List<Waiting> = [],
  // In the order they ran out, and when the first of them did.
  flaps: List<Flap> = [],
  first_flap_at: Int = 0,
  // The blocks that an incident left out only because routes to them were being tried.
  spared: Set<Block> = Set(),
  // The spared blocks whose last tried routes the present call has withdrawn, in that order.
  gone_dark: List<Block> = [],
  // The blocks that have had a settled route, or been spared, since they were last listed.
  thought_reachable: Set<Block> = Set(),
  // The blocks that incidents have left listed, and since when.
  listed: Map<Block, Int> = Map(),
  finished: List<Incident> = [],
}

fn Model.finish(edit self, take incident: Incident) {
  @listed.retain((target, _) => {
    incident.unreachable.has(target)
      or not incident.changes.any(change => change.route.block == target)
  })

  for target in incident.unreachable {
    if not @listed.has(target) { @listed[target] = @now }
  }

  @finished.push(incident)
}

// Every block here is `block(n)` for a small n, so this takes them in order.
fn Model.outages(self) -> List<Outage> {
  var outages = List<Outage>()
  for n in 0..most_blocks {
    if @listed.get(block(n)) is some(since) and not @has_route_to(block(n)) {
      outages.push(Outage { block: block(n), since: second(since) })
    }
  }

  outages
}

fn Model.hear(edit self, key: Route, path: Path?) {
  edit known = @routes.get_or_insert(key, Known {})
  if known.latest != path {
    known.latest = path
    known.heard.push(@now)
    known.quiet_from = @now
    known.is_downed = false
    known.is_loaded = @loading.has(key.session)
    _ = @settling.push_unique(key)
  }

  if not @has_route_to(key.block) and @spared.swap_remove(key.block) {
    expect @thought_reachable.swap_remove(key.block)
    @gone_dark.push(key.block)
  }
}

fn Model.end_call(edit self) {
  if not @gone_dark.is_empty() {
    @finish(Incident { unreachable: replace(edit @gone_dark, []) })
  }
}

// Every block here is `block(n)` for a small n, so this takes them in order.
fn Model.go_down(edit self, session: Int) {
  for n in 0..most_blocks {
    key = route(session, n)
    if @routes.get(key)?.latest is not none {
      @hear(key, none)
      @routes[key].is_downed = true
    }
  }

  @end_call()
  @stop_loading(u64(session))
}

fn Model.complete(edit self, session: u64) {
  if not @loading.has(session) { return }

  @stop_loading(session)
  for key in @settling {
    if key.session == session { @routes[key].is_downed = false }
  }
}

fn Model.stop_loading(edit self, session: u64) {
  if @loading.swap_remove(session) is none { return }

  for key in @settling {
    if key.session == session { @routes[key].quiet_from = @now }
  }
}

fn Model.settle_if_due(edit self, key: Route) {
  known = copy @routes[key]
  (began, ended) = (known.heard[0], known.heard[known.heard.size - 1])
  is_quiet = not @loading.has(key.session) and @now - known.quiet_from >= @waits.quiet
  if not is_quiet and @now - began < @waits.max_wait { return }

  @routes[key] = Known { settled: known.latest, latest: known.latest }
  @settling.retain(other => other != key)
  if known.settled == known.latest {
    if @now - ended < @waits.quiet {
      if @flaps.is_empty() { @first_flap_at = @now }
      @flaps.push(Flap {
        route: key,
        path: known.settled,
        began: second(began),
        ended: second(ended),
        updates: known.heard.size,
      })
    }

    return
  }

  kind: Kind = if known.is_downed {
    :went_down
  } else if known.is_loaded and known.settled is none {
    :came_up
  } else {
    :ordinary
  }

  change = Change {
    route: key,
    before: known.settled,
    after: known.latest,
    began: second(began),
    ended: second(ended),
    updates: known.heard.size,
    settled_at: second(@now),
    is_flapping: @now - ended < @waits.quiet,
    kind,
  }

  @waiting.push(Waiting { change, settled_at: @now, causes: shared_by([change]) })
  @spared.swap_remove(key.block)
  if known.latest is not none { @thought_reachable.add(key.block) }
}

fn Model.has_route_to(self, target: Block) -> Bool {
  @routes.any(
    (key, known) => key.block == target and (known.settled is not none or known.latest is not none)
  )
}

fn is_on(path: Path?, link: Link) -> Bool {
  hops = path else return false
  text = " " + hops.map(hop => "{hop}").join(" ") + " "
  text.contains(" {link.low} {link.high} ") or text.contains(" {link.high} {link.low} ")
}

fn times_on(path: Path?, network: Network) -> Int {
  hops = path else return 0
  hops.count(hop => hop == network)
}

// These lists of causes are in the order that breaks ties.
const link_causes = links().map(link => Cause.lost(link)) + links().map(link => Cause.gained(link))
const session_causes = [u64(0), 1, 2].flat_map(n => [Cause.went_down(n), Cause.came_up(n)])
const all_causes = session_causes + link_causes + List.filled_by(5, n => Cause.network(u32(n)))

fn links() -> List<Link> {
  var all = List<Link>()
  for low in 0..5 {
    for high in low + 1..5 { all.push(Link { low: u32(low), high: u32(high) }) }
  }

  all
}

fn fits(cause: Cause, change: Change) -> Bool {
  match cause {
    :lost(link) => is_on(change.before, link) and not is_on(change.after, link)
    :gained(link) => is_on(change.after, link) and not is_on(change.before, link)
    :network(n) => times_on(change.before, n) != times_on(change.after, n)
      and not link_causes.any(other => fits(other, change))
    :went_down(session) => change.route.session == session and change.kind is :went_down
    :came_up(session) => change.route.session == session and change.kind is :came_up
  }
}

fn shared_by(changes: [Change]) -> List<Cause> {
  all_causes.filter(cause => changes.all(change => fits(cause, change)))
}

fn Model.other_routes(self, cause: Cause, changes: [Change]) -> Int {
  match cause {
    :lost(link) | :gained(link) => @routes.count((key, known) => {
      is_on(known.settled, link) and not changes.any(change => change.route == key)
    })
    :network(_) | :went_down(_) | :came_up(_) => 0
  }
}

// The first of the weightiest causes that the change shares. Weights are exact fractions here.
// A session's own change backs just its session, and shares nothing with an ordinary one.
fn Model.cause_backed_by(self, backer: Waiting) -> Cause? {
  if backer.change.kind is not :ordinary { return backer.causes[0] }

  var best: Cause? = none, best_top = 0, best_bottom = 1
  for cause in backer.causes {
    sharers = @waiting
      .filter(other => other.change.kind is :ordinary and other.causes.has(cause))
      .map(other => other.change)
    (top, bottom) = (sharers.size * sharers.size, sharers.size + @other_routes(cause, sharers))
    if sharers.size > 1 and top * best_bottom > best_top * bottom {
      best = cause
      best_top = top
      best_bottom = bottom
    }
  }

  best
}

// Removes the oldest change, with all that back the same cause, and returns each incident's share.
fn Model.take_groups(edit self) -> List<List<Change>> {
  cause = @cause_backed_by(@waiting[0]) else return [[@waiting.remove(0).change]]
  changes = @waiting.filter(other => @cause_backed_by(other) == cause).map(other => other.change)
  @waiting.retain(other => not changes.has(other.change))
  if cause is :gained(_) { @cut(changes) } else { [changes] }
}

// Tries the largest numbers of changes first, and for each, the lowest links first.
fn Model.cut(self, changes: [Change]) -> List<List<Change>> {
  for size in reverse (changes.size * 9).ceil_div(10)..changes.size + 1 {
    for link in links() {
      losers = changes.filter(change => fits(:lost(link), change))
      if losers.size == size and size > @routes.count((_, known) => is_on(known.settled, link)) {
        rest = changes.filter(change => not losers.has(change))
        parts: List<List<Change>> = [losers, rest]
        return parts
          .filter(part => not part.is_empty())
          .sorted_by(part => changes.find(part[0]) else 0)
      }
    }
  }

  [changes]
}

fn Model.finish_incident(edit self, changes: [Change]) {
  candidates = shared_by(changes)
    .map(cause => Candidate { cause, other_routes: @other_routes(cause, changes) })
    .sorted_by(candidate => candidate.other_routes)

  // Whatever the rules choose, a group has a cause, and none of its changes is out of date.
  expect changes.size == 1 or not candidates.is_empty()
  expect changes.all(change => @routes[change.route].settled == change.after)

  var unreachable = List<Block>()
  for target in Set.of(changes.map(change => change.route.block)) {
    if not @has_route_to(target) {
      unreachable.push(target)
      @thought_reachable.swap_remove(target)
    } else if not @routes.any((key, known) => key.block == target and known.settled is not none) {
      @spared.add(target)
      @thought_reachable.add(target)
    }
  }

  @finish(Incident { changes, candidates, unreachable })
}

// Lets one second pass. Incidents finish before that second's routes settle.
fn Model.tick(edit self) {
  @now += 1
  while @waiting.first() is some(oldest) and oldest.settled_at + @waits.window == @now {
    for changes in @take_groups() { @finish_incident(changes) }
  }

  if not @flaps.is_empty() and @first_flap_at + @waits.window == @now {
    @finish(Incident { flaps: replace(edit @flaps, []) })
  }

  for session, came_up in copy @loading {
    if came_up + @waits.max_wait == @now { @stop_loading(session) }
  }

  for key in copy @settling { @settle_if_due(key) }
  expect @waiting.all(other => @now < other.settled_at + @waits.window)

  // Whatever the rules choose, a block with no route has been listed, or soon will be.
  expect @thought_reachable.all(target => {
    @has_route_to(target) or @waiting.any(other => other.change.route.block == target)
  })
}

fn Model.move_to(edit self, at: Int) {
  if not @has_clock { @now = at }
  @has_clock = true
  while @now < at { @tick() }
}

// The model and the condenser, which get the same calls. `time` is the true time.
type Pair { model: Model, condenser: Condenser, time: Int = 0 }

fn Pair.new(waits: Waits) -> Pair {
  settings = Settings {
    quiet: waits.quiet * 1s,
    max_wait: waits.max_wait * 1s,
    window: waits.window * 1s,
  }

  Pair { model: Model { waits }, condenser: Condenser(settings) }
}

// An announcement, or a withdrawal if `path` is none.
fn Pair.update(edit self, at: Int, session: Int, blocks: [Int], path: Path?) {
  @model.move_to(at)
  for n in blocks { @model.hear(route(session, n), path) }
  @model.end_call()
  if path is some(hops) {
    @condenser.announce(second(at), u64(session), blocks.map(n => block(n)), hops)
  } else {
    @condenser.withdraw(second(at), u64(session), blocks.map(n => block(n)))
  }
}

fn Pair.tell(edit self, at: Int, session: Int, event: Event) {
  @model.move_to(at)
  match event {
    :down => {
      @model.go_down(session)
      @condenser.down(second(at), u64(session))
    }
    :up => {
      @model.go_down(session)
      @model.loading[u64(session)] = @model.now
      @condenser.up(second(at), u64(session))
    }
    :complete => {
      @model.complete(u64(session))
      @condenser.complete(second(at), u64(session))
    }
  }
}

fn Pair.advance(edit self, at: Int) {
  if @model.has_clock and at < @model.now - @model.waits.quiet {
    expect @condenser.advance(second(at)) fails ClockAhead { .. }
    return
  }

  @model.move_to(at)
  expect @condenser.advance(second(at)) == replace(edit @model.finished, [])
}

fn Pair.flush(edit self) {
  while not @model.loading.is_empty() { @model.tick() }
  for _ in 0..@model.waits.quiet + @model.waits.window { @model.tick() }
  @model.has_clock = false
  expect @model.settling.is_empty() and @model.waiting.is_empty() and @model.flaps.is_empty()
  expect @model.thought_reachable.all(target => @model.has_route_to(target))
  expect @condenser.flush() == replace(edit @model.finished, [])
  expect @condenser.outages() == @model.outages()
}

fn Pair.send(edit self, update: Update, path: Path?) {
  @update(@time + update.skew, update.session, update.blocks.map(n => Int(n)), path)
}

fn Pair.run(edit self, step: Step, is_polled: Bool) {
  match step {
    :announce(update, hops) => @send(update, hops.map(hop => Network(hop)))
    :withdraw(update) => @send(update, none)
    :tell(event, skew, session) => @tell(@time + skew, session, event)
    :advance(skew) => @advance(@time + skew)
    :flush => @flush()
    :wait(seconds) => {
      for _ in 0..seconds {
        @time += 1
        if is_polled { @advance(@time) }
      }
    }
  }

  expect @condenser.outages() == @model.outages()
}

// Runs the feed twice: asking for incidents every second, and only when the feed does.
fn compare(steps: [Step], waits: Waits) {
  for is_polled in [true, false] {
    var pair = Pair(waits)
    for step in steps { pair.run(step, is_polled) }
    for _ in 0..waits.quiet + waits.window { pair.run(:wait(1), is_polled) }
    pair.flush()
  }
}

test "the condenser keeps the rules on any feed" (steps: List<Step>, waits: Waits) {
  compare(steps, waits)
}

// In an untidy feed, calls have any number of blocks, stamps are off, and flushes come at any time.
fn random_step(edit rng: random.Rng, withdrawals: Int, is_untidy: Bool) -> Step {
  if rng.below(4) == 0 { return :wait(Pause(1 + rng.below(2))) }
  if is_untidy and rng.below(60) == 0 { return :flush }

  skew = Skew(if is_untidy and rng.below(5) == 0 { rng.below(9) - 6 } else { 0 })
  if is_untidy and rng.below(10) == 0 { return :advance(skew) }

  blocks = List.filled_by(if is_untidy { rng.below(4) } else { 1 }, _ => Few(rng.below(3)))
  update = Update { skew, session: Few(rng.below(3)), blocks }
  if rng.below(10) < withdrawals { return :withdraw(update) }
  :announce(update, List.filled_by(rng.below(5), _ => Hop(rng.below(4))))
}

// Generated feeds are short, and seldom flap or repeat a path.
test "the condenser keeps the rules on long, busy feeds" {
  var rng = random.new(u64(each(0..20)))
  (withdrawals, is_untidy) = (each(2, 8), each(false, true))
  steps = List.filled_by(600, _ => random_step(edit rng, withdrawals, is_untidy))
  compare(steps, each(Waits.widest, Waits.narrowest, Waits.all_equal))
}

// Few paths are used, so that a table is often sent again as it was, and links are often shared.
fn session_step(edit rng: random.Rng, is_untidy: Bool) -> Step {
  paths: List<List<Hop>> = [[0, 1, 2], [0, 1, 3], [4]]
  match random_step(edit rng, withdrawals: 4, is_untidy: is_untidy) {
    :announce(update, _) => :announce(update, paths[rng.below(paths.size)])
    :withdraw(update) if rng.chance(0.7) =>
      :tell(Event.all[rng.below(3)], update.skew, update.session)
    other => other
  }
}

test "the condenser keeps the rules as sessions go down and come back" {
  var rng = random.new(u64(each(0..15)))
  (pauses, is_untidy) = (each(0.0, 0.3), each(false, true))
  steps = List.filled_by(600, _ => {
    if rng.chance(pauses) { Step.wait(1) } else { session_step(edit rng, is_untidy) }
  })

  compare(steps, each(Waits.widest, Waits.narrowest, Waits.all_equal, Waits.patient))
}

// A cut takes ten changes or more, which is more than the feeds above have routes.
test "the condenser keeps the rules when many routes move together" {
  var rng = random.new(u64(each(0..150))), pair = Pair(Waits.widest)
  size = rng.between(9, most_blocks)
  (usual, backup) = (random_path(edit rng), random_path(edit rng))
  for n in 0..size { pair.update(0, 0, [n], mostly(usual, edit rng)) }

  // Another session stays on part of the usual path, with about as many routes as move, or none.
  staying = if rng.chance(0.5) { size - rng.below(4) } else { 0 }
  pair.update(0, 1, List.filled_by(staying, n => n), copy usual[rng.below(3)..])
  pair.flush()

  for n in 0..size { pair.update(4 * n / size, 0, [n], mostly(backup, edit rng)) }
  pair.flush()
}

fn random_path(edit rng: random.Rng) -> Path { List.filled_by(4, _ => Network(rng.below(5))) }

// Now and then there's no path, or one network is different.
fn mostly(usual: Path, edit rng: random.Rng) -> Path? {
  if rng.chance(0.04) { return none }

  var path = copy usual
  if rng.chance(0.1) { path[rng.below(path.size)] = Network(rng.below(5)) }
  path
}
