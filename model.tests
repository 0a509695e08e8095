// Runs the condenser beside a slow model that follows README.md and NOTES.md a second at a time.
// The model works out every incident by itself, and the condenser has to give exactly those.

import random
import ./causes { Cause, Link }
import ./churn { Condenser, Incident, Settings }
import ./grouping { Candidate }
import ./helpers { block, route, second }
import ./routes { Block, Change, Network, Path, Route }

const quiet = 4
const max_wait = 9

// The world is small, so that steps often meet.
type Few = Int where 0 <= it < 3
type Hop = u32 where it < 5
type Pause = Int where 1 <= it <= 6
type Step = announce(Few, Few, List<Hop>) | withdraw(Few, Few) | wait(Pause)

// `heard` has the times of the updates since the route last settled.
type Known { settled: Path? = none, latest: Path? = none, heard: List<Int> = [] }

// A change that no incident has had yet. `causes` are those that it could still be grouped by.
type Waiting { change: Change, settled_at: Int, causes: List<Cause> }

type Model {
  window: Int,
  now: Int = 0,
  routes: Map<Route, Known> = Map(),
  // In the order they began to change.
  settling: List<Route> = [],
  // In the order they settled.
  waiting: List<Waiting> = [],
  // The blocks that an incident left out only because a new route to them was settling.
  spared: Set<Block> = Set(),
  // The blocks that have had a settled route, or been spared, since they were last listed.
  thought_reachable: Set<Block> = Set(),
  finished: List<Incident> = [],
}

fn Model.hear(edit self, key: Route, path: Path?) {
  edit known = @routes.get_or_insert(key, Known {})
  if known.latest != path {
    known.latest = path
    known.heard.push(@now)
    _ = @settling.push_unique(key)
  }
}

fn Model.settle_if_due(edit self, key: Route) {
  known = copy @routes[key]
  (began, ended) = (known.heard[0], known.heard[known.heard.size - 1])
  if @now - ended < quiet and @now - began < max_wait { return }

  @routes[key] = Known { settled: known.latest, latest: known.latest }
  @settling.retain(other => other != key)
  if known.settled == known.latest {
    if not @has_route_to(key.block) and @spared.swap_remove(key.block) {
      expect @thought_reachable.swap_remove(key.block)
      @finished.push(Incident { changes: [], candidates: [], unreachable: [key.block] })
    }

    return
  }

  change = Change {
    route: key,
    before: known.settled,
    after: known.latest,
    began: second(began),
    ended: second(ended),
    updates: known.heard.size,
    is_flapping: @now - ended < quiet,
  }

  @waiting.push(Waiting { change, settled_at: @now, causes: shared_by([change]) })
  @spared.swap_remove(key.block)
  if known.latest is not none { @thought_reachable.add(key.block) }
}

fn Model.has_route_to(self, target: Block) -> Bool {
  @routes.any(
    (key, known) => key.block == target and (known.settled is not none or known.heard.size > 0)
  )
}

fn is_on(path: Path?, link: Link) -> Bool {
  hops = path else return false
  text = " " + hops.map(hop => "{hop}").join(" ") + " "
  text.contains(" {link.low} {link.high} ") or text.contains(" {link.high} {link.low} ")
}

fn times_on(path: Path?, network: Network) -> Int {
  hops = path else return 0
  hops.count(hop => hop == network)
}

// Both lists of causes are in the order that breaks ties.
const link_causes = links().map(link => Cause.lost(link)) + links().map(link => Cause.gained(link))
const all_causes = link_causes + List.filled_by(5, n => Cause.network(u32(n)))

fn links() -> List<Link> {
  var all = List<Link>()
  for low in 0..5 {
    for high in low + 1..5 { all.push(Link { low: u32(low), high: u32(high) }) }
  }

  all
}

fn fits(cause: Cause, change: Change) -> Bool {
  match cause {
    :lost(link) => is_on(change.before, link) and not is_on(change.after, link)
    :gained(link) => is_on(change.after, link) and not is_on(change.before, link)
    :network(n) => times_on(change.before, n) != times_on(change.after, n)
      and not link_causes.any(other => fits(other, change))
  }
}

fn shared_by(changes: [Change]) -> List<Cause> {
  all_causes.filter(cause => changes.all(change => fits(cause, change)))
}

fn Model.other_routes(self, cause: Cause, changes: [Change]) -> Int {
  match cause {
    :lost(link) | :gained(link) => @routes.count((key, known) => {
      is_on(known.settled, link) and not changes.any(change => change.route == key)
    })
    :network(_) => 0
  }
}

// The first of the weightiest causes that the change shares. Weights are exact fractions here.
fn Model.cause_backed_by(self, backer: Waiting) -> Cause? {
  var best: Cause? = none, best_top = 0, best_bottom = 1
  for cause in backer.causes {
    sharers = @waiting.filter(other => other.causes.has(cause)).map(other => other.change)
    (top, bottom) = (sharers.size * sharers.size, sharers.size + @other_routes(cause, sharers))
    if sharers.size > 1 and top * best_bottom > best_top * bottom {
      best = cause
      best_top = top
      best_bottom = bottom
    }
  }

  best
}

// Removes the oldest change, with all that back the same cause.
fn Model.take_group(edit self) -> List<Change> {
  cause = @cause_backed_by(@waiting[0]) else return [@waiting.remove(0).change]
  changes = @waiting.filter(other => @cause_backed_by(other) == cause).map(other => other.change)
  @waiting.retain(other => not changes.has(other.change))
  for edit stayer in @waiting { stayer.causes.retain(other => other != cause) }
  changes
}

fn Model.finish_incident(edit self) {
  changes = @take_group()
  candidates = shared_by(changes)
    .map(cause => Candidate { cause, other_routes: @other_routes(cause, changes) })
    .sorted_by(candidate => candidate.other_routes)

  // Whatever the rules choose, a group has a cause, and none of its changes is out of date.
  expect changes.size == 1 or not candidates.is_empty()
  expect changes.all(change => @routes[change.route].settled == change.after)

  var unreachable = List<Block>()
  for target in Set.of(changes.map(change => change.route.block)) {
    if not @has_route_to(target) {
      unreachable.push(target)
      @thought_reachable.swap_remove(target)
    } else if not @routes.any((key, known) => key.block == target and known.settled is not none) {
      @spared.add(target)
      @thought_reachable.add(target)
    }
  }

  @finished.push(Incident { changes, candidates, unreachable })
}

// Lets one second pass. Incidents finish before that second's routes settle.
fn Model.tick(edit self) {
  @now += 1
  while @waiting.first() is some(oldest) and oldest.settled_at + @window == @now {
    @finish_incident()
  }

  for key in copy @settling { @settle_if_due(key) }
  expect @waiting.all(other => @now < other.settled_at + @window)
}

// Lets one second pass for both, and returns its incidents.
fn Model.poll(edit self, edit condenser: Condenser) -> List<Incident> {
  @tick()
  incidents = condenser.advance(second(@now))
  expect incidents == replace(edit @finished, [])
  incidents
}

fn compare(steps: [Step], window: Int) {
  settings = Settings { quiet: quiet * 1s, max_wait: max_wait * 1s, window: window * 1s }
  var model = Model { window }, incidents = List<Incident>()

  // One condenser is asked every second, and the other only at the end.
  var polled = Condenser(settings), unpolled = Condenser(settings)
  for step in steps {
    now = second(model.now)
    match step {
      :announce(session, n, hops) => {
        path = hops.map(hop => Network(hop))
        model.hear(route(session, n), path)
        polled.announce(now, u64(session), [block(n)], path)
        unpolled.announce(now, u64(session), [block(n)], path)
      }
      :withdraw(session, n) => {
        model.hear(route(session, n), none)
        polled.withdraw(now, u64(session), [block(n)])
        unpolled.withdraw(now, u64(session), [block(n)])
      }
      :wait(seconds) => {
        for _ in 0..seconds { incidents.append(model.poll(edit polled)) }
      }
    }
  }

  for _ in 0..quiet + window { incidents.append(model.poll(edit polled)) }

  expect model.waiting.is_empty() and polled.flush().is_empty()
  expect model.thought_reachable.all(target => model.has_route_to(target))
  expect unpolled.flush() == incidents
}

test "the condenser keeps the rules on any feed" (steps: List<Step>, window: Few) {
  compare(steps, quiet - window)
}

// Generated feeds are short, and seldom flap or repeat a path.
test "the condenser keeps the rules on long, busy feeds" {
  var rng = random.new(u64(each(0..20))), steps = List<Step>()
  withdrawals = each(2, 8)
  for _ in 0..600 {
    (session, n) = (Few(rng.below(3)), Few(rng.below(3)))
    if rng.below(4) == 0 {
      steps.push(:wait(Pause(1 + rng.below(2))))
    } else if rng.below(10) < withdrawals {
      steps.push(:withdraw(session, n))
    } else {
      steps.push(:announce(session, n, List.filled_by(rng.below(5), _ => Hop(rng.below(4)))))
    }
  }

  compare(steps, each(1, quiet))
}
