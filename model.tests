// Runs the condenser beside a slow model that follows the rules a second at a time. The model says
// which changes there are. It doesn't choose the groups, and only holds each one to the rules.

import random
import ./causes { Cause, Link }
import ./churn { Condenser, Incident, Settings }
import ./helpers { block, route, second }
import ./routes { Block, Change, Network, Path, Route }

const quiet = 4
const max_wait = 9

// The world is small, so that steps often meet.
type Few = Int where 0 <= it < 3
type Hop = u32 where it < 5
type Pause = Int where 1 <= it <= 6
type Step = announce(Few, Few, List<Hop>) | withdraw(Few, Few) | wait(Pause)

// `heard` has the times of the updates since the route last settled.
type Known { settled: Path? = none, latest: Path? = none, heard: List<Int> = [] }

type Model {
  window: Int,
  now: Int = 0,
  routes: Map<Route, Known> = Map(),
  // Each change that no incident has had yet, with the time that it settled.
  unreported: List<(Change, Int)> = [],
  // The blocks that have had a settled route since they were last listed as unreachable.
  thought_reachable: Set<Block> = Set(),
}

fn Model.hear(edit self, key: Route, path: Path?) {
  edit known = @routes.get_or_insert(key, Known {})
  if known.latest != path {
    known.latest = path
    known.heard.push(@now)
  }
}

fn Model.settle(edit self) {
  for key in @routes.keys() {
    known = copy @routes[key]
    began = known.heard.first() else continue
    ended = known.heard.last() else continue
    if @now - ended < quiet and @now - began < max_wait { continue }

    @routes[key] = Known { settled: known.latest, latest: known.latest }
    if known.settled == known.latest { continue }

    change = Change {
      route: key,
      before: known.settled,
      after: known.latest,
      began: second(began),
      ended: second(ended),
      updates: known.heard.size,
      is_flapping: @now - ended < quiet,
    }

    @unreported.push((change, @now))
    if known.latest is not none { @thought_reachable.add(key.block) }
  }
}

fn Model.has_route_to(self, target: Block) -> Bool {
  @routes.any(
    (key, known) => key.block == target and (known.settled is not none or known.heard.size > 0)
  )
}

fn is_on(path: Path?, link: Link) -> Bool {
  hops = path else return false
  text = " " + hops.map(hop => "{hop}").join(" ") + " "
  text.contains(" {link.low} {link.high} ") or text.contains(" {link.high} {link.low} ")
}

fn times_on(path: Path?, network: Network) -> Int {
  hops = path else return 0
  hops.count(hop => hop == network)
}

fn link_causes() -> List<Cause> {
  var all = List<Cause>()
  for high in 0..5 {
    for low in 0..high {
      link = Link { low: u32(low), high: u32(high) }
      all.extend([Cause.lost(link), Cause.gained(link)])
    }
  }

  all
}

fn fits(cause: Cause, change: Change) -> Bool {
  match cause {
    :lost(link) => is_on(change.before, link) and not is_on(change.after, link)
    :gained(link) => is_on(change.after, link) and not is_on(change.before, link)
    :network(n) => times_on(change.before, n) != times_on(change.after, n)
      and not link_causes().any(other => fits(other, change))
  }
}

fn Model.other_routes(self, cause: Cause, incident: Incident) -> Int {
  match cause {
    :lost(link) | :gained(link) => @routes.count((key, known) => {
      is_on(known.settled, link) and not incident.changes.any(change => change.route == key)
    })
    :network(_) => 0
  }
}

// Checks an incident that finished just now, before this second's routes have settled.
fn Model.check(edit self, incident: Incident) {
  var times = List<Int>()
  for change in incident.changes {
    at = @unreported.find_where(((other, _)) => other == change) else panic("not a settled change")
    times.push(@unreported.remove(at).1)
    expect @routes[change.route].settled == change.after
  }

  expect times.is_sorted() and times[0] + @window == @now

  possible = link_causes() + List.filled_by(5, n => Cause.network(u32(n)))
  shared = possible.filter(cause => incident.changes.all(change => fits(cause, change)))
  expect incident.changes.size == 1 or not shared.is_empty()
  expect incident.candidates.size == shared.size
  expect Set.of(incident.candidates.map(candidate => candidate.cause)) == Set.of(shared)
  expect incident.candidates.map(candidate => candidate.other_routes).is_sorted()
  for candidate in incident.candidates {
    expect candidate.other_routes == @other_routes(candidate.cause, incident)
  }

  blocks = Set.of(incident.changes.map(change => change.route.block)).keys()
  expect incident.unreachable == blocks.filter(target => not @has_route_to(target))
  for target in incident.unreachable { @thought_reachable.swap_remove(target) }
}

// Lets one second pass, and returns its incidents.
fn Model.tick(edit self, edit condenser: Condenser) -> List<Incident> {
  @now += 1
  incidents = condenser.advance(second(@now))
  for incident in incidents {
    if not incident.changes.is_empty() { @check(incident) }
  }

  @settle()
  for incident in incidents {
    if not incident.changes.is_empty() { continue }

    [target] = incident.unreachable else panic("an incident with no changes names one block")
    expect incident.candidates.is_empty() and not @has_route_to(target)
    expect @thought_reachable.swap_remove(target)
  }

  expect @unreported.all(((_, at)) => @now < at + @window)
  incidents
}

fn compare(steps: [Step], window: Int) {
  settings = Settings { quiet: quiet * 1s, max_wait: max_wait * 1s, window: window * 1s }
  var model = Model { window }, incidents = List<Incident>()

  // One condenser is asked every second, and the other only at the end.
  var polled = Condenser(settings), unpolled = Condenser(settings)
  for step in steps {
    now = second(model.now)
    match step {
      :announce(session, n, hops) => {
        path = hops.map(hop => Network(hop))
        model.hear(route(session, n), path)
        polled.announce(now, u64(session), [block(n)], path)
        unpolled.announce(now, u64(session), [block(n)], path)
      }
      :withdraw(session, n) => {
        model.hear(route(session, n), none)
        polled.withdraw(now, u64(session), [block(n)])
        unpolled.withdraw(now, u64(session), [block(n)])
      }
      :wait(seconds) => {
        for _ in 0..seconds { incidents.append(model.tick(edit polled)) }
      }
    }
  }

  for _ in 0..quiet + window { incidents.append(model.tick(edit polled)) }

  expect model.unreported.is_empty() and polled.flush().is_empty()
  expect model.thought_reachable.all(target => model.has_route_to(target))
  expect unpolled.flush() == incidents
}

test "the condenser keeps the rules on any feed" (steps: List<Step>, window: Few) {
  compare(steps, quiet - window)
}

// Generated feeds are short, and seldom flap or repeat a path.
test "the condenser keeps the rules on long, busy feeds" {
  var rng = random.new(u64(each(0..20))), steps = List<Step>()
  withdrawals = each(2, 8)
  for _ in 0..600 {
    (session, n) = (Few(rng.below(3)), Few(rng.below(3)))
    if rng.below(4) == 0 {
      steps.push(:wait(Pause(1 + rng.below(2))))
    } else if rng.below(10) < withdrawals {
      steps.push(:withdraw(session, n))
    } else {
      steps.push(:announce(session, n, List.filled_by(rng.below(5), _ => Hop(rng.below(4)))))
    }
  }

  compare(steps, each(1, quiet))
}
