// Keeps the routes' timers in order. Those that a session's loading holds are kept together, so
// that the end of the hold can move without touching any of them.

import sorted { SortedMap }
import ./routes { Route }

// `order` makes timers that are due together go off in the order in which they were started.
pub data Timer { due: Moment, order: Int, route: Route }

fn is_sooner(a: Timer, b: Timer) -> Bool { (a.due, a.order) < (b.due, b.order) }

pub type Timers { unheld: Heap<Timer>, held: HeldTimers, started: Int }
  claim is_heap(@unheld.items(), is_sooner)

pub spec fn Timers.unheld_ones(self) -> [Timer] { @unheld.items() }

pub spec fn Timers.held_by(self, session: u64) -> [Timer] { @held.of(session) }

pub spec fn Timers.held_count(self) -> Int { @held.total() }

// A session has a hold only while it holds some timer.
pub spec fn Timers.end_of_hold(self, session: u64) -> Moment? { @held.end_of(session) }

pub spec fn Timers.count_for(self, route: Route) -> Int {
  @unheld_ones().count(timer => timer.route == route)
    + @held_by(route.session).count(timer => timer.route == route)
}

// No timer has joined a hold, and no hold's end has moved.
pub spec fn Timers.holds_only_those_of(self, before: Timers) -> Bool {
  every session: u64 {
    (every timer in @held_by(session) { before.held_by(session).has(timer) })
      and if @end_of_hold(session) is some(end) { before.end_of_hold(session) == end }
  }
}

pub fn Timers.new() -> Timers { Timers { unheld: Heap(), held: HeldTimers(), started: 0 } }

pub fn Timers.start(edit self, route: Route, due: Moment) {
  claim every other: Route {
    @count_for(other) == (old self).count_for(other) + Int(other == route)
  }

  @unheld.push(Timer { due, order: @started, route }, is_sooner)
  @started += 1
}

// The timer that goes off first, with that time as its `due`.
pub fn Timers.first(self) -> Timer? {
  held = @held.first() else return @unheld.peek()
  if @unheld.peek() is some(timer) and is_sooner(timer, held) { timer } else { held }
}

// This and the next two are given the first timer, so that they needn't look for it again.
pub fn Timers.remove(edit self, first: Timer) {
  proved require @first() == first
  claim every route: Route {
    @count_for(route) == (old self).count_for(route) - Int(route == first.route)
  }

  claim every timer in @unheld_ones() { (old self).unheld_ones().has(timer) }
  claim @holds_only_those_of(old self)
  claim every session: u64 {
    session == first.route.session or @end_of_hold(session) == (old self).end_of_hold(session)
  }

  if @unheld.peek() == first { @unheld.pop(is_sooner) } else { @held.pop(first.route.session) }
}

// Sets the first timer for `due`, and frees it from any hold.
pub fn Timers.postpone(edit self, first: Timer, due: Moment) {
  proved require @first() == first
  claim every route: Route { @count_for(route) == (old self).count_for(route) }
  claim if (old self).unheld_ones().first() == first {
    is_permutation(@unheld_ones() + [first], (old self).unheld_ones() + [Timer { ..first, due }])
      and @held_count() == (old self).held_count()
  } else {
    is_permutation(@unheld_ones(), (old self).unheld_ones() + [Timer { ..first, due }])
      and @held_count() == (old self).held_count() - 1
  }

  claim @holds_only_those_of(old self)

  @remove(first)
  @unheld.push(Timer { ..first, due }, is_sooner)
}

// Sets the first timer for `due`, or else for the end of its session's hold, which is now `end`.
pub fn Timers.hold(edit self, first: Timer, due: Moment, end: Moment) {
  proved require @first() == first
  claim every route: Route { @count_for(route) == (old self).count_for(route) }
  claim every session: u64 {
    every timer in @held_by(session) {
      (old self).held_by(session).has(timer) or timer == Timer { ..first, due }
    }
  }

  claim every session: u64 {
    @end_of_hold(session)
      == if session == first.route.session { end } else { (old self).end_of_hold(session) }
  }

  claim if (old self).unheld_ones().first() == first {
    is_permutation(@unheld_ones() + [first], (old self).unheld_ones())
      and @held_count() == (old self).held_count() + 1
  }

  @remove(first)
  spec rest = @held
  @held.add(Timer { ..first, due }, end)
  prove every route: Route {
    @held.of(route.session).count(each => each.route == route)
      == rest.of(route.session).count(each => each.route == route) + Int(route == first.route)
  }
}

// This takes no longer however many timers the session holds.
pub fn Timers.move_end_of_hold(edit self, session: u64, end: Moment) {
  @held.move_end(session, end)
}

// A held timer goes off when it's due, or else when its session's hold ends, if that's sooner.
type HeldTimers {
  holds: Map<u64, Hold>,
  // When each session's first timer goes off, that timer's order, and the session.
  firsts: SortedMap<(Moment, Int, u64), ()>,
}
  claim every session, hold in @holds {
    not hold.timers.is_empty()
      and is_heap(hold.timers.items(), is_sooner)
      and every timer in hold.timers.items() { timer.route.session == session }
  }
  claim @firsts.is_valid()
  claim every session, hold in @holds { @firsts.has(hold.place(session)) }
  claim every entry in @firsts.entries() {
    @holds.get(entry.key.2) is some(hold) and hold.place(entry.key.2) == entry.key
  }

type Hold { end: Moment, timers: Heap<Timer> }

spec fn HeldTimers.of(self, session: u64) -> [Timer] {
  if @holds.get(session) is some(hold) { hold.timers.items() } else { [] }
}

spec fn HeldTimers.end_of(self, session: u64) -> Moment? { @holds.get(session)?.end }

spec fn HeldTimers.total(self) -> Int { @holds.values().sum(hold => hold.timers.size) }

spec fn HeldTimers.differ_only_at(self, before: HeldTimers, session: u64) -> Bool {
  every other: u64 {
    other == session or (@of(other) == before.of(other) and @end_of(other) == before.end_of(other))
  }
}

fn HeldTimers.new() -> HeldTimers { HeldTimers { holds: Map(), firsts: SortedMap.new() } }

// The timer that goes off first, with that time as its `due`.
fn HeldTimers.first(self) -> Timer? {
  claim every session: u64 {
    every timer in @of(session) {
      result is some(first) and @end_of(session) is some(end) and first.due <= min(timer.due, end)
    }
  }

  claim if result is some(first) {
    @of(first.route.session).first() is some(timer)
      and @end_of(first.route.session) is some(end)
      and first == Timer { ..timer, due: min(timer.due, end) }
  }

  session = try @firsts.first()?.key.2
  @holds[session].first()
}

// Adds a timer to its session's hold, which ends at `end`.
fn HeldTimers.add(edit self, timer: Timer, end: Moment) {
  claim is_permutation(@of(timer.route.session), (old self).of(timer.route.session) + [timer])
  claim @end_of(timer.route.session) == end and @differ_only_at(old self, timer.route.session)
  claim @total() == (old self).total() + 1

  session = timer.route.session
  edit hold = @holds.get_or_insert(session, Hold { end, timers: Heap() })
  if not hold.timers.is_empty() { _ = @firsts.remove(hold.place(session)) }
  hold.end = end
  hold.timers.push(timer, is_sooner)
  _ = @firsts.put(hold.place(session), ())
}

fn HeldTimers.move_end(edit self, session: u64, end: Moment) {
  claim @of(session) == (old self).of(session) and @differ_only_at(old self, session)
  claim (@end_of(session) else end) == end

  edit hold = @holds.get(session) else return
  _ = @firsts.remove(hold.place(session))
  hold.end = end
  _ = @firsts.put(hold.place(session), ())
}

// Removes the first of the session's timers.
fn HeldTimers.pop(edit self, session: u64) {
  claim (old self).of(session).first() is some(timer)
    and is_permutation(@of(session) + [timer], (old self).of(session))
  claim @end_of(session) is none or @end_of(session) == (old self).end_of(session)
  claim @differ_only_at(old self, session) and @total() == (old self).total() - 1

  edit hold = @holds[session]
  _ = @firsts.remove(hold.place(session))
  hold.timers.pop(is_sooner)
  if hold.timers.is_empty() {
    @holds.swap_remove(session)
  } else {
    _ = @firsts.put(hold.place(session), ())
  }
}

fn Hold.first(self) -> Timer {
  proved require not @timers.is_empty()

  timer = @timers.unordered()[0]
  Timer { ..timer, due: min(timer.due, @end) }
}

fn Hold.place(self, session: u64) -> (Moment, Int, u64) {
  proved require not @timers.is_empty()

  first = @first()
  (first.due, first.order, session)
}
