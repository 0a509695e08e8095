// Keeps the routes' timers in order. Those that a session's loading holds are kept together, so
// that the end of the hold can move without touching any of them.

import sorted { SortedMap }
import ./routes { Route }

// `order` makes routes that are due together settle in the order in which they began to change.
pub data Timer { due: Moment, order: Int, route: Route }

pub fn is_sooner(a: Timer, b: Timer) -> Bool { (a.due, a.order) < (b.due, b.order) }

// A held timer goes off when it's due, or else when its session's hold ends, if that's sooner.
pub type HeldTimers {
  holds: Map<u64, Hold>,
  // When each session's first timer goes off, that timer's order, and the session.
  firsts: SortedMap<(Moment, Int, u64), ()>,
}
  claim every session, hold in @holds {
    not hold.timers.is_empty()
      and is_heap(hold.timers.items(), is_sooner)
      and every timer in hold.timers.items() { timer.route.session == session }
  }
  claim @firsts.is_valid()
  claim every session, hold in @holds { @firsts.has(hold.place(session)) }
  claim every entry in @firsts.entries() {
    @holds.get(entry.key.2) is some(hold) and hold.place(entry.key.2) == entry.key
  }

type Hold { end: Moment, timers: Heap<Timer> }

pub spec fn HeldTimers.of(self, session: u64) -> [Timer] {
  if @holds.get(session) is some(hold) { hold.timers.items() } else { [] }
}

pub spec fn HeldTimers.end_of(self, session: u64) -> Moment? { @holds.get(session)?.end }

pub spec fn HeldTimers.total(self) -> Int { @holds.values().sum(hold => hold.timers.size) }

pub spec fn HeldTimers.differ_only_at(self, before: HeldTimers, session: u64) -> Bool {
  every other: u64 {
    other == session or (@of(other) == before.of(other) and @end_of(other) == before.end_of(other))
  }
}

pub fn HeldTimers.new() -> HeldTimers { HeldTimers { holds: Map(), firsts: SortedMap.new() } }

// The timer that goes off first, with that time as its `due`.
pub fn HeldTimers.first(self) -> Timer? {
  claim every session: u64 {
    every timer in @of(session) {
      result is some(first) and @end_of(session) is some(end) and first.due <= min(timer.due, end)
    }
  }

  claim if result is some(first) {
    @of(first.route.session).first() is some(timer)
      and @end_of(first.route.session) is some(end)
      and first == Timer { ..timer, due: min(timer.due, end) }
  }

  session = try @firsts.first()?.key.2
  @holds[session].first()
}

// Adds a timer to its session's hold, which ends at `end`.
pub fn HeldTimers.add(edit self, timer: Timer, end: Moment) {
  claim is_permutation(@of(timer.route.session), (old self).of(timer.route.session) + [timer])
  claim @end_of(timer.route.session) == end and @differ_only_at(old self, timer.route.session)
  claim @total() == (old self).total() + 1

  session = timer.route.session
  edit hold = @holds.get_or_insert(session, Hold { end, timers: Heap() })
  if not hold.timers.is_empty() { _ = @firsts.remove(hold.place(session)) }
  hold.end = end
  hold.timers.push(timer, is_sooner)
  _ = @firsts.put(hold.place(session), ())
}

pub fn HeldTimers.move_end(edit self, session: u64, end: Moment) {
  claim @of(session) == (old self).of(session) and @differ_only_at(old self, session)
  claim (@end_of(session) else end) == end

  edit hold = @holds.get(session) else return
  _ = @firsts.remove(hold.place(session))
  hold.end = end
  _ = @firsts.put(hold.place(session), ())
}

// Removes the first of the session's timers.
pub fn HeldTimers.pop(edit self, session: u64) {
  claim (old self).of(session).first() is some(timer)
    and is_permutation(@of(session) + [timer], (old self).of(session))
  claim @end_of(session) is none or @end_of(session) == (old self).end_of(session)
  claim @differ_only_at(old self, session) and @total() == (old self).total() - 1

  edit hold = @holds[session]
  _ = @firsts.remove(hold.place(session))
  hold.timers.pop(is_sooner)
  if hold.timers.is_empty() {
    @holds.swap_remove(session)
  } else {
    _ = @firsts.put(hold.place(session), ())
  }
}

fn Hold.first(self) -> Timer {
  proved require not @timers.is_empty()

  timer = @timers.unordered()[0]
  Timer { ..timer, due: min(timer.due, @end) }
}

fn Hold.place(self, session: u64) -> (Moment, Int, u64) {
  proved require not @timers.is_empty()

  first = @first()
  (first.due, first.order, session)
}
