// Keeps track of when each session is loading its table, and so which changes are its own.

import ./routes { Kind }

// A session is in the map once it has come up.
pub type Loads { pub readonly max_wait: Duration, pub readonly sessions: Map<u64, Load> }

// `tables` counts those that the session has completed.
pub data Load { phase: Phase, tables: Int }

// No call says that a session's time has run out, so one that's `begun` may no longer be loading.
pub type Phase = begun(Moment) | stopped(Moment)

// Where an update came from.
pub type Source =
  // The session, while it wasn't loading.
  | feed
  // The session, while it was.
  | load
  // A down, when the session had completed this many tables.
  | down(Int)

// When the session's present phase began.
pub spec fn Loads.since(self, session: u64) -> Moment? {
  match try @sessions.get(session)?.phase {
    :begun(at) | :stopped(at) => at
  }
}

// No session's phase began after `now`.
pub spec fn Loads.are_as_of(self, now: Moment?) -> Bool {
  every session: u64 {
    if @since(session) is some(since) { now is some(present) and since <= present }
  }
}

pub spec fn Loads.differ_only_at(self, before: Loads, session: u64) -> Bool {
  @max_wait == before.max_wait and every other: u64 {
    other == session or @sessions.get(other) == before.sessions.get(other)
  }
}

// The session's loading has stopped by `now`, and no other's was touched.
pub spec fn Loads.have_stopped(self, before: Loads, session: u64, now: Moment) -> Bool {
  @differ_only_at(before, session)
    and not (@sessions.get(session)?.phase is some(:begun(_)))
    and @end_of(session)
      == if before.is_loading(session, now) { now } else { before.end_of(session) }
}

pub fn Loads.new(max_wait: Duration) -> Loads { Loads { max_wait, sessions: Map() } }

// When the session's last loading stopped, or when it will if no call stops it sooner.
pub fn Loads.end_of(self, session: u64) -> Moment? {
  match try @sessions.get(session)?.phase {
    :begun(at) => at + @max_wait
    :stopped(at) => at
  }
}

// No call has stopped the session's loading, and its time hasn't run out by `now`.
pub fn Loads.is_loading(self, session: u64, now: Moment) -> Bool {
  @sessions.get(session)?.phase is some(:begun(at)) and now < at + @max_wait
}

pub fn Loads.tables(self, session: u64) -> Int { @sessions.get(session)?.tables else 0 }

// The source of an update that the session sends now.
pub fn Loads.source(self, session: u64, now: Moment) -> Source {
  if @is_loading(session, now) { :load } else { :feed }
}

// The kind of a change that settles now. `is_new` says that it starts from no path.
pub fn Loads.kind_of(self, session: u64, last_update: Source, is_new: Bool) -> Kind {
  match last_update {
    :down(tables) if tables == @tables(session) => :went_down
    :load if is_new => :came_up
    else => :ordinary
  }
}

pub fn Loads.begin(edit self, session: u64, now: Moment) {
  @sessions[session] = Load { phase: :begun(now), tables: @tables(session) }
}

// Loading that has already stopped, or run out, keeps its end.
pub fn Loads.stop(edit self, session: u64, now: Moment, is_complete: Bool) {
  end = @end_of(session) else return
  tables = @tables(session) + Int(is_complete)
  @sessions[session] = Load { phase: :stopped(min(end, now)), tables }
}
