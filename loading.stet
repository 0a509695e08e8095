// Keeps track of when each session is loading its table.

// A session is in the map once it has come up.
pub type Loads { pub readonly max_wait: Duration, pub readonly sessions: Map<u64, Load> }

// No call says that a session's time has run out, so one that's `begun` may no longer be loading.
pub type Load = begun(Moment) | stopped(Moment)

pub fn Loads.new(max_wait: Duration) -> Loads { Loads { max_wait, sessions: Map() } }

// When the session's last loading stopped, or when it will if no call stops it sooner.
pub fn Loads.end_of(self, session: u64) -> Moment? {
  match try @sessions.get(session) {
    :begun(at) => at + @max_wait
    :stopped(at) => at
  }
}

// No call has stopped the session's loading, and its time hasn't run out by `now`.
pub fn Loads.is_loading(self, session: u64, now: Moment) -> Bool {
  @sessions.get(session) is some(:begun(at)) and now < at + @max_wait
}

pub fn Loads.begin(edit self, session: u64, now: Moment) { @sessions[session] = :begun(now) }

// Loading that has already stopped, or run out, keeps its end.
pub fn Loads.stop(edit self, session: u64, now: Moment) {
  end = @end_of(session) else return
  @sessions[session] = :stopped(min(end, now))
}
