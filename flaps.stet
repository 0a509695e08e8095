// Holds flaps for a window from the first, so that those that come together share an incident.

import ./routes { Flap }

pub type FlapPool {
  pub readonly max_wait: Duration,
  pub readonly window: Duration,
  // The flaps that aren't in an incident yet, in the order that their waits ran out.
  pub readonly waiting: List<Flap>,
}
  claim every flap in @waiting { @ran_out_at(@waiting[0]) <= @ran_out_at(flap) }

// When the route's wait ran out, which is what made it a flap.
pub spec fn FlapPool.ran_out_at(self, flap: Flap) -> Moment { flap.began + @max_wait }

// How many times the flap is waiting.
pub spec fn FlapPool.copies(self, flap: Flap) -> Int { @waiting.count(other => other == flap) }

pub fn FlapPool.new(max_wait: Duration, window: Duration) -> FlapPool {
  FlapPool { max_wait, window, waiting: [] }
}

pub fn FlapPool.add(edit self, take flap: Flap) {
  proved require if @waiting.first() is some(oldest) { @ran_out_at(oldest) <= @ran_out_at(flap) }

  @waiting.push(flap)
}

// When the oldest flap has waited long enough for others to join it.
pub fn FlapPool.next_deadline(self) -> Moment? {
  claim (result is none) == @waiting.is_empty()
  claim if result is some(first) {
    every flap in @waiting { first <= @ran_out_at(flap) + @window }
  }

  oldest = try @waiting.first()
  oldest.began + @max_wait + @window
}

pub fn FlapPool.take_all(edit self) -> List<Flap> { replace(edit @waiting, []) }
