// How a Condenser's parts agree with each other. A caller never sees this, but the proofs of what
// churn.stet promises rely on it. None of this is built.

part of churn

spec fn Condenser.parts_have_the_settings(self) -> Bool {
  0s < @settings.window <= @settings.quiet <= @settings.max_wait
    and @table.quiet == @settings.quiet
    and @table.max_wait == @settings.max_wait
    and @pool.window == @settings.window
    and @flaps.max_wait == @settings.max_wait
    and @flaps.window == @settings.window
}

// Nothing has happened later than the clock, each change waits a window from when it settled, and
// no route that's still settling can flap before the oldest flap did.
spec fn Condenser.parts_keep_time(self) -> Bool {
  @table.loads.are_as_of(@clock)
    and (every _, episode in @table.settling { @has_reached(episode.ended) })
    and (every _, entry in @pool.waiting {
      @has_reached(entry.change.settled_at)
        and entry.deadline == entry.change.settled_at + @settings.window
    })
    and (every flap in @flaps.waiting { @has_reached(@flaps.ran_out_at(flap)) })
    and if @flaps.waiting.first() is some(oldest) {
      every route, episode in @table.settling {
        @flaps.ran_out_at(oldest) <= @table.settles_at(route, episode)
      }
    }
}

spec fn Condenser.has_reached(self, time: Moment) -> Bool {
  @clock is some(clock) and time <= clock
}

spec fn Condenser.reach_counts_routes_to(self, block: Block) -> Bool {
  @reach.settled_to(block) == @table.settled_to(block)
    and @reach.tried_to(block) == @table.tried_to(block)
}

// If the incidents are wrong about the block, a change is waiting that will put them right.
spec fn Condenser.reach_knows_what_was_told_of(self, block: Block) -> Bool {
  @pool.has_change_to(block)
    or seems_reachable(@finished(), block) == @reach.is_settled_or_spared(block)
}

spec fn Condenser.reach_knows_if_listed(self, block: Block) -> Bool {
  (@reach.listed_since(block) is not none) == stands_listed(@finished(), block)
}
