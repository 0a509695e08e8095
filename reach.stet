// Keeps track of which blocks any session has a route to. A session has one if it has a settled
// path, or else is trying one, which means that its last word on the block was an announcement.
// It also keeps the blocks that incidents have left as unreachable.
//
// A block is *spared* if an incident left it off its list only because routes to it were being
// tried. It stays so until one of its routes settles on a path, or the last is withdrawn.

import ./routes { Block, Change, is_before, touches }

// A block that's still unreachable. `since` is when the incident that began its listing finished.
pub data Outage { block: Block, since: Moment }

pub type Reach {
  // A block is unreachable exactly when it isn't in this map.
  blocks: Map<Block, Routes>,
  // The unreachable blocks that stand listed, and since when.
  out: Map<Block, Moment>,
}
  claim every _, routes in @blocks { routes.settled + routes.tried > 0 }
  claim every block, _ in @out { not @blocks.has(block) }

type Routes {
  // How many of the block's routes have a settled path, and how many others are being tried.
  settled: Size = 0,
  tried: Size = 0,
  is_spared: Bool = false,
  // The block stands listed, since no incident has yet told of these routes. It mustn't be called
  // unreachable while it has them, so its time is kept here, in case they come to nothing.
  listed_since: Moment? = none,
}

pub spec fn Reach.settled_to(self, block: Block) -> Int { @blocks.get(block)?.settled else 0 }

pub spec fn Reach.tried_to(self, block: Block) -> Int { @blocks.get(block)?.tried else 0 }

pub spec fn Reach.is_settled_or_spared(self, block: Block) -> Bool {
  @blocks.get(block) is some(routes) and (routes.settled > 0 or routes.is_spared)
}

// Since when the block has stood listed, whether or not it has a route again.
pub spec fn Reach.listed_since(self, block: Block) -> Moment? {
  if @blocks.get(block) is some(routes) { routes.listed_since } else { @out.get(block) }
}

pub spec fn Reach.differs_only_at(self, before: Reach, block: Block) -> Bool {
  every other: Block {
    other == block
      or (@blocks.get(other) == before.blocks.get(other)
        and @out.get(other) == before.out.get(other))
  }
}

pub fn Reach.new() -> Reach { Reach { blocks: Map(), out: Map() } }

// The blocks that stand listed and have no route: IPv4 first, then by address, then shortest first.
pub fn Reach.outages(self) -> List<Outage> {
  claim every block: Block {
    result.count(outage => outage.block == block)
      == Int(@listed_since(block) is not none and @settled_to(block) + @tried_to(block) == 0)
  }

  claim every outage in result { @listed_since(outage.block) == outage.since }

  var outages = @out.map((block, since) => Outage { block, since })
  prove every block: Block {
    outages.count(outage => outage.block == block) == Int(@out.has(block))
  }

  outages.sort_with((a, b) => is_before(a.block, b.block))
  outages
}

// Notes that a route to the block is being tried.
pub fn Reach.begin_trial(edit self, block: Block) {
  claim every other: Block {
    @settled_to(other) == (old self).settled_to(other)
      and @tried_to(other) == (old self).tried_to(other) + Int(other == block)
      and @is_settled_or_spared(other) == (old self).is_settled_or_spared(other)
      and @listed_since(other) == (old self).listed_since(other)
  }

  listed_since = @out.swap_remove(block)
  @blocks.get_or_insert(block, Routes { listed_since }).tried += 1
}

// Notes that a route that was being tried has been withdrawn. Returns true if that leaves a spared
// block unreachable. No change will report that, so the caller has to, in an incident that finishes
// `now`.
pub fn Reach.abandon_trial(edit self, block: Block, now: Moment) -> Bool {
  claim @differs_only_at(old self, block) and @tried_to(block) == (old self).tried_to(block) - 1
  claim @settled_to(block) == (old self).settled_to(block)
  claim result
    == ((old self).is_settled_or_spared(block) and @settled_to(block) + @tried_to(block) == 0)
  claim @is_settled_or_spared(block) == ((old self).is_settled_or_spared(block) and not result)
  claim @listed_since(block)
    == if result { (old self).listed_since(block) else now } else { (old self).listed_since(block) }

  edit routes = @blocks[block]
  routes.tried -= 1
  if not routes.are_gone() { return false }

  was_spared = routes.is_spared
  remove(block, edit @blocks, edit @out)
  if was_spared { @list(block, now) }
  was_spared
}

// Notes that a route has settled on something new.
pub fn Reach.settle(edit self, change: Change) {
  spec block = change.route.block
  claim @differs_only_at(old self, block)
    and @tried_to(block) == (old self).tried_to(block) - Int(change.before is none)
  claim @settled_to(block)
    == (old self).settled_to(block) + Int(change.after is not none) - Int(change.before is not none)
  claim @listed_since(block) == (old self).listed_since(block)

  edit routes = @blocks[change.route.block]
  if change.before is none { routes.tried -= 1 }
  routes.settled += Int(change.after is not none) - Int(change.before is not none)
  routes.is_spared = false  // This change's incident will look at the block again.
  if routes.are_gone() { remove(change.route.block, edit @blocks, edit @out) }
}

// Returns the unreachable blocks of the changes of an incident that finishes `now`, once each.
pub fn Reach.report(edit self, changes: [Change], now: Moment) -> List<Block> {
  claim every block: Block {
    @settled_to(block) == (old self).settled_to(block)
      and @tried_to(block) == (old self).tried_to(block)
  }

  claim every block: Block {
    result.has(block) == (touches(changes, block) and @settled_to(block) + @tried_to(block) == 0)
  }

  claim every block: Block {
    @is_settled_or_spared(block)
      == if touches(changes, block) {
        not result.has(block)
      } else {
        (old self).is_settled_or_spared(block)
      }
  }

  claim every block: Block {
    @listed_since(block)
      == if result.has(block) {
        some((old self).listed_since(block) else now)
      } else if touches(changes, block) {
        none
      } else {
        (old self).listed_since(block)
      }
  }

  var unreachable = Set<Block>()
  for at, change in changes {
    invariant every block: Block {
      @settled_to(block) == (old self).settled_to(block)
        and @tried_to(block) == (old self).tried_to(block)
    }

    invariant every block: Block {
      unreachable.has(block) == (touches(changes[..at], block) and not @blocks.has(block))
    }

    invariant every block: Block {
      @is_settled_or_spared(block)
        == if touches(changes[..at], block) {
          @blocks.has(block)
        } else {
          (old self).is_settled_or_spared(block)
        }
    }

    invariant every block: Block {
      @listed_since(block)
        == if unreachable.has(block) {
          some((old self).listed_since(block) else now)
        } else if touches(changes[..at], block) {
          none
        } else {
          (old self).listed_since(block)
        }
    }

    if edit @blocks.get(change.route.block) is some(routes) {
      routes.is_spared = routes.settled == 0
      routes.listed_since = none
    } else {
      unreachable.add(change.route.block)
      @list(change.route.block, now)
    }
  }

  unreachable.into_list()
}

// Notes that the block has lost its last route.
fn remove(block: Block, edit blocks: Map<Block, Routes>, edit out: Map<Block, Moment>) {
  if blocks.swap_remove(block)?.listed_since is some(since) { out[block] = since }
}

// A block that already stands listed keeps its time.
fn Reach.list(edit self, block: Block, now: Moment) {
  proved require not @blocks.has(block)

  if not @out.has(block) { @out[block] = now }
}

fn Routes.are_gone(self) -> Bool { @settled == 0 and @tried == 0 }
