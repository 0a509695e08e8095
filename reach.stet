// Keeps track of which blocks any session has a route to.

import ./routes { Block, Change, touches }

// A block is unreachable exactly when it isn't in the map.
pub type Reach { blocks: Map<Block, Routes> }
  claim every _, routes in @blocks { routes.settled + routes.settling > 0 }

type Routes {
  // How many of the block's routes have a settled path, and how many are settling. One can be both.
  settled: Size = 0,
  settling: Size = 0,
  // An incident left the block out only because a new route to it was still settling.
  is_in_doubt: Bool = false,
}

pub spec fn Reach.settled_to(self, block: Block) -> Int { @blocks.get(block)?.settled else 0 }

pub spec fn Reach.settling_to(self, block: Block) -> Int { @blocks.get(block)?.settling else 0 }

// The block has a settled route, or was given the benefit of the doubt.
pub spec fn Reach.is_trusted(self, block: Block) -> Bool {
  @blocks.get(block) is some(routes) and (routes.settled > 0 or routes.is_in_doubt)
}

pub spec fn Reach.differs_only_at(self, before: Reach, block: Block) -> Bool {
  every other: Block {
    other == block or @blocks.get(other) == before.blocks.get(other)
  }
}

pub fn Reach.new() -> Reach { Reach { blocks: Map() } }

// Notes that a route to the block has begun to settle.
pub fn Reach.unsettle(edit self, block: Block) {
  @blocks.get_or_insert(block, Routes {}).settling += 1
}

// Notes that a route has settled on something new.
pub fn Reach.settle_changed(edit self, change: Change) {
  spec block = change.route.block
  claim @differs_only_at(old self, block)
    and @settling_to(block) == (old self).settling_to(block) - 1
  claim @settled_to(block)
    == (old self).settled_to(block) + Int(change.after is not none) - Int(change.before is not none)

  edit routes = @blocks[change.route.block]
  routes.settling -= 1
  routes.settled += Int(change.after is not none) - Int(change.before is not none)
  routes.is_in_doubt = false  // This change's incident will look at the block again.
  if routes.are_gone() { @blocks.swap_remove(change.route.block) }
}

// Notes that a route to the block has settled back to what it was. Returns true if that leaves the
// block unreachable after an incident gave it the benefit of the doubt. No change will report that,
// so the caller has to.
pub fn Reach.settle_unchanged(edit self, block: Block) -> Bool {
  claim @differs_only_at(old self, block)
    and @settling_to(block) == (old self).settling_to(block) - 1
  claim @settled_to(block) == (old self).settled_to(block)
  claim result == ((old self).is_trusted(block) and @settled_to(block) + @settling_to(block) == 0)
  claim @is_trusted(block) == ((old self).is_trusted(block) and not result)

  edit routes = @blocks[block]
  routes.settling -= 1
  if not routes.are_gone() { return false }

  was_in_doubt = routes.is_in_doubt
  @blocks.swap_remove(block)
  was_in_doubt
}

// Returns the unreachable blocks of an incident's changes, once each.
pub fn Reach.report(edit self, changes: [Change]) -> List<Block> {
  claim every block: Block {
    @settled_to(block) == (old self).settled_to(block)
      and @settling_to(block) == (old self).settling_to(block)
  }

  claim every block: Block {
    result.has(block) == (touches(changes, block) and @settled_to(block) + @settling_to(block) == 0)
  }

  claim every block: Block {
    @is_trusted(block)
      == if touches(changes, block) { not result.has(block) } else { (old self).is_trusted(block) }
  }

  var unreachable = Set<Block>()
  for at, change in changes {
    invariant every block: Block {
      @settled_to(block) == (old self).settled_to(block)
        and @settling_to(block) == (old self).settling_to(block)
    }

    invariant every block: Block {
      unreachable.has(block) == (touches(changes[..at], block) and not @blocks.has(block))
    }

    invariant every block: Block {
      @is_trusted(block)
        == if touches(changes[..at], block) {
          @blocks.has(block)
        } else {
          (old self).is_trusted(block)
        }
    }

    if edit @blocks.get(change.route.block) is some(routes) {
      routes.is_in_doubt = routes.settled == 0
    } else {
      unreachable.add(change.route.block)
    }
  }

  unreachable.into_list()
}

fn Routes.are_gone(self) -> Bool { @settled == 0 and @settling == 0 }
