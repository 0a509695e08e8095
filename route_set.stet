// A set of routes in which one session's can be found without looking at any other's.

import ./routes { Block, Route, is_before }

pub type RouteSet { blocks: Map<u64, Set<Block>> }

pub spec fn RouteSet.has(self, route: Route) -> Bool {
  @blocks.get(route.session) is some(blocks) and blocks.has(route.block)
}

pub fn RouteSet.new() -> RouteSet { RouteSet { blocks: Map() } }

pub fn RouteSet.add(edit self, route: Route) {
  @blocks.get_or_insert(route.session, Set()).add(route.block)
}

pub fn RouteSet.remove(edit self, route: Route) {
  edit blocks = @blocks.get(route.session) else return
  blocks.swap_remove(route.block)
  if blocks.is_empty() { @blocks.swap_remove(route.session) }
}

// The blocks of the session's routes: IPv4 first, then by address, then shortest first.
pub fn RouteSet.blocks_of(self, session: u64) -> List<Block> {
  claim every block: Block { result.has(block) == @has(Route { session, block }) }

  blocks = @blocks.get(session) else return []
  var sorted = blocks.keys()
  sorted.sort_with(is_before)
  sorted
}
