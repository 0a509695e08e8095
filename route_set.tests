import random
import ./helpers { block, route }

test "a session's blocks come IPv4 first, then by address, then shortest first" {
  ordered: List<Block> = [
    Block { first: :v4(0), length: 0 },
    Block { first: :v4(0), length: 32 },
    Block { first: :v4(0x0A00_0000), length: 8 },
    Block { first: :v4(0xFFFF_FFFF), length: 32 },
    Block { first: :v6(0, 0), length: 0 },
    Block { first: :v6(0, 0xFFFF_0000_0000), length: 96 },
    Block { first: :v6(0, 1 << 63), length: 65 },
    Block { first: :v6(1, 0), length: 64 },
    Block { first: :v6(1 << 63, 0), length: 1 },
    Block { first: :v6(1 << 63, 0), length: 128 },
  ]

  var rng = random.new(u64(each(0..10))), shuffled = copy ordered, set = RouteSet()
  rng.shuffle(edit shuffled)
  for target in shuffled { set.add(Route { session: 1, block: target }) }
  set.add(route(2, 7))
  expect set.blocks_of(1) == ordered and set.blocks_of(2) == [block(7)]
}

test "a session with no routes takes no room" {
  var set = RouteSet()
  set.add(route(1, 0))
  set.remove(route(1, 0))
  set.remove(route(2, 0))
  expect set.blocks_of(1).is_empty() and set.blocks.is_empty()
}
