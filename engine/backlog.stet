// The changes that have been accepted, and haven't landed yet.

import ./geometry { Place }
import ./world { Cell, Change, World }

pub type Backlog {
  pub readonly waiting: Deque<Change> = Deque(),
  pub readonly landed: Int = 0,
  cell_count: Int = 0,

  // The last cell that each place has been given, since there was last no change waiting.
  pub readonly planned: Change = Map(),
}
  claim @landed >= 0 and @landed + @waiting.size <= Int.max_value()
  claim @cell_count == @waiting.items().sum(change => change.size)
  claim @waiting.size > 0 or @planned.is_empty()
  claim every change in @waiting.items() {
    every place: Place { @planned.has(place) or not change.has(place) }
  }

// What a place that has `cell` will have once some changes are made, in order.
pub spec fn after_all(changes: [Change], place: Place, cell: Cell) -> Cell {
  last = changes.last() else return cell
  last.get(place) else after_all(changes[..changes.size - 1], place, cell)
}

proof fn after_both(first: [Change], then: [Change], place: Place, cell: Cell) {
  claim after_all(first + then, place, cell)
    == after_all(then, place, after_all(first, place, cell))
}

// Whether the waiting changes can all be made to a world, and `planned` is what they come to.
pub spec fn Backlog.suits(self, world: World) -> Bool {
  opaque

  (every change in @waiting.items() { world.allows(change) })
    and world.allows(@planned)
    and world.has_numbers_for(@cell_count)
    and every place: Place {
      if world.bounds().has(place) {
        world.cell_after(@planned, place)
          == after_all(@waiting.items(), place, world.cell_at(place))
      }
    }
}

// Whether some of an earlier backlog's oldest changes have landed, each one whole, and those are
// the only difference between two worlds.
pub spec fn Backlog.has_landed(self, earlier: Backlog, before: World, after: World) -> Bool {
  opaque

  count = @landed - earlier.landed
  changes = earlier.waiting.items()
  0 <= count <= changes.size
    and identical(@waiting.items(), changes[count..])
    and after.has_same_tiles_and_size(before)
    and (count > 0 or identical(after, before))
    and every place: Place {
      if before.bounds().has(place) {
        after.cell_at(place) == after_all(changes[..count], place, before.cell_at(place))
      }
    }
}

pub proof fn landings_add_up(
  first: Backlog,
  middle: Backlog,
  last: Backlog,
  before: World,
  between: World,
  after: World,
) {
  require middle.has_landed(first, before, between), last.has_landed(middle, between, after)
  claim last.has_landed(first, before, after)

  earlier = first.waiting.items()[..middle.landed - first.landed]
  later = middle.waiting.items()[..last.landed - middle.landed]
  prove every place: Place {
    if before.bounds().has(place) {
      after.cell_at(place) == after_all(earlier + later, place, before.cell_at(place))
    }
  } by {
    after_both(earlier, later, place, before.cell_at(place))
  }
}

pub fn Backlog.new() -> Backlog { Backlog {} }

pub fn Backlog.is_empty(self) -> Bool { @waiting.is_empty() }

// Returns the change's number.
pub fn Backlog.accept(edit self, world: World, take change: Change) -> Int {
  // A block's number has 32 bits, which is enough for 128 GB of them.
  require max(world.chunks.size, world.blocks.size) + @cell_count + change.size <= 1 << 32
  proved require @suits(world), world.allows(change)
  claim @suits(world) and identical(@waiting.items(), old @waiting.items() + [old change])
  claim @landed == old @landed and result == @landed + @waiting.size
  claim every place: Place {
    @planned.get(place) == ((old change).get(place) else (old @planned).get(place))
  }

  for place, cell in change { @planned[place] = cell }
  @cell_count += change.size
  @waiting.push_back(change)
  @landed + @waiting.size
}

pub fn Backlog.land_oldest(edit self, edit world: World) {
  proved require @suits(world), not @is_empty()
  claim never panics
  claim @suits(world) and @has_landed(old self, old world, world)
  claim @landed == old @landed + 1 and @waiting.size == old @waiting.size - 1
  claim world.is_after(old world, (old @waiting.items())[0])

  change = @waiting.pop_front() else panic("a change is waiting")
  world.apply(change)
  @cell_count -= change.size
  @landed += 1
  prove every place: Place {
    if world.bounds().has(place) {
      after_all(@waiting.items(), place, world.cell_at(place))
        == (old world).cell_after(@planned, place)
    }
  } by {
    after_both([change], @waiting.items(), place, (old world).cell_at(place))
  }

  if @waiting.is_empty() { @planned = Map() }
}

pub fn Backlog.land_all(edit self, edit world: World) {
  proved require @suits(world)
  claim never panics
  claim terminates
  claim @suits(world) and @has_landed(old self, old world, world)
  claim @is_empty() and world.is_after(old world, old @planned)

  while not @is_empty() {
    invariant @suits(world) and @has_landed(old self, old world, world)
    decreases @waiting.size

    @land_oldest(edit world)
  }
}
