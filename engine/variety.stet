// What claims mean by art that's too varied. It says nothing of how the engine finds that out.

import ./geometry { Place, Rect }
import ./hardware { Hardware }
import ./world { Change, World }

// Whether an area has more different tiles, or more animated ones, than the hardware allows.
pub spec fn is_too_varied(world: World, hardware: Hardware, area: Rect) -> Bool {
  opaque

  any tiles: List<u32> {
    are_too_many(world, hardware, tiles) and all_appear(world, area, tiles)
  }
}

pub spec fn are_too_many(world: World, hardware: Hardware, tiles: [u32]) -> Bool {
  tiles.all_distinct(tile => tile)
    and (tiles.size > hardware.slots
      or (tiles.size > hardware.max_animated()
        and every tile in tiles { is_animated(world, tile) }))
}

pub spec fn is_animated(world: World, tile: u32) -> Bool {
  tile < world.tiles.size and world.tiles[tile].pictures.size > 1
}

pub spec fn all_appear(world: World, area: Rect, tiles: [u32]) -> Bool {
  every tile in tiles { appears(world, area, tile) }
}

pub spec fn appears(world: World, area: Rect, tile: u32) -> Bool {
  any place: Place { area.has(place) and world.cell_at(place).tile == tile }
}

// The same, for the map as it would be after a change.
pub spec fn would_be_too_varied(
  world: World,
  change: Change,
  hardware: Hardware,
  area: Rect,
) -> Bool {
  opaque

  any tiles: List<u32> {
    are_too_many(world, hardware, tiles) and all_would_appear(world, change, area, tiles)
  }
}

pub spec fn all_would_appear(world: World, change: Change, area: Rect, tiles: [u32]) -> Bool {
  every tile in tiles { would_appear(world, change, area, tile) }
}

pub spec fn would_appear(world: World, change: Change, area: Rect, tile: u32) -> Bool {
  any place: Place {
    area.has(place) and world.cell_after(change, place).tile == tile
  }
}

// The same, for an area's old tiles and its new ones together.
pub spec fn are_too_varied(before: World, after: World, hardware: Hardware, area: Rect) -> Bool {
  opaque

  any tiles: List<u32> {
    are_too_many(after, hardware, tiles)
      and every tile in tiles { appears(before, area, tile) or appears(after, area, tile) }
  }
}

pub proof fn as_it_would_be(
  made: World,
  world: World,
  change: Change,
  hardware: Hardware,
  area: Rect,
) {
  require made.is_after(world, change), world.bounds().contains(area)
  claim is_too_varied(made, hardware, area) == would_be_too_varied(world, change, hardware, area)
}

pub proof fn only_its_cells_count(
  world: World,
  a: Change,
  b: Change,
  hardware: Hardware,
  area: Rect,
) {
  require every place: Place {
    if area.has(place) { world.cell_after(a, place) == world.cell_after(b, place) }
  }

  claim would_be_too_varied(world, a, hardware, area)
    == would_be_too_varied(world, b, hardware, area)
}

// Where nothing has changed, the two mean the same.
pub proof fn old_tiles_count(before: World, after: World, hardware: Hardware, area: Rect) {
  require after.has_same_tiles_and_size(before)

  spec together = are_too_varied(before, after, hardware, area)
  claim if is_too_varied(before, hardware, area) { together }
  claim if identical(after, before) and together { is_too_varied(after, hardware, area) }
}

proof fn would_be_shown_by(
  world: World,
  change: Change,
  hardware: Hardware,
  area: Rect,
  tiles: List<u32>,
) {
  require tiles.size <= Size.max_items()
  require are_too_many(world, hardware, tiles), all_would_appear(world, change, area, tiles)
  claim would_be_too_varied(world, change, hardware, area)
}

pub proof fn shown_by(world: World, hardware: Hardware, area: Rect, tiles: List<u32>) {
  require tiles.size <= Size.max_items()
  require are_too_many(world, hardware, tiles), all_appear(world, area, tiles)
  claim is_too_varied(world, hardware, area)
}

pub proof fn larger_is_too_varied(world: World, hardware: Hardware, area: Rect, larger: Rect) {
  require is_too_varied(world, hardware, area), larger.contains(area)
  claim is_too_varied(world, hardware, larger)
}

// Given a list of an area's different tiles, counting them says whether it's too varied.
pub proof fn counts_decide(
  world: World,
  change: Change,
  hardware: Hardware,
  area: Rect,
  seen: List<u32>,
) {
  require seen.size <= Size.max_items(),
    seen.all_distinct(tile => tile),
    all_would_appear(world, change, area, seen)
  require every place: Place {
    if area.has(place) { seen.has(world.cell_after(change, place).tile) }
  }

  claim would_be_too_varied(world, change, hardware, area)
    == (seen.size > hardware.slots
      or seen.count(tile => is_animated(world, tile)) > hardware.max_animated())

  animated = seen.filter(tile => is_animated(world, tile))
  if seen.size > hardware.slots {
    // These tiles are the ones that show it, and so are the animated ones below.
    would_be_shown_by(world, change, hardware, area, seen)
  } else if animated.size > hardware.max_animated() {
    would_be_shown_by(world, change, hardware, area, animated)
  } else {
    prove every tiles: List<u32> {
      if all_would_appear(world, change, area, tiles) { not are_too_many(world, hardware, tiles) }
    } by {
      pigeonhole(tiles, tile => tile, seen)
      pigeonhole(tiles, tile => tile, animated)
    }
  }
}
