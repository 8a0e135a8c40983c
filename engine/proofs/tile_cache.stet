// What follows from the cache's claims.

part of tile_cache

// A cell that holds a reference has its own tile's picture for this frame in its slot.
pub proof fn holder_has_picture(cache: TileCache, world: World, memory: [u8], place: Place) {
  require cache.matches(world, memory), cache.holders.has(place)

  spec tile = world.cell_at(place).tile
  claim cache.holders[place] < cache.slots.count() and tile < world.tiles.size
  claim picture_in(memory, cache.holders[place]) == world.tiles[tile].picture_at(cache.frame)
}

pub proof fn map_is_ignored(cache: TileCache, world: World, before: [u8], after: [u8]) {
  require cache.matches(world, before)
  require same_bytes(before, after, 0, cache.slots.count() * picture_bytes)
  claim cache.matches(world, after)
}

// The slots that are stale on the next frame have tiles that really are due.
pub proof fn stale_slots_are_due(
  cache: TileCache,
  world: World,
  hardware: Hardware,
  memory: [u8],
  area: Rect,
  frame: Size,
) {
  require cache.matches(world, memory), cache.pins.is_empty(), frame <= cache.frame + 1
  require every holder, _ in cache.holders { area.has(holder) }

  spec bytes = cache.due_count(frame) * (hardware.setup_cost + 32)
  claim is_owed_to_water(world, hardware, area, frame, bytes)

  stale = cache.animated.filter(slot => cache.stale_at[slot] <= frame)
  owed_for(world, hardware, area, frame, stale.map(slot => cache.slots.tile_in(slot) else 0))
}

proof fn owed_for(world: World, hardware: Hardware, area: Rect, frame: Int, tiles: List<u32>) {
  require tiles.size <= Size.max_items(), are_due(world, area, frame, tiles)
  claim is_owed_to_water(world, hardware, area, frame, tiles.size * (hardware.setup_cost + 32))
}

// The cache runs out of room only where the art really is too varied.
pub proof fn no_room_is_too_varied(
  cache: TileCache,
  world: World,
  hardware: Hardware,
  memory: [u8],
  place: Place,
  area: Rect,
) {
  spec tile = world.cell_at(place).tile

  require cache.matches(world, memory), cache.has_limits(hardware)
  require cache.has_no_room_for(world, tile)
  require area.has(place), every holder, _ in cache.holders { area.has(holder) }

  claim is_crowded(world, hardware, area, cache.pins)
  claim if cache.pins.is_empty() { is_too_varied(world, hardware, area) }

  // The tiles in use are pinned or appear in the area, and with the new one they're too many.
  prove every slot: Slot {
    if slot < cache.slots.count() and cache.slots.references(slot) > 0 {
      cache.slots.tile_in(slot) is some(held)
        and (appears(world, area, held) or is_pinned(cache.pins, held))
    }
  }

  in_use = if world.tiles[tile].is_animated() and cache.animated.size >= cache.max_animated {
    cache.animated
  } else {
    range_list(0, cache.slots.count()).map(slot => u16(slot))
  }

  tiles = in_use.map(slot => cache.slots.tile_in(slot) else 0) + [tile]
  crowded_by(world, hardware, area, cache.pins, tiles)
  if cache.pins.is_empty() { shown_by(world, hardware, area, tiles) }
}

proof fn crowded_by(world: World, hardware: Hardware, area: Rect, pins: [Pin], tiles: List<u32>) {
  require tiles.size <= Size.max_items(), are_too_many(world, hardware, tiles)
  require every tile in tiles { appears(world, area, tile) or is_pinned(pins, tile) }
  claim is_crowded(world, hardware, area, pins)
}

pub proof fn larger_is_crowded(
  world: World,
  hardware: Hardware,
  area: Rect,
  larger: Rect,
  pins: [Pin],
) {
  require is_crowded(world, hardware, area, pins), larger.contains(area)
  claim is_crowded(world, hardware, larger, pins)
}

// Pins on an area's old tiles crowd a part of it only if its old and new tiles are too varied.
pub proof fn crowded_by_old_tiles(
  before: World,
  after: World,
  hardware: Hardware,
  part: Rect,
  area: Rect,
  pins: [Pin],
) {
  require area.contains(part), every pin in pins { appears(before, area, pin.tile) }
  claim if is_crowded(after, hardware, part, pins) { are_too_varied(before, after, hardware, area) }
}

// Nor does counting a strip's tiles refuse it unless the art really is too varied.
pub proof fn too_many_more_is_too_varied(
  cache: TileCache,
  world: World,
  hardware: Hardware,
  memory: [u8],
  strip: Rect,
  area: Rect,
  more: List<u32>,
) {
  require cache.matches(world, memory), cache.has_limits(hardware)
  require cache.are_too_many_more(world, strip, more), cache.pins.is_empty()
  require area.contains(strip), every holder, _ in cache.holders { area.has(holder) }

  claim is_too_varied(world, hardware, area)

  prove every slot: Slot {
    if slot < cache.slots.count() and cache.slots.references(slot) > 0 {
      cache.slots.tile_in(slot) is some(held) and appears(world, area, held)
    }
  }

  prove all_appear(world, area, more)

  if cache.slots.in_use + more.size > cache.slots.count() {
    tiles = cache.slots.used().map(slot => cache.slots.tile_in(slot) else 0) + more
    prove are_too_many(world, hardware, tiles)
    prove all_appear(world, area, tiles)
    shown_by(world, hardware, area, tiles)
  } else {
    tiles = cache.animated.map(slot => cache.slots.tile_in(slot) else 0)
      + more.filter(tile => is_animated(world, tile))
    prove are_too_many(world, hardware, tiles)
    prove all_appear(world, area, tiles)
    shown_by(world, hardware, area, tiles)
  }
}
