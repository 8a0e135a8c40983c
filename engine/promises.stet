// The words that the streamer's claims use for what a player and a console can see.

part proofs/promises

import ./display { entry_at, picture_in, pixel_at, pixel_of }
import ./geometry { Place, Point, Rect }
import ./hardware { Hardware }
import ./variety { appears, is_too_varied }
import ./world { World }

// Whether video memory has each cell of an area as the map has it: its flips, its palette, and a
// slot with its tile's picture for this frame. Copies of a tile therefore have the same picture.
pub spec fn shows(world: World, hardware: Hardware, memory: [u8], area: Rect, frame: Int) -> Bool {
  every place: Place {
    if area.has(place) { shows_cell(world, hardware, memory, place, frame) }
  }
}

pub spec fn shows_cell(
  world: World,
  hardware: Hardware,
  memory: [u8],
  place: Place,
  frame: Int,
) -> Bool {
  opaque

  cell = world.cell_at(place)
  entry = entry_at(hardware, memory, place)
  entry / 1024 == Int(cell.flip_x) + Int(cell.flip_y) * 2 + cell.palette * 4
    and entry % 1024 < hardware.slots
    and cell.tile < world.tiles.size
    and picture_in(memory, entry % 1024) == world.tiles[cell.tile].picture_at(frame)
}

// Whether the slot that each cell of an area had in `before` still has that cell's tile in `after`.
pub spec fn keeps_slots(
  world: World,
  hardware: Hardware,
  before: [u8],
  after: [u8],
  area: Rect,
  frame: Int,
) -> Bool {
  opaque

  every place: Place {
    if area.has(place) {
      world.tiles.get(world.cell_at(place).tile) is some(tile)
        and picture_in(after, entry_at(hardware, before, place) % 1024) == tile.picture_at(frame)
    }
  }
}

// Whether each cell of an area that's the same in both worlds has the same entry in both memories.
pub spec fn keeps_entries(
  old_world: World,
  new_world: World,
  hardware: Hardware,
  before: [u8],
  after: [u8],
  area: Rect,
) -> Bool {
  every place: Place {
    if area.has(place) and new_world.cell_at(place) == old_world.cell_at(place) {
      entry_at(hardware, after, place) == entry_at(hardware, before, place)
    }
  }
}

// Whether some bytes are one redraw each for different tiles of an area that are due on a frame.
pub spec fn is_owed_to_water(
  world: World,
  hardware: Hardware,
  area: Rect,
  frame: Int,
  bytes: Int,
) -> Bool {
  opaque

  any tiles: List<u32> {
    are_due(world, area, frame, tiles) and bytes == tiles.size * (hardware.setup_cost + 32)
  }
}

pub spec fn are_due(world: World, area: Rect, frame: Int, tiles: [u32]) -> Bool {
  tiles.all_distinct(tile => tile) and every tile in tiles {
    appears(world, area, tile) and tile < world.tiles.size and world.tiles[tile].is_due(frame)
  }
}

// The pixel that the map has at a position in the world, on one frame.
pub spec fn map_pixel(world: World, x: Int, y: Int, frame: Int) -> Int {
  opaque

  cell = world.cell_at(Place { column: Int.of(x / 8) else 0, row: Int.of(y / 8) else 0 })
  tile = world.tiles.get(cell.tile) else return 0
  across = if cell.flip_x { 7 - x % 8 } else { x % 8 }
  down = if cell.flip_y { 7 - y % 8 } else { y % 8 }
  byte = tile.picture_at(frame).get(down * 4 + across / 2) else 0
  cell.palette * 16 + if across % 2 == 0 { byte % 16 } else { byte / 16 }
}

// Where one frame at top speed would take the camera, if nothing held it up.
pub spec fn asked_for(
  world: World,
  hardware: Hardware,
  from: Point,
  target: Point,
  speed: u16,
) -> Point {
  require hardware.is_inside(world, from)
  claim hardware.is_inside(world, result)

  Point {
    x: step_toward(
      from.x,
      min(max(target.x, 0), (world.chunks_across * 16 - hardware.screen_columns) * 8),
      speed,
    ),
    y: step_toward(
      from.y,
      min(max(target.y, 0), (world.chunks_down * 16 - hardware.screen_rows) * 8),
      speed,
    ),
  }
}

spec fn step_toward(from: Int, to: Int, pixels: Int) -> Int {
  min(max(to, from - pixels), from + pixels)
}

pub spec fn is_between(from: Point, point: Point, to: Point) -> Bool {
  min(from.x, to.x) <= point.x <= max(from.x, to.x)
    and min(from.y, to.y) <= point.y <= max(from.y, to.y)
}

// Whether each axis went as far as it was asked, or else one more pixel along it wouldn't fit.
pub spec fn went_as_far_as_fits(
  world: World,
  hardware: Hardware,
  from: Point,
  stopped: Point,
  asked: Point,
) -> Bool {
  across = Point { ..stopped, x: step_toward(stopped.x, asked.x, 1) }
  down = Point { ..stopped, y: step_toward(stopped.y, asked.y, 1) }
  (stopped.x == asked.x or cannot_hold(world, hardware, from, across))
    and (stopped.y == asked.y or cannot_hold(world, hardware, from, down))
}

// Whether the rectangle around two views is too large for the screen map, or too varied.
spec fn cannot_hold(world: World, hardware: Hardware, from: Point, to: Point) -> Bool {
  area = hardware.view_at(from).union(hardware.view_at(to))
  not hardware.map_fits(area) or is_too_varied(world, hardware, area)
}

// Whether a straight step of one pixel is too varied, along each axis that's asked to move.
pub spec fn is_walled_in(world: World, hardware: Hardware, from: Point, asked: Point) -> Bool {
  across = Point { ..from, x: step_toward(from.x, asked.x, 1) }
  down = Point { ..from, y: step_toward(from.y, asked.y, 1) }
  (from.x == asked.x or is_too_varied(world, hardware, hardware.view_at(across)))
    and (from.y == asked.y or is_too_varied(world, hardware, hardware.view_at(down)))
}

// The cells that a move crosses, and `lookahead` more columns and rows in its direction, as far as
// the screen map and the world go.
pub spec fn strips_ahead(
  bounds: Rect,
  hardware: Hardware,
  from: Point,
  to: Point,
  lookahead: u16,
) -> Rect {
  here = hardware.view_at(from)
  there = hardware.view_at(to)
  Rect {
    left: if to.x < from.x {
      max(max(there.left - lookahead, here.right - hardware.map_columns), bounds.left)
    } else {
      here.left
    },
    top: if to.y < from.y {
      max(max(there.top - lookahead, here.bottom - hardware.map_rows), bounds.top)
    } else {
      here.top
    },
    right: if to.x > from.x {
      min(min(there.right + lookahead, here.left + hardware.map_columns), bounds.right)
    } else {
      here.right
    },
    bottom: if to.y > from.y {
      min(min(there.bottom + lookahead, here.top + hardware.map_rows), bounds.bottom)
    } else {
      here.bottom
    },
  }
}

// An area and the cells that touch it.
pub spec fn with_border(bounds: Rect, area: Rect) -> Rect {
  require bounds.contains(area), area.left <= area.right, area.top <= area.bottom

  Rect {
    left: max(area.left - 1, bounds.left),
    top: max(area.top - 1, bounds.top),
    right: min(area.right + 1, bounds.right),
    bottom: min(area.bottom + 1, bounds.bottom),
  }
}
