// The console's limits, and how its video memory is laid out: the tile slots first, and then the
// screen map, row by row.

import ./geometry { Place, Point, Rect, tile_size }
import ./world { World, picture_bytes }

// Addresses have 16 bits.
pub const video_memory_bytes = 1 << 16

// A screen map entry has 16 bits, of which 10 name a slot.
pub const entry_bytes = 2
pub const max_slots = 1 << 10

pub type Extent = Int where 1 <= it <= video_memory_bytes / entry_bytes
pub type SlotCount = Int where 1 <= it <= max_slots

pub data Hardware {
  // The screen's size, in tiles.
  screen_columns: Extent = 32,
  screen_rows: Extent = 28,

  // The size of the screen map, which wraps around at its edges.
  map_columns: Extent = 64,
  map_rows: Extent = 32,

  // How many tiles fit in tile memory.
  slots: SlotCount = 256,

  // How many bytes the transfer unit can move in each pause between frames.
  budget: u32 = 512,

  // How many bytes' worth of the pause it takes to start a transfer.
  setup_cost: u16 = 8,
}
  where map_columns > screen_columns and map_rows > screen_rows,
    "the screen map needs a column and a row more than the screen",
    slots * picture_bytes + map_columns * map_rows * entry_bytes <= video_memory_bytes,
    "the slots and the screen map must fit in 64 KB",
    Int(budget) >= Int(setup_cost) + picture_bytes, "a pause must be long enough for one tile"

// The bytes of a pause that it takes to send one tile's picture.
internal fn Hardware.tile_cost(self) -> Int { Int(@setup_cost) + picture_bytes }

// How many different animated tiles a view may have. Sooner or later they all change on one frame,
// and that pause has to have time for one more tile too, or the camera could starve.
pub fn Hardware.max_animated(self) -> Int { Int(@budget) / @tile_cost() - 1 }

pub proof fn max_animated_leaves_one_tile(hardware: Hardware) {
  spec per_tile = hardware.setup_cost + 32
  claim (hardware.max_animated() + 1) * per_tile <= hardware.budget
  claim (hardware.max_animated() + 2) * per_tile > hardware.budget
}

// The two ways in which art can be too varied.
pub type Limit = slots | animated_tiles

internal fn Hardware.allowed(self, limit: Limit) -> Int {
  match limit {
    :slots => @slots
    :animated_tiles => @max_animated()
  }
}

// The limit that's broken by this many different tiles, and animated ones. If both are, it's the
// slots.
internal fn Hardware.broken_limit(self, tiles: Int, animated: Int) -> Limit? {
  if tiles > @allowed(:slots) {
    :slots
  } else if animated > @allowed(:animated_tiles) {
    :animated_tiles
  } else {
    none
  }
}

internal fn Hardware.has_room_for(self, tiles: Int, animated: Int) -> Bool {
  @broken_limit(tiles, animated) is none
}

internal fn Hardware.memory_bytes(self) -> Int { @entry_address(0, @map_rows) }

internal fn Hardware.entry_address(self, map_column: Int, map_row: Int) -> Int {
  @slots * picture_bytes + (map_row * @map_columns + map_column) * entry_bytes
}

// Where the screen map has the entry for a place in the world.
internal spec fn Hardware.address_of(self, place: Place) -> Int {
  opaque

  claim @slots * picture_bytes <= result <= @memory_bytes() - entry_bytes and result % 2 == 0

  position = place.row.floor_mod(@map_rows) * @map_columns + place.column.floor_mod(@map_columns)
  @slots * picture_bytes + position * entry_bytes
}

internal fn Hardware.address_for(self, place: Place) -> Int {
  claim result == @address_of(place)
  claim never panics

  @entry_address(place.column.floor_mod(@map_columns), place.row.floor_mod(@map_rows))
}

// Whether an area is small enough not to wrap around onto itself in the screen map.
internal spec fn Hardware.map_fits(self, area: Rect) -> Bool {
  area.right - area.left <= @map_columns and area.bottom - area.top <= @map_rows
}

internal proof fn entries_are_apart(hardware: Hardware, area: Rect, a: Place, b: Place) {
  require hardware.map_fits(area), area.has(a), area.has(b), a != b
  claim (hardware.address_of(a) - hardware.address_of(b)).abs() >= entry_bytes

  // Different rows of the area wrap to different rows of the screen map.
  if a.row != b.row { wrap_apart(a.row, b.row, hardware.map_rows) }
}

proof fn wrap_apart(a: Int, b: Int, size: Int) {
  require a != b, -size < a - b < size
  claim a.floor_mod(size) != b.floor_mod(size)
}

// Counting on from a position in the screen map wraps around at its edge.
internal proof fn wrap_on(start: Int, steps: Int, size: Int) {
  require start >= 0, 0 <= steps <= size, size > 0

  spec sum = start % size + steps
  claim (start + steps) % size == if sum < size { sum } else { sum - size }
}

pub fn Hardware.screen_pixels(self) -> Int {
  @screen_columns * tile_size * @screen_rows * tile_size
}

// The cells that show, even in part, when the screen's top left corner is at `camera`.
internal fn Hardware.view_at(self, camera: Point) -> Rect {
  Rect {
    left: camera.x.floor_div(tile_size),
    top: camera.y.floor_div(tile_size),
    right: camera.x.ceil_div(tile_size) + @screen_columns,
    bottom: camera.y.ceil_div(tile_size) + @screen_rows,
  }
}

// A view has just the cells that overlap the screen's pixels.
pub proof fn view_is_what_shows(hardware: Hardware, camera: Point, place: Place) {
  claim hardware.view_at(camera).has(place)
    == (-8 < place.column * 8 - camera.x < hardware.screen_columns * 8
      and -8 < place.row * 8 - camera.y < hardware.screen_rows * 8)
}

// With this many spare columns and rows, the screen map holds any move at a speed.
pub proof fn spare_strips_hold_a_move(hardware: Hardware, speed: u16, from: Point, to: Point) {
  require 0 <= from.x <= 1 << 55, 0 <= from.y <= 1 << 55
  require (to.x - from.x).abs() <= speed, (to.y - from.y).abs() <= speed
  require hardware.map_columns - hardware.screen_columns >= (speed + 14) / 8
  require hardware.map_rows - hardware.screen_rows >= (speed + 14) / 8
  claim hardware.map_fits(hardware.view_at(from).union(hardware.view_at(to)))
}

pub data WorldTooSmall {}

WorldTooSmall is Shown {
  fn text(self) -> Text { "the world is smaller than the screen" }
}

internal fn Hardware.check_size(self, world: World) fails WorldTooSmall {
  if world.columns() < @screen_columns or world.rows() < @screen_rows { fail WorldTooSmall {} }
}

// Whether a camera's whole screen is inside the world.
internal spec fn Hardware.is_inside(self, world: World, camera: Point) -> Bool {
  0 <= camera.x <= (world.chunks_across * 16 - @screen_columns) * 8
    and 0 <= camera.y <= (world.chunks_down * 16 - @screen_rows) * 8
}

// Where the camera is when the screen is in the world's bottom right corner.
pub fn Hardware.last_camera(self, world: World) -> Point {
  Point {
    x: (world.columns() - @screen_columns) * tile_size,
    y: (world.rows() - @screen_rows) * tile_size,
  }
}
