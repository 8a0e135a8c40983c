// Finds the places where the art is too varied for the hardware.
//
// A camera between tile edges sees a column and a row more than the screen's size. Every other view
// is part of one of those, so they're the only ones to check. Such a view is known by its origin,
// which is its top left cell, and the 256 whose origins are in one chunk are counted together.

import ./geometry { Place, Point, Rect, tile_size }
import ./hardware { Hardware, Limit, WorldTooSmall }
import ./nearby { TileSet, tiles_in }
import ./variety { counts_decide, is_animated, is_too_varied, would_appear, would_be_too_varied }
import ./world { Cell, Change, World, chunk_size }

// With the camera here, the screen needs more different tiles, or animated ones, than are allowed.
pub data Hotspot { camera: Point, limit: Limit, needed: Int, allowed: Int }

Hotspot is Shown {
  fn text(self) -> Text {
    what = match @limit {
      :slots => "tiles"
      :animated_tiles => "animated tiles"
    }

    "the view at ({@camera.x}, {@camera.y}) has {@needed} different {what}, and {@allowed} fit"
  }
}

// A set of a chunk's origins, with a word for each row and a bit for each column.
type Origins = [u16; chunk_size]

// A number for each of a chunk's origins, row by row.
type Counts = [u32; chunk_size * chunk_size]

const no_origins: Origins = [0; chunk_size]

type Surveyor {
  world: read World,
  hardware: Hardware,
  view_columns: Int,
  view_rows: Int,
  tiles_of_chunk: List<List<u32>>,
  is_animated: List<Bool>,

  // Scratch space. `nearby` has each tile that the current chunk's views may see.
  nearby: TileSet,
  seen_from: List<Origins>,
}

// Returns the hotspots in the map's order.
pub fn survey(world: World, hardware: Hardware) -> List<Hotspot> fails WorldTooSmall {
  hardware.check_size(world)

  var scratch = TileSet.new(world)
  var surveyor = Surveyor {
    world,
    hardware,
    view_columns: min(hardware.screen_columns + 1, world.columns()),
    view_rows: min(hardware.screen_rows + 1, world.rows()),
    tiles_of_chunk: world.chunks.map(chunk => tiles_in(world, chunk, edit scratch)),
    is_animated: world.tiles.map(tile => tile.is_animated()),
    nearby: TileSet.new(world),
    seen_from: List.filled(world.tiles.size, no_origins),
  }

  var hotspots = List<Hotspot>()
  origin_columns = world.columns() - surveyor.view_columns + 1
  origin_rows = world.rows() - surveyor.view_rows + 1
  for top in 0..origin_rows by chunk_size {
    for left in 0..origin_columns by chunk_size {
      right = min(left + chunk_size, origin_columns)
      bottom = min(top + chunk_size, origin_rows)
      surveyor.check(Rect { left, top, right, bottom }, edit hotspots)
    }
  }

  hotspots
}

fn Surveyor.check(edit self, origins: Rect, edit hotspots: List<Hotspot>) {
  (left, top) = (origins.left / chunk_size, origins.top / chunk_size)
  @nearby.gather_nearby(@world, @hardware, left, top, (edit nearby, position) => {
    nearby.extend(@tiles_of_chunk[@world.map[position]])
  })

  if @nearby.fits_at_once(@world, @hardware) { return }

  area = Rect {
    ..origins,
    right: origins.right - 1 + @view_columns,
    bottom: origins.bottom - 1 + @view_rows,
  }

  (tiles, animated) = @count_views(area)
  @report(origins, tiles, :slots, edit hotspots)
  @report(origins, animated, :animated_tiles, edit hotspots)
}

// Counts the different tiles, and the animated ones, in each view that starts in the area's first
// chunk. It reads each cell once, to mark the origins from which its tile is seen.
simd fn Surveyor.count_views(edit self, area: Rect) -> (Counts, Counts) {
  for tile in @nearby.tiles { @seen_from[tile] = no_origins }

  for y in 0..area.height() {
    var rows = no_origins
    for k in 0..chunk_size {
      rows[k] = if k <= y < k + @view_rows { 0xffff } else { 0 }
    }

    for x in 0..area.width() {
      columns = first_bits(x + 1) & ~first_bits(x + 1 - @view_columns)
      edit seen = @seen_from[@world.cell(area.left + x, area.top + y).tile]
      for k in 0..chunk_size { seen[k] |= rows[k] & columns }
    }
  }

  var tiles: Counts = [0; chunk_size * chunk_size], animated = tiles
  for tile in @nearby.tiles {
    count_origins(@seen_from[tile], edit tiles)
    if @is_animated[tile] { count_origins(@seen_from[tile], edit animated) }
  }

  (tiles, animated)
}

// The bits for the columns of origins that are left of `column`, which may be outside the chunk.
inline fn first_bits(column: Int) -> u16 { u16((1 << column.clamp(0, chunk_size)) - 1) }

inline fn count_origins(origins: Origins, edit counts: Counts) {
  for row in 0..chunk_size {
    bits = u32(origins[row])

    // The sum can't wrap, as there's at most one for each tile. A guard would stop it vectorizing.
    for k in 0..chunk_size { counts[row * chunk_size + k] +%= (bits >> k) & 1 }
  }
}

// Adds the first of the views with the highest count, if that's more than is allowed.
fn Surveyor.report(
  self,
  origins: Rect,
  counts: Counts,
  limit: Limit,
  edit hotspots: List<Hotspot>,
) {
  var needed = 0, column = 0, row = 0
  for y in 0..origins.height() {
    for x in 0..origins.width() {
      count = counts[y * chunk_size + x]
      if count > needed {
        (needed, column, row) = (count, origins.left + x, origins.top + y)
      }
    }
  }

  allowed = @hardware.allowed(limit)
  if needed <= allowed { return }

  // The camera is a pixel past the origin's corner, unless the world is no larger than the screen.
  last = @hardware.last_camera(@world)
  camera = Point { x: min(column * tile_size + 1, last.x), y: min(row * tile_size + 1, last.y) }
  hotspots.push(Hotspot { camera, limit, needed, allowed })
}

// Checks a single view, which has to be inside the world, as it would be after a change.
pub fn hotspot_at(world: World, change: Change, hardware: Hardware, camera: Point) -> Hotspot? {
  proved require hardware.is_inside(world, camera), world.allows(change)
  claim (result is not none)
    == would_be_too_varied(world, change, hardware, hardware.view_at(camera))
  claim never panics

  view = hardware.view_at(camera)
  var tiles = Set<u32>()
  for row in view.top..view.bottom {
    // The set has the tiles of the cells so far, and no others.
    invariant every tile in tiles {
      tile < world.tiles.size and would_appear(world, change, view, tile)
    }

    invariant every place: Place {
      if view.has(place) and place.row < row { tiles.has(world.cell_after(change, place).tile) }
    }

    for column in view.left..view.right {
      invariant every tile in tiles {
        tile < world.tiles.size and would_appear(world, change, view, tile)
      }

      invariant every place: Place {
        if view.has(place) and (place.row < row or (place.row == row and place.column < column)) {
          tiles.has(world.cell_after(change, place).tile)
        }
      }

      invariant tiles.size <= (row - view.top) * 65_536 + column - view.left

      tiles.add(world.cell_with(change, Place { column, row }).tile)
    }
  }

  proof counts_decide(world, change, hardware, view, tiles.keys())
  animated = tiles.count(tile => world.tiles[tile].is_animated())
  prove animated == tiles.keys().count(tile => is_animated(world, tile))
  judge(hardware, camera, tiles.size, animated)
}

// The same, for the map as it stands.
pub fn is_too_varied_at(world: World, hardware: Hardware, camera: Point) -> Bool {
  proved require hardware.is_inside(world, camera)
  claim never panics
  claim result == is_too_varied(world, hardware, hardware.view_at(camera))

  no_change = Map<Place, Cell>()
  hotspot_at(world, no_change, hardware, camera) is not none
}

// What's wrong with a view that has this many different tiles, and animated ones.
pub fn judge(hardware: Hardware, camera: Point, tiles: Int, animated: Int) -> Hotspot? {
  limit = try hardware.broken_limit(tiles, animated)
  needed = if limit is :slots { tiles } else { animated }
  Hotspot { camera, limit, needed, allowed: hardware.allowed(limit) }
}
