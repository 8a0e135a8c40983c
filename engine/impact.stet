// Finds out whether a change would make a view too varied that could be shown without it.
//
// A view that's on a tile's edge may fit although the larger ones around it don't. So unlike the
// survey, this counts views of every size. It reads only the cells within a screen of the change.

import ./census { in_doubt }
import ./geometry { Place, Point, Rect, tile_size }
import ./hardware { Hardware }
import ./survey { Hotspot, judge }
import ./world { Cell, Change, World }

// Returns one such view. The `earlier` cells are taken to be in the map already.
pub fn new_hotspot(world: World, hardware: Hardware, earlier: Change, change: Change) -> Hotspot? {
  // The places that get another tile are taken a screenful at a time.
  var clusters = Map<(Int, Int), Rect>()
  for place, cell in change {
    if cell.tile == world.cell_with(earlier, place).tile { continue }

    screenful = (place.column / hardware.screen_columns, place.row / hardware.screen_rows)
    edit cluster = clusters.get_or_insert(screenful, place.rect())
    cluster = cluster.union(place.rect())
  }

  var areas =
    clusters.map((_, cluster) => seen_with(cluster, hardware).intersection(world.bounds()))

  // A census goes through the earlier cells and the tiles, which a small change mustn't pay for.
  if earlier.size + world.tiles.size
      <= areas.size * hardware.screen_columns * hardware.screen_rows {
    areas = in_doubt(world, hardware, earlier, change, areas)
  }

  for area in areas {
    after = Region.of(world, area, place => change.get(place) else world.cell_with(earlier, place))
    if after.fits_at_once(hardware) { continue }

    before = Region.of(world, area, place => world.cell_with(earlier, place))
    for y in cameras_along(area.top, area.bottom, hardware.screen_rows) {
      hotspots = after.views_across(hardware, y)
      if hotspots.all(hotspot => hotspot is none) { continue }

      for at, already in before.views_across(hardware, y) {
        if already is none and hotspots[at] is not none { return hotspots[at] }
      }
    }
  }

  none
}

// The cells that can be in a view with one of an area's.
fn seen_with(area: Rect, hardware: Hardware) -> Rect {
  Rect {
    left: area.left - hardware.screen_columns,
    top: area.top - hardware.screen_rows,
    right: area.right + hardware.screen_columns,
    bottom: area.bottom + hardware.screen_rows,
  }
}

// A position for each different view of some columns or rows: on a tile's edge, and a pixel past.
fn cameras_along(first: Int, end: Int, screen: Int) -> List<Int> {
  List.filled_by((end - first - screen) * 2 + 1, at => (first + at / 2) * tile_size + at % 2)
}

// An area's tiles, row by row. They're numbered afresh, so no table is as long as the world's.
type Region { area: Rect, tiles: List<Int>, is_animated: List<Bool> }

fn Region.of(world: World, area: Rect, cell_at: fn(Place) -> Cell) -> Region {
  var numbers = Map<u32, Int>(), tiles = List<Int>()
  for row in area.top..area.bottom {
    for column in area.left..area.right {
      tiles.push(numbers.get_or_insert(cell_at(Place { column, row }).tile, numbers.size))
    }
  }

  Region { area, tiles, is_animated: numbers.map((tile, _) => world.tiles[tile].is_animated()) }
}

fn Region.fits_at_once(self, hardware: Hardware) -> Bool {
  hardware.has_room_for(@is_animated.size, @is_animated.count(is_animated => is_animated))
}

// How many cells of a view use each tile, and how many tiles, and animated ones, have a use.
type Tally { uses: List<Int>, tiles: Int = 0, animated: Int = 0 }

// Judges each view whose top is at `y`, from left to right. Each gains or loses one column.
fn Region.views_across(self, hardware: Hardware, y: Int) -> List<Hotspot?> {
  var tally = Tally { uses: List.filled(@is_animated.size, 0) }
  var left = @area.left, right = @area.left, hotspots = List<Hotspot?>()
  for x in cameras_along(@area.left, @area.right, hardware.screen_columns) {
    camera = Point { x, y }
    view = hardware.view_at(camera)
    @count(Rect { ..view, left: right }, 1, edit tally)
    @count(Rect { ..view, left, right: view.left }, -1, edit tally)
    (left, right) = (view.left, view.right)
    hotspots.push(judge(hardware, camera, tally.tiles, tally.animated))
  }

  hotspots
}

// Adds some cells to a tally if `step` is 1, and takes them out if it's -1.
fn Region.count(self, cells: Rect, step: Int, edit tally: Tally) {
  for column in cells.left..cells.right {
    for row in cells.top..cells.bottom {
      tile = @tiles[(row - @area.top) * @area.width() + column - @area.left]
      uses = tally.uses[tile]
      tally.uses[tile] = uses + step
      if uses > 0 and uses + step > 0 { continue }

      tally.tiles += step
      if @is_animated[tile] { tally.animated += step }
    }
  }
}
