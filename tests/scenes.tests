// Flat maps for the tests, and plain answers about them that use none of the engine's code.

import overworld { Cell, Hardware, Hotspot, NewCell, Picture, Point, Scrolling, Tile, World }
import random

pub data Scene { hardware: Hardware, tiles: List<Tile>, columns: Int, rows: Int, cells: List<Cell> }

pub fn Scene.cell(self, column: Int, row: Int) -> Cell { @cells[row * @columns + column] }

pub fn Scene.world(self) -> World {
  World.from_cells(@tiles, @columns / 16, @rows / 16, (column, row) => @cell(column, row))
}

pub fn Scene.last_camera(self) -> Point {
  Point { x: (@columns - @hardware.screen_columns) * 8, y: (@rows - @hardware.screen_rows) * 8 }
}

// Columns or rows, from `first` to `last` inclusive.
pub data Span { first: Int, last: Int }

pub fn Span.size(self) -> Int { @last - @first + 1 }

// The columns or rows that a screen `size` tiles long touches on its way between two positions.
pub fn crossed(from: Int, to: Int, size: Int) -> Span {
  Span { first: min(from, to) / 8, last: (max(from, to) + size * 8 - 1) / 8 }
}

// One pixel on, along each axis that has farther to go.
pub fn straight_steps(from: Point, to: Point) -> List<Point> {
  across = Point { ..from, x: from.x + (to.x - from.x).sign() }
  down = Point { ..from, y: from.y + (to.y - from.y).sign() }
  [across, down].filter(next => next != from)
}

// The column and row of each cell in a rectangle.
pub fn cells_in(columns: Span, rows: Span) -> List<(Int, Int)> {
  var places = List<(Int, Int)>()
  for row in rows.first..=rows.last {
    for column in columns.first..=columns.last { places.push((column, row)) }
  }

  places
}

// The column and row of each cell that has a pixel on screen.
pub fn Scene.visible(self, camera: Point) -> List<(Int, Int)> {
  cells_in(
    crossed(camera.x, camera.x, @hardware.screen_columns),
    crossed(camera.y, camera.y, @hardware.screen_rows),
  )
}

pub fn Scene.picture(self, tile: u32, frame: Int) -> Picture {
  Tile { pictures, period } = @tiles[tile]
  pictures[frame % (pictures.size * period) / period]
}

pub fn Scene.pixels(self, camera: Point, frame: Int) -> List<u8> {
  width = @hardware.screen_columns * 8
  List.filled_by(width * @hardware.screen_rows * 8, at => {
    x = camera.x + at % width
    y = camera.y + at / width
    cell = @cell(x / 8, y / 8)
    across = if cell.flip_x { 7 - x % 8 } else { x % 8 }
    down = if cell.flip_y { 7 - y % 8 } else { y % 8 }
    byte = @picture(cell.tile, frame)[down * 4 + across / 2]
    cell.palette * 16 + if across % 2 == 0 { byte % 16 } else { byte / 16 }
  })
}

pub fn Scene.tiles_at(self, places: [(Int, Int)]) -> Set<u32> {
  Set.of(places.map(((column, row)) => @cell(column, row).tile))
}

pub fn Scene.count_animated(self, tiles: Set<u32>) -> Int {
  tiles.count(tile => @tiles[tile].pictures.size > 1)
}

// How many different tiles some cells have, and how many of those are animated.
pub fn Scene.variety(self, places: [(Int, Int)]) -> (Int, Int) {
  tiles = @tiles_at(places)
  (tiles.size, @count_animated(tiles))
}

// The bytes that it takes to send one picture.
pub fn Scene.tile_cost(self) -> Int { Int(@hardware.setup_cost) + 32 }

pub fn Scene.has_room_for(self, tiles: Set<u32>) -> Bool {
  tiles.size <= @hardware.slots and (@count_animated(tiles) + 1) * @tile_cost() <= @hardware.budget
}

pub fn Scene.can_hold(self, places: [(Int, Int)]) -> Bool { @has_room_for(@tiles_at(places)) }
pub fn Scene.can_show(self, camera: Point) -> Bool { @can_hold(@visible(camera)) }

// What's wrong with a view that can't be shown. If it breaks both limits, that's the slots.
pub fn Scene.hotspot_at(self, camera: Point) -> Hotspot {
  Hardware { slots, budget, .. } = @hardware
  (tiles, animated) = @variety(@visible(camera))
  if tiles > slots {
    return Hotspot { camera, limit: :slots, needed: tiles, allowed: slots }
  }

  allowed = Int(budget) / @tile_cost() - 1
  Hotspot { camera, limit: :animated_tiles, needed: animated, allowed }
}

pub fn Scene.changed(self, cells: [NewCell]) -> Scene {
  var scene = copy self
  for new in cells { scene.cells[new.row * @columns + new.column] = new.cell }
  scene
}

// Animates some tiles. Each gets two pictures of its own.
pub fn Scene.with_water(self, tiles: [Int], period: u32) -> Scene {
  var scene = copy self
  for tile in tiles {
    var rng = random.new(u64(100 + tile))
    scene.tiles[tile] = random_tile(edit rng, 2, period)
  }

  scene
}

// Whether some view of these cells can be shown without them, and not with them.
pub fn Scene.is_spoiled_by(self, cells: [NewCell]) -> Bool {
  last = @last_camera()
  var cameras = Set<Point>()
  for new in cells {
    columns = Span { first: max(new.column - @hardware.screen_columns, 0), last: new.column }
    rows = Span { first: max(new.row - @hardware.screen_rows, 0), last: new.row }
    for (column, row) in cells_in(columns, rows) {
      for (x, y) in [(0, 0), (7, 0), (0, 7), (7, 7)] {
        cameras.add(Point { x: min(column * 8 + x, last.x), y: min(row * 8 + y, last.y) })
      }
    }
  }

  after = @changed(cells)
  cameras.any(camera => not after.can_show(camera) and @can_show(camera))
}

// A few cells, or none, on or just beside the screen of a camera. Some keep the tile that they had.
pub fn random_cells(edit rng: random.Rng, scene: Scene, camera: Point) -> List<NewCell> {
  Hardware { screen_columns, screen_rows, .. } = scene.hardware
  List.filled_by(rng.below(5) * (1 + rng.below(5)), _ => {
    column = (camera.x / 8 - 2 + rng.below(screen_columns + 5)).clamp(0, scene.columns - 1)
    row = (camera.y / 8 - 2 + rng.below(screen_rows + 5)).clamp(0, scene.rows - 1)
    tile = if rng.chance(0.5) {
      scene.cell(column, row).tile
    } else {
      u32(rng.below(scene.tiles.size))
    }

    NewCell { column, row, cell: Cell { tile, palette: u8(rng.below(3)), flip_y: rng.chance(0.2) } }
  })
}

pub fn random_tile(edit rng: random.Rng, picture_count: Size = 1, period: u32 = 1) -> Tile {
  var pictures = List.filled(picture_count, [u8(0); 32])
  for edit picture in pictures { picture.copy_from(rng.bytes(32)) }
  Tile { pictures, period }
}

pub fn random_scrolling(edit rng: random.Rng) -> Scrolling {
  Scrolling { top_speed: u16(1 + rng.below(4) * rng.below(8)), lookahead: u16(rng.below(6)) }
}

// Often nothing, and otherwise anything up to a little more than the budget.
pub fn random_want(edit rng: random.Rng, scene: Scene) -> u32 {
  if rng.chance(0.3) { 0 } else { u32(rng.below(scene.hardware.budget + 20)) }
}

// What some sprites want, round and round, so that nothing gets through by luck. Often they never
// leave time for a tile.
pub fn random_wants(edit rng: random.Rng, scene: Scene) -> List<u32> {
  List.filled_by(1 + rng.below(3), _ => {
    if rng.chance(0.5) {
      scene.hardware.budget - u32(rng.below(33))
    } else {
      random_want(edit rng, scene)
    }
  })
}

// A small console whose limits are all tight, and a map that's plain in some parts and busy in
// others. Its top left corner is all one still tile, so the camera can start there.
pub fn random_scene(edit rng: random.Rng) -> Scene {
  screen_columns = 1 + rng.below(5)
  screen_rows = 1 + rng.below(4)
  setup_cost = rng.below(3) * rng.below(8)
  hardware = Hardware {
    screen_columns,
    screen_rows,
    map_columns: screen_columns + 1 + rng.below(3) * rng.below(4),
    map_rows: screen_rows + 1 + rng.below(3) * rng.below(4),
    slots: 1 + rng.below(2 * (screen_columns + 1) * (screen_rows + 1)),
    budget: u32(setup_cost + 32 + rng.below(4) * rng.below(100)),
    setup_cost: u16(setup_cost),
  }

  wetness = F64(rng.below(3)) / 8.0
  tiles = List.filled_by(1 + rng.below(60), tile => {
    picture_count = if tile > 0 and rng.chance(wetness) { 2 + rng.below(3) } else { 1 }
    period = 1 + rng.below(2) * rng.below(6)
    random_tile(edit rng, picture_count, u32(period))
  })

  columns = 16 * (1 + rng.below(3))
  rows = 16 * (1 + rng.below(2))
  variety = List.filled_by(7, _ => 1 + rng.below(tiles.size))
  cells = List.filled_by(columns * rows, at => {
    column = at % columns
    row = at / columns
    is_corner = column < screen_columns and row < screen_rows
    Cell {
      tile: if is_corner { 0 } else { u32(rng.below(variety[(column / 6 + row / 6 * 3) % 7])) },
      palette: u8(rng.below(2) * rng.below(16)),
      flip_x: rng.chance(0.2),
      flip_y: rng.chance(0.2),
    }
  })

  Scene { hardware, tiles, columns, rows, cells }
}
