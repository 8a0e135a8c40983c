// The maps, the changes to them and the ways to start a game that the tests share.

import overworld { Cell, Frame, Hardware, NewCell, Point, survey }
import random
import ./referee { Referee }
import ./scenes { Scene, random_tile }

pub const origin = Point { x: 0, y: 0 }

pub fn put(column: Int, row: Int, tile: u32) -> NewCell {
  NewCell { column, row, cell: Cell { tile } }
}

// A map of still tiles, each with a picture of its own. There are ten, unless its cells use more.
pub fn painted(
  hardware: Hardware,
  chunks_across: Int,
  chunks_down: Int,
  tile_at: fn(Int, Int) -> Int,
) -> Scene {
  (columns, rows) = (chunks_across * 16, chunks_down * 16)
  cells =
    List.filled_by(columns * rows, at => Cell { tile: u32(tile_at(at % columns, at / columns)) })

  var rng = random.new(1), tile_count = 10
  for cell in cells { tile_count = max(tile_count, Int(cell.tile) + 1) }
  tiles = List.filled_by(tile_count, _ => random_tile(edit rng))
  Scene { hardware, tiles, columns, rows, cells }
}

// A map of 8 by 4 chunks, which has tile 0 everywhere but at `marks`.
pub fn plain(hardware: Hardware = Hardware {}, marks: [NewCell] = []) -> Scene {
  painted(hardware, 8, 4, (_, _) => 0).changed(marks)
}

// The same size, where a cell's tile is its column modulo 5, and its palette is 1.
pub fn striped(hardware: Hardware = Hardware {}) -> Scene {
  var scene = painted(hardware, 8, 4, (column, _) => column % 5)
  for edit cell in scene.cells { cell.palette = 1 }
  scene
}

// Gives a console just enough slots for its worst view, and time for its wettest, if it has less.
pub fn with_limits_raised(take scene: Scene) -> Scene {
  world = scene.world()
  for hotspot in survey(world, scene.hardware).sorted_by(hotspot => hotspot.needed) {
    match hotspot.limit {
      :slots => scene.hardware.slots = hotspot.needed
      :animated_tiles => scene.hardware.budget = u32((hotspot.needed + 1) * scene.tile_cost())
    }
  }

  expect survey(world, scene.hardware).is_empty()
  scene
}

// A game that has run for 20 frames.
pub fn settled(take scene: Scene, camera: Point = origin) -> Referee {
  var referee = Referee.new(scene, camera)
  _ = stand(edit referee, 20)
  referee
}

// Runs some frames with the target at the camera, and returns the last.
pub fn stand(edit referee: Referee, frames: Int = 1) -> Frame {
  for _ in 1..frames { _ = referee.advance(referee.streamer.camera) }
  referee.advance(referee.streamer.camera)
}

pub fn door() -> List<NewCell> {
  [put(10, 10, 1), put(11, 10, 2), put(10, 11, 3), put(11, 11, 4)]
}

// Gives tile 1 to the screen's first rows.
pub fn flood(rows: Size) -> List<NewCell> {
  List.filled_by(32 * rows, at => put(at % 32, at / 32, 1))
}
