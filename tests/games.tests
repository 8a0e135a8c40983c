// The plain map, and the changes to it, that the tests of changes and of sprites share.

import overworld { Cell, Frame, Hardware, NewCell, Point }
import random
import ./referee { Referee }
import ./scenes { Scene, random_tile }

pub const origin = Point { x: 0, y: 0 }

pub fn put(column: Int, row: Int, tile: u32) -> NewCell {
  NewCell { column, row, cell: Cell { tile } }
}

// A map of 8 by 4 chunks and five tiles, which has tile 0 everywhere but at `marks`.
pub fn plain(hardware: Hardware = Hardware {}, marks: [NewCell] = []) -> Scene {
  var rng = random.new(1)
  tiles = List.filled_by(5, _ => random_tile(edit rng))
  cells = List.filled(128 * 64, Cell { tile: 0 })
  Scene { hardware, tiles, columns: 128, rows: 64, cells }.changed(marks)
}

// Tiles 1 and 2 have two pictures each.
pub fn watery(hardware: Hardware, marks: [NewCell], period: u32) -> Scene {
  var scene = plain(hardware, marks), rng = random.new(2)
  for tile in [1, 2] { scene.tiles[tile] = random_tile(edit rng, 2, period) }
  scene
}

// The map with ten tiles, of which each that's listed with a period has two pictures.
pub fn with_water(marks: [NewCell], periods: [(Int, u32)]) -> Scene {
  var scene = plain(marks: marks), rng = random.new(3)
  scene.tiles = List.filled_by(10, _ => random_tile(edit rng))
  for (tile, period) in periods { scene.tiles[tile] = random_tile(edit rng, 2, period) }
  scene
}

// A game that has run for 20 frames.
pub fn settled(take scene: Scene, camera: Point = origin) -> Referee {
  var referee = Referee.new(scene, camera)
  _ = stand(edit referee, 20)
  referee
}

// Runs some frames with the target at the camera, and returns the last.
pub fn stand(edit referee: Referee, frames: Int = 1) -> Frame {
  for _ in 1..frames { _ = referee.advance(referee.streamer.camera) }
  referee.advance(referee.streamer.camera)
}

pub fn door() -> List<NewCell> {
  [put(10, 10, 1), put(11, 10, 2), put(10, 11, 3), put(11, 11, 4)]
}

// Gives tile 1 to the screen's first rows.
pub fn flood(rows: Size) -> List<NewCell> {
  List.filled_by(32 * rows, at => put(at % 32, at / 32, 1))
}
