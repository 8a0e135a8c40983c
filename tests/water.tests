// Animated tiles keep in step, and don't hold the camera up.

import overworld { Cell, Hardware, Point, Streamer }
import random
import ./games { origin }
import ./referee { Referee }
import ./scenes { Scene, random_tile }

// Grass, and then from column 16 a sea of three animated tiles. A pause fits `tiles_per_pause`.
fn shore(tiles_per_pause: u32, period: u32) -> Scene {
  var rng = random.new(2)
  Scene {
    hardware: Hardware {
      screen_columns: 8,
      screen_rows: 8,
      slots: 8,
      budget: tiles_per_pause * 40,
    },
    tiles: List.filled_by(4, tile => random_tile(edit rng, if tile == 0 { 1 } else { 4 }, period)),
    columns: 48,
    rows: 16,
    cells: List.filled_by(48 * 16, at => Cell {
      tile: if at % 48 < 16 { 0 } else { u32(1 + at / 48 % 3) },
    }),
  }
}

test "a sea changes all at once, for one transfer a tile" {
  camera = Point { x: 200, y: 0 }
  var referee = Referee.new(shore(9, 5), camera)
  for _ in 0..10 { _ = referee.advance(camera) }
  spent = List.filled_by(11, _ => referee.advance(camera).spent)
  expect spent == [120, 0, 0, 0, 0, 120, 0, 0, 0, 0, 120]
}

test "water that changes on every frame doesn't starve the camera" {
  var referee = Referee.new(shore(4, 1), origin)
  expect referee.travel(Point { x: 320, y: 64 }).status == :on_time
}

test "the camera stops short of more water than a pause can redraw" {
  var referee = Referee.new(shore(3, 1), origin)
  frame = referee.travel(Point { x: 320, y: 0 })
  expect frame.status == :too_varied and frame.camera.x == 64
}

test "water costs nothing once it's left behind, and is in step on the way back" {
  sea = Point { x: 200, y: 0 }
  inland = Point { x: 0, y: 0 }
  scene = shore(9, 3)
  var referee = Referee.new(scene, sea)
  _ = referee.travel(inland)
  for _ in 0..7 { expect referee.advance(inland).spent == 0 }
  frame = referee.travel(sea)
  expect referee.streamer.pixels() == scene.pixels(sea, frame.number)
}

test "water is still in step after 65,536 frames, on screen and off" {
  set_time_limit(120s)
  sea = Point { x: 200, y: 0 }
  inland = Point { x: 0, y: 0 }
  scene = shore(9, 7)
  var streamer = Streamer.new(scene.world(), scene.hardware, sea)

  // The camera leaves the sea and comes back to it every 200 frames.
  for number in 0..66_000 {
    frame = streamer.advance(if number % 200 < 100 { inland } else { sea })
    if number > 65_300 and number % 5 == 0 {
      expect streamer.pixels() == scene.pixels(frame.camera, number)
    }
  }
}

test "water that's beside the screen doesn't hold the camera up" {
  var rng = random.new(9)

  // Row 0 is a sea that takes 120 bytes on every frame, and the screen passes just below it. Each
  // column on screen has two new tiles, and takes at most 104 bytes with its entries.
  scene = Scene {
    hardware: Hardware { screen_columns: 8, screen_rows: 8, budget: 160 },
    tiles: List.filled_by(100, tile => random_tile(edit rng, if 1 <= tile <= 3 { 2 } else { 1 })),
    columns: 48,
    rows: 16,
    cells: List.filled_by(48 * 16, at => Cell {
      tile: u32(if at < 48 { 1 + at % 3 } else if at < 3 * 48 { 4 + at - 48 } else { 0 }),
    }),
  }

  start = Point { x: 0, y: 8 }
  var referee = Referee.new(scene, start)
  for _ in 0..30 { _ = referee.advance(start) }
  for _ in 0..80 {
    expect referee.advance(Point { x: 320, y: 8 }).status == :on_time
  }
}
