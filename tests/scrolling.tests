// How the camera starts, jumps and moves, and what's fetched ahead of it.

import overworld { Cell, Hardware, Point, Scrolling, Streamer, WorldTooSmall }
import random
import ./games { origin, painted, plain, put, stand }
import ./referee { Referee }
import ./scenes { Scene, random_scene, random_scrolling, random_tile }

test "the camera arrives unless the art is too varied, and the picture is the map's" (seed: u64) {
  var rng = random.new(seed)
  scene = random_scene(edit rng)
  var referee = Referee.new(scene, origin, random_scrolling(edit rng))
  last = scene.last_camera()
  for _ in 0..3 {
    frame = referee.travel(Point { x: rng.below(last.x + 1), y: rng.below(last.y + 1) })
    expect referee.streamer.pixels() == scene.pixels(frame.camera, frame.number)
  }
}

// A road of one tile, with a wall across column 20 whose tiles are all different.
fn walled_road(slots: Int) -> Scene {
  var rng = random.new(1)
  Scene {
    hardware: Hardware {
      screen_columns: 8,
      screen_rows: 8,
      map_columns: 16,
      map_rows: 16,
      slots,
      budget: 64,
    },
    tiles: List.filled_by(17, _ => random_tile(edit rng)),
    columns: 48,
    rows: 16,
    cells: List.filled_by(48 * 16, at => Cell {
      tile: if at % 48 == 20 { u32(1 + at / 48) } else { 0 },
    }),
  }
}

fn frames_waited(lookahead: u16) -> Int {
  var referee = Referee.new(walled_road(32), origin, Scrolling { top_speed: 2, lookahead })
  frames = List.filled_by(200, _ => referee.advance(Point { x: 999, y: 0 }))
  frames.count(frame => frame.status is :waiting)
}

test "fetching ahead spares the camera a wait" {
  // The wall's eight tiles take a pause each, and its entries fit in the last one's remainder.
  expect frames_waited(0) == 7
  expect frames_waited(4) == 0
}

test "art that's beside the screen doesn't take the slots that fetching ahead needs" {
  // The road and the wall fill nine slots. Just above the screen is a row of two other tiles.
  var scene = walled_road(9)
  for column in 0..48 { scene.cells[column] = Cell { tile: u32(15 + column % 2) } }

  start = Point { x: 0, y: 8 }
  var referee = Referee.new(scene, start, Scrolling { top_speed: 2 })
  _ = referee.travel(start)
  for _ in 0..160 {
    expect referee.advance(Point { x: 320, y: 8 }).status == :on_time
  }
}

test "busy art that's beside the screen doesn't hold the camera up" {
  var rng = random.new(9)

  // The screen is on a road that takes no bytes, between two rows whose tiles are all different.
  scene = Scene {
    hardware: Hardware { screen_columns: 8, screen_rows: 8, budget: 40 },
    tiles: List.filled_by(48 * 16, _ => random_tile(edit rng)),
    columns: 48,
    rows: 16,
    cells: List.filled_by(48 * 16, at => Cell { tile: u32(if at / 48 is 0 | 9 { at } else { 0 }) }),
  }

  start = Point { x: 0, y: 8 }
  var referee = Referee.new(scene, start)
  for _ in 0..30 { _ = referee.advance(start) }
  for _ in 0..80 {
    expect referee.advance(Point { x: 320, y: 8 }).status == :on_time
  }
}

test "with time and room, every direction is fetched ahead and the camera never waits" {
  var rng = random.new(6)
  scene = Scene {
    hardware: Hardware {
      screen_columns: 3,
      screen_rows: 2,
      map_columns: 12,
      map_rows: 11,
      slots: 200,
      budget: 8192,
    },
    tiles: List.filled_by(500, _ => random_tile(edit rng)),
    columns: 32,
    rows: 32,
    cells: List.filled_by(32 * 32, _ => Cell { tile: u32(rng.below(500)) }),
  }

  target = Point { x: 120 + 99 * each(-1, 0, 1), y: 120 + 99 * each(-1, 0, 1) }
  scrolling = Scrolling { top_speed: each(3, 11), lookahead: 4 }
  var referee = Referee.new(scene, Point { x: 120, y: 120 }, scrolling)
  for _ in 0..12 {
    // The referee checks the lookahead only if the pause has time left.
    frame = referee.advance(target)
    expect frame.status == :on_time and frame.spent <= 8192 - 40
  }
}

test "the camera stops short of art that's too varied, and can go back" {
  var referee = Referee.new(walled_road(8), origin)
  frame = referee.travel(Point { x: 300, y: 0 })
  expect frame.status == :too_varied and frame.camera == Point { x: 96, y: 0 }
  expect referee.advance(Point { x: 300, y: 0 }).spent == 0
  expect referee.travel(origin).status == :on_time
}

test "a view that needs every slot can be crossed" {
  var referee = Referee.new(walled_road(9), origin)
  expect referee.travel(Point { x: 300, y: 0 }).status == :on_time
}

test "turning back over the same ground moves no bytes" {
  var referee = Referee.new(walled_road(32), origin, Scrolling { lookahead: 0 })
  _ = referee.travel(Point { x: 200, y: 0 })
  for _ in 0..12 { expect referee.advance(origin).spent == 0 }
  expect referee.streamer.camera.x == 152
}

test "the screen is dark until the first view has arrived" {
  var referee = Referee.new(walled_road(32), Point { x: 128, y: 0 })
  expect referee.advance(origin).status == :loading
  expect referee.streamer.pixels().all(pixel => pixel == 0)
}

test "a buffer that's used again keeps nothing of the picture before a jump" {
  scene = walled_road(32)
  wall = Point { x: 131, y: 5 }
  var referee = Referee.new(scene, origin, Scrolling { lookahead: 0 })
  var pixels = List.filled(scene.hardware.screen_pixels(), u8(0xff))
  frame = referee.travel(origin)
  referee.streamer.draw(edit pixels)
  expect pixels == scene.pixels(origin, frame.number)

  referee.try_jump(wall)
  expect referee.advance(wall).status == :loading
  referee.streamer.draw(edit pixels)
  expect pixels.all(pixel => pixel == 0)

  pixels.fill(0xff)
  arrival = referee.travel(wall)
  referee.streamer.draw(edit pixels)
  expect pixels == scene.pixels(wall, arrival.number)
}

test "a target however far away stops the camera at the world's edge" {
  var referee =
    Referee.new(walled_road(32), origin, Scrolling { top_speed: 65535, lookahead: 65535 })
  for _ in 0..90 {
    _ = referee.advance(Point { x: Int.max_value(), y: Int.max_value() })
  }

  expect referee.streamer.camera == Point { x: 320, y: 64 }
  for _ in 0..90 {
    _ = referee.advance(Point { x: Int.min_value(), y: Int.min_value() })
  }

  expect referee.streamer.camera == origin
}

test "the first view has to be inside the world" {
  scene = walled_road(32)
  camera = each(Point { x: -1, y: 0 }, Point { x: 321, y: 0 }, Point { x: 0, y: 65 })
  expect Streamer.new(scene.world(), scene.hardware, camera) fails :outside_world
  expect Streamer.new(scene.world(), Hardware {}, origin) fails WorldTooSmall {}
}

test "a world that's just the screen's size has one place for the camera" {
  hardware = Hardware { screen_rows: 32, map_rows: 64 }
  target = Point { x: 400, y: 400 }
  var referee = Referee.new(painted(hardware, 2, 2, (_, _) => 0), origin)
  first = referee.advance(target)
  expect (first.status, first.camera, first.spent) == (:on_time, origin, 40)

  // The referee expects the first jump to be refused, and the second to be accepted.
  referee.try_jump(Point { x: 1, y: 0 })
  referee.try_jump(origin)
  second = referee.advance(target)
  expect (second.status, second.camera, second.spent) == (:on_time, origin, 0)
}

test "a view that's too varied can't be started at or jumped to" {
  scene = walled_road(8)
  wall = Point { x: 128, y: 0 }
  expect Streamer.new(scene.world(), scene.hardware, wall) fails :too_varied(_)

  var referee = Referee.new(scene, origin)
  _ = referee.travel(origin)
  referee.try_jump(wall)
  expect referee.advance(origin).status == :on_time
}

test "a jump is dark only for as long as its new tiles take" {
  wall = Point { x: 128, y: 0 }
  var referee = Referee.new(walled_road(32), origin, Scrolling { lookahead: 0 })
  _ = referee.travel(origin)
  for dark_frames in [7, 0] {
    referee.try_jump(wall)
    frames = List.filled_by(10, _ => referee.advance(wall))
    expect frames.count(frame => frame.status is :loading) == dark_frames
  }
}

test "extra bytes are used, in their own pause only" {
  var referee = Referee.new(walled_road(32), Point { x: 128, y: 0 })
  expect referee.advance(origin, extra_bytes: 16).spent == 80
  expect referee.advance(origin).spent == 40
}

test "a console with the largest setup cost makes one transfer in each pause" {
  var referee =
    Referee.new(plain(Hardware { setup_cost: 65_535, budget: 65_567 }, [put(10, 10, 1)]), origin)
  frames = List.filled_by(4, _ => stand(edit referee))
  expect frames.map(frame => frame.status) == [:loading, :loading, :on_time, :on_time]
  expect frames.map(frame => frame.spent) == [65_567, 65_567, 65_537, 0]
}

test "a full-size console can use every slot and all of its memory" {
  var rng = random.new(5)
  scene = Scene {
    hardware: Hardware {
      screen_rows: 30,
      map_columns: 128,
      map_rows: 128,
      slots: 1024,
      budget: 4096,
    },
    tiles: List.filled_by(3000, _ => random_tile(edit rng)),
    columns: 144,
    rows: 144,
    cells: List.filled_by(144 * 144, at => Cell { tile: u32(at % 3000) }),
  }

  // The trip crosses the screen map's last entry, and wraps around in both directions.
  var referee = Referee.new(scene, Point { x: 750, y: 770 }, Scrolling { top_speed: 8 })
  frame = referee.travel(Point { x: 850, y: 870 })
  expect frame.status == :on_time
  expect referee.streamer.pixels() == scene.pixels(frame.camera, frame.number)
}
