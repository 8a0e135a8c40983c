// The camera goes on along one axis while the other waits.

import overworld { Cell, Hardware, Point, Scrolling, Streamer, survey }
import random
import ./games { origin, painted, with_limits_raised }
import ./referee { Referee }
import ./scenes { Scene, random_scrolling, random_tile, random_wants }

test "a diagonal move gets around a hotspot's corner" {
  scene = painted(Hardware { slots: 1 }, 4, 4, (column, row) => Int(column == 0 and row == 28))
  target = Point { x: 47, y: 40 }
  var referee = Referee.new(scene, Point { x: 7, y: 0 })
  frames = List.filled_by(11, _ => referee.advance(target))
  expect frames.all(frame => frame.status is not :too_varied)
  expect frames[10].status == :on_time and frames[10].camera == target
}

test "the camera slides along a wall, and is refused only when it can't move at all" {
  scene = painted(Hardware { slots: 1 }, 4, 4, (column, _) => Int(column == 40))
  var referee = Referee.new(scene, origin)
  for number in 0..55 {
    frame = referee.advance(Point { x: 200, y: 200 })
    expect frame.camera == Point { x: min(4 * number + 4, 64), y: min(4 * number + 4, 200) }
    expect frame.status == match number {
      0..=15 => :on_time
      16..=49 => :waiting
      else => :too_varied
    }
  }
}

test "a narrow screen map doesn't slow the camera on its way down" {
  scene = painted(Hardware { map_columns: 33 }, 4, 4, (_, _) => 0)
  var referee = Referee.new(scene, origin, Scrolling { top_speed: 3 })
  for number, (x, y) in [(3, 3), (6, 6), (8, 9), (11, 12), (14, 15), (16, 18)] {
    frame = referee.advance(Point { x: 200, y: 200 })
    expect frame.camera == Point { x, y }
    expect frame.status == if number is 2 | 5 { :waiting } else { :on_time }
  }
}

test "a speed needs just the spare columns and rows that README.md gives" {
  (top_speed, needed) = each((1, 1), (2, 2), (9, 2), (10, 3), (17, 3), (18, 4), (25, 4), (26, 5))
  (spare_columns, spare_rows) = (each(1..=4), each(1..=4))
  hardware = Hardware {
    screen_columns: 2,
    screen_rows: 2,
    map_columns: 2 + spare_columns,
    map_rows: 2 + spare_rows,
  }

  world = painted(hardware, 1, 1, (_, _) => 0).world()

  var has_waited = false
  for start in 48..56 {
    for end in [0, 112] {
      var streamer = Streamer.new(
        copy world,
        hardware,
        Point { x: start, y: start },
        Scrolling { top_speed: u16(top_speed) },
      )
      if streamer.advance(Point { x: end, y: end }).status is not :on_time { has_waited = true }
    }
  }

  expect has_waited == (min(spare_columns, spare_rows) < needed)
}

// A pause carries one tile and one strip's entries. There are slots for the road and four more.
const slow_console = Hardware { screen_columns: 8, screen_rows: 8, slots: 5, budget: 64 }

test "a camera between two walls is told so, though each would take many pauses to load" {
  scene = painted(slow_console, 1, 1, (column, row) => {
    if column == 8 { 1 + row } else if row == 8 { 17 + column } else { 0 }
  })

  var referee = Referee.new(scene, origin)
  frame = referee.travel(Point { x: 64, y: 64 })
  expect frame.status == :too_varied and frame.camera == origin
}

test "two slow strips that need the same slots don't evict each other for good" {
  // Each has four tiles, so either fits without the other.
  scene = painted(slow_console, 1, 1, (column, row) => {
    if column == 8 { 1 + row % 4 } else if row == 8 { 5 + column % 4 } else { 0 }
  })

  var referee = Referee.new(scene, origin)
  frame = referee.travel(Point { x: 8, y: 8 })
  expect frame.status == :too_varied and frame.camera == Point { x: 8, y: 0 }
}

test "a wall takes none of the time of a camera that slides along it" {
  // Every fourth row on the way down brings a new tile, which takes a whole pause.
  scene = painted(slow_console, 1, 4, (column, row) => {
    if column == 8 { 1 + row % 8 } else if row >= 8 { 9 + row / 4 } else { 0 }
  })

  var referee = Referee.new(scene, origin, Scrolling { lookahead: 0 })
  _ = referee.travel(origin)
  for y in 4..=400 by 4 {
    expect referee.advance(Point { x: 64, y: 400 }).camera == Point { x: 0, y }
  }
}

// Runs some frames with a target that swings to each side of `middle`, left or up first.
fn shake(edit referee: Referee, middle: Point, swing: Point, frames: Int) {
  for number in 0..frames {
    sign = if number % 2 == 0 { -1 } else { 1 }
    _ = referee.advance(Point { x: middle.x + sign * swing.x, y: middle.y + sign * swing.y })
  }
}

test "a target that bobs doesn't stop the camera going east" {
  set_time_limit(120s)
  (hardware, last_frame) =
    each((Hardware { slots: 33 }, 600), (Hardware { map_rows: 29, budget: 64 }, 999))
  scene = painted(hardware, 16, 4, (column, row) => {
    if row == 9 { 1 + column % 32 } else if row == 38 { 33 + column % 32 } else { 0 }
  })

  expect survey(scene.world(), hardware).is_empty()
  var referee = Referee.new(scene, Point { x: 0, y: 80 })
  shake(edit referee, Point { x: 800, y: 80 }, Point { x: 0, y: 1 }, last_frame + 1)
  expect referee.streamer.camera.x == 800
}

test "a target that sways doesn't stop the camera going south" {
  set_time_limit(120s)
  scene = painted(Hardware { slots: 29 }, 4, 16, (column, row) => {
    if column == 9 { 1 + row % 28 } else if column == 42 { 29 + row % 28 } else { 0 }
  })

  var referee = Referee.new(scene, Point { x: 80, y: 0 })
  shake(edit referee, Point { x: 80, y: 800 }, Point { x: 1, y: 0 }, 601)
  expect referee.streamer.camera.y == 800
}

test "where there's room for either axis but not both, the shaking one doesn't always get it" {
  // There's one spare slot, and the next column and the next row each have a tile that wants it.
  hardware = Hardware { screen_columns: 8, screen_rows: 8, slots: 2, budget: each(40, 512) }
  scene = painted(hardware, 2, 2, (column, row) => {
    if (column, row) == (8, 0) { 1 } else if (column, row) == (0, 8) { 2 } else { 0 }
  })

  (is_east, phase) = (each(true, false), each(0, 1))
  var referee = Referee.new(scene, origin, Scrolling { lookahead: each(0, 4) })
  _ = referee.travel(origin)
  for number in phase..40 {
    _ = referee.advance(
      if is_east { Point { x: 64, y: number % 2 } } else { Point { x: number % 2, y: 64 } }
    )
  }

  expect max(referee.streamer.camera.x, referee.streamer.camera.y) == 64
}

// A map that's busy all over, with just enough slots for its worst view and time for its wettest.
// The screen is often long and thin, so that a strip takes many pauses and two don't fit at once.
fn scene_without_hotspots(edit rng: random.Rng) -> Scene {
  (long, short) = (1 + rng.below(20), 1 + rng.below(3))
  (screen_columns, screen_rows) = if rng.chance(0.5) { (long, short) } else { (short, long) }
  hardware = Hardware {
    screen_columns,
    screen_rows,
    map_columns: screen_columns + 1 + rng.below(2) * rng.below(4),
    map_rows: screen_rows + 1 + rng.below(2) * rng.below(4),
    slots: 1,
    budget: u32(40 + rng.below(2) * rng.below(100)),
  }

  wetness = F64(rng.below(2)) / 10.0
  tiles =
    List.filled_by(1 + rng.below(300), _ => random_tile(edit rng, 1 + Int(rng.chance(wetness))))
  cells = List.filled_by(32 * 32, _ => Cell { tile: u32(rng.below(tiles.size)) })
  with_limits_raised(Scene { hardware, tiles, columns: 32, rows: 32, cells })
}

test "the camera arrives along one axis, whatever the target does along the other" (seed: u64) {
  var rng = random.new(seed)
  scene = scene_without_hotspots(edit rng)
  arrive_while_shaking(edit rng, scene, wants: [0], delay: 0)
}

test "the camera arrives along one axis, whatever the sprites want too" (seed: u64) {
  set_time_limit(120s)
  var rng = random.new(seed)
  scene = scene_without_hotspots(edit rng)

  // It may wait for them twice running: in the dark, and then for its first strip.
  arrive_while_shaking(edit rng, scene, random_wants(edit rng, scene), delay: 2 * 30)
}

// The sprites may add `delay` frames to the longest time that the camera stands.
fn arrive_while_shaking(edit rng: random.Rng, scene: Scene, wants: [u32], delay: Int) {
  last = scene.last_camera()

  // From a tile's corner, a pixel in any direction needs a new strip.
  start = Point { x: rng.below(last.x + 1) / 8 * 8, y: rng.below(last.y + 1) / 8 * 8 }
  var referee = Referee.new(scene, start, random_scrolling(edit rng))

  // The shake repeats, so the camera can't get through by luck. It may follow the camera.
  offsets: List<Int> = if rng.chance(0.5) {
    [-1 - rng.below(9), 1 + rng.below(9)]
  } else {
    List.filled_by(2 + rng.below(5), _ => (rng.below(3) - 1) * (1 + rng.below(2) * rng.below(20)))
  }

  follows = rng.chance(0.5)

  is_across = each(true, false)
  goal = rng.below(1 + if is_across { last.x } else { last.y })
  var camera = start, number = 0, idle = 0
  while goal != if is_across { camera.x } else { camera.y } {
    middle = if follows { camera } else { start }
    offset = offsets[number % offsets.size]
    target = if is_across {
      Point { x: goal, y: middle.y + offset }
    } else {
      Point { x: middle.x + offset, y: goal }
    }

    frame = referee.advance(target, sprite_bytes: wants[number % wants.size])
    has_moved = if is_across { frame.camera.x != camera.x } else { frame.camera.y != camera.y }
    idle = if has_moved { 0 } else { idle + 1 }
    expect idle <= delay + referee.max_idle_frames()
    camera = frame.camera
    number += 1
  }
}
