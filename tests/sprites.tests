// The caller's sprites take part of a pause.

import overworld { Cell, Frame, Hardware, NewCell, Point, Scrolling, Status }
import random
import ./games { door, origin, plain, put, settled, stand, striped }
import ./referee { Referee, transfers_of }
import ./scenes { Scene, random_scene, random_scrolling, random_want, random_wants }

const everything: u32 = 4_294_967_295

test "the sprites get what they want, up to the whole pause, for one frame" {
  var referee = settled(plain())
  frames = [
    referee.advance(origin, sprite_bytes: 200),
    referee.advance(origin, sprite_bytes: everything),
    referee.advance(origin, extra_bytes: 100, sprite_bytes: 700),
    referee.advance(origin),
  ]

  expect frames.map(frame => frame.sprite_bytes) == [200, 512, 612, 0]
  expect frames.all(frame => frame.status == :on_time and frame.spent == 0)
}

test "a door takes as many pauses as the sprites make it" {
  (extra_bytes, sprite_bytes, spending): (u32, u32, List<Int>) =
    each((0, 328, [184]), (0, 329, [160, 24]), (100, 532, [80, 80, 24]))
  var referee = settled(plain())
  _ = referee.change(door())
  for at, spent in spending {
    frame = referee.advance(origin, extra_bytes, sprite_bytes)
    expect frame.sprite_bytes == sprite_bytes and frame.spent == spent
    expect frame.landed == Int(at == spending.size - 1) and frame.stuck is none
  }
}

test "sprites keep the screen dark for as long as a smaller budget would" {
  var referee = Referee.new(striped(), origin)
  var smaller = Referee.new(striped(Hardware { budget: 128 }), origin)
  for number in 0..30 {
    frame = referee.advance(origin, sprite_bytes: 384)
    expect frame.sprite_bytes == 384 and (frame.status is :loading) == (number < 18)

    other = smaller.advance(origin)
    expect frame.status == other.status and frame.spent == other.spent
    expect transfers_of(referee.streamer) == transfers_of(smaller.streamer)
  }
}

const east = Point { x: 400, y: 0 }

// Each frame's move takes a new column, of 64 bytes.
fn striped_sprint() -> Referee {
  var referee = Referee.new(striped(), origin, Scrolling { top_speed: 8, lookahead: 0 })
  _ = stand(edit referee, 20)
  referee
}

test "the camera is on time if the sprites leave just enough for its column" {
  var referee = striped_sprint()
  for _ in 0..50 {
    frame = referee.advance(east, sprite_bytes: 448)
    expect frame.sprite_bytes == 448 and frame.status == :on_time
  }

  expect referee.streamer.camera == east
}

test "the camera waits by turns while the sprites leave it less" {
  var referee = striped_sprint()
  for turn in 0..10 {
    frame = referee.advance(east, sprite_bytes: 472)
    expect frame.sprite_bytes == 472
    expect frame.status == if turn % 2 == 0 { :waiting } else { :on_time }
  }

  expect referee.streamer.camera == Point { x: 40, y: 0 }
  last = referee.advance(east)
  expect last.status == :on_time and last.camera == Point { x: 48, y: 0 } and last.spent == 64
}

// A frame's status, what it spent, and what its sprites got.
fn shares(frame: Frame) -> (Status, Int, Int) { (frame.status, frame.spent, frame.sprite_bytes) }

test "the sprites give way once the screen has been dark for 30 frames" {
  var referee = Referee.new(striped(), origin)
  for number in 0..=35 {
    expect shares(referee.advance(origin, sprite_bytes: 512)) == match number {
      0..=29 => (:loading, 0, 512)
      30..=33 => (:loading, 512, 0)
      34 => (:on_time, 370, 142)
      else => (:on_time, 0, 512)
    }
  }
}

test "the sprites give way once the camera has stood for 30 frames" {
  var streamer = copy striped_sprint().streamer
  for count in 1..=1550 {
    frame = streamer.advance(east, sprite_bytes: 512)
    expect frame.camera == Point { x: count / 31 * 8, y: 0 }
    expect shares(frame) == if count % 31 == 0 { (:on_time, 64, 448) } else { (:waiting, 0, 512) }
  }
}

test "they give way to a camera that heads west too, and get the extra bytes that it leaves" {
  var referee = Referee.new(striped(), east, Scrolling { top_speed: 8, lookahead: 0 })
  _ = stand(edit referee, 20)
  for count in 1..=32 {
    frame = referee.advance(origin, extra_bytes: 100, sprite_bytes: 1000)
    expect frame.camera == if count <= 30 { east } else { Point { x: 392, y: 0 } }
    expect shares(frame) == if count == 31 { (:on_time, 64, 548) } else { (:waiting, 0, 612) }
  }
}

// Which of some frames, counting from 1, don't give the sprites the whole pause.
fn frames_given_up(edit referee: Referee, frames: Int, target_on: fn(Int) -> Point) -> List<Int> {
  var counts = List<Int>()
  for count in 1..=frames {
    frame = referee.advance(target_on(count), sprite_bytes: everything)
    if frame.sprite_bytes < 512 { counts.push(count) }
  }

  counts
}

test "a jump starts the count again, unless it's refused" {
  var referee = Referee.new(striped(), origin)
  expect frames_given_up(edit referee, 31, _ => origin) == [31]
  referee.try_jump(origin)
  expect frames_given_up(edit referee, 20, _ => origin) == []
  referee.try_jump(Point { x: -1, y: 0 })
  expect frames_given_up(edit referee, 11, _ => origin) == [11]

  // The view is still in memory, so this jump has no dark frame.
  referee = striped_sprint()
  expect frames_given_up(edit referee, 30, _ => east) == []
  referee.try_jump(origin)
  expect frames_given_up(edit referee, 31, _ => east) == [31]
}

test "the sprites don't give way to a camera that has stopped asking for its column" {
  var referee = striped_sprint()
  expect frames_given_up(edit referee, 62, count => if count == 31 { origin } else { east }) == [62]
}

test "sliding along the other axis doesn't start the count again" {
  var referee = Referee.new(striped(), Point { x: 0, y: 4 }, Scrolling { lookahead: 0 })
  _ = stand(edit referee, 20)
  expect frames_given_up(edit referee, 31, count => Point { x: 400, y: 4 + count % 2 }) == [31]
  expect referee.streamer.camera == Point { x: 4, y: 5 }
}

test "each axis has a count of its own" {
  // The camera stands along x from the first frame, and along y from the third.
  var referee =
    Referee.new(striped(), Point { x: 0, y: 4 }, Scrolling { top_speed: 2, lookahead: 0 })
  _ = stand(edit referee, 20)
  expect frames_given_up(edit referee, 20, _ => Point { x: 400, y: 400 }) == []

  // It stops asking for its column, and goes on waiting for its row.
  expect frames_given_up(edit referee, 13, _ => Point { x: 0, y: 400 }) == [13]
}

// Column 32 has two more tiles, and there's a slot for one. The rows that the camera meets on its
// way down are in the screen map already.
fn walled() -> Scene {
  marks = List.filled_by(64, row => put(32, row, u32(1 + row % 2)))
  plain(Hardware { slots: 2 }, marks)
}

test "the sprites don't give way to a camera that slides along a wall" {
  var referee = Referee.new(walled(), origin, Scrolling { lookahead: 0 })
  _ = stand(edit referee, 20)

  // This would take some of a pause that they gave up.
  _ = referee.change([NewCell { column: 5, row: 27, cell: Cell { tile: 0, palette: 1 } }])
  for count in 1..=50 {
    frame = referee.advance(Point { x: 400, y: 400 }, sprite_bytes: everything)
    expect shares(frame) == (:waiting, 0, 512) and frame.camera == Point { x: 0, y: 4 * count }
  }
}

test "the sprites give way until a camera that pushes against a wall is told so" {
  var referee = Referee.new(walled(), origin, Scrolling { lookahead: 0 })
  _ = stand(edit referee, 20)
  for _ in 0..30 {
    expect shares(referee.advance(east, sprite_bytes: 512)) == (:waiting, 0, 512)
  }

  expect shares(referee.advance(east, sprite_bytes: 512)) == (:too_varied, 40, 472)
}

// Column 40 has nine animated tiles, which go stale before 64 bytes a pause can bring them all.
fn waterfall() -> Scene {
  marks = List.filled_by(9, row => put(40, row, u32(1 + row)))
  plain(marks: marks).with_water(List.filled_by(9, row => 1 + row), period: 8)
}

test "sprites can't stop the camera for good before a column of water" {
  var referee = settled(waterfall())
  frames = List.filled_by(200, _ => referee.advance(east, sprite_bytes: 448))
  expect frames[46].camera.x > 64 and frames[199].camera == east
}

test "sprites can't keep a view of water dark for good" {
  start = Point { x: 200, y: 0 }
  var referee = Referee.new(waterfall(), start)
  for number in 0..=30 {
    expect (referee.advance(start, sprite_bytes: 448).status is :loading) == (number < 30)
  }
}

test "the water on screen comes before the sprites, on just the frames when it's due" {
  scene = plain(marks: [put(2, 2, 1), put(3, 2, 1), put(4, 2, 2)]).with_water([1, 2], period: 3)
  var referee = settled(scene)
  wanted: u32 = each(432, 433, 512)
  for _ in 0..6 {
    frame = referee.advance(origin, sprite_bytes: wanted)
    expect frame.sprite_bytes == if frame.number % 3 == 0 { 432 } else { wanted }
    expect referee.streamer.pixels() == scene.pixels(origin, frame.number)
  }
}

test "water that's off screen gives way to the sprites, and the camera goes on as far as it" {
  var referee = settled(plain(marks: [put(34, 2, 1)]).with_water([1, 2], period: 1))
  expect referee.advance(east).spent >= 40
  for x in [8, 12, 16, 16] {
    frame = referee.advance(east, sprite_bytes: everything)
    expect frame.sprite_bytes == 512 and frame.camera.x == x
  }

  expect referee.advance(east, sprite_bytes: 472).status == :on_time
}

test "water on a dark screen gives way to the sprites" {
  var referee =
    Referee.new(plain(marks: [put(0, 2, 1), put(20, 2, 3)]).with_water([1, 2], period: 1), origin)
  expect referee.advance(origin, sprite_bytes: 412).spent == 90
  dark = referee.advance(origin, sprite_bytes: everything)
  expect dark.status == :loading and dark.sprite_bytes == 512

  // Only the water is sent again, and then tile 3 and its entry.
  lit = referee.advance(origin)
  expect lit.status == :on_time and lit.spent == 90
}

test "water that a change has just taken away gives way to the sprites" {
  var referee = settled(plain(marks: [put(2, 2, 1)]).with_water([1, 2], period: 1))
  _ = referee.change([put(2, 2, 0)])
  expect referee.advance(origin).landed == 1
  expect referee.advance(origin, sprite_bytes: everything).sprite_bytes == 512
}

test "the camera gets there if the sprites spare only some pauses" (seed: u64) {
  var rng = random.new(seed)
  scene = random_scene(edit rng)
  var referee = Referee.new(scene, origin, random_scrolling(edit rng))
  last = scene.last_camera()
  referee.try_jump(Point { x: rng.below(last.x + 1), y: rng.below(last.y + 1) })
  target = Point { x: rng.below(last.x + 1), y: rng.below(last.y + 1) }

  // What they want repeats, so the camera can't get through by luck.
  wants = List.filled_by(1 + rng.below(3), _ => random_want(edit rng, scene)) + [0]
  var number = 0, idle = 0
  while referee.streamer.camera != target {
    before = referee.streamer.camera
    frame = referee.advance(target, sprite_bytes: wants[number % wants.size])
    if frame.status is :too_varied { return }

    idle = if frame.camera == before { idle + 1 } else { 0 }
    expect idle <= wants.size * referee.max_idle_frames()
    number += 1
  }
}

test "whatever they want, a dark screen ends, and the camera arrives or is told why not" (
  seed: u64,
) {
  var rng = random.new(seed)
  scene = random_scene(edit rng)
  var referee = Referee.new(scene, origin, random_scrolling(edit rng))
  last = scene.last_camera()
  referee.try_jump(Point { x: rng.below(last.x + 1), y: rng.below(last.y + 1) })
  start = referee.streamer.camera
  target = Point {
    x: (start.x + rng.below(81) - 40).clamp(0, last.x),
    y: (start.y + rng.below(81) - 40).clamp(0, last.y),
  }

  wants = random_wants(edit rng, scene)
  var number = 0, idle = 0
  loop {
    before = referee.streamer.camera
    frame = referee.advance(target, sprite_bytes: wants[number % wants.size])
    if frame.status is :too_varied or (frame.status is :on_time and frame.camera == target) {
      return
    }

    // It may wait for the sprites twice running: in the dark, and then for its first strip.
    idle = if frame.camera == before { idle + 1 } else { 0 }
    expect idle <= 2 * 30 + referee.max_idle_frames()
    number += 1
  }
}
