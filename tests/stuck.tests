// With the camera still, a change that's stuck for time goes on getting its tiles.

import overworld { Frame, Hardware, NewCell, Point, Stuck }
import random
import ./games { door, flood, origin, plain, put, settled, stand }
import ./referee { Referee }
import ./scenes { random_cells, random_scene, random_scrolling, random_want }

// What a frame spent, how many changes had landed, and why the next was stuck.
fn progress(frame: Frame) -> (Int, Int, Stuck?) { (frame.spent, frame.landed, frame.stuck) }

test "a door beside water gets its tiles in the pauses when that isn't due" {
  marks = [put(0, 20, 5), put(1, 20, 6), put(2, 20, 7)]
  var referee = settled(plain(marks: marks).with_water([5, 6, 7], period: 15))
  _ = referee.change(door())
  frames = List.filled_by(2, _ => referee.advance(origin, sprite_bytes: 400))
  expect frames.all(frame => frame.sprite_bytes == 400)
  expect progress(frames[0]) == (80, 0, :time) and progress(frames[1]) == (104, 1, none)
}

test "water that's off screen doesn't take the time of a change that's stuck" {
  marks = [put(5, 20, 2), put(32, 5, 3), put(6, 20, 1)]
  var referee = settled(plain(marks: marks).with_water([2], period: 15).with_water([3], period: 1))
  expect referee.change(flood(7)) == 1 and referee.change([put(100, 50, 1)]) == 2
  expect stand(edit referee).landed == 2
}

// The change's tile and the one beside the screen want the same slot.
const rivals = [put(5, 5, 3), put(32, 5, 2)]

test "a change keeps its tile if the sprites leave it time only on every other frame" {
  var referee = settled(plain(Hardware { slots: 3 }, rivals))
  _ = referee.change(flood(7))
  wants: List<u32> = [0, each(9, 64, 472, 512), 0]
  expect wants.map(want => referee.advance(origin, sprite_bytes: want).landed) == [0, 0, 1]
}

test "a change keeps its tile if it has extra bytes only on every other frame" {
  var referee = settled(plain(Hardware { slots: 3 }, rivals))
  _ = referee.change(flood(8))
  extras: List<u32> = [64, 0, 64]
  frames = extras.map(extra => referee.advance(origin, extra))
  expect frames.map(frame => frame.landed) == [0, 0, 1] and frames[2].spent == 576
}

test "new water that's due on every frame doesn't keep the rest of a change from arriving" {
  // A pause has time for one tile and the entries, so the slower tile has to come first.
  (fast, slow) = each((1, 2), (2, 1))
  var referee = settled(plain().with_water([fast], period: 1).with_water([slow], period: 15))
  _ = referee.change([put(10, 10, 1), put(11, 10, 2)])
  frames = List.filled_by(2, _ => referee.advance(origin, sprite_bytes: 460))
  expect progress(frames[0]) == (40, 0, :time) and progress(frames[1]) == (52, 1, none)
}

test "a change that's stuck leaves its spare time to the column that the camera may need next" {
  marks = List.filled_by(3, row => put(32, row, u32(2 + row)))
  var referee = Referee.new(plain(Hardware { budget: 40 }, marks), origin)
  _ = referee.travel(origin)
  _ = referee.change(flood(1))
  expect progress(stand(edit referee, 10)) == (0, 0, :time)
  expect referee.advance(Point { x: 4, y: 0 }).status == :on_time
}

test "the sprites don't give way to a change, which is stuck from the 31st pause without a tile" {
  var referee = settled(plain())
  _ = referee.change([put(10, 10, 1)])
  for count in 1..=31 {
    frame = referee.advance(origin, sprite_bytes: 482)
    expect frame.sprite_bytes == 482
    expect progress(frame) == (0, 0, if count == 31 { Stuck.time } else { none })
  }

  expect progress(stand(edit referee)) == (50, 1, none)
}

test "a pause that redrew water off screen had time for a tile, unlike one with water on screen" {
  (column, stuck): (Int, Stuck?) = each((32, none), (31, Stuck.time))
  var referee = settled(plain(marks: [put(column, 5, 2)]).with_water([2], period: 1))
  for _ in 0..30 {
    expect referee.advance(origin, sprite_bytes: 440).spent == 40
  }

  _ = referee.change([put(10, 10, 1)])
  frame = referee.advance(origin, sprite_bytes: if column == 32 { 482 } else { 440 })
  expect frame.landed == 0 and frame.stuck == stuck
}

// The referee checks each pause.
test "only the sprites and the water on screen come before a still camera's change" (seed: u64) {
  var rng = random.new(seed)
  var referee = Referee.new(random_scene(edit rng), origin, random_scrolling(edit rng))
  for _ in 0..8 {
    referee.try_jump(Point { x: rng.below(90), y: rng.below(90) })
    camera = referee.travel(referee.streamer.camera).camera
    for _ in 0..2 {
      _ = referee.try_change(random_cells(edit rng, referee.scene, camera))
    }

    for _ in 0..12 {
      extra = u32(rng.below(2) * rng.below(60))
      _ = referee.advance(camera, extra, random_want(edit rng, referee.scene))
    }
  }
}
