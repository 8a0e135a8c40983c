// When a change is called stuck, what it's given meanwhile, and how it lands in the end.

import overworld { Frame, Hardware, Point, Scrolling, Stuck }
import random
import ./games { door, flood, origin, plain, put, settled, stand }
import ./referee { Referee, transfers_of }
import ./scenes { random_cells, random_scene, random_scrolling, random_want }

// What a frame spent, how many changes had landed, and why the next was stuck.
fn progress(frame: Frame) -> (Int, Int, Stuck?) { (frame.spent, frame.landed, frame.stuck) }

// The fifth frame after a change that needs a third slot, of two.
fn short_of_room() -> Referee {
  scene = plain(Hardware { slots: 2 }, [put(5, 5, 1)])
  var referee = settled(scene)
  _ = referee.change([put(5, 5, 2)])
  frame = stand(edit referee, 5)
  expect frame.stuck == :room and referee.streamer.pixels() == scene.pixels(origin, frame.number)
  referee
}

test "a change that's stuck for room lands by a jump" {
  var referee = short_of_room()
  referee.try_jump(origin)
  frame = stand(edit referee)
  expect frame.landed == 1 and frame.status == :on_time
  expect referee.streamer.pixels() == plain(marks: [put(5, 5, 2)]).pixels(origin, frame.number)
}

test "a change that's stuck for room lands when the camera walks away" {
  var referee = short_of_room()
  frames = List.filled_by(50, _ => referee.advance(Point { x: 200, y: 0 }))
  expect frames.all(frame => frame.status == :on_time and frame.landed == Int(frame.camera.x >= 52))
}

test "a change that's stuck for time holds up the next, until there are extra bytes" {
  var referee = settled(plain())
  expect referee.change(flood(8)) == 1 and referee.change([put(100, 50, 2)]) == 2
  fifth = stand(edit referee, 5)
  expect fifth.landed == 0 and fifth.stuck == :time
  expect referee.advance(origin, extra_bytes: 104).landed == 2
}

test "a change that's stuck for time lands in a pause whose water isn't due" {
  var referee = settled(plain(marks: [put(20, 20, 1)]).with_water([1, 2], period: 2))
  _ = referee.change(flood(7))
  expect stand(edit referee).stuck == :time
  expect stand(edit referee).landed == 1
}

test "whether a change is stuck for time is judged on what's left" {
  var referee = settled(plain())
  _ = referee.change(flood(7))
  for _ in 0..5 {
    frame = referee.advance(origin, sprite_bytes: 9)
    expect frame.sprite_bytes == 9 and frame.landed == 0 and frame.stuck == :time
  }

  sixth = referee.advance(origin, sprite_bytes: 8)
  expect (sixth.sprite_bytes, sixth.spent, sixth.landed) == (8, 504, 1) and sixth.stuck is none
}

test "a change that's stuck, or far away, leaves the camera and the transfers as they were" {
  // Each strip has entries to send, and some have water.
  marks = List.filled_by(128 * 8, at => put(at % 128, at * 7 % 64, u32(at % 5)))
  scene = plain(Hardware { budget: 120 }, marks).with_water([1, 2], period: 3)
  var referee = Referee.new(scene, origin)
  _ = referee.travel(origin)
  var changing = copy referee.streamer, unchanged = copy changing
  is_stuck = each(true, false)
  for step in 0..24 {
    _ = changing.change(if is_stuck { flood(28) } else { [put(120, 60, u32(step % 5))] })
    frame = changing.advance(Point { x: 200, y: 50 })
    expect (frame.stuck is not none) == is_stuck
    expect Frame { ..frame, landed: 0, stuck: none } == unchanged.advance(Point { x: 200, y: 50 })
    expect transfers_of(changing) == transfers_of(unchanged)
  }
}

test "a door beside water gets its tiles in the pauses when that isn't due" {
  marks = [put(0, 20, 5), put(1, 20, 6), put(2, 20, 7)]
  var referee = settled(plain(marks: marks).with_water([5, 6, 7], period: 15))
  _ = referee.change(door())
  frames = List.filled_by(2, _ => referee.advance(origin, sprite_bytes: 400))
  expect frames.all(frame => frame.sprite_bytes == 400)
  expect progress(frames[0]) == (80, 0, :time) and progress(frames[1]) == (104, 1, none)
}

test "water that's off screen doesn't take the time of a change that's stuck" {
  marks = [put(5, 20, 2), put(32, 5, 3), put(6, 20, 1)]
  var referee = settled(plain(marks: marks).with_water([2], period: 15).with_water([3], period: 1))
  expect referee.change(flood(7)) == 1 and referee.change([put(100, 50, 1)]) == 2
  expect stand(edit referee).landed == 2
}

// The change's tile and the one beside the screen want the same slot.
const rivals = [put(5, 5, 3), put(32, 5, 2)]

test "a change keeps its tile if the sprites leave it time only on every other frame" {
  var referee = settled(plain(Hardware { slots: 3 }, rivals))
  _ = referee.change(flood(7))
  wants: List<u32> = [0, each(9, 64, 472, 512), 0]
  expect wants.map(want => referee.advance(origin, sprite_bytes: want).landed) == [0, 0, 1]
}

test "a change keeps its tile if it has extra bytes only on every other frame" {
  var referee = settled(plain(Hardware { slots: 3 }, rivals))
  _ = referee.change(flood(8))
  extras: List<u32> = [64, 0, 64]
  frames = extras.map(extra => referee.advance(origin, extra))
  expect frames.map(frame => frame.landed) == [0, 0, 1] and frames[2].spent == 576
}

test "new water that's due on every frame doesn't keep the rest of a change from arriving" {
  // A pause has time for one tile and the entries, so the slower tile has to come first.
  (fast, slow) = each((1, 2), (2, 1))
  var referee = settled(plain().with_water([fast], period: 1).with_water([slow], period: 15))
  _ = referee.change([put(10, 10, 1), put(11, 10, 2)])
  frames = List.filled_by(2, _ => referee.advance(origin, sprite_bytes: 460))
  expect progress(frames[0]) == (40, 0, :time) and progress(frames[1]) == (52, 1, none)
}

test "a change that's stuck leaves its spare time to the column that the camera may need next" {
  marks = List.filled_by(3, row => put(32, row, u32(2 + row)))
  var referee = Referee.new(plain(Hardware { budget: 40 }, marks), origin)
  _ = referee.travel(origin)
  _ = referee.change(flood(1))
  expect progress(stand(edit referee, 10)) == (0, 0, :time)
  expect referee.advance(Point { x: 4, y: 0 }).status == :on_time
}

test "a stuck change gets its tile once the camera has reached its target" {
  target = each(Point { x: 0, y: 3 }, Point { x: 3, y: 0 })
  var referee = Referee.new(plain(), origin, Scrolling { top_speed: 1 })
  _ = stand(edit referee, 20)
  _ = referee.change(flood(8))
  for spent in [0, 0, 0, 40, 0] {
    frame = referee.advance(target)
    expect frame.status == :on_time and progress(frame) == (spent, 0, :time)
  }
}

test "the sprites don't give way to a change, which is stuck from the 31st pause without a tile" {
  var referee = settled(plain())
  _ = referee.change([put(10, 10, 1)])
  for count in 1..=31 {
    frame = referee.advance(origin, sprite_bytes: 482)
    expect frame.sprite_bytes == 482
    expect progress(frame) == (0, 0, if count == 31 { Stuck.time } else { none })
  }

  expect progress(stand(edit referee)) == (50, 1, none)
}

test "a change whose entries fit, but never a tile, is stuck from the 31st pause" {
  // The sprites leave 39 bytes, after any water.
  (tile, sprite_bytes): (u32, u32) = each((0, 473), (1, 433))
  var referee = settled(
    plain(Hardware { screen_columns: 2, screen_rows: 2 }, [put(0, 0, tile)])
      .with_water([1, 2], period: 1)
  )
  _ = referee.change([put(1, 1, 3), put(0, 1, 4)])
  for _ in 0..30 {
    expect referee.advance(origin, 0, sprite_bytes).stuck is none
  }

  for _ in 0..2 {
    expect referee.advance(origin, 0, sprite_bytes).stuck == :time
  }

  for landed in [0, 0, 1] {
    frame = referee.advance(origin, 0, sprite_bytes - 1)
    expect frame.stuck is none and frame.landed == landed
  }
}

test "pauses from before a change was asked for count toward its 31" {
  (earlier, reasons): (Int, List<Stuck?>) = each((30, [Stuck.time]), (29, [none, Stuck.time]))
  var referee = settled(plain())
  for _ in 0..earlier { _ = referee.advance(origin, sprite_bytes: 482) }
  _ = referee.change([put(10, 10, 1)])
  for reason in reasons {
    expect referee.advance(origin, sprite_bytes: 482).stuck == reason
  }
}

test "a pause that redrew water off screen had time for a tile, unlike one with water on screen" {
  (column, stuck): (Int, Stuck?) = each((32, none), (31, Stuck.time))
  var referee = settled(plain(marks: [put(column, 5, 2)]).with_water([2], period: 1))
  for _ in 0..30 {
    expect referee.advance(origin, sprite_bytes: 440).spent == 40
  }

  _ = referee.change([put(10, 10, 1)])
  frame = referee.advance(origin, sprite_bytes: if column == 32 { 482 } else { 440 })
  expect frame.landed == 0 and frame.stuck == stuck
}

test "with the camera still, the oldest change lands or is called stuck" (seed: u64) {
  var rng = random.new(seed)
  var referee = Referee.new(random_scene(edit rng), origin, random_scrolling(edit rng))
  for _ in 0..6 {
    referee.try_jump(Point { x: rng.below(90), y: rng.below(90) })
    for _ in 0..3 {
      _ = referee.try_change(random_cells(edit rng, referee.scene, referee.streamer.camera))
    }

    var frames = 0
    while stand(edit referee).stuck is none and not referee.waiting.is_empty() {
      frames += 1
      expect frames <= 4 * referee.max_idle_frames()
    }
  }
}

test "with the camera still, a change lands or is called stuck whatever they want" (seed: u64) {
  var rng = random.new(seed)
  var referee = Referee.new(random_scene(edit rng), origin, random_scrolling(edit rng))
  for _ in 0..4 {
    referee.try_jump(Point { x: rng.below(90), y: rng.below(90) })
    camera = referee.travel(referee.streamer.camera).camera
    _ = referee.try_change(random_cells(edit rng, referee.scene, camera))
    wants = List.filled_by(1 + rng.below(3), _ => random_want(edit rng, referee.scene))
    var frames = 0
    while referee.advance(camera, sprite_bytes: wants[frames % wants.size]).stuck is none
        and not referee.waiting.is_empty() {
      frames += 1
      expect frames <= 4 * referee.max_idle_frames()
    }
  }
}

// The referee checks each pause.
test "only the sprites and the water on screen come before a still camera's change" (seed: u64) {
  var rng = random.new(seed)
  var referee = Referee.new(random_scene(edit rng), origin, random_scrolling(edit rng))
  for _ in 0..8 {
    referee.try_jump(Point { x: rng.below(90), y: rng.below(90) })
    camera = referee.travel(referee.streamer.camera).camera
    for _ in 0..2 {
      _ = referee.try_change(random_cells(edit rng, referee.scene, camera))
    }

    for _ in 0..12 {
      extra = u32(rng.below(2) * rng.below(60))
      _ = referee.advance(camera, extra, random_want(edit rng, referee.scene))
    }
  }
}
