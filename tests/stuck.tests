// With the camera still, a change that's stuck for time goes on getting its tiles.

import overworld { Frame, Hardware, NewCell, Stuck }
import ./games { door, flood, origin, plain, put, settled, stand, with_water }

// What a frame spent, how many changes had landed, and why the next was stuck.
fn progress(frame: Frame) -> (Int, Int, Stuck?) { (frame.spent, frame.landed, frame.stuck) }

test "a door beside water gets its tiles in the pauses when that isn't due" {
  marks = [put(0, 20, 5), put(1, 20, 6), put(2, 20, 7)]
  var referee = settled(with_water(marks, [(5, 15), (6, 15), (7, 15)]))
  _ = referee.change(door())
  frames = List.filled_by(2, _ => referee.advance(origin, sprite_bytes: 400))
  expect frames.all(frame => frame.sprite_bytes == 400)
  expect progress(frames[0]) == (80, 0, :time) and progress(frames[1]) == (104, 1, none)
}

test "water that's off screen doesn't take the time of a change that's stuck" {
  marks = [put(5, 20, 2), put(32, 5, 3), put(6, 20, 1)]
  var referee = settled(with_water(marks, [(2, 15), (3, 1)]))
  expect referee.change(flood(7)) == 1 and referee.change([put(100, 50, 1)]) == 2
  expect stand(edit referee).landed == 2
}

// The change's tile and the one beside the screen want the same slot.
const rivals = [put(5, 5, 3), put(32, 5, 2)]

test "a change keeps its tile if the sprites leave it time only on every other frame" {
  var referee = settled(plain(Hardware { slots: 3 }, rivals))
  _ = referee.change(flood(7))
  wants: List<u32> = [0, each(9, 64, 472, 512), 0]
  expect wants.map(want => referee.advance(origin, sprite_bytes: want).landed) == [0, 0, 1]
}

test "a change keeps its tile if it has extra bytes only on every other frame" {
  var referee = settled(plain(Hardware { slots: 3 }, rivals))
  _ = referee.change(flood(8))
  extras: List<u32> = [64, 0, 64]
  frames = extras.map(extra => referee.advance(origin, extra))
  expect frames.map(frame => frame.landed) == [0, 0, 1] and frames[2].spent == 576
}
