// Which changes are refused, and when the others land. Those that get stuck are in stuck.tests.

import overworld {
  BadChange, Cell, Hardware, Hotspot, NewCell, Point, Scrolling, Streamer, World, survey,
}
import random
import ./games { door, flood, origin, plain, put, settled, stand }
import ./referee { Referee }

test "a change is judged with the earlier ones made, and is refused whole" {
  var referee = settled(plain(Hardware { slots: 2 }, [put(60, 5, 1)]))
  expect referee.try_change([put(92, 5, 2)]) is some(:too_varied(hotspot))
    and (hotspot.limit, hotspot.needed, hotspot.allowed) == (:slots, 3, 2)
    and 481 <= hotspot.camera.x <= 487
    and 0 <= hotspot.camera.y <= 47

  expect referee.change([put(93, 5, 2)]) == 1
  expect referee.change([put(94, 5, 3)]) fails :too_varied(_)
  expect referee.change([put(3, 3, 1), put(128, 0, 0), put(4, 4, 10)]) fails :outside_world(128, 0)
  expect stand(edit referee).landed == 1
  expect referee.streamer.world.cell(3, 3).tile == 0
  expect survey(referee.streamer.world, referee.streamer.hardware).is_empty()
}

test "a change is refused for its first bad cell, even if a later one replaces it" {
  var referee = settled(plain(Hardware { slots: 1 }))
  (column, row) = each((-1, 0), (0, -1), (0, 64), (Int.max_value(), Int.min_value()))
  expect referee.change([put(1, 1, 1), put(column, row, 10)]) fails :outside_world(x, y)
    and (x, y) == (column, row)
  expect referee.change([put(4, 3, 10), put(column, row, 0)]) fails :unknown_tile(4, 3)
  expect referee.change([put(4, 3, 10), put(4, 3, 0)]) fails :unknown_tile(4, 3)
  expect referee.change([put(127, 63, 0)]) == 1
}

test "a change all over the map is refused for the one view that it spoils" {
  block = [Cell { tile: 0 }; 4]
  world = World.new(plain().tiles, [block], [[0; 64]], List.filled(64 * 64, u32(0)), 64)
  var streamer = Streamer.new(world, Hardware { slots: 2 }, origin)
  for _ in 0..20 { _ = streamer.advance(origin) }

  flowers = List.filled_by(64 * 64, at => put(at % 64 * 16, at / 64 * 16, 1))
  expect streamer.change(flowers + [put(1023, 1023, 2)]) fails :too_varied(hotspot)
    and "{hotspot}" == "the view at (7929, 7961) has 3 different tiles, and 2 fit"
  expect streamer.change(flowers) == 1 and streamer.advance(origin).landed == 1
}

test "a refusal says which cell is wrong" {
  expect "{BadChange.outside_world(128, 0)}" == "the cell at column 128, row 0 is outside the world"
  expect "{BadChange.unknown_tile(4, 3)}"
    == "the cell at column 4, row 3 uses a tile that doesn't exist"
}

test "an empty change has a number, and lands" {
  var referee = settled(plain())
  expect referee.change([]) == 1 and referee.change([]) == 2
  frame = stand(edit referee)
  expect frame.landed == 2 and frame.spent == 0
}

test "a jump is judged with the waiting changes made, and lands them unless it's refused" {
  var referee = settled(plain(Hardware { slots: 1 }, [put(60, 5, 1), put(120, 5, 1)]))
  _ = referee.change([put(60, 5, 0)])
  referee.try_jump(Point { x: 760, y: 0 })
  expect referee.streamer.camera == origin and referee.streamer.world.cell(60, 5).tile == 1

  referee.try_jump(Point { x: 400, y: 0 })
  expect referee.streamer.camera.x == 400 and referee.streamer.world.cell(60, 5).tile == 0
  expect stand(edit referee).landed == 1
}

test "a change lands at once on a dark screen, even in a column that has arrived" {
  var referee = Referee.new(plain(Hardware { budget: 40 }, [put(20, 0, 1), put(21, 0, 2)]), origin)
  _ = stand(edit referee)
  _ = referee.change([put(3, 3, 4)])
  frame = stand(edit referee)
  expect frame.status == :loading and frame.landed == 1
  expect referee.travel(origin).status == :on_time
}

test "a change can be asked for before the first frame, and is judged on the first view" {
  var referee = Referee.new(plain(), origin)
  _ = referee.change(door())
  frame = stand(edit referee)
  expect (frame.number, frame.status, frame.spent, frame.landed) == (0, :on_time, 224, 1)

  referee = Referee.new(plain(Hardware { slots: 4 }), origin)
  expect referee.try_change(door())
    == :too_varied(Hotspot { camera: origin, limit: :slots, needed: 5, allowed: 4 })
}

test "a door opens on the first frame" {
  var referee = settled(plain())
  expect referee.change(door()) == 1
  frame = stand(edit referee)
  expect frame.status == :on_time and frame.spent <= 184 and frame.landed == 1
  expect referee.streamer.pixels() == plain(marks: door()).pixels(origin, frame.number)

  world = referee.streamer.world
  expect [10, 12, 26].map(column => world.cell(column, 10).tile) == [1, 0, 0]
}

test "a camera isn't told that it can't move by the frame that takes its wall down" {
  var referee = settled(plain(Hardware { slots: 1 }, [put(32, 5, 1)]))
  target = Point { x: 8, y: 0 }
  expect referee.advance(target).status == :too_varied

  _ = referee.change([put(32, 4, 1)])
  expect referee.advance(target).status == :too_varied

  _ = referee.change([put(32, 5, 0), put(32, 4, 0)])
  expect referee.advance(target).status == :waiting
  expect referee.advance(target).status == :on_time
}

test "a door's tiles arrive over several pauses, and it opens all at once" {
  scene = plain(Hardware { budget: 80 })
  var referee = settled(scene)
  _ = referee.change(door())
  for landed in [0, 0, 1] {
    frame = stand(edit referee)
    expect frame.status == :on_time and frame.landed == landed and frame.stuck is none

    shown = if landed == 0 { scene } else { scene.changed(door()) }
    expect referee.streamer.pixels() == shown.pixels(origin, frame.number)
    expect referee.streamer.world.cell(11, 11) == shown.cell(11, 11)
  }
}

test "entries that only just fit in a pause wait for their tile" {
  var referee = settled(plain())
  _ = referee.change(flood(7))
  expect stand(edit referee).landed == 0
  expect stand(edit referee).landed == 1
}

test "a strip that was fetched ahead shows a place's last new cell" {
  var referee = settled(plain())
  last = NewCell { column: 35, row: 3, cell: Cell { tile: 1, palette: 2, flip_x: true } }
  for x in 4..=28 by 4 {
    frame = referee.advance(Point { x: 800, y: 0 })
    expect frame.status == :on_time and frame.camera.x == x and frame.landed == Int(x > 16)
    if x == 16 { _ = referee.change([put(35, 3, 2), last]) }
  }

  expect referee.streamer.pixels() == plain(marks: [last]).pixels(Point { x: 28, y: 0 }, 26)
}

test "new water is in step with the old, and more than a pause has time for is refused" {
  var referee =
    settled(plain(Hardware { budget: 80 }, [put(2, 2, 1)]).with_water([1, 2], period: 3))
  _ = referee.change([put(20, 20, 1)])
  for _ in 0..7 { expect stand(edit referee).landed == 1 }
  expect referee.try_change([put(21, 20, 2)]) is some(:too_varied(hotspot))
    and (hotspot.limit, hotspot.needed, hotspot.allowed) == (:animated_tiles, 2, 1)
}

test "water that's beside the screen doesn't take a change's time" {
  var referee = settled(plain(marks: [put(32, 0, 2), put(20, 20, 3)]).with_water([1, 2], period: 1))
  _ = referee.change(flood(7).map(new => put(new.column, new.row, 3)))
  expect stand(edit referee).landed == 1
}

test "a door that opens and shuts all day doesn't make a huge map grow" {
  block = [Cell { tile: 0 }; 4]
  world = World.new(plain().tiles, [block], [[0; 64]], List.filled(256 * 256, u32(0)), 256)
  var streamer = Streamer.new(world, Hardware {}, origin)
  for _ in 0..20 { _ = streamer.advance(origin) }

  shut = door().map(new => put(new.column, new.row, 0))
  for turn in 1..=2000 {
    expect streamer.change(if turn % 2 == 1 { door() } else { shut }) == turn
    expect streamer.advance(origin).landed == turn
    expect streamer.world.blocks.size == 2 and streamer.world.chunks.size == 2
  }
}

test "a camera that pushes against varied art doesn't evict a change's tiles" {
  // Tiles 1 and 2 fill the slots that are left, and so do any two of the wall's three.
  scene = plain(Hardware { slots: 3, budget: 40 }, [put(32, 2, 3), put(32, 3, 4), put(32, 4, 5)])
  var referee = settled(scene)
  _ = referee.change([put(0, 0, 1), put(0, 1, 2)])
  frames = List.filled_by(3, _ => referee.advance(Point { x: 8, y: 0 }))
  expect frames.map(frame => frame.landed) == [0, 0, 1]
}

// Before each frame, gives a column another palette. Its entries take longer than a pause.
fn frames_until_on_time(edit referee: Referee, column: Int, target: Point) -> Int {
  for turn in 0..2 * referee.max_idle_frames() {
    cell = Cell { tile: 0, palette: u8(1 + turn % 15) }
    _ = referee.change(List.filled_by(20, row => NewCell { column, row, cell }))
    if referee.advance(target).status is :on_time { return turn }
  }

  panic("the camera waits for good")
}

test "cells that keep changing off screen can't keep the camera waiting, or the screen dark" {
  hardware = Hardware { screen_columns: 2, screen_rows: 20, map_columns: 4, budget: 40 }
  scene = plain(hardware, [put(2, 0, 1), put(11, 0, 2)])
  var referee = Referee.new(scene, origin, Scrolling { lookahead: 0 })
  _ = stand(edit referee, 20)

  // The changes go first for 2 * 3 * 21 pauses, and the last of them then takes two more.
  expect frames_until_on_time(edit referee, 2, Point { x: 4, y: 0 }) == 128
  referee.try_jump(Point { x: 88, y: 0 })
  expect frames_until_on_time(edit referee, 11, Point { x: 88, y: 0 }) == 127
}
