import ./world { Cell, Period }

// Each picture is filled with its number. There are three, so no power of two is a whole round.
fn pond(period: Period) -> World {
  water = Tile { pictures: [[0; 32], [1; 32], [2; 32]], period }
  World.from_cells([water], 1, 1, (_, _) => Cell { tile: 0 })
}

test "water keeps exact time, however long the game has run" {
  period: Period = each(1, 7, 0xffff_ffff)
  start = (1 << each(16, 24, 31, 32, 53, 55)) - 10
  world = pond(period)
  var video = Video.new(Hardware {}), cache = TileCache.new(Hardware {}, world)
  video.begin_pause(512)
  cache.begin_frame(world, edit video, start)
  slot = cache.acquire(world, edit video, 0, proof_only(Place { column: 0, row: 0 }))
  for frame in start + 1..start + 20 {
    video.begin_pause(512)
    cache.begin_frame(world, edit video, frame)
    expect video.memory[Int(slot) * 32] == frame % (3 * Int(period)) / period
    expect video.spent == if frame % period == 0 { 40 } else { 0 }
  }
}

test "a pause needs time for just the water that's due" {
  tiles = List.filled_by(3, at => Tile { pictures: [[0; 32], [1; 32]], period: u32(at + 2) })
  world = World.from_cells(tiles, 1, 1, (x, _) => Cell { tile: u32(x % 3) })
  var video = Video.new(Hardware {}), cache = TileCache.new(Hardware {}, world)
  video.begin_pause(512)
  cache.pin_all(world, edit video, [0, 1, 2])

  // The tile whose period is 4 is left as a spare.
  cache.unpin(2)
  for at, due in [0, 1, 1, 1, 0, 2] {
    expect cache.due_count(at + 1) == due
    video.begin_pause(due * 40)
    cache.begin_frame(world, edit video, at + 1)
    expect video.spent == due * 40
  }
}

test "there's room for some cells exactly if they can all be acquired" (row: [u8; 8]) {
  // There are four slots, and a pause has time for two of the three animated tiles.
  hardware = Hardware { slots: 4, budget: 120 }
  tiles = List.filled_by(7, tile => Tile { pictures: List.filled(1 + tile % 2, [u8(0); 32]) })
  world = World.from_cells(tiles, 1, 1, (x, _) => Cell { tile: row[x % 8] % 7 })
  var video = Video.new(hardware), cache = TileCache.new(hardware, world)
  video.begin_pause(9999)

  // The cache is asked before each cell, about those that are left.
  end = each(3, 5, 8)
  var answers = List<Bool>(), fits = true
  for column in 0..end {
    answers.push(cache.has_room_for(world, Rect { left: column, top: 0, right: end, bottom: 1 }))
    tile = world.cell(column, 0).tile
    _ = cache.acquire(world, edit video, tile, proof_only(Place { column, row: 0 })) catch :room {
      fits = false
      break
    }
  }

  expect answers.all(answer => answer == fits)
}

test "a pinned tile keeps its slot until it's unpinned, though no cell holds it" {
  hardware = Hardware { slots: 1 }
  world = row_of_tiles([1, 1])
  var video = Video.new(hardware), cache = TileCache.new(hardware, world)
  video.begin_pause(512)
  slot = cache.acquire(world, edit video, 0, proof_only(Place { column: 0, row: 0 }))
  cache.pin_all(world, edit video, [0])
  cache.release(slot, proof_only(Place { column: 0, row: 0 }))
  expect cache.pin_all(world, edit video, [1]) fails :room

  cache.unpin(0)
  expect cache.pin_all(world, edit video, [1]) succeeds
}

test "tiles that are pinned over several pauses are each sent once" {
  // Tile 0 goes stale on every frame, and tile 4 is in the oldest spare.
  hardware = Hardware { slots: 5 }
  world = row_of_tiles([2, 1, 1, 1, 1, 1, 1, 1, 1])
  var video = Video.new(hardware), cache = TileCache.new(hardware, world)
  video.begin_pause(512)
  cache.pin_all(world, edit video, [8, 7, 6, 5, 4])
  for frame in 1..=4 {
    cache.unpin(0)
    video.begin_pause(40)
    cache.begin_frame(world, edit video, frame)
    cache.pin_all(world, edit video, [0, 1, 2, 3, 4]) catch :time {}
    expect cache.pins.size == 1 + frame
  }
}

test "the order that tiles are given in survives their ranking" {
  // Tiles 0 to 2 are animated, with periods of 2, 9 and 5, and tiles 3 and 4 are still.
  periods: List<u32> = [2, 9, 5]
  tiles = periods.map(period => Tile { pictures: [[0; 32], [1; 32]], period })
    + List.filled(2, Tile { pictures: [[0; 32]] })
  world = World.from_cells(tiles, 1, 1, (_, _) => Cell { tile: 0 })
  var video = Video.new(Hardware {}), cache = TileCache.new(Hardware {}, world)
  video.begin_pause(512)
  cache.pin_all(world, edit video, cache.longest_lasting_first(world, [0, 1, 2, 3, 4]))
  expect cache.pins.map(pin => pin.tile) == [3, 4, 1, 2, 0]
}

fn row_of_tiles(picture_counts: [Size]) -> World {
  tiles = picture_counts.map(count => Tile { pictures: List.filled(count, [u8(0); 32]) })
  World.from_cells(tiles, 1, 1, (x, _) => Cell { tile: u32(x % picture_counts.size) })
}
