import ./world { Cell, Period }

// Each picture is filled with its number. There are three, so no power of two is a whole round.
fn pond(period: Period) -> World {
  water = Tile { pictures: [[0; 32], [1; 32], [2; 32]], period }
  World.from_cells([water], 1, 1, (_, _) => Cell { tile: 0 })
}

test "water keeps exact time, however long the game has run" {
  period: Period = each(1, 7, 0xffff_ffff)
  start = (1 << each(16, 24, 31, 32, 53, 55)) - 10
  world = pond(period)
  var video = Video.new(Hardware {}), cache = TileCache.new(Hardware {}, world)
  video.begin_pause(512)
  cache.begin_frame(world, edit video, start)
  slot = cache.acquire(world, edit video, 0, proof_only(Place { column: 0, row: 0 }))
  for frame in start + 1..start + 20 {
    video.begin_pause(512)
    cache.begin_frame(world, edit video, frame)
    expect video.memory[Int(slot) * 32] == frame % (3 * Int(period)) / period
    expect video.spent == if frame % period == 0 { 40 } else { 0 }
  }
}
