// Times the engine on worlds of 16,384 by 16,384 cells, which is 512 screens across.

import overworld { Cell, Hardware, NewCell, Point, Scrolling, Streamer, Tile, World, survey }
import random
import ../demo/continent

const chunks_across = 1024

fn main() {
  time("continent", enlarge(continent.build()), Hardware { slots: 512 })

  // Almost every cell brings a new tile, and every chunk has to be surveyed in full.
  var rng = random.new(1)
  tiles = List.filled(4096, Tile { pictures: [[0; 32]] })
  noise = World.from_cells(tiles, 32, 32, (_, _) => Cell { tile: u32(rng.below(tiles.size)) })
  time("noise", enlarge(noise), Hardware { slots: 1024, budget: 4096 })
}

// Repeats a world's map in both directions.
fn enlarge(world: World) -> World {
  map = List.filled_by(chunks_across * chunks_across, at => {
    row = at / chunks_across % world.chunks_down
    world.map[row * world.chunks_across + at % chunks_across % world.chunks_across]
  })

  World.new(world.tiles, world.blocks, world.chunks, map, chunks_across)
}

fn time(name: Str, take world: World, hardware: Hardware) {
  var start = Clock.monotonic()
  hotspots = survey(world, hardware)
  Console.print("{name}: surveyed in {Clock.monotonic() - start}, with {hotspots.size} hotspots")

  last = hardware.last_camera(world)
  var streamer = Streamer.new(world, hardware, Point { x: 0, y: 0 }, Scrolling { top_speed: 4 })
  var rng = random.new(2), target = last, waits = 0
  frames = 1_000_000
  start = Clock.monotonic()
  for _ in 0..frames {
    frame = streamer.advance(target)
    if frame.status is not :on_time { waits += 1 }
    if frame.camera == target {
      target = Point { x: rng.below(last.x), y: rng.below(last.y) }
    }
  }

  Console.print("  {frames} frames in {Clock.monotonic() - start}, with {waits} late")

  var pixels = streamer.pixels(), checksum = 0
  drawings = 10_000
  start = Clock.monotonic()
  for at in 0..drawings {
    _ = streamer.advance(target)
    streamer.draw(edit pixels)
    checksum += pixels[at]
  }

  Console.print("  {drawings} drawn in {Clock.monotonic() - start}, with checksum {checksum}")
  time_door(edit streamer)
  time_flowers(edit streamer)
}

// Opens and shuts a door that's on screen, with a frame after each.
fn time_door(edit streamer: Streamer) {
  camera = streamer.camera
  changes = 10_000
  start = Clock.monotonic()
  var landed = 0
  for turn in 0..changes {
    _ = streamer.change(List.filled_by(4, at => NewCell {
      column: camera.x / 8 + 10 + at % 2,
      row: camera.y / 8 + 10 + at / 2,
      cell: Cell { tile: u32(16 + turn % 2 * 4 + at) },
    }))

    landed = streamer.advance(camera).landed
  }

  Console.print("  {changes} changes in {Clock.monotonic() - start}, with {landed} landed")
}

// Asks for one change of cells that are all over the world.
fn time_flowers(edit streamer: Streamer) {
  var rng = random.new(3)
  cells = List.filled_by(10_000, _ => NewCell {
    column: rng.below(streamer.world.columns()),
    row: rng.below(streamer.world.rows()),
    cell: Cell { tile: 16 },
  })

  start = Clock.monotonic()
  _ = streamer.change(cells)
  Console.print("  {cells.size} scattered cells asked for in {Clock.monotonic() - start}")
}
