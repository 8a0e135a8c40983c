// Asks for changes that are spread all over a world of 1,024 by 1,024 chunks, and times that.

import overworld { Cell, Hardware, NewCell, Point, Streamer, Tile, World }

const side = 1024
const origin = Point { x: 0, y: 0 }

fn main() -> u8 {
  flowers = List.filled_by(side * side, at => {
    NewCell { column: at % side * 16, row: at / side * 16, cell: Cell { tile: 1 } }
  })

  results = [
    is_quick("five tiles", filled(5, _ => 0), flowers),
    is_quick("3,000 tiles", filled(3000, at => 2 + at % 2998), flowers),
  ]

  u8(results.has(false))
}

// A world with one tile all over each chunk.
fn filled(tile_count: Size, tile_at: fn(Int) -> Int) -> World {
  tiles = List.filled_by(tile_count, tile => Tile { pictures: [[u8.wrap(tile); 32]] })
  blocks = List.filled_by(tile_count, tile => [Cell { tile: u32(tile) }; 4])
  chunks = List.filled_by(tile_count, block => [u32(block); 64])
  World.new(tiles, blocks, chunks, List.filled_by(side * side, at => u32(tile_at(at))), side)
}

// Whether a change is accepted within ten seconds, and lands on the first frame.
fn is_quick(name: Str, take world: World, cells: [NewCell]) -> Bool {
  var streamer = Streamer.new(world, Hardware {}, origin)
  for _ in 0..20 { _ = streamer.advance(origin) }

  start = Clock.monotonic()
  number = streamer.change(cells)
  took = Clock.monotonic() - start
  Console.print("{name}: asking took {took}")
  took <= 10s and streamer.advance(origin).landed == number
}
