// Asks for changes that are spread all over a world of 1,024 by 1,024 chunks, whose art is far from
// the limits. Fails unless each is accepted within ten seconds, and lands on the first frame.

import overworld { Cell, Hardware, NewCell, Point, Streamer, Tile, World }
import random

const side = 1024
const origin = Point { x: 0, y: 0 }

fn main() -> u8 {
  var failures = 0
  flowers = List.filled_by(side * side, at => {
    NewCell { column: at % side * 16, row: at / side * 16, cell: Cell { tile: 1 } }
  })

  var streamer = settled(filled(5, _ => 0))
  failures += try_changes("five tiles", edit streamer, [flowers])
  streamer = settled(filled(3000, at => 2 + at % 2998))
  failures += try_changes("3,000 tiles", edit streamer, [flowers])

  // The second change is judged with the first still waiting. By the third, most chunks are stored
  // on their own.
  var rng = random.new(1)
  streamer = settled(patchwork(edit rng))
  failures += try_changes("patchwork", edit streamer, [litter(edit rng), litter(edit rng)])
  failures += try_changes("littered patchwork", edit streamer, [litter(edit rng)])
  u8(failures > 0)
}

// A world with one tile all over each chunk.
fn filled(tile_count: Size, tile_at: fn(Int) -> Int) -> World {
  tiles = List.filled_by(tile_count, tile => Tile { pictures: [[u8.wrap(tile); 32]] })
  blocks = List.filled_by(tile_count, tile => [Cell { tile: u32(tile) }; 4])
  chunks = List.filled_by(tile_count, block => [u32(block); 64])
  World.new(tiles, blocks, chunks, List.filled_by(side * side, at => u32(tile_at(at))), side)
}

const patchwork_tiles = 30_000

// Each chunk has ten tiles that its neighbors seldom share, and one tile in 10,000 is animated. So
// a view has a third of what fits, though a few screens together have more than fits.
fn patchwork(edit rng: random.Rng) -> World {
  tiles = List.filled_by(patchwork_tiles, tile => {
    Tile { pictures: List.filled(1 + Int(tile % 10_000 == 0), [u8.wrap(tile); 32]), period: 15 }
  })

  blocks = List.filled_by(tiles.size, tile => [Cell { tile: u32(tile) }; 4])
  var chunks = List.filled(tiles.size / 10, [u32(0); 64])
  for number, edit chunk in chunks {
    for edit block in chunk { block = u32(number * 10 + rng.below(10)) }
  }

  World.new(
    tiles,
    blocks,
    chunks,
    List.filled_by(side * side, _ => u32(rng.below(chunks.size))),
    side,
  )
}

// A million cells of any tile, at any place.
fn litter(edit rng: random.Rng) -> List<NewCell> {
  List.filled_by(1_000_000, _ => NewCell {
    column: rng.below(side * 16),
    row: rng.below(side * 16),
    cell: Cell { tile: u32(rng.below(patchwork_tiles)) },
  })
}

fn settled(take world: World) -> Streamer {
  var streamer = Streamer.new(world, Hardware {}, origin)
  for _ in 0..20 { _ = streamer.advance(origin) }
  streamer
}

// Asks for some changes, and then runs a frame. Returns how many were slow, or didn't land.
fn try_changes(name: Str, edit streamer: Streamer, changes: [List<NewCell>]) -> Int {
  var slow = 0, last = 0
  for cells in changes {
    start = Clock.monotonic()
    last = streamer.change(cells)
    took = Clock.monotonic() - start
    Console.print("{name}: asking took {took}")
    if took > 10s { slow += 1 }
  }

  slow + last - streamer.advance(origin).landed
}
