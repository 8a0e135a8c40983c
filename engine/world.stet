// The map, as a cartridge stores it: a grid of chunks, each of 8 by 8 blocks, each of 2 by 2 cells.
// A chunk or a block is stored once, however often it's used.

part editing, proofs/world

import ./geometry { Place, Rect }

pub const picture_bytes = 32

// A chunk's side, in cells.
pub const chunk_size = 16

// 8 by 8 pixels of four bits each, row by row. A byte's low half is its left pixel.
pub type Picture = [u8; picture_bytes]
pub type Palette = u8 where it < 16
pub type Period = u32 where it >= 1

// A tile with several pictures is animated. It shows each for `period` frames, round and round.
pub data Tile { pictures: List<Picture>, period: Period = 1 }

pub fn Tile.is_animated(self) -> Bool { @pictures.size > 1 }

// The picture that's right for a frame.
internal spec fn Tile.picture_at(self, frame: Int) -> [u8] {
  opaque

  if frame < 0 or @pictures.size == 0 { [] } else { @pictures[frame / @period % @pictures.size] }
}

// Whether it goes on to its next picture on a frame.
internal spec fn Tile.is_due(self, frame: Int) -> Bool {
  opaque

  @pictures.size > 1 and frame % @period == 0
}

// One use of a tile. Uses that differ only in their palette or flips share a slot.
pub data Cell { tile: u32, palette: Palette = 0, flip_x: Bool = false, flip_y: Bool = false }

// Both are stored row by row. A chunk holds the numbers of blocks.
pub type Block = [Cell; 4]
pub type Chunk = [u32; 64]

// Each case but the first has the position of the item that's wrong, in its list or in a flat map.
pub type BadWorld =
  | not_rectangular
  | no_pictures(Size)
  | unknown_tile(Size)
  | unknown_block(Size)
  | unknown_chunk(Size)
  | unknown_tile_at(column: Int, row: Int)

BadWorld is Shown {
  fn text(self) -> Text {
    match self {
      :not_rectangular => "the map isn't one or more whole rows of chunks"
      :no_pictures(at) => "tile {at} has no pictures"
      :unknown_tile(at) => "block {at} uses a tile that doesn't exist"
      :unknown_block(at) => "chunk {at} uses a block that doesn't exist"
      :unknown_chunk(at) => "map entry {at} uses a chunk that doesn't exist"
      :unknown_tile_at(column, row) =>
        "the cell at column {column}, row {row} uses a tile that doesn't exist"
    }
  }
}

pub type World {
  pub readonly tiles: List<Tile>,
  pub readonly blocks: List<Block>,
  pub readonly chunks: List<Chunk>,
  pub readonly map: List<u32>,
  pub readonly chunks_across: Size,
  pub readonly chunks_down: Size,

  // How many of the map's entries name each chunk, and how many of the chunks' name each block.
  chunk_uses: List<Int>,
  block_uses: List<Int>,
}
  claim 1 <= @chunks_across <= Size.max_items() and 1 <= @chunks_down <= Size.max_items()
  claim @map.size == @chunks_across * @chunks_down

  // Each number names something that exists.
  claim every chunk in @map { chunk < @chunks.size }
  claim every chunk in @chunks {
    every block in chunk { block < @blocks.size }
  }
  claim every block in @blocks {
    every cell in block { cell.tile < @tiles.size }
  }
  claim every tile in @tiles { tile.pictures.size > 0 }

  claim @chunk_uses.size == @chunks.size and @block_uses.size == @blocks.size
  claim every chunk in 0..@chunk_uses.size { @chunk_uses[chunk] == uses_in(@map, chunk) }
  claim every block in 0..@block_uses.size { @block_uses[block] == uses_in_all(@chunks, block) }

spec fn uses_in(numbers: [u32], number: Int) -> Int { numbers.count(each => each == number) }

spec fn uses_in_all(chunks: [Chunk], block: Int) -> Int {
  chunks.sum(chunk => uses_in(chunk, block))
}

pub World is Equal

// Makes a world from parts that are already nested. `map` has the chunks' numbers, row by row.
pub fn World.new(
  take tiles: List<Tile>,
  take blocks: List<Block>,
  take chunks: List<Chunk>,
  take map: List<u32>,
  chunks_across: Int,
) -> World fails BadWorld {
  claim if succeeds {
    result.tiles == old tiles
      and result.blocks == old blocks
      and result.chunks == old chunks
      and result.map == old map
      and result.chunks_across == chunks_across
  }

  // A world is refused only for a fault that it has, at the position that's given.
  claim if fails :not_rectangular {
    chunks_across < 1 or (old map).is_empty() or (old map).size % chunks_across != 0
  }

  claim if fails :no_pictures(at) {
    at < (old tiles).size and (old tiles)[at].pictures.is_empty()
  }

  claim if fails :unknown_tile(at) {
    at < (old blocks).size and any cell in (old blocks)[at] { cell.tile >= (old tiles).size }
  }

  claim if fails :unknown_block(at) {
    at < (old chunks).size and any block in (old chunks)[at] { block >= (old blocks).size }
  }

  claim if fails :unknown_chunk(at) { at < (old map).size and (old map)[at] >= (old chunks).size }
  claim never panics

  if not 1 <= chunks_across <= map.size or map.size % chunks_across != 0 { fail :not_rectangular }
  check_pictures(tiles)

  if blocks.find_where(block => block.any(cell => cell.tile >= tiles.size)) is some(at) {
    fail :unknown_tile(at)
  }

  if chunks.find_where(chunk => chunk.any(block => block >= blocks.size)) is some(at) {
    fail :unknown_block(at)
  }

  if map.find_where(chunk => chunk >= chunks.size) is some(at) { fail :unknown_chunk(at) }
  chunks_down = map.size / chunks_across
  var chunk_uses = List.filled(chunks.size, 0), block_uses = List.filled(blocks.size, 0)
  count_uses(map, edit chunk_uses)
  for _done, chunk in chunks {
    invariant every block in 0..block_uses.size {
      block_uses[block] == uses_in_all(chunks[.._done], block) and block_uses[block] <= 64 * _done
    }

    count_uses(chunk, edit block_uses)
  }

  World { tiles, blocks, chunks, map, chunks_across, chunks_down, chunk_uses, block_uses }
}

fn count_uses(numbers: [u32], edit uses: [Int]) {
  proved require every number in numbers { number < uses.size }
  proved require every count in uses { count <= 1 << 60 }
  claim never panics
  claim every at in 0..uses.size { uses[at] == (old uses)[at] + uses_in(numbers, at) }

  for _done, number in numbers {
    invariant every at in 0..uses.size {
      uses[at] == (old uses)[at] + uses_in(numbers[.._done], at)
    }

    uses[number] += 1
  }
}

fn check_pictures(tiles: [Tile]) fails BadWorld {
  if tiles.find_where(tile => tile.pictures.is_empty()) is some(at) { fail :no_pictures(at) }
}

// Makes a world by asking for each cell, and finds the blocks and chunks that repeat. Of the cells
// whose tile doesn't exist, it reports the topmost, and of those the leftmost.
pub fn World.from_cells(
  take tiles: List<Tile>,
  chunks_across: Size,
  chunks_down: Size,
  cell_at: fn(Int, Int) -> Cell,
) -> World fails BadWorld {
  if chunks_across == 0 or chunks_down == 0 { fail :not_rectangular }

  var blocks = Map<Block, u32>(), chunks = Map<Chunk, u32>(), map = List<u32>()

  // A row and a column. Cells come a chunk at a time, so the first one found may not be topmost.
  var first_bad: (Int, Int)? = none
  for top in 0..chunks_down * chunk_size by chunk_size {
    for left in 0..chunks_across * chunk_size by chunk_size {
      var chunk = [u32(0); 64]
      for at in 0..64 {
        x = left + at % 8 * 2
        y = top + at / 8 * 2
        block = [cell_at(x, y), cell_at(x + 1, y), cell_at(x, y + 1), cell_at(x + 1, y + 1)]
        for corner, cell in block {
          if cell.tile < tiles.size { continue }
          place = (y + corner / 2, x + corner % 2)
          first_bad = min(first_bad else place, place)
        }

        chunk[at] = blocks.get_or_insert(block, u32(blocks.size))
      }

      map.push(chunks.get_or_insert(chunk, u32(chunks.size)))
    }
  }

  check_pictures(tiles)
  if first_bad is some((row, column)) { fail :unknown_tile_at(column, row) }
  World.new(tiles, blocks.keys(), chunks.keys(), map, chunks_across)
}

// The world's size, in cells.
pub fn World.columns(self) -> Int { @chunks_across * chunk_size }
pub fn World.rows(self) -> Int { @chunks_down * chunk_size }

internal fn World.bounds(self) -> Rect {
  Rect { left: 0, top: 0, right: @columns(), bottom: @rows() }
}

pub inline fn World.cell(self, column: Int, row: Int) -> Cell {
  require 0 <= column < @columns(), 0 <= row < @rows()
  claim result == @cell_at(Place { column, row }) and result.tile < @tiles.size
  claim never panics

  chunk = @map[row / chunk_size * @chunks_across + column / chunk_size]
  block = @chunks[chunk][row / 2 % 8 * 8 + column / 2 % 8]
  @blocks[block][row % 2 * 2 + column % 2]
}

// What the map has at a place. It's what claims mean by the right cell.
internal spec fn World.cell_at(self, place: Place) -> Cell {
  opaque

  Place { column, row } = place
  chunk = @map.get(row / 16 * @chunks_across + column / 16) else 0
  block = @chunks.get(chunk)?.get(row % 16 / 2 * 8 + column % 16 / 2) else 0
  @blocks.get(block)?.get(row % 2 * 2 + column % 2) else Cell { tile: 0 }
}
