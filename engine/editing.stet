// Changes the map's cells. A chunk or a block that's used more than once is copied first, and one
// that's used once is changed where it is. So only the first change to a place can add to the map.

part of world

// One cell of a change, and where it goes.
pub data NewCell { column: Int, row: Int, cell: Cell }

// The new cell for each of some places.
pub type Change = Map<Place, Cell>

// If a place is listed twice, its last cell wins.
internal spec fn last_for(cells: [NewCell], place: Place) -> Cell? {
  claim if result is some(cell) {
    cells.has(NewCell { column: place.column, row: place.row, cell })
  }

  last = cells.last() else return none
  if last.column == place.column and last.row == place.row { return last.cell }
  last_for(cells[..cells.size - 1], place)
}

internal fn change_of(cells: [NewCell]) -> Change {
  claim every place: Place { result.get(place) == last_for(cells, place) }

  var change = Map<Place, Cell>()
  for new in cells {
    change[Place { column: new.column, row: new.row }] = new.cell
  }

  change
}

// The places of a change that are in an area. It looks through whichever of the two is smaller.
internal fn places_in(change: Change, area: Rect) -> List<Place> {
  proved require area.is_small()
  claim never panics
  claim result.all_distinct(place => place) and result.size <= 1 << 30
  claim every place: Place { result.has(place) == (area.has(place) and change.has(place)) }

  if change.size <= area.width() * area.height() {
    change.keys().filter(place => area.includes(place))
  } else {
    area.places().filter(place => change.has(place))
  }
}

internal fn touches(change: Change, area: Rect) -> Bool {
  proved require area.is_small()
  claim never panics
  claim result or every place: Place { not (area.has(place) and change.has(place)) }

  not places_in(change, area).is_empty()
}

// What a place would have once a change was made.
internal spec fn World.cell_after(self, change: Change, place: Place) -> Cell {
  change.get(place) else @cell_at(place)
}

// Whether a change's places and tiles all exist.
internal spec fn World.allows(self, change: Change) -> Bool {
  every place, cell in change { @bounds().has(place) and cell.tile < @tiles.size }
}

// Whether the chunks and blocks that some changed cells might add can all be numbered.
internal spec fn World.has_numbers_for(self, cells: Int) -> Bool {
  cells == 0 or max(@chunks.size, @blocks.size) + cells <= 1 << 32
}

internal spec fn World.has_same_tiles_and_size(self, earlier: World) -> Bool {
  identical(@tiles, earlier.tiles)
    and @chunks_across == earlier.chunks_across
    and @chunks_down == earlier.chunks_down
}

// Whether it's an earlier world with just this change made.
internal spec fn World.is_after(self, earlier: World, change: Change) -> Bool {
  @has_same_tiles_and_size(earlier) and every place: Place {
    if earlier.bounds().has(place) { @cell_at(place) == earlier.cell_after(change, place) }
  }
}

spec fn World.has_grown_by(self, earlier: World, most: Int) -> Bool {
  @chunks.size <= earlier.chunks.size + most and @blocks.size <= earlier.blocks.size + most
}

internal inline fn World.cell_with(self, change: Change, place: Place) -> Cell {
  claim result == @cell_after(change, place)

  change.get(place) else @cell(place.column, place.row)
}

// Leaves room for copies. Otherwise the first change in play would have to move all of the map.
internal fn World.reserve(edit self) {
  claim identical(self, old self)
  claim never panics

  @blocks.reserve(@blocks.size / 8)
  @block_uses.reserve(@blocks.size / 8)
  @chunks.reserve(@chunks.size / 8)
  @chunk_uses.reserve(@chunks.size / 8)
}

internal fn World.apply(edit self, change: Change) {
  proved require @allows(change), @has_numbers_for(change.size)
  claim never panics
  claim @is_after(old self, change) and @has_grown_by(old self, change.size)

  for at in 0..change.size {
    invariant @has_same_tiles_and_size(old self) and @has_grown_by(old self, at)

    // The places so far have their new cells, and every other has its old one.
    invariant every place: Place {
      if @bounds().has(place) {
        @cell_at(place)
          == if change.position(place) is some(position) and position < at {
            change[place]
          } else {
            (old self).cell_at(place)
          }
      }
    }

    @set(change.key_at(at), change.value_at(at))
  }
}

fn World.set(edit self, place: Place, cell: Cell) {
  proved require @bounds().has(place), cell.tile < @tiles.size, @has_numbers_for(1)
  claim never panics
  claim @has_same_tiles_and_size(old self) and @has_grown_by(old self, 1)
  claim every other: Place {
    if @bounds().has(other) {
      @cell_at(other) == if other == place { cell } else { (old self).cell_at(other) }
    }
  }

  Place { column, row } = place
  if @cell(column, row) == cell { return }

  path = CellPath {
    in_map: row / chunk_size * @chunks_across + column / chunk_size,
    in_chunk: row % chunk_size / 2 * 8 + column % chunk_size / 2,
    in_block: row % 2 * 2 + column % 2,
  }

  @set_at(path, cell)
  prove every other: Place {
    if @bounds().has(other) {
      @cell_at(other) == if other == place { cell } else { (old self).cell_at(other) }
    }
  } by {
    path_leads_there(self, other)
    path_leads_there(old self, other)  // It had the same path before.
  }
}

// The three positions that lead to a cell.
data CellPath { in_map: Int, in_chunk: Int, in_block: Int }

fn World.set_at(edit self, path: CellPath, cell: Cell) {
  proved require @has_path(path), cell.tile < @tiles.size, @has_numbers_for(1)
  claim never panics
  claim @has_same_tiles_and_size(old self) and @has_grown_by(old self, 1)
  claim every other: CellPath {
    if @has_path(other) {
      @cell_by(other) == if other == path { cell } else { (old self).cell_by(other) }
    }
  }

  chunk = @own_chunk(path.in_map)
  block = @own_block(chunk, path.in_chunk)

  // Nothing else uses this block, so no other place changes with it.
  prove every other in 0..@chunks.size {
    every at in 0..64 {
      (other == chunk and at == path.in_chunk) or @chunks[other][at] != block
    }
  } by {
    used_twice_in_all(@chunks, other, at, chunk, path.in_chunk)
  }

  @blocks[block][path.in_block] = cell
}

// Gives an entry of the map a chunk that no other uses, and returns its number.
fn World.own_chunk(edit self, at: Int) -> u32 {
  proved require 0 <= at < @map.size, @chunks.size < 1 << 32
  claim never panics
  claim @has_same_tiles_and_size(old self)
    and @blocks == old @blocks
    and @chunks.size <= old @chunks.size + 1
  claim @map[at] == result and @chunk_uses[result] == 1
  claim every other in 0..@map.size { @chunks[@map[other]] == (old @chunks)[(old @map)[other]] }

  shared = @map[at]
  if @chunk_uses[shared] == 1 { return shared }

  own = u32(@chunks.size)
  chunk = @chunks[shared]
  count_uses(chunk, edit @block_uses)
  @chunks.push(chunk)
  @chunk_uses.push(1)
  @chunk_uses[shared] -= 1
  @map[at] = own
  own
}

// Gives an entry of a chunk a block that no other uses, and returns its number.
fn World.own_block(edit self, chunk: u32, at: Int) -> u32 {
  proved require chunk < @chunks.size, 0 <= at < 64, @blocks.size < 1 << 32
  claim never panics
  claim @has_same_tiles_and_size(old self) and @map == old @map and @chunk_uses == old @chunk_uses
  claim @chunks.size == old @chunks.size and @blocks.size <= old @blocks.size + 1
  claim @chunks[chunk][at] == result and @block_uses[result] == 1
  claim every other in 0..@chunks.size {
    every entry in 0..64 {
      @blocks[@chunks[other][entry]] == (old @blocks)[(old @chunks)[other][entry]]
    }
  }

  shared = @chunks[chunk][at]
  if @block_uses[shared] == 1 { return shared }

  own = u32(@blocks.size)
  @blocks.push(@blocks[shared])
  @block_uses.push(1)
  @block_uses[shared] -= 1
  @chunks[chunk][at] = own
  own
}
