// Changes the map's cells. A chunk or a block that's used more than once is copied first, and one
// that's used once is changed where it is. So only the first change to a place can add to the map.

part of world

// One cell of a change, and where it goes.
pub data NewCell { column: Int, row: Int, cell: Cell }

// The new cell for each of some places.
pub type Change = Map<Place, Cell>

// If a place is listed twice, its last cell wins.
internal fn change_of(cells: [NewCell]) -> Change {
  var change = Map<Place, Cell>()
  for new in cells {
    change[Place { column: new.column, row: new.row }] = new.cell
  }

  change
}

// The places of a change that are in an area. It looks through whichever of the two is smaller.
internal fn places_in(change: Change, area: Rect) -> List<Place> {
  if change.size <= area.width() * area.height() {
    change.keys().filter(place => area.includes(place))
  } else {
    area.places().filter(place => change.has(place))
  }
}

internal fn touches(change: Change, area: Rect) -> Bool { not places_in(change, area).is_empty() }

// What a place would have once a change was made.
internal inline fn World.cell_with(self, change: Change, place: Place) -> Cell {
  change.get(place) else @cell(place.column, place.row)
}

// Leaves room for copies. Otherwise the first change in play would have to move all of the map.
internal fn World.reserve(edit self) {
  claim identical(self, old self)
  claim never panics

  @blocks.reserve(@blocks.size / 8)
  @block_uses.reserve(@blocks.size / 8)
  @chunks.reserve(@chunks.size / 8)
  @chunk_uses.reserve(@chunks.size / 8)
}

internal fn World.apply(edit self, change: Change) {
  for place, cell in change { @set(place, cell) }
}

fn World.set(edit self, place: Place, cell: Cell) {
  Place { column, row } = place
  if @cell(column, row) == cell { return }

  chunk = @own_chunk(row / chunk_size * @chunks_across + column / chunk_size)
  block = @own_block(chunk, row / 2 % 8 * 8 + column / 2 % 8)
  @blocks[block][row % 2 * 2 + column % 2] = cell
}

// Gives an entry of the map a chunk that no other uses, and returns its number.
fn World.own_chunk(edit self, at: Int) -> u32 {
  shared = @map[at]
  if @chunk_uses[shared] == 1 { return shared }

  own = u32(@chunks.size)
  chunk = @chunks[shared]
  count_uses(chunk, edit @block_uses)
  @chunks.push(chunk)
  @chunk_uses.push(1)
  @chunk_uses[shared] -= 1
  @map[at] = own
  own
}

// Gives an entry of a chunk a block that no other uses, and returns its number.
fn World.own_block(edit self, chunk: u32, at: Int) -> u32 {
  shared = @chunks[chunk][at]
  if @block_uses[shared] == 1 { return shared }

  own = u32(@blocks.size)
  @blocks.push(@blocks[shared])
  @block_uses.push(1)
  @block_uses[shared] -= 1
  @chunks[chunk][at] = own
  own
}
