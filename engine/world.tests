fn blank_tiles(count: Size) -> List<Tile> {
  List.filled(count, Tile { pictures: [[0; picture_bytes]] })
}

fn block_of(first: u32) -> Block {
  [
    Cell { tile: first },
    Cell { tile: first + 1 },
    Cell { tile: first + 2 },
    Cell { tile: first + 3 },
  ]
}

test "a cell is found through its chunk and its block" {
  var marked = [u32(0); 64]
  marked[2 * 8 + 5] = 1
  world =
    World.new(blank_tiles(8), [block_of(0), block_of(4)], [[0; 64], marked], [0, 0, 0, 0, 0, 1], 3)
  expect world.columns() == 48 and world.rows() == 32
  expect world.cell(42, 20).tile == 4 and world.cell(43, 20).tile == 5
  expect world.cell(42, 21).tile == 6 and world.cell(43, 21).tile == 7
  expect world.cell(44, 20).tile == 0 and world.cell(43, 5).tile == 3
}

test "nesting a flat map changes no cell" (pattern: List<Cell>) {
  cells = [Cell { tile: 0 }] + pattern.map(cell => Cell { ..cell, tile: cell.tile % 9 })
  world = World.from_cells(blank_tiles(9), 3, 2, (x, y) => cells[(x + y * y) % cells.size])
  for y in 0..32 {
    for x in 0..48 { expect world.cell(x, y) == cells[(x + y * y) % cells.size] }
  }
}

test "nesting keeps more than 65,536 different blocks apart" {
  set_time_limit(120s)
  world = World.from_cells(blank_tiles(528), 33, 32, (x, y) => Cell {
    tile: u32(if x % 2 == 0 { x } else { y }),
  })

  expect world.blocks.size == 33 * 32 * 64
  for y in 0..512 {
    for x in 0..528 {
      expect world.cell(x, y).tile == if x % 2 == 0 { x } else { y }
    }
  }
}

test "blocks and chunks that repeat are stored once" {
  world = World.from_cells(blank_tiles(2), 4, 4, (x, y) => Cell { tile: u32(x == 20 and y == 9) })
  expect world.blocks.size == 2 and world.chunks.size == 2 and world.map.size == 16
}

test "a broken world is refused, with the place that's wrong" {
  tiles = blank_tiles(4)
  blocks: List<Block> = [block_of(0)]
  chunks: List<Chunk> = [[0; 64]]
  expect World.new(tiles, blocks, chunks, [], 1) fails :not_rectangular
  expect World.new(tiles, blocks, chunks, [0, 0, 0], each(-1, 0, 2, 4)) fails :not_rectangular
  expect World.new(tiles + [Tile { pictures: [] }], blocks, chunks, [0], 1) fails :no_pictures(4)
  expect World.new(tiles, blocks + [block_of(1)], chunks, [0], 1) fails :unknown_tile(1)
  expect World.new(tiles, blocks, [[0; 64], [1; 64]], [0], 1) fails :unknown_block(1)
  expect World.new(tiles, blocks, chunks, [0, 0, 1], 1) fails :unknown_chunk(2)
}

test "a flat map with no columns is refused at once, however tall it is" {
  expect World.from_cells(blank_tiles(1), 0, 1 << 56, (_, _) => Cell {
    tile: 0,
  }) fails :not_rectangular
}

test "a flat map is refused exactly if it has no cells" (long: Size, short: u8) {
  (across, down) = each((0, long), (long, 0), (short % 4, short / 4 % 4))
  if across == 0 or down == 0 {
    expect World.from_cells(
      blank_tiles(1),
      across,
      down,
      (_, _) => panic("it has no cells"),
    ) fails :not_rectangular
  } else {
    world = World.from_cells(blank_tiles(1), across, down, (_, _) => Cell { tile: 0 })
    expect world.columns() == across * 16 and world.rows() == down * 16
  }
}

fn two_bad_cells(column: Int, row: Int) -> Cell {
  Cell { tile: if (column, row) is (3, 6) | (37, 5) { 2 } else { 0 } }
}

test "a flat map's bad tile is reported by its cell" {
  expect World.from_cells(blank_tiles(2), 4, 2, two_bad_cells) fails :unknown_tile_at(37, 5)

  var message = ""
  _ = World.from_cells(blank_tiles(2), 4, 2, two_bad_cells) catch reason { message = "{reason}" }
  expect message == "the cell at column 37, row 5 uses a tile that doesn't exist"
}

test "an empty map, and then a tile with no pictures, are reported before a bad cell" {
  tiles = blank_tiles(1) + [Tile { pictures: [] }]
  expect World.from_cells(tiles, 4, 0, two_bad_cells) fails :not_rectangular
  expect World.from_cells(tiles, 4, 2, two_bad_cells) fails :no_pictures(1)
}

test "a flat map is refused for its first bad cell in reading order" (marks: List<(u8, u8, u32)>) {
  // The marks are close enough to share a block, or a chunk, or are all over the map.
  spread = each(2, 18, 48)
  var tiles = List.filled(48 * 48, u32(0))
  for (x, y, tile) in marks { tiles[Int(y) % spread * 48 + Int(x) % spread] = tile }

  var message: Text? = none
  _ = World.from_cells(blank_tiles(2), 3, 3, (x, y) => Cell {
    tile: tiles[y * 48 + x],
  }) catch reason {
    message = "{reason}"
  }

  first = tiles.find_where(tile => tile >= 2)
  expect message
    == first.map(at => "the cell at column {at % 48}, row {at / 48} uses a tile that doesn't exist")
}

fn saved_and_opened(world: World) -> World {
  World.new(world.tiles, world.blocks, world.chunks, world.map, world.chunks_across)
}

test "a change touches only its places, whatever they share" (marks: List<(u8, u8, u8)>) {
  // The map's blocks are all the same, or its chunks are, or few of either.
  period = each(1, 16, 7)
  var tiles = List.filled_by(32 * 32, at => u32((at % 32 + at / 32 * 3) % period))
  var world = World.from_cells(blank_tiles(16), 2, 2, (x, y) => Cell { tile: tiles[y * 32 + x] })
  for (x, y, tile) in marks {
    place = Place { column: x % 32, row: y % 32 }
    world.apply(Map.of_pairs([(place, Cell { tile: tile % 16 })]))
    tiles[place.row * 32 + place.column] = tile % 16
  }

  for at, tile in tiles { expect world.cell(at % 32, at / 32).tile == tile }
  expect world == saved_and_opened(world)
}

test "only the first change to a place adds to the map, even if it's saved in between" {
  var world = World.from_cells(blank_tiles(3), 4, 4, (_, _) => Cell { tile: 0 })
  for turn in 0..9 {
    world.apply(Map.of_pairs([(Place { column: 20, row: 9 }, Cell { tile: u32(turn % 3) })]))
    stored = if turn == 0 { 1 } else { 2 }
    expect world.blocks.size == stored and world.chunks.size == stored
    world = saved_and_opened(world)
  }
}
