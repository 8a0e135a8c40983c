// The shortcut that the survey and the census share. In most of a real map, all the chunks that a
// chunk's views reach would fit at once. Each of those views then fits, and needn't be counted.

import ./hardware { Hardware }
import ./world { World, chunk_size }

// A set that's several times as fast as a Set, since it has a mark for each of the world's tiles.
// A tile is in it if its mark is the current round, so clearing it needn't visit any.
pub type TileSet { pub readonly tiles: List<u32> = [], marks: List<Int>, round: Int = 1 }

pub fn TileSet.new(world: World) -> TileSet { TileSet { marks: List.filled(world.tiles.size, 0) } }

// Makes this the tiles that the views which start in one chunk may see. `left` and `top` are in
// chunks. `add_chunk` adds the tiles at one position in the map, counting row by row.
pub inline fn TileSet.gather_nearby(
  edit self,
  world: World,
  hardware: Hardware,
  left: Int,
  top: Int,
  add_chunk: fn(edit TileSet, Int),
) {
  across = world.chunks_across
  right = min(left + 1 + hardware.screen_columns.ceil_div(chunk_size), across)
  bottom = min(top + 1 + hardware.screen_rows.ceil_div(chunk_size), world.chunks_down)
  @clear()
  for row in top..bottom {
    for position in row * across + left..row * across + right { add_chunk(edit self, position) }
  }
}

pub fn TileSet.fits_at_once(self, world: World, hardware: Hardware) -> Bool {
  // Busy art is ruled out first, since it would take the longest to count.
  if not hardware.has_room_for(@tiles.size, animated: 0) { return false }

  hardware.has_room_for(@tiles.size, @tiles.count(tile => world.tiles[tile].is_animated()))
}

// Each tile that a stored chunk uses, once.
pub fn tiles_in(world: World, chunk: [u32], edit scratch: TileSet) -> List<u32> {
  scratch.clear()
  for block in chunk {
    for cell in world.blocks[block] { scratch.add(cell.tile) }
  }

  scratch.tiles
}

pub inline fn TileSet.extend(edit self, tiles: [u32]) {
  for tile in tiles { @add(tile) }
}

inline fn TileSet.add(edit self, tile: u32) {
  if @marks[tile] == @round { return }
  @marks[tile] = @round
  @tiles.push(tile)
}

fn TileSet.clear(edit self) {
  @round += 1
  @tiles.clear()
}
