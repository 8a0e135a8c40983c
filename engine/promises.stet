// The words that the streamer's claims use for what a player and a console can see.

import ./display { entry_at, picture_in }
import ./geometry { Place, Rect }
import ./hardware { Hardware }
import ./world { World }

// Whether video memory has each cell of an area as the map has it: its flips, its palette, and a
// slot with its tile's picture for this frame. Copies of a tile therefore have the same picture.
pub spec fn shows(world: World, hardware: Hardware, memory: [u8], area: Rect, frame: Int) -> Bool {
  every place: Place {
    if area.has(place) { shows_cell(world, hardware, memory, place, frame) }
  }
}

pub spec fn shows_cell(
  world: World,
  hardware: Hardware,
  memory: [u8],
  place: Place,
  frame: Int,
) -> Bool {
  opaque

  cell = world.cell_at(place)
  entry = entry_at(hardware, memory, place)
  entry / 1024 == Int(cell.flip_x) + Int(cell.flip_y) * 2 + cell.palette * 4
    and entry % 1024 < hardware.slots
    and cell.tile < world.tiles.size
    and picture_in(memory, entry % 1024) == world.tiles[cell.tile].picture_at(frame)
}
