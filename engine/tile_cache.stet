// Keeps the tiles that cells refer to in tile memory.

import ./display { Slot }
import ./hardware { Hardware }
import ./slots { Slots }
import ./video { Video }
import ./world { World, picture_bytes }

// A later pause cures a shortage of time. Only letting go of cells cures a shortage of room.
pub type Shortage = time | room

pub type TileCache { pub readonly slots: Slots }

pub fn TileCache.new(hardware: Hardware, world: World) -> TileCache {
  TileCache { slots: Slots.new(hardware.slots, world.tiles.size) }
}

// Adds a reference to a tile's slot, and first loads the tile if it has to.
pub fn TileCache.acquire(edit self, world: World, edit video: Video, tile: u32) -> Slot {
  found = @slots.find(tile)
  slot = found else @slots.oldest_spare() else fail Shortage.room
  if found is none {
    picture = world.tiles[tile].pictures[0]
    if not video.send(Int(slot) * picture_bytes, 2, picture) { fail Shortage.time }
    @slots.assign(slot, tile)
  }

  @slots.retain(slot)
  slot
}

pub fn TileCache.release(edit self, slot: Slot) { @slots.release(slot) }
