// Keeps the tiles that cells refer to in tile memory, each with the picture for the current frame.
//
// All copies of an animated tile refer to one slot, so a single transfer changes them together.

import ./display { Slot }
import ./hardware { Hardware }
import ./slots { Slots }
import ./video { Video }
import ./world { Tile, World, picture_bytes }

// A later pause cures a shortage of time. Only letting go of cells cures a shortage of room.
pub type Shortage = time | room

const never_stale = Int.max_value()

pub type TileCache {
  pub readonly slots: Slots,
  frame: Size = 0,

  // For each slot, the first frame on which its picture is out of date.
  stale_at: List<Int>,

  // The slots with references that hold animated tiles. Spares are left to go stale.
  animated: List<Slot> = [],
  max_animated: Int,
}

pub fn TileCache.new(hardware: Hardware, world: World) -> TileCache {
  TileCache {
    slots: Slots.new(hardware.slots, world.tiles.size),
    stale_at: List.filled(hardware.slots, never_stale),
    max_animated: hardware.max_animated(),
  }
}

// Brings each animated tile that's in use up to date. It has to come first in the frame's pause.
pub fn TileCache.begin_frame(edit self, world: World, edit video: Video, frame: Size) {
  @frame = frame
  for slot in @animated {
    if @stale_at[slot] > frame { continue }

    tile = @slots.tile_in(slot) else panic("a slot with references has a tile")
    @stale_at[slot] = upload(edit video, slot, world.tiles[tile], frame)
      else panic("max_animated tiles fit in a pause")
  }
}

// Adds a reference to a tile's slot, and first loads the tile if it has to.
pub inline fn TileCache.acquire(edit self, world: World, edit video: Video, tile: u32) -> Slot {
  // No slot that's in use is given to another tile.
  claim every other: Slot {
    if other < (old @slots).count() and (old @slots).references(other) > 0 {
      @slots.tile_in(other) == (old @slots).tile_in(other)
    }
  }

  slot = match @slots.find(tile) {
    some(in_use) if @slots.references(in_use) > 0 => in_use
    else => @prepare_spare(world, edit video, tile)
  }

  @slots.retain(slot)
  slot
}

// Returns a spare slot that has the tile's current picture.
fn TileCache.prepare_spare(edit self, world: World, edit video: Video, tile: u32) -> Slot {
  art = world.tiles[tile]
  if art.is_animated() and @animated.size >= @max_animated { fail Shortage.room }

  found = @slots.find(tile)
  slot = found else @slots.oldest_spare() else fail Shortage.room
  if found is none or @stale_at[slot] <= @frame {
    @stale_at[slot] = upload(edit video, slot, art, @frame) else fail Shortage.time
  }

  if found is none { @slots.assign(slot, tile) }
  if art.is_animated() { @animated.push(slot) }
  slot
}

pub inline fn TileCache.release(edit self, slot: Slot) {
  @slots.release(slot)
  if @slots.references(slot) == 0 and @stale_at[slot] != never_stale {
    _ = @animated.swap_remove(@animated.find(slot) else panic("it was listed while in use"))
  }
}

// Sends a tile's picture for one frame, and returns the frame on which that goes out of date.
// Returns none if the pause has no time for it.
fn upload(edit video: Video, slot: Slot, tile: Tile, frame: Size) -> Int? {
  turn = frame / tile.period
  if not video.send(Int(slot) * picture_bytes, 2, tile.pictures[turn % tile.pictures.size]) {
    return none
  }

  if tile.is_animated() { (turn + 1) * tile.period } else { never_stale }
}
