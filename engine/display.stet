// The screen map's entries, and the picture that the console makes from its video memory.
//
// An entry's bits are, from the lowest: 10 for the slot, 1 to flip x, 1 to flip y, and 4 for the
// palette.

import ./geometry { Place, Point, tile_size }
import ./hardware { Hardware, max_slots }
import ./world { Cell, picture_bytes }

const flip_x_bit: u16 = 1 << 10
const flip_y_bit: u16 = 1 << 11
const palette_shift = 12

pub type Slot = u16 where it < max_slots

pub fn entry_for(cell: Cell, slot: Slot) -> u16 {
  claim slot_in(result) == slot by bits
  claim result == slot + 1024 * (Int(cell.flip_x) + Int(cell.flip_y) * 2 + cell.palette * 4) by bits

  flips = (u16(cell.flip_x) * flip_x_bit) | (u16(cell.flip_y) * flip_y_bit)
  slot | flips | (u16(cell.palette) << palette_shift)
}

pub fn slot_in(entry: u16) -> Slot { entry & (max_slots - 1) }

// The entry that video memory has for a place in the world.
pub spec fn entry_at(hardware: Hardware, memory: [u8], place: Place) -> u16 {
  address = hardware.address_of(place)
  if address + 2 <= memory.size { memory.load_le16(address) } else { 0 }
}

// The picture that video memory has in a slot.
pub spec fn picture_in(memory: [u8], slot: Slot) -> [u8] {
  opaque

  start = slot * picture_bytes
  if start + picture_bytes <= memory.size { memory[start..start + picture_bytes] } else { [] }
}

// Draws the screen whose top left corner is at `scroll` in the screen map. Each pixel is a byte,
// which is 16 times its palette plus its color.
pub fn draw(hardware: Hardware, memory: [u8], scroll: Point, edit pixels: [u8]) {
  require pixels.size == hardware.screen_pixels(), scroll.x >= 0, scroll.y >= 0

  width = hardware.screen_columns * tile_size
  hidden_bits = scroll.x % tile_size * 8
  first_column = scroll.x / tile_size % hardware.map_columns
  for line in 0..hardware.screen_rows * tile_size {
    y = scroll.y + line
    map_row = y / tile_size % hardware.map_rows
    entries = memory[hardware.entry_address(0, map_row)..hardware.entry_address(0, map_row + 1)]
    edit out = pixels[line * width..(line + 1) * width]

    // Eight pixels of the screen are the end of one tile's line and the start of the next one's.
    var column = first_column
    var left = tile_line(memory, entries.load_le16(column * 2), y % tile_size)
    for x in 0..width by tile_size {
      column = if column + 1 == hardware.map_columns { 0 } else { column + 1 }
      right = tile_line(memory, entries.load_le16(column * 2), y % tile_size)

      // It takes two shifts to lose all 64 bits, as it must when nothing is hidden.
      out.store_le64(x, (left >> hidden_bits) | ((right <<% 8) <<% (56 - hidden_bits)))
      left = right
    }
  }
}

// Returns one line of an entry's tile, with the leftmost pixel in the lowest byte.
inline fn tile_line(memory: [u8], entry: u16, line: Int) -> u64 {
  require 0 <= line < tile_size

  row = if entry & flip_y_bit == 0 { line } else { tile_size - 1 - line }
  var word = u64(memory.load_le32(Int(slot_in(entry)) * picture_bytes + row * 4))

  // Spreads eight half bytes over eight bytes.
  word = (word | (word << 16)) & 0x0000_ffff_0000_ffff
  word = (word | (word << 8)) & 0x00ff_00ff_00ff_00ff
  word = (word | (word << 4)) & 0x0f0f_0f0f_0f0f_0f0f
  word |= u64(entry >> palette_shift) * 0x1010_1010_1010_1010
  if entry & flip_x_bit == 0 { word } else { word.swap_bytes() }
}
