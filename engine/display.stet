// The screen map's entries, and the picture that the console makes from its video memory.
//
// An entry's bits are, from the lowest: 10 for the slot, 1 to flip x, 1 to flip y, and 4 for the
// palette.

import ./geometry { Place, Point, tile_size }
import ./hardware { Hardware, max_slots, wrap_on }
import ./world { Cell, picture_bytes }

const flip_x_bit: u16 = 1 << 10
const flip_y_bit: u16 = 1 << 11
const palette_shift = 12

pub type Slot = u16 where it < max_slots

pub fn entry_for(cell: Cell, slot: Slot) -> u16 {
  claim slot_in(result) == slot by bits
  claim result == slot + 1024 * (Int(cell.flip_x) + Int(cell.flip_y) * 2 + cell.palette * 4) by bits

  flips = (u16(cell.flip_x) * flip_x_bit) | (u16(cell.flip_y) * flip_y_bit)
  slot | flips | (u16(cell.palette) << palette_shift)
}

pub fn slot_in(entry: u16) -> Slot { entry & (max_slots - 1) }

// The entry that video memory has for a place in the world.
pub spec fn entry_at(hardware: Hardware, memory: [u8], place: Place) -> u16 {
  address = hardware.address_of(place)
  if address + 2 <= memory.size { memory.load_le16(address) } else { 0 }
}

// Whether every entry of the screen map names a slot that exists, even the ones that aren't in use.
pub spec fn names_only_slots(hardware: Hardware, memory: [u8]) -> Bool {
  every place: Place { slot_in(entry_at(hardware, memory, place)) < hardware.slots }
}

// The picture that video memory has in a slot.
pub spec fn picture_in(memory: [u8], slot: Slot) -> [u8] {
  opaque

  start = slot * picture_bytes
  if start + picture_bytes <= memory.size { memory[start..start + picture_bytes] } else { [] }
}

// One pixel of the tile that an entry names, counting from the top left of its cell.
pub spec fn pixel_of(memory: [u8], entry: u16, x: Int, y: Int) -> Int {
  opaque

  across = if entry / 1024 % 2 == 1 { 7 - x } else { x }
  down = if entry / 2048 % 2 == 1 { 7 - y } else { y }
  byte = memory.get(entry % 1024 * 32 + down * 4 + across / 2) else 0
  entry / 4096 * 16 + if across % 2 == 0 { byte % 16 } else { byte / 16 }
}

// The pixel at a position in the screen map, which wraps around.
pub spec fn pixel_at(hardware: Hardware, memory: [u8], x: Int, y: Int) -> Int {
  opaque

  place = Place { column: Int.of(x / 8) else 0, row: Int.of(y / 8) else 0 }
  pixel_of(memory, entry_at(hardware, memory, place), x % 8, y % 8)
}

// Whether a word has one line of an entry's tile, with the leftmost pixel in the lowest byte.
spec fn is_tile_line(word: u64, memory: [u8], entry: u16, line: Int) -> Bool {
  every x in 0..8 { byte_of(word, x) == pixel_of(memory, entry, x, line) }
}

spec fn byte_of(word: u64, at: Int) -> Int {
  if 0 <= at < 8 { (word >> (at * 8)) & 0xff } else { 0 }
}

// Draws the screen whose top left corner is at `scroll` in the screen map. Each pixel is a byte,
// which is 16 times its palette plus its color.
pub fn draw(hardware: Hardware, memory: [u8], scroll: Point, edit pixels: [u8]) {
  spec screen_width = hardware.screen_columns * 8
  require pixels.size == hardware.screen_pixels(), scroll.x >= 0, scroll.y >= 0
  proved require memory.size == hardware.memory_bytes(), scroll.x < 1 << 18, scroll.y < 1 << 18
  proved require names_only_slots(hardware, memory)
  claim never panics
  claim every line in 0..hardware.screen_rows * 8 {
    every x in 0..screen_width {
      pixels[line * screen_width + x] == pixel_at(hardware, memory, scroll.x + x, scroll.y + line)
    }
  }

  width = hardware.screen_columns * tile_size
  for line in 0..hardware.screen_rows * tile_size {
    draw_line(
      hardware,
      memory,
      scroll.x,
      scroll.y + line,
      edit pixels[line * width..(line + 1) * width],
    )
  }
}

// Draws the line of pixels that starts at a position in the screen map.
inline fn draw_line(hardware: Hardware, memory: [u8], start: Int, y: Int, edit out: [u8]) {
  require out.size == hardware.screen_columns * tile_size, start >= 0, y >= 0
  proved require memory.size == hardware.memory_bytes(), start < 1 << 18
  proved require names_only_slots(hardware, memory)
  claim never panics
  claim every x in 0..out.size { out[x] == pixel_at(hardware, memory, start + x, y) }

  hidden = start % tile_size
  map_row = y / tile_size % hardware.map_rows
  entries = memory[hardware.entry_address(0, map_row)..hardware.entry_address(0, map_row + 1)]
  prove every world_column in 0..1 << 20 {
    entry_at(hardware, memory, Place { column: world_column, row: y / 8 })
      == entries.load_le16(world_column % hardware.map_columns * 2)
  }

  // Eight pixels of the screen are the end of one tile's line and the start of the next one's.
  var column = start / tile_size % hardware.map_columns
  prove entries.load_le16(column * 2)
    == entry_at(hardware, memory, Place { column: start / 8, row: y / 8 })
  var left = tile_line(memory, entries.load_le16(column * 2), y % tile_size)
  for step in 0..hardware.screen_columns {
    spec here = Place { column: start / 8 + step, row: y / 8 }

    invariant column == here.column % hardware.map_columns
    invariant is_tile_line(left, memory, entry_at(hardware, memory, here), y % 8)

    proof wrap_on(here.column, 1, hardware.map_columns)
    column = if column + 1 == hardware.map_columns { 0 } else { column + 1 }
    spec next = Place { ..here, column: here.column + 1 }
    prove entries.load_le16(column * 2) == entry_at(hardware, memory, next)
    right = tile_line(memory, entries.load_le16(column * 2), y % tile_size)
    eight = joined(left, right, hidden)
    prove every at in 0..8 {
      byte_of(eight, at) == pixel_at(hardware, memory, start + step * 8 + at, y)
    }

    out.store_le64(step * tile_size, eight)
    prove every at in 0..8 { out[step * 8 + at] == byte_of(eight, at) }
    left = right
  }
}

// Drops the first `hidden` bytes of `left`, and fills up with the first bytes of `right`.
inline fn joined(left: u64, right: u64, hidden: Int) -> u64 {
  require 0 <= hidden < 8
  claim every at in 0..8 {
    byte_of(result, at)
      == if hidden + at < 8 { byte_of(left, hidden + at) } else { byte_of(right, hidden + at - 8) }
  } by bits

  // It takes two shifts to lose all 64 bits, as it must when nothing is hidden.
  (left >> (hidden * 8)) | ((right <<% 8) <<% (56 - hidden * 8))
}

// Returns one line of an entry's tile, with the leftmost pixel in the lowest byte.
inline fn tile_line(memory: [u8], entry: u16, line: Int) -> u64 {
  require 0 <= line < tile_size
  proved require (slot_in(entry) + 1) * picture_bytes <= memory.size
  claim never panics
  claim is_tile_line(result, memory, entry, line)

  row = if entry & flip_y_bit == 0 { line } else { tile_size - 1 - line }
  start = Int(slot_in(entry)) * picture_bytes + row * 4
  colors = memory.load_le32(start)
  word = spread(colors) | (u64(entry >> palette_shift) * 0x1010_1010_1010_1010)
  prove every at in 0..8 {
    byte_of(word, at) == entry / 4096 * 16 + ((colors >> (at * 4)) & 15)
  } by bits

  prove every at in 0..8 {
    (colors >> (at * 4)) & 15
      == if at % 2 == 0 { memory[start + at / 2] % 16 } else { memory[start + at / 2] / 16 }
  }

  prove (entry & flip_x_bit == 0) == (entry / 1024 % 2 == 0)
    and (entry & flip_y_bit == 0) == (entry / 2048 % 2 == 0)
    and slot_in(entry) == entry % 1024 by bits
  if entry & flip_x_bit == 0 { word } else { word.swap_bytes() }
}

// Spreads eight half bytes over eight bytes.
inline fn spread(colors: u32) -> u64 {
  var word = u64(colors)
  word = (word | (word << 16)) & 0x0000_ffff_0000_ffff
  word = (word | (word << 8)) & 0x00ff_00ff_00ff_00ff
  (word | (word << 4)) & 0x0f0f_0f0f_0f0f_0f0f
}
