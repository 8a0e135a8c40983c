import random

test "an entry, worked by hand" {
  expect entry_for(Cell { tile: 9, palette: 3, flip_x: true }, 0x155) == 0x3555
  expect entry_for(Cell { tile: 9, palette: 15, flip_y: true }, 0x3ff) == 0xfbff
}

test "drawing agrees with a plain version, at any scroll" (seed: u32, x: u8, y: u8) {
  hardware = Hardware { screen_columns: 3, screen_rows: 2, map_columns: 5, map_rows: 3, slots: 4 }
  var rng = random.new(seed)
  var memory = rng.bytes(4 * 32)
  for _ in 0..15 { memory.put_le16(u16(rng.below(64) * 1024 + rng.below(4))) }

  var pixels = List.filled(24 * 16, u8(0))
  draw(hardware, memory, Point { x, y }, edit pixels)
  for at, pixel in pixels {
    map_x = (at % 24 + x) % 40
    map_y = (at / 24 + y) % 24
    entry = Int(memory.load_le16(4 * 32 + (map_y / 8 * 5 + map_x / 8) * 2))
    across = if entry / 1024 % 2 == 1 { 7 - map_x % 8 } else { map_x % 8 }
    down = if entry / 2048 % 2 == 1 { 7 - map_y % 8 } else { map_y % 8 }
    byte = memory[entry % 1024 * 32 + down * 4 + across / 2]
    color = if across % 2 == 0 { byte % 16 } else { byte / 16 }
    expect pixel == entry / 4096 * 16 + color
  }
}
