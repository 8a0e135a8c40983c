// From the right cells in video memory to the right pixels.

part of promises

// Where video memory has the right cells, the console draws the map's pixels.
pub proof fn draws_the_map(
  world: World,
  hardware: Hardware,
  memory: [u8],
  camera: Point,
  frame: Int,
  x: Int,
  y: Int,
) {
  spec scroll_x = camera.x % (hardware.map_columns * 8)
  spec scroll_y = camera.y % (hardware.map_rows * 8)

  require hardware.is_inside(world, camera), memory.size == hardware.memory_bytes()
  require shows(world, hardware, memory, hardware.view_at(camera), frame)
  require 0 <= x < hardware.screen_columns * 8, 0 <= y < hardware.screen_rows * 8

  claim pixel_at(hardware, memory, scroll_x + x, scroll_y + y)
    == map_pixel(world, camera.x + x, camera.y + y, frame)

  place = Place { column: (camera.x + x) / 8, row: (camera.y + y) / 8 }
  wrapped = Place { column: (scroll_x + x) / 8, row: (scroll_y + y) / 8 }
  scroll_wraps(camera.x, x, hardware.map_columns)
  scroll_wraps(camera.y, y, hardware.map_rows)
  prove hardware.address_of(wrapped) == hardware.address_of(place)
  prove shows_cell(world, hardware, memory, place, frame)
  entry = entry_at(hardware, memory, place)
  unfold pixel_of(memory, entry, (camera.x + x) % 8, (camera.y + y) % 8)
  unfold picture_in(memory, entry % 1024)
}

proof fn scroll_wraps(camera: Int, offset: Int, cells: Int) {
  require camera >= 0, offset >= 0, cells > 0
  claim (camera % (cells * 8) + offset) % 8 == (camera + offset) % 8
  claim (camera % (cells * 8) + offset) / 8 % cells == (camera + offset) / 8 % cells

  prove (camera + offset) / 8 == (camera % (cells * 8) + offset) / 8 + camera / (cells * 8) * cells
}
