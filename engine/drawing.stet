// Draws the latest frame, as the console would from its video memory.

part of streamer

// Draws the latest frame from video memory, row by row. Each pixel is a byte, which is 16 times its
// palette plus its color. A dark screen is all zeros.
pub fn Streamer.draw(self, edit pixels: [u8]) {
  require pixels.size == @hardware.screen_pixels()
  claim @is_drawn(pixels)
  claim never panics
  claim terminates

  if @is_lit() {
    proof ready_cells_are_right(@window, @world, @video.memory)
    prove every y in 0..@hardware.screen_rows * 8 {
      every x in 0..@hardware.screen_columns * 8 {
        display.pixel_at(@hardware, @video.memory, @scroll().x + x, @scroll().y + y)
          == map_pixel(@world, @camera.x + x, @camera.y + y, @window.tiles.frame)
      }
    } by {
      draws_the_map(@world, @hardware, @video.memory, @camera, @window.tiles.frame, x, y)
    }

    display.draw(@hardware, @video.memory, @scroll(), edit pixels)
  } else {
    pixels.fill(0)
  }
}

// Returns what `draw` draws, in a new list.
pub fn Streamer.pixels(self) -> List<u8> {
  claim @is_drawn(result)
  claim never panics
  claim terminates

  var pixels = List.filled(@hardware.screen_pixels(), u8(0))
  @draw(edit pixels)
  pixels
}

// Whether each pixel is the map's for the latest frame, or is 0 if the screen is dark.
spec fn Streamer.is_drawn(self, pixels: [u8]) -> Bool {
  width = @hardware.screen_columns * 8
  pixels.size == width * @hardware.screen_rows * 8
    and if @is_lit() {
      every y in 0..@hardware.screen_rows * 8 {
        every x in 0..width {
          pixels[y * width + x] == map_pixel(@world, @camera.x + x, @camera.y + y, @frames - 1)
        }
      }
    } else {
      every pixel in pixels { pixel == 0 }
    }
}

fn Streamer.scroll(self) -> Point {
  Point {
    x: @camera.x % (@hardware.map_columns * tile_size),
    y: @camera.y % (@hardware.map_rows * tile_size),
  }
}
