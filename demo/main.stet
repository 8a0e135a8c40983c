// Surveys a continent, and crosses it from the west until a mosaic stops the camera. If it's given
// a file's name, it saves screens from along the way in that file, as a BMP.

import io
import overworld { Hardware, Point, Scrolling, Streamer, World, survey }
import ./continent { colors, mosaic_left, mosaic_top }

const hardware = Hardware { slots: 128, budget: 320 }

// The saved picture is three screens across and two down.
const screen_width = 256
const screen_height = 224

fn main() {
  world = continent.build()
  Console.print("The continent is {world.columns()} by {world.rows()} cells.")

  hotspots = survey(world, hardware)
  if hotspots.max_by(hotspot => hotspot.needed) is some(worst) {
    Console.print("The survey found {hotspots.size} hotspots. At the worst, {worst}.")
  }

  screens = cross(world, lookahead: 4)
  _ = cross(world, lookahead: 0)
  if Env.args() is [path] { io.save("{path}", contact_sheet(screens)) }
}

// Reports on the trip, and returns six screens from it.
fn cross(take world: World, lookahead: u16) -> List<List<u8>> {
  start = Point { x: 600, y: 2400 }
  mosaic = Point { x: mosaic_left * 8, y: mosaic_top * 8 - 40 }
  var streamer = Streamer.new(world, hardware, start, Scrolling { top_speed: 4, lookahead })
  var screens = List<List<u8>>(), waits = 0, busiest = 0
  loop {
    frame = streamer.advance(mosaic)
    if frame.status is :waiting { waits += 1 }
    busiest = max(busiest, frame.spent)
    if frame.number % 170 == 60 and screens.size < 5 { screens.push(streamer.pixels()) }
    if frame.status is :too_varied or frame.camera == mosaic {
      Point { x, y } = frame.camera
      Console.print("Looking {lookahead} ahead, it stopped at ({x}, {y}) on frame {frame.number}.")
      Console.print("  Waits: {waits}. Busiest pause: {busiest} of {hardware.budget} bytes.")
      return screens + [streamer.pixels()]
    }
  }
}

fn contact_sheet(screens: [List<u8>]) -> List<u8> {
  width = 3 * screen_width
  height = screens.size / 3 * screen_height
  start = 54 + colors.size * 4

  // The headers of a BMP with one plane, and a byte for each pixel.
  var file = copy "BM".bytes
  for word in [start + width * height, 0, start] { file.put_le32(u32(word)) }
  for word in [40, width, height, 0x8_0001, 0, 0, 0, 0, colors.size, 0] { file.put_le32(u32(word)) }
  for color in colors { file.put_le32(color) }
  for y in reverse 0..height {
    for screen in screens.chunk(y / screen_height, 3) {
      file.extend(screen.chunk(y % screen_height, screen_width))
    }
  }

  file
}
