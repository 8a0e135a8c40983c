import overworld { Hotspot }
import system { FakeStdout }

test "the mosaic is the only hotspot, and stops the camera" {
  set_time_limit(120s)
  world = continent.build()
  hotspots = survey(world, hardware)
  expect not hotspots.is_empty()
  for Hotspot { camera, .. } in hotspots {
    expect (camera.x - mosaic_left * 8).abs() < 256 and (camera.y - mosaic_top * 8).abs() < 224
  }

  var stdout = FakeStdout.new()
  screens = with Console = edit stdout { cross(world, lookahead: 4) }
  expect stdout.out.utf8_lossy().contains("stopped at (4272, 2936)")
  expect contact_sheet(screens).size == 54 + 64 + 6 * 256 * 224
}
