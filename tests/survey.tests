// The survey finds just the views that are too varied.

import overworld {
  Block, Cell, Chunk, Hardware, Hotspot, Limit, Point, World, WorldTooSmall, survey,
}
import random
import ./games { origin, with_limits_raised }
import ./referee { Referee }
import ./scenes { Scene, random_scene, random_tile }

// Tries the camera a pixel past each tile's corner, and keeps the worst view of each chunk.
fn plain_survey(scene: Scene) -> Set<Hotspot> {
  last = scene.last_camera()
  allowed_animated = Int(scene.hardware.budget) / scene.tile_cost() - 1
  var worst = Map<(Int, Int, Limit), Hotspot>()
  for y in min(1, last.y)..=last.y by 8 {
    for x in min(1, last.x)..=last.x by 8 {
      camera = Point { x, y }
      (tiles, animated) = scene.variety(scene.visible(camera))
      for found in [
        Hotspot { camera, limit: :slots, needed: tiles, allowed: scene.hardware.slots },
        Hotspot { camera, limit: :animated_tiles, needed: animated, allowed: allowed_animated },
      ] {
        key = (x / 128, y / 128, found.limit)
        if found.needed > (worst.get(key)?.needed else found.allowed) { worst[key] = found }
      }
    }
  }

  Set.of(worst.values())
}

fn expect_plain_answer(scene: Scene) {
  hotspots = survey(scene.world(), scene.hardware)
  expected = plain_survey(scene)
  expect Set.of(hotspots) == expected and hotspots.size == expected.size
}

test "the survey agrees with counting each view" (seed: u64) {
  var rng = random.new(seed)
  expect_plain_answer(random_scene(edit rng))
}

test "it agrees for screens that span several chunks, or the whole world" {
  var rng = random.new(3)
  tiles = List.filled_by(900, tile => random_tile(edit rng, if tile % 9 == 0 { 2 } else { 1 }))
  cells = List.filled_by(48 * 32, _ => Cell { tile: u32(rng.below(900)) })
  (screen_columns, screen_rows) = each((15, 16), (16, 15), (32, 28), (48, 3), (2, 32), (48, 32))
  hardware = Hardware { screen_columns, screen_rows, map_rows: 64, slots: 60 }
  expect_plain_answer(Scene { hardware, tiles, columns: 48, rows: 32, cells })
}

test "it counts a view with more tiles than any console has slots" {
  var rng = random.new(7)
  tiles = List.filled(48 * 32, random_tile(edit rng))
  cells = List.filled_by(48 * 32, at => Cell { tile: u32(at) })
  hardware = Hardware { screen_columns: 46, screen_rows: 30, slots: 1024 }
  expect_plain_answer(Scene { hardware, tiles, columns: 48, rows: 32, cells })
}

test "it finds each hotspot of a continent, out to the last chunk" {
  set_time_limit(120s)
  var rng = random.new(8)
  tiles = List.filled(5, random_tile(edit rng))

  // A shrine is one block of four rare tiles, at cells 8 and 9 of its chunk each way.
  grass: Block = [Cell { tile: 0 }; 4]
  rare: Block = [Cell { tile: 1 }, Cell { tile: 2 }, Cell { tile: 3 }, Cell { tile: 4 }]
  var shrine: Chunk = [0; 64]
  shrine[4 * 8 + 4] = 1

  (across, down) = each((260, 260), (4100, 2), (2, 4100))
  map = List.filled_by(across * down, at => u32(at == across * down - 1 or rng.chance(0.02)))
  world = World.new(tiles, [grass, rare], [[0; 64], shrine], map, across)

  // The first view that has the whole shrine starts at cell 5.
  var expected = List<Hotspot>()
  for at, chunk in map {
    camera = Point { x: at % across * 128 + 41, y: at / across * 128 + 41 }
    if chunk == 1 {
      expected.push(Hotspot { camera, limit: :slots, needed: 5, allowed: 4 })
    }
  }

  expect survey(world, Hardware { screen_columns: 4, screen_rows: 4, slots: 4 }) == expected
}

test "a rare tile is found again, however many chunks ago it was last seen" {
  set_time_limit(120s)
  var rng = random.new(10)
  tiles = List.filled(2, random_tile(edit rng))

  // A shrine has its rare tile in its first cell, so views from the chunk before it see that too.
  grass: Block = [Cell { tile: 0 }; 4]
  rare: Block = [Cell { tile: 1 }, Cell { tile: 0 }, Cell { tile: 0 }, Cell { tile: 0 }]
  var shrine: Chunk = [0; 64]
  shrine[0] = 1

  gap = each(1, 2, 3, 7, 8, 256, 65_536)
  map = List.filled_by(gap + 2, at => u32(at == 0 or at == gap + 1))
  world = World.new(tiles, [grass, rare], [[0; 64], shrine], map, map.size)
  hotspots = survey(world, Hardware { screen_columns: 4, screen_rows: 4, slots: 1 })
  expect hotspots.map(hotspot => hotspot.camera.x) == [1, gap * 128 + 97, gap * 128 + 129]
}

test "with just enough room for the worst view, the camera goes everywhere" (seed: u64) {
  var rng = random.new(seed)
  scene = random_scene(edit rng)
  for hotspot in survey(scene.world(), scene.hardware) { expect not scene.can_show(hotspot.camera) }

  worst = survey(scene.world(), scene.hardware).sorted_by(hotspot => hotspot.needed)
  var referee = Referee.new(with_limits_raised(scene), origin)
  for camera in worst.last_items(2).map(hotspot => hotspot.camera) + [scene.last_camera()] {
    expect referee.travel(camera).status == :on_time
  }
}

test "a hotspot says where it is and what it needs" {
  var rng = random.new(4)
  tiles = List.filled_by(5, _ => random_tile(edit rng))

  // Four rare tiles are just close enough to be seen together.
  rare = [(20, 3), (24, 3), (20, 7), (24, 7)]
  cells = List.filled_by(32 * 16, at => Cell { tile: u32(rare.find((at % 32, at / 32)) else 4) })
  hardware = Hardware { screen_columns: 4, screen_rows: 4, slots: 4 }
  world = Scene { hardware, tiles, columns: 32, rows: 16, cells }.world()
  expect survey(world, hardware).map(hotspot => "{hotspot}")
    == ["the view at (161, 25) has 5 different tiles, and 4 fit"]
  expect survey(world, Hardware {}) fails WorldTooSmall {}
}
