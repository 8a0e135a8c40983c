import random
import ./geometry { Point }
import ./world { Cell, NewCell, change_of }
import ../tests/scenes { Scene, random_tile }

// A map of 4 by 4 chunks, each of one tile, on a console with a screen of up to two chunks.
fn quilt(edit rng: random.Rng) -> Scene {
  extents = [1, 15, 16, 17, 32]
  hardware = Hardware {
    screen_columns: extents[rng.below(5)],
    screen_rows: extents[rng.below(5)],
    map_rows: 64,
    slots: 1 + rng.below(6),
    budget: u32(40 + rng.below(3) * 40),
  }

  tiles = List.filled_by(8, tile => random_tile(edit rng, 1 + Int(tile >= 6)))
  grounds = List.filled_by(16, _ => Cell { tile: u32(rng.below(2) * rng.below(2) * rng.below(8)) })
  cells = List.filled_by(64 * 64, at => grounds[at / 64 / 16 * 4 + at % 64 / 16])
  Scene { hardware, tiles, columns: 64, rows: 64, cells }
}

fn specks(edit rng: random.Rng) -> List<NewCell> {
  List.filled_by(rng.below(6), _ => {
    NewCell { column: rng.below(64), row: rng.below(64), cell: Cell { tile: u32(rng.below(8)) } }
  })
}

test "the views in an area that's cleared can be shown with both changes made" (seed: u64) {
  var rng = random.new(seed)
  scene = quilt(edit rng)
  (earlier, cells) = (specks(edit rng), specks(edit rng))
  last = scene.last_camera()

  // A view that starts late in a chunk reaches the farthest.
  cameras = List.filled_by(12, _ => Point {
    x: min(rng.below(4) * 128 + [0, 64, 121][rng.below(3)], last.x),
    y: min(rng.below(4) * 128 + [0, 64, 121][rng.below(3)], last.y),
  })

  // Each area has two of the views, which are often the same one.
  pairs =
    cameras.map(camera => (camera, if rng.chance(0.5) { camera } else { cameras[rng.below(12)] }))
  areas = pairs.map(((a, b)) => scene.hardware.view_at(a).union(scene.hardware.view_at(b)))
  doubts = in_doubt(scene.world(), scene.hardware, change_of(earlier), change_of(cells), areas)
  expect doubts == areas.filter(area => doubts.has(area))

  after = scene.changed(earlier).changed(cells)
  for at, (a, b) in pairs {
    expect doubts.has(areas[at]) or (after.can_show(a) and after.can_show(b))
  }
}
