import random
import ./world { change_of }
import ../tests/scenes { Scene, random_cells, random_scene }

test "a change is faulted exactly if some view could be shown only without it" (seed: u64) {
  var rng = random.new(seed)
  check_changes(edit rng, random_scene(edit rng))
}

// Few tiles are in each chunk, so whether a view fits depends on just which chunks it reaches.
test "a change is faulted just as exactly where whole chunks would nearly fit at once" (seed: u64) {
  var rng = random.new(seed)
  var scene = random_scene(edit rng)
  scene.hardware.slots = 1 + rng.below(6)
  scene.tiles.truncate(8)
  grounds = List.filled_by(6, _ => Cell { tile: u32(rng.below(min(scene.tiles.size, 4))) })
  for at, edit cell in scene.cells {
    cell = grounds[at / scene.columns / 16 * 3 + at % scene.columns / 16]
  }

  check_changes(edit rng, scene)
}

fn check_changes(edit rng: random.Rng, scene: Scene) {
  world = scene.world()
  for _ in 0..6 {
    near = Point { x: rng.below(scene.columns * 8), y: rng.below(scene.rows * 8) }
    earlier = random_cells(edit rng, scene, near)
    cells = random_cells(edit rng, scene, near)
    before = scene.changed(earlier)
    match new_hotspot(world, scene.hardware, change_of(earlier), change_of(cells)) {
      some(hotspot) => {
        expect before.can_show(hotspot.camera) and hotspot.needed > hotspot.allowed
        expect hotspot == before.changed(cells).hotspot_at(hotspot.camera)
      }
      none => expect not before.is_spoiled_by(cells)
    }
  }
}
