import random
import ./world { change_of }
import ../tests/scenes { random_cells, random_scene }

test "a change is faulted exactly if some view could be shown only without it" (seed: u64) {
  var rng = random.new(seed)
  scene = random_scene(edit rng)
  world = scene.world()
  for _ in 0..6 {
    near = Point { x: rng.below(scene.columns * 8), y: rng.below(scene.rows * 8) }
    earlier = random_cells(edit rng, scene, near)
    cells = random_cells(edit rng, scene, near)
    before = scene.changed(earlier)
    match new_hotspot(world, scene.hardware, change_of(earlier), change_of(cells)) {
      some(hotspot) => {
        expect before.can_show(hotspot.camera) and hotspot.needed > hotspot.allowed
        expect hotspot == before.changed(cells).hotspot_at(hotspot.camera)
      }
      none => expect not before.is_spoiled_by(cells)
    }
  }
}
