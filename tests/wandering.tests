// Random games on tight consoles, in which the camera wanders about.

import overworld { Point, Streamer }
import random
import ./games { origin }
import ./referee { Referee, transfers_of }
import ./scenes { random_cells, random_scene, random_scrolling, random_want }

// The chance, before each frame, that the target moves, that it's put at the camera, that the map
// gets one more change, and that the sprites want a new amount. They start by wanting nothing.
data Chances { turn: F64, stop: F64 = 0.0, change: F64 = 0.0, new_want: F64 = 0.0 }

// The referee checks each frame.
fn wander(seed: u64, chances: Chances) {
  var rng = random.new(seed)
  var referee = Referee.new(random_scene(edit rng), origin, random_scrolling(edit rng))
  var target = origin, wanted: u32 = 0
  for _ in 0..150 {
    if rng.chance(chances.turn) {
      target = Point { x: rng.below(500) - 50, y: rng.below(350) - 50 }
    }

    if rng.chance(chances.stop) { target = referee.streamer.camera }
    if rng.chance(0.03) { referee.try_jump(target) }
    while rng.chance(chances.change) {
      _ = referee.try_change(random_cells(edit rng, referee.scene, referee.streamer.camera))
    }

    if rng.chance(chances.new_want) { wanted = random_want(edit rng, referee.scene) }
    _ = referee.advance(target, u32(rng.below(2) * rng.below(60)), wanted)
  }

  scene = referee.scene
  for at, cell in scene.cells {
    expect referee.streamer.world.cell(at % scene.columns, at / scene.columns) == cell
  }
}

test "the rules hold while the camera keeps changing its mind" (seed: u64) {
  wander(seed, Chances { turn: 0.2 })
}

test "the rules hold while the map and the camera's target keep changing" (seed: u64) {
  wander(seed, Chances { turn: 0.15, stop: 0.05, change: 0.2 })
}

test "the rules hold whatever the sprites want" (seed: u64) {
  wander(seed, Chances { turn: 0.15, stop: 0.05, change: 0.1, new_want: 0.5 })
}

// Sums up every frame and transfer of some random games, with jumps but no sprites. The sums
// depend on each number that's drawn, so these games can't be `wander`'s.
fn checksum_of_games(games: Size, has_changes: Bool) -> u64 {
  var checksum: u64 = 0
  for seed in 0..games {
    var rng = random.new(u64(seed))
    scene = random_scene(edit rng)
    var streamer = Streamer.new(scene.world(), scene.hardware, origin, random_scrolling(edit rng))
    var target = origin
    for _ in 0..150 {
      if rng.chance(0.15) { target = Point { x: rng.below(300), y: rng.below(200) } }
      if rng.chance(0.03) {
        streamer.jump_to(target) catch _ {}
      }

      if has_changes and rng.chance(0.2) {
        _ = streamer.change(random_cells(edit rng, scene, streamer.camera)) catch _ { 0 }
      }

      frame = streamer.advance(target, u32(rng.below(2) * rng.below(60)))
      stuck = frame.stuck?.name else "none"
      line = "{frame.status} {frame.camera} {frame.spent} {frame.landed} {stuck}"
      for byte in "{line} {transfers_of(streamer)}".bytes { checksum = checksum *% 31 +% u64(byte) }
    }
  }

  checksum
}

test "a game whose sprites want nothing gets the frames and transfers that it always did" {
  // This number came from the engine as it was before it had sprites.
  expect checksum_of_games(40, has_changes: true) == 12_218_227_335_028_765_622
}

test "a game with no sprites and no changes gets the frames and transfers that it always did" {
  // This number came from the engine as it was before the sprites gave way.
  expect checksum_of_games(100, has_changes: false) == 12_652_619_297_845_167_955
}
