// The referee's own counts of how long things have waited. They go by the frames and the flat map,
// and use none of the engine's code.

import overworld { Frame, Point }
import ./scenes { Scene, straight_steps }

pub type Counts {
  // For how many frames in a row the screen has been dark, or an axis has stood short of time.
  waited: Int = 0,

  // For how many it has been dark, and the camera has waited for time to take each straight step.
  dark: Int = 0,
  stood: Map<Point, Int> = Map(),

  // For how many the sprites and the water on screen have left no time for a tile.
  starved: Int = 0,
}

pub fn Counts.new() -> Counts { Counts {} }

pub fn Counts.sprites_give_way(self, before: Point, asked: Point) -> Bool {
  @dark >= 30 or straight_steps(before, asked).any(next => @frames_stood(before, next) >= 30)
}

pub fn Counts.changes_give_way(self, scene: Scene) -> Bool {
  @waited > 2 * (scene.hardware.screen_columns + 1) * (scene.hardware.screen_rows + 1)
}

pub fn Counts.is_starved(self) -> Bool { @starved > 30 }

pub fn Counts.add_jump(edit self) {
  @dark = 0
  @stood.clear()
}

// `has_time` is whether the pause could have carried one more tile.
pub fn Counts.add_frame(
  edit self,
  scene: Scene,
  before: Point,
  asked: Point,
  frame: Frame,
  has_time: Bool,
  bytes_after_water: Int,
) {
  steps = straight_steps(before, asked)
  not_taken = steps.filter(next => {
    if next.x != before.x { frame.camera.x == before.x } else { frame.camera.y == before.y }
  })

  is_dark = frame.status is :loading
  @dark = if is_dark { @dark + 1 } else { 0 }
  @waited = if is_dark or (not not_taken.is_empty() and not has_time) { @waited + 1 } else { 0 }
  @starved = if bytes_after_water < scene.tile_cost() { @starved + 1 } else { 0 }

  // A wait begins in a pause that's short of time, and lasts while the camera is told to wait and
  // stands along that axis. Sliding along a wall isn't one.
  var stood = Map<Point, Int>()
  for next in not_taken {
    frames = @frames_stood(before, next)
    if frame.status is :waiting
        and (frames > 0 or not has_time)
        and (steps.size == 1 or scene.can_show(next)) {
      stood[step_between(before, next)] = frames + 1
    }
  }

  @stood = stood
}

fn Counts.frames_stood(self, from: Point, next: Point) -> Int {
  @stood.get(step_between(from, next)) else 0
}

fn step_between(from: Point, to: Point) -> Point { Point { x: to.x - from.x, y: to.y - from.y } }
