// Counts how long things have waited, and says when that's too long. The streamer only reports what
// happens: a jump, and in each frame the pause's start, the camera's move and the frame's end.
//
// There are three kinds of wait, and they differ on purpose.
//
// - A *holdup* is a run of frames on which the screen is dark, or the camera stands waiting for
//   time for the strip on one side. Each side has its own count. After 30, the sprites give way.
// - A *delay* is a run of pauses in which the screen is dark, or the move runs out of time and the
//   camera stands at the same side as before, even if that's a wall. After a very long one, changes
//   give way.
// - *Starving* is a run of pauses in which the sprites and the water on screen leave no time for a
//   tile. From the 31st, a change that can't land is stuck. It's the only one that outlasts a jump.

import ./geometry { Axis, Point, Side, no_move }
import ./hardware { Hardware }
import ./schedule { Course }
import ./streamer { Status }
import ./survey { is_too_varied_at }
import ./tile_cache { Shortage }
import ./world { World }

// How many frames in a row the sprites may hold something up.
const longest_holdup = 30

// How many pauses in a row may have no time for a tile, before the next makes a change stuck.
const longest_starving = 30

pub type Waits {
  pub readonly holdups: Holdups = Holdups {},

  // These two include the pause that's under way.
  delay: Size = 0,
  starving: Size = 0,

  // A pause for each tile and each entry of a view.
  longest_delay: u32,

  // The side that the camera stood waiting for in the last lit frame, whose turn it still is.
  pub readonly stalled: Side? = none,
}

type Holdup = Int where 0 <= it <= longest_holdup

pub data Holdups {
  dark: Holdup = 0,
  left: Holdup = 0,
  right: Holdup = 0,
  top: Holdup = 0,
  bottom: Holdup = 0,
}

pub fn Waits.new(hardware: Hardware) -> Waits {
  Waits { longest_delay: u32(2 * (hardware.screen_columns + 1) * (hardware.screen_rows + 1)) }
}

// Whether the sprites give way in the coming pause. They don't for a strip that's no longer wanted.
pub fn Waits.sprites_give_way(self, course: Course) -> Bool {
  proved require course.is_in_range()
  claim never panics
  claim result == @holdups.have_run_out(course.camera, course.camera.plus(course.move))

  @holdups.dark == longest_holdup
    or Side.all.any(side => @holdups.at(side) == longest_holdup and course.speed_toward(side) > 0)
}

// Cells that change on every frame while the camera waits for them might never all arrive. So after
// a very long delay, no change lands until the camera has got on.
pub fn Waits.changes_give_way(self) -> Bool { @delay > @longest_delay }

// Sprites may leave time for a change's entries, but never for a tile that it needs.
pub fn Waits.is_starved(self) -> Bool { @starving > longest_starving }

pub fn Waits.after_jump(self) -> Waits {
  claim result.holdups == Holdups {} and result.starving == @starving and result.stalled == @stalled

  Waits { ..self, holdups: Holdups {}, delay: 0 }
}

// `has_time` is whether the sprites and the water on screen have left time for a tile.
pub fn Waits.begin_pause(edit self, has_time: Bool) {
  if not @changes_give_way() { @delay += 1 }

  if has_time { @starving = 0 } else if not @is_starved() { @starving += 1 }
}

// Notes how much of its move the camera `made`, when the `first` axis was served first. A dark
// frame has no move, so its delay goes on.
pub fn Waits.note_move(edit self, course: Course, first: Axis, made: Point, shortage: Shortage?) {
  stalled = course.stalled_side(first, made)
  if shortage != :time or stalled is none or stalled != @stalled { @delay = 0 }
  @stalled = stalled
}

// How a frame ended. `has_time` is whether its pause could have carried one more tile.
pub data Outcome { status: Status, camera: Point, has_time: Bool }

pub fn Waits.end_frame(edit self, world: World, course: Course, outcome: Outcome) {
  proved require course.is_inside(world)
  claim never panics
  claim terminates
  claim @holdups.have_counted_frame(
    old @holdups,
    outcome.status,
    course.camera,
    course.camera.plus(course.move),
    outcome.camera,
  )

  @holdups = match outcome.status {
    :loading => Holdups { dark: one_more(@holdups.dark) }
    :on_time | :too_varied => Holdups {}
    :waiting => Holdups {
      left: holdup_after(@holdups.left, world, course, outcome, :left),
      right: holdup_after(@holdups.right, world, course, outcome, :right),
      top: holdup_after(@holdups.top, world, course, outcome, :top),
      bottom: holdup_after(@holdups.bottom, world, course, outcome, :bottom),
    }
  }
}

// One side's count, after a frame on which the camera was told to wait.
fn holdup_after(
  holdup: Holdup,
  world: World,
  course: Course,
  outcome: Outcome,
  side: Side,
) -> Holdup {
  proved require course.is_inside(world)
  claim never panics
  claim terminates
  claim result == 0
    or (result == min(holdup + 1, 30)
      and stands(course.camera, course.camera.plus(course.move), outcome.camera, side))

  axis = side.axis()
  has_moved = outcome.camera.along(axis) != course.camera.along(axis)
  if course.speed_toward(side) <= 0 or has_moved { return 0 }

  // A holdup begins in a pause that ran out of time. It goes on even if the other axis got the
  // room.
  if holdup == 0 and outcome.has_time { return 0 }

  // A camera that slides along a wall isn't waiting for time there. One that pushes straight at it
  // is, until it has loaded enough of it to be told :too_varied.
  is_sliding = course.move.along(axis.other()) != 0
  next = course.camera.plus(course.pixel_on(no_move, axis))
  if is_sliding and is_too_varied_at(world, course.hardware, next) { return 0 }

  one_more(holdup)
}

// A count stops once it's long enough to matter.
fn one_more(holdup: Holdup) -> Holdup { min(holdup + 1, longest_holdup) }

fn Holdups.at(self, side: Side) -> Holdup {
  match side {
    :left => @left
    :right => @right
    :top => @top
    :bottom => @bottom
  }
}

// Whether the screen has been dark for 30 frames, or a move heads for a strip that's 30 late.
pub spec fn Holdups.have_run_out(self, from: Point, asked: Point) -> Bool {
  @dark >= 30 or any side: Side { @at(side) >= 30 and heads_for(from, asked, side) }
}

// Whether a frame has added to the dark count if it was dark, and to a side's only if the camera
// stood waiting there, and has put every other count back to 0.
pub spec fn Holdups.have_counted_frame(
  self,
  earlier: Holdups,
  status: Status,
  from: Point,
  asked: Point,
  camera: Point,
) -> Bool {
  @dark == (if status is :loading { min(earlier.dark + 1, 30) } else { 0 }) and every side: Side {
    @at(side) == 0
      or (@at(side) == min(earlier.at(side) + 1, 30)
        and status is :waiting
        and stands(from, asked, camera, side))
  }
}

// Whether a camera was asked to head for a side, and didn't move along that axis.
spec fn stands(from: Point, asked: Point, camera: Point, side: Side) -> Bool {
  heads_for(from, asked, side) and camera.along(side.axis()) == from.along(side.axis())
}

spec fn heads_for(from: Point, to: Point, side: Side) -> Bool {
  match side {
    :left => to.x < from.x
    :right => to.x > from.x
    :top => to.y < from.y
    :bottom => to.y > from.y
  }
}
