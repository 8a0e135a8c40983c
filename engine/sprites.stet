// Decides when the sprites give way, so that they can't hang the game.

part of streamer

// How many frames in a row the sprites may hold something up.
const patience = 30

// A count of frames, which stops once it's long enough to matter.
type Wait = Int where 0 <= it <= patience

fn one_more(wait: Wait) -> Wait { min(wait + 1, patience) }

// For how many frames in a row the screen has been dark, and the camera has stood waiting for time
// for the strip on each side.
data Waits { dark: Wait = 0, left: Wait = 0, right: Wait = 0, top: Wait = 0, bottom: Wait = 0 }

fn Waits.at(self, side: Side) -> Wait {
  match side {
    :left => @left
    :right => @right
    :top => @top
    :bottom => @bottom
  }
}

spec fn heads_for(from: Point, to: Point, side: Side) -> Bool {
  match side {
    :left => to.x < from.x
    :right => to.x > from.x
    :top => to.y < from.y
    :bottom => to.y > from.y
  }
}

// Whether the screen has been dark for 30 frames, or a move heads for a strip that's 30 late.
spec fn Waits.have_run_out(self, from: Point, asked: Point) -> Bool {
  @dark >= 30 or any side: Side { @at(side) >= 30 and heads_for(from, asked, side) }
}

// Whether a camera was asked to head for a side, and didn't move along that axis.
spec fn stands(from: Point, asked: Point, camera: Point, side: Side) -> Bool {
  heads_for(from, asked, side) and camera.along(side.axis()) == from.along(side.axis())
}

// Whether a frame has added to the dark count if it was dark, and to a side's only if the camera
// stood waiting there, and has put every other count back to 0.
spec fn Waits.have_counted_frame(
  self,
  earlier: Waits,
  status: Status,
  from: Point,
  asked: Point,
  camera: Point,
) -> Bool {
  @dark == (if status is :loading { min(earlier.dark + 1, 30) } else { 0 }) and every side: Side {
    @at(side) == 0
      or (@at(side) == min(earlier.at(side) + 1, 30)
        and status is :waiting
        and stands(from, asked, camera, side))
  }
}

// Whether the sprites give way in the coming pause. They don't for a strip that's no longer wanted.
fn Waits.are_too_long(self, course: Course) -> Bool {
  proved require course.is_in_range()
  claim never panics
  claim result == @have_run_out(course.camera, course.camera.plus(course.move))

  @dark == patience or Side.all.any(side => @at(side) == patience and course.speed_toward(side) > 0)
}

// Whether a course starts and ends inside the world.
spec fn Streamer.could_follow(self, course: Course) -> Bool {
  course.is_in_range()
    and @hardware.is_inside(@world, course.camera)
    and @hardware.is_inside(@world, course.camera.plus(course.move))
}

// The waits once the frame that followed a course has ended.
fn Streamer.waits_after(self, waits: Waits, course: Course, status: Status) -> Waits {
  proved require @could_follow(course)
  claim never panics
  claim terminates
  claim result.have_counted_frame(
    waits,
    status,
    course.camera,
    course.camera.plus(course.move),
    @camera,
  )

  match status {
    :loading => Waits { dark: one_more(waits.dark) }
    :on_time | :too_varied => Waits {}
    :waiting => Waits {
      left: @wait_after(waits.left, course, :left),
      right: @wait_after(waits.right, course, :right),
      top: @wait_after(waits.top, course, :top),
      bottom: @wait_after(waits.bottom, course, :bottom),
    }
  }
}

fn Streamer.wait_after(self, wait: Wait, course: Course, side: Side) -> Wait {
  proved require @could_follow(course)
  claim never panics
  claim terminates
  claim result == 0
    or (result == min(wait + 1, 30)
      and stands(course.camera, course.camera.plus(course.move), @camera, side))

  axis = side.axis()
  if course.speed_toward(side) <= 0 or @camera.along(axis) != course.camera.along(axis) { return 0 }

  // A wait begins in a pause that ran out of time. It goes on even if the other axis got the room.
  if wait == 0 and @video.has_time_for_a_tile() { return 0 }

  // A camera that slides along a wall isn't waiting for time there. One that pushes straight at it
  // is, until it has loaded enough of it to be told :too_varied.
  is_sliding = course.move.along(axis.other()) != 0
  if is_sliding and @is_too_varied_at(course.camera.plus(course.pixel_on(no_move, axis))) {
    return 0
  }

  one_more(wait)
}
