// Lemmas about why the camera stops, and what's fetched first.

part of schedule

// An axis that the screen map or the art has stopped went as far as fits.
pub proof fn why_it_stops(world: World, course: Course, lookahead: u16, ready: Rect, wanted: Rect) {
  spec hardware = course.hardware
  spec asked = course.camera.plus(course.move)
  spec whole = course.safe_move(wanted)
  spec made = course.safe_move(ready)

  require course.is_in_range(), course.is_near(wanted), hardware.is_inside(world, asked)
  require wanted.contains(strips_ahead(world.bounds(), hardware, course.camera, asked, lookahead))
  require course.is_near(ready), wanted.contains(ready)
  require made.x == whole.x or course.is_blocked(world, ready, made, :x)
  require made.y == whole.y or course.is_blocked(world, ready, made, :y)

  claim went_as_far_as_fits(world, hardware, course.camera, course.camera.plus(made), asked)
  claim if made == no_move { is_walled_in(world, hardware, course.camera, asked) }

  // The screen map always has room for the first pixel.
  claim if whole == no_move { course.move == no_move }
}

// A pixel along one axis only makes the frame's rectangle larger, so it can't free the other axis.
pub proof fn stays_blocked(
  world: World,
  course: Course,
  before: Rect,
  after: Rect,
  made: Point,
  axis: Axis,
) {
  spec next = course.pixel_on(made, axis)
  spec other = axis.other()

  require course.is_in_range(), is_between(no_move, made, course.move)
  require made.along(axis) != course.move.along(axis)
  require before.contains(course.swept(made)), before.union(course.swept(next)).contains(after)

  claim if course.is_blocked(world, before, made, other) {
    course.is_blocked(world, after, made, other) and course.is_blocked(world, after, next, other)
  }

  if course.is_blocked(world, before, made, other) {
    larger_is_too_varied(
      world,
      course.hardware,
      course.swept(course.pixel_on(made, other)),
      course.swept(course.pixel_on(next, other)),
    )
  }
}

// Once the way to `goal` is ready, that's how far the camera goes.
pub proof fn ends_at_goal(
  world: World,
  course: Course,
  ready: Rect,
  made: Point,
  goal: Point,
  whole: Point,
) {
  require course.is_in_range(), course.is_near(ready), is_between(no_move, whole, course.move)
  require is_between(no_move, goal, whole), is_between(no_move, made, goal)
  require ready.contains(course.swept(goal)), is_between(no_move, course.safe_move(ready), whole)
  require goal.x == whole.x or (goal.x == made.x and course.is_blocked(world, ready, made, :x))
  require goal.y == whole.y or (goal.y == made.y and course.is_blocked(world, ready, made, :y))

  claim course.safe_move(ready) == goal
  claim goal.x == whole.x or course.is_blocked(world, ready, goal, :x)
  claim goal.y == whole.y or course.is_blocked(world, ready, goal, :y)
  claim goal == whole or is_too_varied(world, course.hardware, course.swept(whole))

  if goal.x != whole.x {
    needed = course.swept(course.pixel_on(made, :x))
    larger_is_too_varied(world, course.hardware, needed, course.swept(course.pixel_on(goal, :x)))
    larger_is_too_varied(world, course.hardware, needed, course.swept(whole))
  }

  if goal.y != whole.y {
    needed = course.swept(course.pixel_on(made, :y))
    larger_is_too_varied(world, course.hardware, needed, course.swept(course.pixel_on(goal, :y)))
    larger_is_too_varied(world, course.hardware, needed, course.swept(whole))
  }
}

// A strip of the border has no deadline, so it's picked only once the strips ahead are all ready.
pub proof fn border_comes_last(course: Course, job: Job, ready: Rect, world: Rect, lookahead: u16) {
  spec ahead =
    strips_ahead(world, course.hardware, course.camera, course.camera.plus(course.move), lookahead)

  require course.is_in_range(), course.is_near(ready), world.contains(ready)
  require course.is_in_order(ready, world, lookahead)
  require course.is_most_urgent(job, ready, course.wanted(world, lookahead))

  claim if ready.contains(ahead) {
    job.deadline > 0
  } else {
    ahead.contains(ready.union(ready.strip_beyond(job.side)))
  }

  cases job.side
}
