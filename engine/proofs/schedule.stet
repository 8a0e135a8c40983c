// Lemmas about why the camera stops, and why fetching ends.

part of schedule

// A camera that stops short is waiting for the most urgent strip, unless the screen map can't hold
// it.
pub proof fn why_it_stops(course: Course, world: Rect, lookahead: u16, ready: Rect, wanted: Rect) {
  spec to = course.camera.plus(course.move)
  spec reach = course.reach(ready)
  spec way = course.swept(reach + 1)

  require course.is_in_range(), course.is_near(ready), course.is_near(wanted)
  require world.contains(course.hardware.view_at(to))
  require wanted.contains(strips_ahead(world, course.hardware, course.camera, to, lookahead))
  require course.move.limited_to(reach) != course.move

  claim 0 <= reach < max_speed
  claim course.first_need(ready, wanted) == reach or not course.hardware.map_fits(way)
}

// A strip of the border has no deadline, so it's picked only once the strips ahead are all ready.
pub proof fn border_comes_last(course: Course, job: Job, ready: Rect, world: Rect, lookahead: u16) {
  spec ahead =
    strips_ahead(world, course.hardware, course.camera, course.camera.plus(course.move), lookahead)

  require course.is_in_range(), course.is_near(ready), world.contains(ready)
  require course.is_in_order(ready, world, lookahead)
  require course.is_most_urgent(job, ready, course.wanted(world, lookahead))

  claim if ready.contains(ahead) {
    job.deadline > 0
  } else {
    ahead.contains(ready.union(ready.strip_beyond(job.side)))
  }

  cases job.side
}

// Why fetching ends. Each pass lets the camera go farther, or else drops the cells that aren't on
// its way to the strip that it needs, which happens once, or else adds a strip.
pub spec fn Course.work_left(self, ready: Rect, wanted: Rect) -> Int {
  opaque

  need = @first_need(ready, wanted)
  can_drop = 0 <= need < max_speed and not @swept(need + 1).contains(ready)
  strips = ready.left
    - wanted.left
    + ready.top
    - wanted.top
    + wanted.right
    - ready.right
    + wanted.bottom
    - ready.bottom
  ((max_speed - need) * 2 + Int(can_drop)) * 65_536 + strips
}

pub proof fn most_urgent_is_first_need(course: Course, job: Job, ready: Rect, wanted: Rect) {
  require course.is_in_range(), course.is_near(ready), course.is_near(wanted)
  require course.is_most_urgent(job, ready, wanted)
  claim course.first_need(ready, wanted) == if job.deadline > 0 { max_speed } else { job.clearance }

  cases job.side
}

pub proof fn growing_is_progress(course: Course, job: Job, ready: Rect, wanted: Rect) {
  spec grown = ready.union(ready.strip_beyond(job.side))

  require course.is_in_range(),
    course.is_near(ready),
    course.is_near(wanted),
    wanted.contains(ready)
  require course.is_most_urgent(job, ready, wanted)

  claim wanted.contains(grown)
  claim 0 <= course.work_left(grown, wanted) < course.work_left(ready, wanted)

  most_urgent_is_first_need(course, job, ready, wanted)
}

pub proof fn dropping_is_progress(course: Course, job: Job, ready: Rect, wanted: Rect) {
  spec needed = course.swept(job.clearance + 1)

  require course.is_in_range(),
    course.is_near(ready),
    course.is_near(wanted),
    wanted.contains(ready)
  require course.is_most_urgent(job, ready, wanted), job.deadline <= 0, not needed.contains(ready)

  claim 0 <= course.work_left(ready.intersection(needed), wanted) < course.work_left(ready, wanted)

  most_urgent_is_first_need(course, job, ready, wanted)
  prove course.first_need(ready.intersection(needed), wanted) == job.clearance
  unfold course.work_left(ready.intersection(needed), wanted)
  unfold course.work_left(ready, wanted)
}
