// Lemmas about why the camera stops, and why fetching ends.

part of schedule

// A strip of the border has no deadline, so it's picked only once the strips ahead are all ready.
pub proof fn border_comes_last(course: Course, job: Job, ready: Rect, world: Rect, lookahead: u16) {
  spec ahead =
    strips_ahead(world, course.hardware, course.camera, course.camera.plus(course.move), lookahead)

  require course.is_in_range(), course.is_near(ready), world.contains(ready)
  require course.is_in_order(ready, world, lookahead)
  require course.is_most_urgent(job, ready, course.wanted(world, lookahead))

  claim if ready.contains(ahead) {
    job.deadline > 0
  } else {
    ahead.contains(ready.union(ready.strip_beyond(job.side)))
  }

  cases job.side
}
