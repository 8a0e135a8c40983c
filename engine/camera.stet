// Decides where the camera is asked to go in a frame, and takes it as far as can be made ready.

part of streamer

fn Streamer.course_toward(self, target: Point) -> Course {
  claim never panics
  claim @is_on(result)
  claim @camera.plus(result.move)
    == asked_for(@world, @hardware, @camera, target, @scrolling.top_speed)

  last = @hardware.last_camera(@world)
  distance = Point {
    x: target.x.clamp(0, last.x) - @camera.x,
    y: target.y.clamp(0, last.y) - @camera.y,
  }

  Course { hardware: @hardware, camera: @camera, move: distance.limited_to(@scrolling.top_speed) }
}

// Whether a course starts from this camera, and ends inside the world.
spec fn Streamer.is_on(self, course: Course) -> Bool {
  course.hardware == @hardware
    and course.camera == @camera
    and course.is_in_range()
    and @hardware.is_inside(@world, @camera.plus(course.move))
}

// Whether the window has let go of what would hold the course up.
spec fn Streamer.has_made_way(self, course: Course) -> Bool {
  @is_on(course) and course.is_in_order(@window.ready, @world.bounds(), @scrolling.lookahead)
}

// Fetches what the move crosses, and makes as much of it as is then ready. Returns the frame's
// status, and what the fetching ran short of.
fn Streamer.scroll_along(
  edit self,
  course: Course,
  wanted: Rect,
  is_changing: Bool,
) -> (Status, Shortage?) {
  spec from = old @camera
  spec asked = course.camera.plus(course.move)
  spec ahead =
    strips_ahead((old @world).bounds(), old @hardware, from, asked, old @scrolling.lookahead)
  proved require @is_lit(), @has_made_way(course), @window.tiles.pins.is_empty()
  proved require wanted == course.wanted(@world.bounds(), @scrolling.lookahead)
  claim never panics
  claim terminates
  claim @has_served_no_change_since(old self) and @is_lit() and result.0 is not :loading
  claim @window.ready.contains((old self).view())
  claim has_same_entries(@hardware, old @video.memory, @video.memory, (old self).view())
  claim is_between(from, @camera, asked) and (result.0 is :on_time) == (@camera == asked)
  claim if result.0 is :too_varied {
    @camera == from and is_walled_in(@world, @hardware, from, asked)
  }

  claim if @video.has_time_for_a_tile() {
    went_as_far_as_fits(@world, @hardware, from, @camera, asked)
  }

  claim ahead.contains((old self).view().union(@view()))
  claim if result.1 is some(shortage) {
    @is_short_of(shortage, ahead)
  } else {
    course.is_in_order(@window.ready, @world.bounds(), @scrolling.lookahead)
  }

  claim if @video.has_time_for_a_tile() { @camera != from or result.0 is not :waiting }

  // The view that's on screen stays in the window throughout, so none of its tiles is replaced.
  first = course.first_axis(@waits.stalled)
  has_rival = (course.move.x != 0 and course.move.y != 0) or is_changing
  shortage = @fetch_way(course, course.safe_move(wanted), first, has_rival)
  made = course.safe_move(@window.ready)
  proof if shortage != :time {
    why_it_stops(@world, course, @scrolling.lookahead, @window.ready, wanted)
  }

  proof if shortage == :room {
    larger_is_too_varied(@world, @hardware, course.swept(course.safe_move(wanted)), ahead)
  }

  @camera = @camera.plus(made)
  @waits.note_move(course, first, made, shortage)
  status: Status = if made == course.move {
    :on_time
  } else if made == no_move and shortage == :room {
    :too_varied
  } else {
    :waiting
  }

  (status, shortage)
}

// Whether a straight step of one pixel is too varied, along each axis that the course moves on.
fn Streamer.is_blocked(self, course: Course) -> Bool {
  proved require @is_on(course)
  claim never panics
  claim result == is_walled_in(@world, @hardware, @camera, @camera.plus(course.move))

  across = @camera.plus(course.pixel_on(no_move, :x))
  down = @camera.plus(course.pixel_on(no_move, :y))
  (course.move.x == 0 or is_too_varied_at(@world, @hardware, across))
    and (course.move.y == 0 or is_too_varied_at(@world, @hardware, down))
}
