// Grows the window of ready cells: over a dark view, along the camera's move, and ahead of it.

part of streamer

// Fetches what's missing of the view after a start or a jump. Returns whether it's all there.
fn Streamer.load_view(edit self) -> Bool {
  proved require @frames > 0, @window.tiles.pins.is_empty()
  claim never panics
  claim terminates
  claim @has_served_no_change_since(old self) and @camera == old @camera and result == @is_lit()
  claim result or not @video.has_time_for_a_tile()
  claim if (old self).is_lit() {
    identical(self, old self)
  } else {
    @view().contains(@window.ready)
  }

  while not @is_lit() {
    invariant @has_served_no_change_since(old self) and @camera == old @camera
    invariant if (old self).is_lit() {
      identical(self, old self)
    } else {
      @view().contains(@window.ready)
    }

    decreases @view().right - @window.ready.right

    @window.grow(@world, edit @video, :right) catch shortage {
      proof if shortage is :room {
        larger_is_too_varied(
          @world,
          @hardware,
          @window.ready.union(@window.ready.strip_beyond(:right)),
          @view(),
        )
      }

      match shortage {
        :time => return false
        :room => panic("check_view found that this view fits")
      }
    }
  }

  true
}

// Fetches the strips that `whole` crosses, which is as much of the move as the screen map holds. It
// goes a pixel along each axis in turn, and an axis that has no room leaves the rest to the other.
// `has_rival` is whether a strip has to share the pause, with the other axis or with a change.
fn Streamer.fetch_way(
  edit self,
  course: Course,
  whole: Point,
  first: Axis,
  has_rival: Bool,
) -> Shortage? {
  spec limit = (old @window.ready).union(course.swept(whole))
  proved require @is_lit(), @is_on(course), is_between(no_move, whole, course.move)
  proved require can_cover(@hardware, @world, limit), course.safe_move(limit) == whole
  proved require @window.tiles.pins.is_empty()
  claim never panics
  claim terminates
  claim @keeps_view(old self) and limit.contains(@window.ready)
  claim if (old @window.ready).contains(course.swept(whole)) { @window.ready == old @window.ready }

  // It stops early only if it has to.
  claim if result is none { @window.ready.contains(course.swept(whole)) }
  claim if result is some(shortage) { @is_short_of(shortage, course.swept(whole)) }
  claim if result == :room {
    stop = course.safe_move(@window.ready)
    (stop.x == whole.x or course.is_blocked(@world, @window.ready, stop, :x))
      and (stop.y == whole.y or course.is_blocked(@world, @window.ready, stop, :y))
  }

  var goal = whole, made = no_move, axis = first
  while not @window.ready.contains(course.swept(goal)) {
    invariant @keeps_view(old self) and limit.contains(@window.ready)
    invariant is_between(no_move, made, goal) and is_between(no_move, goal, whole)
    invariant @window.ready.contains(course.swept(made))
    invariant if (old @window.ready).contains(course.swept(whole)) {
      @window.ready == old @window.ready
    }

    invariant goal.x == whole.x
      or (goal.x == made.x and course.is_blocked(@world, @window.ready, made, :x))
    invariant goal.y == whole.y
      or (goal.y == made.y and course.is_blocked(@world, @window.ready, made, :y))
    decreases (goal.x - made.x).abs() + (goal.y - made.y).abs()

    if made.along(axis) == goal.along(axis) { axis = axis.other() }
    next = course.pixel_on(made, axis)
    spec before = @window.ready
    spec last = made
    match @fetch_step(course.swept(next), course.heading(axis), has_rival) {
      none => made = next
      some(:room) => goal = goal.replacing(axis, made.along(axis))

      // The other axis gets no strip, even a free one. This one's could then change on every frame,
      // and never be finished.
      some(:time) => return :time
    }

    proof stays_blocked(@world, course, before, @window.ready, last, axis)
    axis = axis.other()
  }

  proof ends_at_goal(@world, course, @window.ready, made, goal, whole)
  if goal == whole { none } else { :room }
}

// Makes an area ready that lacks at most the strip on one side. The camera needs it now, so it
// takes the slots of any cell outside it.
fn Streamer.fetch_step(edit self, needed: Rect, side: Side, has_rival: Bool) -> Shortage? {
  spec grown = (old @window.ready).union(needed)
  proved require @is_lit(), needed.contains(@view()), can_cover(@hardware, @world, grown)
  proved require @window.ready.union(@window.ready.strip_beyond(side)).contains(needed)
  proved require @window.tiles.pins.is_empty()
  claim never panics
  claim @keeps_view(old self) and grown.contains(@window.ready)
  claim @window.ready.contains((old @window.ready).intersection(needed))
  claim (result is none) == @window.ready.contains(needed)
  claim if result is some(shortage) { @is_short_of(shortage, needed) }

  if @window.ready.contains(needed) { return none }

  shortage = @fetch_strip(side, has_rival)
  if shortage != :room or needed.contains(@window.ready) { return shortage }

  @window.shrink_to(proof_only(@world), @video, needed)
  @fetch_strip(side, has_rival)
}

fn Streamer.fetch_strip(edit self, side: Side, has_rival: Bool) -> Shortage? {
  spec grown = (old @window.ready).union((old @window.ready).strip_beyond(side))
  proved require @is_lit(), can_cover(@hardware, @world, grown), @window.tiles.pins.is_empty()
  claim never panics
  claim @keeps_view(old self)
  claim @window.ready == if result is none { grown } else { old @window.ready }
  claim if result is some(shortage) { @is_short_of(shortage, grown) }

  // A strip that can't fit would use up a rival's time, and evict the tiles that it has got.
  if has_rival and not @window.has_room(@world, proof_only(@video), side) { return :room }

  @window.grow(@world, edit @video, side) catch shortage { return shortage }
  none
}

// Fetches the rest of `wanted`, earliest deadline first.
fn Streamer.fetch_ahead(edit self, course: Course, wanted: Rect, with_border: Bool) {
  spec ahead = strips_ahead(
    (old @world).bounds(),
    old @hardware,
    course.camera,
    course.camera.plus(course.move),
    old @scrolling.lookahead,
  )
  proved require @is_lit(), course.hardware == @hardware, course.is_in_range()
  proved require course.is_near(@window.ready)
  proved require course.is_in_order(@window.ready, @world.bounds(), @scrolling.lookahead)
  proved require wanted == course.wanted(@world.bounds(), @scrolling.lookahead)
  claim never panics
  claim terminates
  claim @keeps_view(old self)
  claim @window.ready.contains(old @window.ready) and wanted.contains(@window.ready)
  claim has_same_entries(@hardware, old @video.memory, @video.memory, old @window.ready)
  claim @window.ready.contains(ahead)
    or @is_short_of(:time, ahead)
    or is_crowded(@world, @hardware, ahead, @window.tiles.pins)

  while course.most_urgent(@window.ready, wanted) is some(job) {
    // The window grows only into what's wanted, the border last, and leaves the view alone.
    invariant @keeps_view(old self)
    invariant @window.ready.contains(old @window.ready) and wanted.contains(@window.ready)
    invariant has_same_entries(@hardware, old @video.memory, @video.memory, old @window.ready)
    invariant @window.ready.contains(ahead) or ahead.contains(@window.ready)
    decreases wanted.width() + wanted.height() - @window.ready.width() - @window.ready.height()

    spec grown = @window.ready.union(@window.ready.strip_beyond(job.side))
    proof border_comes_last(course, job, @window.ready, @world.bounds(), @scrolling.lookahead)
    if job.deadline == no_deadline and not with_border { return }

    // No later strip is tried after a failure, as it could evict the tiles that this one has got.
    @window.grow(@world, edit @video, job.side) catch _shortage {
      proof if _shortage is :room and ahead.contains(grown) {
        larger_is_crowded(@world, @hardware, grown, ahead, @window.tiles.pins)
      }

      return
    }
  }
}

// Whether it's later in the same pause, and the view that's on screen has been left alone.
spec fn Streamer.keeps_view(self, earlier: Streamer) -> Bool {
  @has_served_no_change_since(earlier)
    and @camera == earlier.camera
    and @is_lit()
    and has_same_entries(@hardware, earlier.video.memory, @video.memory, @view())
}

// Whether it really is short of that, for making an area ready.
spec fn Streamer.is_short_of(self, shortage: Shortage, area: Rect) -> Bool {
  match shortage {
    :time => not @video.has_time_for_a_tile()
    :room => is_too_varied(@world, @hardware, area)
  }
}
