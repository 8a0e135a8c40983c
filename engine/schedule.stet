// Decides which strip to fetch next, and how far the camera may go. Nothing here changes any state.

part proofs/schedule

import ./geometry { Axis, Point, Rect, Side, no_move, tile_size }
import ./hardware { Hardware }
import ./promises { is_between, is_walled_in, strips_ahead, went_as_far_as_fits, with_border }
import ./variety { is_too_varied, larger_is_too_varied }
import ./world { World }

// Where the camera is, and the move that it wants to make in this frame. Deadlines suppose that it
// goes on making the same move.
pub data Course { hardware: Hardware, camera: Point, move: Point }

// Whether the camera is in a world that could exist, and the move is at a speed that could be set.
pub spec fn Course.is_in_range(self) -> Bool {
  0 <= @camera.x <= 1 << 55
    and 0 <= @camera.y <= 1 << 55
    and @move.x.abs() <= max_speed
    and @move.y.abs() <= max_speed
}

// Whether it starts and ends inside a world too.
pub spec fn Course.is_inside(self, world: World) -> Bool {
  @is_in_range()
    and @hardware.is_inside(world, @camera)
    and @hardware.is_inside(world, @camera.plus(@move))
}

pub const max_speed = 65_535

// A strip to fetch. The camera can go `clearance` pixels without it, which lasts `deadline` frames.
pub data Job { side: Side, deadline: Int, clearance: Int }

// The deadline of a strip that the camera isn't heading for.
pub const no_deadline = Int.max_value()

pub fn Course.speed_toward(self, side: Side) -> Int {
  match side {
    :left => -@move.x
    :right => @move.x
    :top => -@move.y
    :bottom => @move.y
  }
}

// The side that the move heads for along an axis, if it goes along it at all.
pub fn Course.heading(self, axis: Axis) -> Side {
  match axis {
    :x => if @move.x < 0 { :left } else { :right }
    :y => if @move.y < 0 { :top } else { :bottom }
  }
}

// The axis that gets a pause's time and room first. `stalled` is the side that the camera stood
// waiting for in the last frame. Its axis goes last if it has stopped or turned around since, or a
// shaking target would spend every pause on a strip that's never finished.
pub fn Course.first_axis(self, stalled: Side?) -> Axis {
  side = stalled else return :x
  if @speed_toward(side) > 0 { side.axis() } else { side.axis().other() }
}

// The side that the camera stands waiting for, if `made` is all that it makes of the move. If both
// axes stand, the one that went first keeps its turn, so that its strip gets finished.
pub fn Course.stalled_side(self, first: Axis, made: Point) -> Side? {
  for axis in [first, first.other()] {
    if @move.along(axis) != 0 and made.along(axis) == 0 { return @heading(axis) }
  }

  none
}

// How many pixels lie between one side of the screen and that side of `area`.
pub fn Course.clearance(self, area: Rect, side: Side) -> Int {
  match side {
    :left => @camera.x - area.left * tile_size
    :right => (area.right - @hardware.screen_columns) * tile_size - @camera.x
    :top => @camera.y - area.top * tile_size
    :bottom => (area.bottom - @hardware.screen_rows) * tile_size - @camera.y
  }
}

// The cells that the screen crosses in a part of the move.
pub fn Course.swept(self, part: Point) -> Rect {
  @hardware.view_at(@camera).union(@hardware.view_at(@camera.plus(part)))
}

// A part of the move, and one more pixel of it along an axis.
pub fn Course.pixel_on(self, part: Point, axis: Axis) -> Point {
  part.replacing(axis, part.along(axis) + @move.along(axis).sign())
}

// The cells to hold on to as a pause begins. A ready cell takes a slot, and it takes time, since
// its water is redrawn and it makes each new strip longer. So it's let go while a more urgent one
// is missing: the move comes first, then a change, then the strips ahead, and then the border.
pub fn Course.worth_keeping(
  self,
  ready: Rect,
  world: Rect,
  lookahead: u16,
  is_changing: Bool = false,
) -> Rect {
  proved require @is_in_range(), world.contains(@hardware.view_at(@camera))
  claim never panics
  claim result.contains(@hardware.view_at(@camera))
  claim @is_in_order(ready.intersection(result), world, lookahead)

  way = @around(world, lookahead: 0, border: 0)
  if is_changing or not ready.contains(way) { return way }

  ahead = @around(world, lookahead, border: 0)
  if not ready.contains(ahead) { return ahead }

  @wanted(world, lookahead)
}

// Whether each ready cell is wanted, and none is in the border while a strip ahead is missing.
pub spec fn Course.is_in_order(self, ready: Rect, world: Rect, lookahead: u16) -> Bool {
  ahead = strips_ahead(world, @hardware, @camera, @camera.plus(@move), lookahead)
  @wanted(world, lookahead).contains(ready) and (ready.contains(ahead) or ahead.contains(ready))
}

// The cells that are worth having ready. The border is there in case the camera turns.
pub fn Course.wanted(self, world: Rect, lookahead: u16) -> Rect {
  spec ahead = strips_ahead(world, @hardware, @camera, @camera.plus(@move), lookahead)
  proved require @is_in_range(), world.contains(@hardware.view_at(@camera))
  claim result.contains(@hardware.view_at(@camera))
  claim never panics
  claim world.contains(result) and @hardware.map_fits(result)
  claim result.contains(ahead) and with_border(world, ahead).contains(result)

  @around(world, lookahead, border: min(lookahead, 1))
}

// The view, this frame's move, `lookahead` more strips in that direction, and `border` on each
// other side. Where the screen map is too small for all that, the strips ahead come first.
fn Course.around(self, world: Rect, lookahead: u16, border: u16) -> Rect {
  view = @hardware.view_at(@camera)
  swept = view.union(@hardware.view_at(@camera.plus(@move)))
  ideal = world.intersection(Rect {
    left: swept.left - @margin(:left, lookahead, border),
    top: swept.top - @margin(:top, lookahead, border),
    right: swept.right + @margin(:right, lookahead, border),
    bottom: swept.bottom + @margin(:bottom, lookahead, border),
  })

  (left, right) = share(
    @hardware.map_columns - view.width(),
    view.left - ideal.left,
    ideal.right - view.right,
    @move.x,
  )

  (top, bottom) = share(
    @hardware.map_rows - view.height(),
    view.top - ideal.top,
    ideal.bottom - view.bottom,
    @move.y,
  )

  Rect {
    left: view.left - left,
    top: view.top - top,
    right: view.right + right,
    bottom: view.bottom + bottom,
  }
}

fn Course.margin(self, side: Side, lookahead: u16, border: u16) -> Int {
  if @speed_toward(side) > 0 { lookahead } else { border }
}

// Shares out one axis's spare strips between the two sides that ask for them.
fn share(spare: Int, before: Int, after: Int, direction: Int) -> (Int, Int) {
  if direction < 0 {
    ahead = min(before, spare)
    (ahead, min(after, spare - ahead))
  } else {
    ahead = min(after, spare)
    (min(before, spare - ahead), ahead)
  }
}

// Whether an area has the view, and fits in the screen map.
pub spec fn Course.is_near(self, area: Rect) -> Bool {
  area.contains(@hardware.view_at(@camera)) and @hardware.map_fits(area)
}

// Whether a job is for a strip that's missing, and no other is needed sooner.
pub spec fn Course.is_most_urgent(self, job: Job, ready: Rect, wanted: Rect) -> Bool {
  @lacks(ready, wanted, job.side)
    and job.clearance == @clearance(ready, job.side)
    and job.deadline == @frames_left(ready, job.side)
    and (job.deadline <= 0) == (job.clearance < @speed_toward(job.side))
    and @yields_to(job, ready, wanted, :left)
    and @yields_to(job, ready, wanted, :right)
    and @yields_to(job, ready, wanted, :top)
    and @yields_to(job, ready, wanted, :bottom)
}

spec fn Course.lacks(self, ready: Rect, wanted: Rect, side: Side) -> Bool {
  @clearance(ready, side) < @clearance(wanted, side)
}

spec fn Course.frames_left(self, ready: Rect, side: Side) -> Int {
  if @speed_toward(side) > 0 { @clearance(ready, side) / @speed_toward(side) } else { no_deadline }
}

spec fn Course.yields_to(self, job: Job, ready: Rect, wanted: Rect, side: Side) -> Bool {
  not @lacks(ready, wanted, side)
    or job.deadline < @frames_left(ready, side)
    or (job.deadline == @frames_left(ready, side) and job.clearance <= @clearance(ready, side))
}

// Of the strips that would grow `ready` toward `wanted`, returns the one with the earliest
// deadline. The nearest wins a tie.
pub fn Course.most_urgent(self, ready: Rect, wanted: Rect) -> Job? {
  proved require @is_in_range(), @is_near(ready), @is_near(wanted)
  claim never panics
  claim (result is none) == ready.contains(wanted)
  claim if result is some(job) { @is_most_urgent(job, ready, wanted) }

  var best: Job? = none
  for side in Side.all {
    clearance = @clearance(ready, side)
    if clearance >= @clearance(wanted, side) { continue }

    speed = @speed_toward(side)
    deadline = if speed > 0 { clearance / speed } else { no_deadline }
    if best is some(other) and (other.deadline, other.clearance) <= (deadline, clearance) {
      continue
    }

    best = Job { side, deadline, clearance }
  }

  best
}

// As much of the move, along each axis, as keeps the screen inside `area`.
pub fn Course.safe_move(self, area: Rect) -> Point {
  require area.contains(@hardware.view_at(@camera))
  proved require @is_in_range(), @hardware.map_fits(area)
  claim never panics
  claim area.contains(@hardware.view_at(@camera.plus(result)))
  claim if area.contains(@hardware.view_at(@camera.plus(@move))) { result == @move }

  Point {
    x: @move.x.clamp(-@clearance(area, :left), @clearance(area, :right)),
    y: @move.y.clamp(-@clearance(area, :top), @clearance(area, :bottom)),
  }
}

// Whether the pixel after a part of the move isn't ready, and can't be.
pub spec fn Course.is_blocked(self, world: World, ready: Rect, part: Point, axis: Axis) -> Bool {
  opaque

  require @is_in_range(), is_between(no_move, part, @move)

  needed = @swept(@pixel_on(part, axis))
  not ready.contains(needed) and is_too_varied(world, @hardware, needed)
}
