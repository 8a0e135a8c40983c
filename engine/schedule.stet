// Decides which strip to fetch next, and how far the camera may go. Nothing here changes any state.

import ./geometry { Point, Rect, Side, tile_size }
import ./hardware { Hardware }

// Where the camera is, and the move that it wants to make in this frame. Deadlines suppose that it
// goes on making the same move.
pub data Course { hardware: Hardware, camera: Point, move: Point }

// Whether the camera is in a world that could exist, and the move is at a speed that could be set.
pub spec fn Course.is_in_range(self) -> Bool {
  0 <= @camera.x <= 1 << 55
    and 0 <= @camera.y <= 1 << 55
    and @move.x.abs() <= max_speed
    and @move.y.abs() <= max_speed
}

const max_speed = 65_535

// A strip to fetch. The camera can go `clearance` pixels without it, which lasts `deadline` frames.
pub data Job { side: Side, deadline: Int, clearance: Int }

// The deadline of a strip that the camera isn't heading for.
pub const no_deadline = Int.max_value()

fn Course.speed_toward(self, side: Side) -> Int {
  match side {
    :left => -@move.x
    :right => @move.x
    :top => -@move.y
    :bottom => @move.y
  }
}

// How many pixels lie between one side of the screen and that side of `area`.
fn Course.clearance(self, area: Rect, side: Side) -> Int {
  match side {
    :left => @camera.x - area.left * tile_size
    :right => (area.right - @hardware.screen_columns) * tile_size - @camera.x
    :top => @camera.y - area.top * tile_size
    :bottom => (area.bottom - @hardware.screen_rows) * tile_size - @camera.y
  }
}

// The cells that the screen crosses in the first `pixels` of the move.
pub fn Course.swept(self, pixels: Int) -> Rect {
  @hardware.view_at(@camera).union(@hardware.view_at(@camera.plus(@move.limited_to(pixels))))
}

// The cells that are worth having ready: the view, this frame's move, `lookahead` more strips in
// that direction, and one on each other side in case the camera turns. Where the screen map is too
// small for all that, the strips ahead come first.
pub fn Course.wanted(self, world: Rect, lookahead: u16) -> Rect {
  proved require @is_in_range(), world.contains(@hardware.view_at(@camera))
  claim result.contains(@hardware.view_at(@camera))
  claim world.contains(result) and @hardware.map_fits(result)

  view = @hardware.view_at(@camera)
  swept = view.union(@hardware.view_at(@camera.plus(@move)))
  ideal = world.intersection(Rect {
    left: swept.left - @margin(:left, lookahead),
    top: swept.top - @margin(:top, lookahead),
    right: swept.right + @margin(:right, lookahead),
    bottom: swept.bottom + @margin(:bottom, lookahead),
  })

  (left, right) = share(
    @hardware.map_columns - view.width(),
    view.left - ideal.left,
    ideal.right - view.right,
    @move.x,
  )

  (top, bottom) = share(
    @hardware.map_rows - view.height(),
    view.top - ideal.top,
    ideal.bottom - view.bottom,
    @move.y,
  )

  Rect {
    left: view.left - left,
    top: view.top - top,
    right: view.right + right,
    bottom: view.bottom + bottom,
  }
}

fn Course.margin(self, side: Side, lookahead: u16) -> Int {
  if @speed_toward(side) > 0 { lookahead } else { min(lookahead, 1) }
}

// Shares out one axis's spare strips between the two sides that ask for them.
fn share(spare: Int, before: Int, after: Int, direction: Int) -> (Int, Int) {
  if direction < 0 {
    ahead = min(before, spare)
    (ahead, min(after, spare - ahead))
  } else {
    ahead = min(after, spare)
    (min(before, spare - ahead), ahead)
  }
}

// Of the strips that would grow `ready` toward `wanted`, returns the one with the earliest
// deadline. The nearest wins a tie.
pub fn Course.most_urgent(self, ready: Rect, wanted: Rect) -> Job? {
  var best: Job? = none
  for side in Side.all {
    clearance = @clearance(ready, side)
    if clearance >= @clearance(wanted, side) { continue }

    speed = @speed_toward(side)
    deadline = if speed > 0 { clearance / speed } else { no_deadline }
    if best is some(other) and (other.deadline, other.clearance) <= (deadline, clearance) {
      continue
    }

    best = Job { side, deadline, clearance }
  }

  best
}

// As much of the move as keeps the screen inside `ready`. Both axes stop together, so that a wait
// doesn't slide the camera sideways.
pub fn Course.safe_move(self, ready: Rect) -> Point {
  require ready.contains(@hardware.view_at(@camera))
  claim ready.contains(@hardware.view_at(@camera.plus(result)))
  claim if ready.contains(@hardware.view_at(@camera.plus(@move))) { result == @move }

  across = @clearance(ready, if @move.x < 0 { :left } else { :right })
  down = @clearance(ready, if @move.y < 0 { :top } else { :bottom })
  var move = @move
  if across < move.x.abs() { move = move.limited_to(across) }
  if down < move.y.abs() { move = move.limited_to(down) }
  move
}
