// Runs the camera, the window of ready cells and the transfer unit together, a frame at a time.

import ./display
import ./geometry { Point, Rect, tile_size }
import ./hardware { Hardware, WorldTooSmall }
import ./schedule { Course }
import ./survey { Hotspot, hotspot_at }
import ./tile_cache { Shortage }
import ./video { Video }
import ./window { Window }
import ./world { World }

pub type Speed = u16 where it >= 1

pub data Scrolling {
  // The most pixels that the camera moves in a frame, along each axis.
  top_speed: Speed = 4,

  // How many columns or rows to fetch ahead of the camera. With 0, each is fetched as it's needed.
  lookahead: u16 = 4,
}

pub type Status =
  | loading     // The screen is dark, until the view after a start or a jump has arrived.
  | on_time     // The camera went as far as it was asked to.
  | waiting     // The camera stopped short, since its next column or row wasn't ready.
  | too_varied  // The camera can't go that way, however long it waits.

pub data Frame {
  number: Int,
  status: Status,

  // The screen's top left corner, in the world and in the screen map.
  camera: Point,
  scroll: Point,

  // How much of the pause before this frame was used, in bytes, including each transfer's setup.
  spent: Int,
}

// Why the camera can't be put somewhere.
pub type BadView = outside_world | too_varied(Hotspot)

BadView is Shown {
  fn text(self) -> Text {
    match self {
      :outside_world => "the view isn't all inside the world"
      :too_varied(hotspot) => "{hotspot}"
    }
  }
}

pub type Streamer {
  pub readonly world: World,
  pub readonly hardware: Hardware,
  pub readonly camera: Point,
  scrolling: Scrolling,
  video: Video,
  window: Window,
  frames: Size = 0,
}

// `camera` is the screen's top left corner, in pixels.
pub fn Streamer.new(
  take world: World,
  hardware: Hardware,
  camera: Point,
  scrolling: Scrolling = Scrolling {},
) -> Streamer fails WorldTooSmall | BadView {
  hardware.check_size(world)
  check_view(world, hardware, camera)
  window = Window.new(hardware, world, hardware.view_at(camera))
  Streamer { world, hardware, camera, scrolling, video: Video.new(hardware), window }
}

// Puts the camera somewhere else, as a door or a spell does. The screen is dark until the new view
// has arrived. A jump that's refused changes nothing.
pub fn Streamer.jump_to(edit self, camera: Point) fails BadView {
  claim if succeeds { @camera == camera } else { identical(self, old self) }

  check_view(@world, @hardware, camera)
  @window.restart(proof_only(@world), @video, @hardware.view_at(camera))
  @camera = camera
}

fn check_view(world: World, hardware: Hardware, camera: Point) fails BadView {
  last = hardware.last_camera(world)
  if not (0 <= camera.x <= last.x and 0 <= camera.y <= last.y) { fail :outside_world }
  if hotspot_at(world, hardware, camera) is some(hotspot) { fail :too_varied(hotspot) }
}

// Runs one pause, and returns the frame that follows it. The camera heads for `target`, and stops
// at the world's edge. `extra_bytes` is added to this pause's budget.
pub fn Streamer.advance(edit self, target: Point, extra_bytes: u32 = 0) -> Frame {
  claim result.spent == @video.spent and result.spent <= Int(old @hardware.budget) + extra_bytes

  // The camera never shows a cell that isn't ready.
  claim if result.status is :loading {
    result.camera == old @camera
  } else {
    @window.ready.contains(@hardware.view_at(result.camera))
  }

  @video.begin_pause(Int(@hardware.budget) + extra_bytes)
  @window.begin_frame(@world, edit @video, @frames)
  status = if @load_view() { @scroll_toward(target) } else { :loading }
  number = @frames
  @frames += 1
  Frame { number, status, camera: @camera, scroll: @scroll(), spent: @video.spent }
}

fn Streamer.is_lit(self) -> Bool { @window.ready.contains(@hardware.view_at(@camera)) }

fn Streamer.scroll(self) -> Point {
  Point {
    x: @camera.x % (@hardware.map_columns * tile_size),
    y: @camera.y % (@hardware.map_rows * tile_size),
  }
}

// Fetches what's missing of the view after a start or a jump. Returns whether it's all there.
fn Streamer.load_view(edit self) -> Bool {
  while not @is_lit() {
    @window.grow(@world, edit @video, :right) catch shortage {
      match shortage {
        :time => return false
        :room => panic("check_view found that this view fits")
      }
    }
  }

  true
}

fn Streamer.scroll_toward(edit self, target: Point) -> Status {
  last = @hardware.last_camera(@world)
  distance = Point {
    x: target.x.clamp(0, last.x) - @camera.x,
    y: target.y.clamp(0, last.y) - @camera.y,
  }

  move = distance.limited_to(@scrolling.top_speed)
  course = Course { hardware: @hardware, camera: @camera, move }
  shortage = @fetch(course)
  made = course.safe_move(@window.ready)
  @camera = @camera.plus(made)
  if made == move {
    :on_time
  } else if made == Point { x: 0, y: 0 } and shortage == :room {
    :too_varied
  } else {
    :waiting
  }
}

// Fetches strips, earliest deadline first, and returns what stopped it, if anything did. The view
// that's on screen stays in the window throughout, so none of its tiles can be replaced.
fn Streamer.fetch(edit self, course: Course) -> Shortage? {
  wanted = course.wanted(@world.bounds(), @scrolling.lookahead)
  @window.shrink_to(proof_only(@world), @video, wanted)
  while course.most_urgent(@window.ready, wanted) is some(job) {
    // No later strip is tried after a failure, as it could evict the tiles that this one has got.
    @window.grow(@world, edit @video, job.side) catch shortage {
      if shortage is :time or job.deadline > 0 { return shortage }

      // The camera needs this strip now, so it takes the slots of any cell that isn't on its way.
      needed = course.swept(job.clearance + 1)
      if needed.contains(@window.ready) { return shortage }
      @window.shrink_to(proof_only(@world), @video, needed)
    }
  }

  none
}

// Draws the latest frame from video memory, row by row. Each pixel is a byte, which is 16 times its
// palette plus its color. A dark screen is all zeros.
pub fn Streamer.draw(self, edit pixels: [u8]) {
  require pixels.size == @hardware.screen_pixels()

  if @is_lit() {
    display.draw(@hardware, @video.memory, @scroll(), edit pixels)
  } else {
    pixels.fill(0)
  }
}

// Returns what `draw` draws, in a new list.
pub fn Streamer.pixels(self) -> List<u8> {
  var pixels = List.filled(@hardware.screen_pixels(), u8(0))
  @draw(edit pixels)
  pixels
}

// Calls `visit` with the address, the stride and the bytes of each transfer of the latest pause. A
// transfer writes 16-bit words that are `stride` bytes apart. To drive a console of your own, clear
// its video memory once, and then make these transfers in order.
pub fn Streamer.each_transfer<E>(self, visit: fn(Int, Int, [u8]) fails E) fails E {
  @video.each_transfer(visit)
}
