// Runs the camera, the window of ready cells and the transfer unit together, a frame at a time.
// This file has the state, and the order in which a pause is spent. Its parts have each job.

part camera, changes, console, drawing, fetching, sprites

import ./backlog { Backlog }
import ./display
import ./geometry { Axis, Place, Point, Rect, Side, no_move, tile_size }
import ./hardware { Hardware, WorldTooSmall }
import ./impact { new_hotspot }
import ./landing { has_left_sound, land }
import ./patch { Patch, Screen, Stuck }
import ./promises {
  asked_for, draws_the_map, map_pixel, is_between, is_owed_to_water, is_walled_in, keeps_entries,
  keeps_slots, shows, strips_ahead, went_as_far_as_fits,
}
import ./schedule {
  Course, border_comes_last, ends_at_goal, no_deadline, stays_blocked, why_it_stops,
}
import ./survey { Hotspot, hotspot_at, is_too_varied_at }
import ./tile_cache {
  Shortage, crowded_by_old_tiles, is_crowded, larger_is_crowded, stale_slots_are_due,
}
import ./variety {
  are_too_varied, as_it_would_be, is_too_varied, larger_is_too_varied, old_tiles_count,
  only_its_cells_count, would_be_too_varied,
}
import ./video { Video, is_inside, replayed, written }
import ./waits { Holdups, Outcome, Waits }
import ./window { Window, can_cover, has_same_entries, held_slots_are_kept, ready_cells_are_right }
import ./world { Cell, Change, NewCell, World, change_of, last_for, touches }

pub type Speed = u16 where it >= 1

pub data Scrolling {
  // The most pixels that the camera moves in a frame, along each axis.
  top_speed: Speed = 4,

  // How many columns or rows to fetch ahead of the camera. With 0, each is fetched as it's needed.
  lookahead: u16 = 4,
}

pub type Status =
  | loading     // The screen is dark, until the view after a start or a jump has arrived.
  | on_time     // The camera went as far as it was asked to.
  | waiting     // It stopped short along an axis, since the next column or row wasn't ready.
  | too_varied  // It can't move toward its target along either axis, however long it waits.

pub data Frame {
  number: Int,
  status: Status,

  // The screen's top left corner, in the world and in the screen map.
  camera: Point,
  scroll: Point,

  // How many bytes of the pause before this frame the transfers used, including each one's setup.
  spent: Int,

  // How many the sprites got. The caller sends those itself, so they aren't in `spent`.
  sprite_bytes: Int = 0,

  // How many changes have landed so far, including any in this frame's pause.
  landed: Int = 0,

  // Why the oldest change that's still waiting is stuck, if it is.
  stuck: Stuck? = none,
}

// Why the camera can't be put somewhere.
pub type BadView = outside_world | too_varied(Hotspot)

BadView is Shown {
  fn text(self) -> Text {
    match self {
      :outside_world => "the view isn't all inside the world"
      :too_varied(hotspot) => "{hotspot}"
    }
  }
}

pub type Streamer {
  pub readonly world: World,
  pub readonly hardware: Hardware,
  pub readonly camera: Point,
  scrolling: Scrolling,
  video: Video,
  window: Window,
  backlog: Backlog,
  waits: Waits,
  frames: Size = 0,
}
  claim @hardware.is_inside(@world, @camera)
  claim @window.hardware == @hardware and @video.setup_cost == @hardware.setup_cost
  claim @window.is_sound(@world, @video.memory) and @window.tiles.frame == max(@frames - 1, 0)
  claim @frames > 0 or @window.ready.left == @window.ready.right
  claim @backlog.suits(@world)

  // While the screen is dark, the window is the left part of a view that's known to fit, both now
  // and with the waiting changes made.
  claim @window.ready.contains(@hardware.view_at(@camera))
    or is_loading(@world, @backlog.planned, @hardware, @window.ready, @hardware.view_at(@camera))

spec fn is_loading(
  world: World,
  planned: Change,
  hardware: Hardware,
  ready: Rect,
  view: Rect,
) -> Bool {
  ready == Rect { ..view, right: ready.right }
    and not is_too_varied(world, hardware, view)
    and not would_be_too_varied(world, planned, hardware, view)
}

// `camera` is the screen's top left corner, in pixels.
pub fn Streamer.new(
  take world: World,
  hardware: Hardware,
  camera: Point,
  scrolling: Scrolling = Scrolling {},
) -> Streamer fails WorldTooSmall | BadView {
  claim if succeeds {
    result.camera == camera
      and result.frames == 0
      and not result.is_lit()
      and result.waits.holdups == Holdups {}
  }

  claim if succeeds {
    identical(result.world, old world)
      and result.hardware == hardware
      and result.scrolling == scrolling
      and result.backlog.is_empty()
      and result.backlog.landed == 0
  }

  claim if succeeds {
    every byte in result.video.memory { byte == 0 }
  }

  claim succeeds == can_show(old world, hardware, camera)
  claim never panics
  claim terminates

  hardware.check_size(world)
  backlog = Backlog.new()
  proof if hardware.is_inside(world, camera) {
    as_it_would_be(world, world, backlog.planned, hardware, hardware.view_at(camera))
  }

  check_view(world, backlog.planned, hardware, camera)
  world.reserve()
  window = Window.new(hardware, world, hardware.view_at(camera))
  video = Video.new(hardware)
  Streamer {
    world,
    hardware,
    camera,
    scrolling,
    video,
    window,
    backlog,
    waits: Waits.new(hardware),
  }
}

// Puts the camera somewhere else, as a door or a spell does. The screen is dark until the new view
// has arrived. A jump lands every waiting change, and one that's refused changes nothing.
pub fn Streamer.jump_to(edit self, camera: Point) fails BadView {
  claim if succeeds {
    @camera == camera and not @is_lit() and @waits.holdups == Holdups {}
  } else {
    identical(self, old self)
  }

  claim succeeds == could_show(old @world, old @backlog.planned, @hardware, camera)
  claim if succeeds or (old @backlog).is_empty() { succeeds == can_show(@world, @hardware, camera) }
  claim if succeeds {
    @backlog.is_empty() and @backlog.has_landed(old @backlog, old @world, @world)
  }

  claim identical(self, Streamer {
    ..old self,
    camera: @camera,
    window: @window,
    world: @world,
    backlog: @backlog,
    waits: if succeeds { (old @waits).after_jump() } else { old @waits },
  })

  claim never panics
  claim terminates

  spec view = @hardware.view_at(camera)
  proof if @backlog.is_empty() and @hardware.is_inside(@world, camera) {
    as_it_would_be(@world, @world, @backlog.planned, @hardware, view)
  }

  check_view(@world, @backlog.planned, @hardware, camera)
  @window.restart(proof_only(@world), @video, @hardware.view_at(camera))
  @backlog.land_all(edit @world)
  proof as_it_would_be(@world, old @world, old @backlog.planned, @hardware, view)
  proof as_it_would_be(@world, @world, @backlog.planned, @hardware, view)
  @camera = camera
  @waits = @waits.after_jump()
}

spec fn can_show(world: World, hardware: Hardware, camera: Point) -> Bool {
  hardware.is_inside(world, camera) and not is_too_varied(world, hardware, hardware.view_at(camera))
}

spec fn could_show(world: World, planned: Change, hardware: Hardware, camera: Point) -> Bool {
  hardware.is_inside(world, camera)
    and not would_be_too_varied(world, planned, hardware, hardware.view_at(camera))
}

fn check_view(world: World, planned: Change, hardware: Hardware, camera: Point) fails BadView {
  proved require world.allows(planned)
  claim never panics
  claim succeeds == could_show(world, planned, hardware, camera)

  last = hardware.last_camera(world)
  if not (0 <= camera.x <= last.x and 0 <= camera.y <= last.y) { fail :outside_world }
  if hotspot_at(world, planned, hardware, camera) is some(hotspot) { fail :too_varied(hotspot) }
}

// Runs one pause, and returns the frame that follows it. The camera heads for `target`, and stops
// at the world's edge. `extra_bytes` is added to this pause's budget. `sprite_bytes` is how much of
// the pause the caller's sprites want. Only the water on screen comes before them, until the screen
// has been dark, or the camera has stood, for 30 frames.
pub fn Streamer.advance(
  edit self,
  target: Point,
  extra_bytes: u32 = 0,
  sprite_bytes: u32 = 0,
) -> Frame {
  spec whole_pause = Int(old @hardware.budget) + extra_bytes
  spec from = old @camera
  spec asked = asked_for(old @world, old @hardware, from, target, old @scrolling.top_speed)
  spec ahead =
    strips_ahead((old @world).bounds(), old @hardware, from, asked, old @scrolling.lookahead)
  spec is_given_up = (old @waits.holdups).have_run_out(from, asked)
  claim never panics except [out_of_frame_numbers]
  claim terminates
  claim @hardware == old @hardware and @scrolling == old @scrolling
  claim @video.before_pause == old @video.memory
  claim result.spent == @video.spent and result.sprite_bytes + result.spent <= whole_pause

  // The sprites get what they want, or else all of the pause but what the water on screen is owed.
  // If they give way, they get what the streamer has left.
  claim 0 <= result.sprite_bytes <= sprite_bytes
  claim if is_given_up {
    result.sprite_bytes == min(sprite_bytes, whole_pause - result.spent)
  } else {
    result.sprite_bytes == min(sprite_bytes, whole_pause)
      or (old self).owes_water(whole_pause - result.sprite_bytes)
  }

  claim @waits.holdups.have_counted_frame(
    old @waits.holdups,
    result.status,
    from,
    asked,
    result.camera,
  )

  // The map gets the changes that the frame says have landed, whole and in order, and nothing else.
  claim result.landed == @backlog.landed and @backlog.has_landed(old @backlog, old @world, @world)
  claim if (old @backlog).is_empty() { identical(@world, old @world) }

  // The camera never shows a cell that isn't ready.
  claim if result.status is :loading {
    result.camera == old @camera
  } else {
    @window.ready.contains(@hardware.view_at(result.camera))
  }

  // Every visible tile is the right one, and all its copies have this frame's picture.
  claim result.number == old @frames and @frames == old @frames + 1 and result.camera == @camera
  claim (result.status is not :loading) == @is_lit()
  claim if @is_lit() {
    shows(@world, @hardware, @video.memory, @view(), result.number)
  }

  claim result.scroll.x == result.camera.x % (@hardware.map_columns * 8)
    and result.scroll.y == result.camera.y % (@hardware.map_rows * 8)

  // A tile that was on screen isn't replaced. Its slot still has it, and its entry names the same
  // slot unless its cell has changed.
  claim if (old self).is_lit() { @is_lit() and @spares_screen(old self) }

  // The camera heads for its target, and the status is true.
  claim is_between(from, result.camera, asked)
  claim if @is_lit() { (result.status is :on_time) == (result.camera == asked) }
  claim if result.status is :too_varied {
    result.camera == from and is_walled_in(@world, @hardware, from, asked)
  }

  // If the pause had time for one more tile, then the screen is lit, each axis stopped only where
  // the console can't hold its way on, and the strips ahead are there unless they're too varied.
  // The move comes before any change, and the strips share their room with the tiles it replaced.
  claim if had_time(@hardware, result, whole_pause, is_given_up) {
    @is_lit()
      and went_as_far_as_fits(old @world, @hardware, from, result.camera, asked)
      and (shows(@world, @hardware, @video.memory, ahead, result.number)
        or are_too_varied(old @world, @world, @hardware, ahead))
  }

  // After such a pause, a camera that hasn't moved is told to wait only if a change has freed it.
  claim if had_time(@hardware, result, whole_pause, is_given_up) {
    result.camera != from or result.status is not :waiting or @is_freed(old self, asked)
  }

  course = @course_toward(target)
  share = @share_of_pause(course, extra_bytes, sprite_bytes)
  was_lit = @is_lit()
  is_changing = was_lit and @has_change_to_serve(course, share.for_streamer())
  if was_lit {
    keep = course.worth_keeping(@window.ready, @world.bounds(), @scrolling.lookahead, is_changing)
    @window.shrink_to(proof_only(@world), @video, keep)
  }

  number = @frames
  @begin_pause(share)
  (status, stuck) = if @load_view() {
    @serve(course, was_lit, is_changing)
  } else {
    @land_in_the_dark()
    (:loading, none)
  }

  outcome = Outcome { status, camera: @camera, has_time: @video.has_time_for_a_tile() }
  @waits.end_frame(@world, course, outcome)
  proof ready_cells_are_right(@window, @world, @video.memory)
  Frame {
    number,
    status,
    camera: @camera,
    scroll: @scroll(),
    spent: @video.spent,
    sprite_bytes: share.for_sprites(@video),
    landed: @backlog.landed,
    stuck,
  }
}

// Calls `visit` with the address, the stride and the bytes of each transfer of the latest pause. A
// transfer writes 16-bit words that are `stride` bytes apart. To drive a console of your own, clear
// its video memory once, and then make these transfers in order. Blank its screen while the frames
// are :loading.
pub fn Streamer.each_transfer<E>(self, visit: fn(Int, Int, [u8]) fails E) fails E {
  @video.each_transfer(visit)
}

// Whether a pause ended with time for one more tile. Sprites that give way don't count against it.
spec fn had_time(hardware: Hardware, frame: Frame, whole_pause: Int, is_given_up: Bool) -> Bool {
  taken = if is_given_up { frame.spent } else { frame.spent + frame.sprite_bytes }
  taken + hardware.setup_cost + 32 <= whole_pause
}

spec fn Streamer.spares_screen(self, earlier: Streamer) -> Bool {
  (before, after, view) = (earlier.video.memory, @video.memory, earlier.view())
  keeps_slots(earlier.world, @hardware, before, after, view, @frames - 1)
    and keeps_entries(earlier.world, @world, @hardware, before, after, view)
    and shows(@world, @hardware, after, view, @frames - 1)
}

// Whether the camera was walled in, and isn't on the map as it now stands.
spec fn Streamer.is_freed(self, earlier: Streamer, asked: Point) -> Bool {
  is_walled_in(earlier.world, @hardware, earlier.camera, asked)
    and not is_walled_in(@world, @hardware, earlier.camera, asked)
}

// At 60 frames a second, this takes 38 million years.
fn out_of_frame_numbers() -> never { panic("the game has run for 2^56 frames") }

fn Streamer.view(self) -> Rect { @hardware.view_at(@camera) }
fn Streamer.is_lit(self) -> Bool { @window.ready.contains(@view()) }

// Spends the rest of a pause on the camera's move, then on changes, and then on the strips ahead.
// `is_changing` is whether the pause began with a change on screen to spend time on.
fn Streamer.serve(edit self, course: Course, was_lit: Bool, is_changing: Bool) -> (Status, Stuck?) {
  spec from = old @camera
  spec asked = course.camera.plus(course.move)
  spec ahead =
    strips_ahead((old @world).bounds(), old @hardware, from, asked, old @scrolling.lookahead)
  proved require @is_lit(), @has_made_way(course), @window.tiles.pins.is_empty()
  claim never panics
  claim terminates
  claim @is_later_in_pause(old self) and @is_lit() and result.0 is not :loading
  claim if was_lit { @spares_screen(old self) }
  claim is_between(from, @camera, asked) and (result.0 is :on_time) == (@camera == asked)
  claim if result.0 is :too_varied {
    @camera == from and is_walled_in(@world, @hardware, from, asked)
  }

  claim if @video.has_time_for_a_tile() {
    went_as_far_as_fits(old @world, @hardware, from, @camera, asked)
      and (@window.ready.contains(ahead) or are_too_varied(old @world, @world, @hardware, ahead))
      and (@camera != from or result.0 is not :waiting or @is_freed(old self, asked))
  }

  first_view = @view()
  wanted = course.wanted(@world.bounds(), @scrolling.lookahead)
  (status, shortage) = @scroll_along(course, wanted, is_changing)
  landed_before = @backlog.landed
  way = first_view.union(@view())
  screen = Screen { before: if was_lit { first_view } else { @view() }, after: @view() }
  stuck = @land_changes(screen, way)
  proof crowded_by_old_tiles(old @world, @world, @hardware, way, ahead, @window.tiles.pins)
  if gets_tiles_meanwhile(course, stuck) { @stock_tiles() }

  // The first view has left the window only if there wasn't the time or the room to keep it.
  if shortage is none and @window.ready.contains(first_view) {
    // The border could evict the tiles of a change that's under way, in pause after pause.
    @fetch_ahead(course, wanted, with_border: @backlog.is_empty() or stuck is not none)
  }

  proof old_tiles_count(old @world, @world, @hardware, ahead)
  proof if course.move != no_move {
    crowded_by_old_tiles(old @world, @world, @hardware, ahead, ahead, @window.tiles.pins)
  }

  proof ready_cells_are_right(@window, @world, @video.memory)
  proof if was_lit {
    held_slots_are_kept(@window, old @world, @world, old @video.memory, @video.memory, first_view)
  }

  // A change may have taken down the very art that stopped the camera.
  is_freed = status is :too_varied and @backlog.landed > landed_before and not @is_blocked(course)
  (if is_freed { :waiting } else { status }, stuck)
}

// Whether it's later in the same pause, in which changes may have landed.
spec fn Streamer.is_later_in_pause(self, earlier: Streamer) -> Bool {
  @backlog.has_landed(earlier.backlog, earlier.world, @world)
    and @world.has_same_tiles_and_size(earlier.world)
    and @hardware == earlier.hardware
    and @scrolling == earlier.scrolling
    and @frames == earlier.frames
    and @waits.holdups == earlier.waits.holdups
    and @video.is_later_in_pause(earlier.video)
}

// Whether it's later in the same pause, and no change has been served since.
spec fn Streamer.has_served_no_change_since(self, earlier: Streamer) -> Bool {
  identical(@world, earlier.world)
    and identical(@backlog, earlier.backlog)
    and @window.tiles.pins == earlier.window.tiles.pins
    and @hardware == earlier.hardware
    and @scrolling == earlier.scrolling
    and @frames == earlier.frames
    and @waits.holdups == earlier.waits.holdups
    and @video.is_later_in_pause(earlier.video)
}
