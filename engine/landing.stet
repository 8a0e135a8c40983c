// Lands waiting changes on a lit screen, with the time that the water and the camera have left.

import ./backlog { Backlog, landings_add_up }
import ./geometry { Place, Rect }
import ./patch { Patch, Screen, Stuck }
import ./promises { keeps_entries, shows }
import ./tile_cache { is_crowded }
import ./variety { appears }
import ./video { Video }
import ./window { Window, can_cover, has_same_cells, pins_keep_entries, ready_cells_are_right }
import ./world { World, touches }

// Lands as many changes as it can, and returns why the next is stuck, if it is. `way` is the
// rectangle that the camera's move crossed.
pub fn land(
  edit backlog: Backlog,
  edit world: World,
  edit window: Window,
  edit video: Video,
  screen: Screen,
  way: Rect,
) -> Stuck? {
  proved require is_ready_to_land(backlog, world, window, video, screen, way)
  claim never panics
  claim terminates
  claim backlog.suits(world) and backlog.has_landed(old backlog, old world, world)
  claim has_left_sound(old world, world, old window, window, old video, video, screen, way)

  // Neither a change that's far away nor one that's stuck disturbs the window.
  land_outside(edit backlog, edit world, window.ready)
  proof ready_cells_are_right(window, world, video.memory)
  patch = Patch.of(world, window.hardware, try backlog.waiting.first(), screen)
  stuck = patch.obstacle(world, window.hardware, screen, video.allowance)
  if not is_worth_trying(patch, stuck, window, video) { return stuck }

  spec middle = backlog
  spec between = world
  next_stuck = land_inside(edit backlog, edit world, edit window, edit video, screen, way)
  proof landings_add_up(old backlog, middle, backlog, old world, between, world)
  next_stuck
}

pub spec fn is_ready_to_land(
  backlog: Backlog,
  world: World,
  window: Window,
  video: Video,
  screen: Screen,
  way: Rect,
) -> Bool {
  backlog.suits(world)
    and window.is_sound(world, video.memory)
    and window.tiles.pins.is_empty()
    and video.setup_cost == window.hardware.setup_cost
    and window.ready.contains(way)
    and way.contains(screen.bounds())
    and can_cover(window.hardware, world, screen.after)
}

// What a landing leaves behind.
pub spec fn has_left_sound(
  old_world: World,
  world: World,
  old_window: Window,
  window: Window,
  old_video: Video,
  video: Video,
  screen: Screen,
  way: Rect,
) -> Bool {
  hardware = window.hardware
  is_short = not video.has_time_for_a_tile() or is_crowded(world, hardware, way, window.tiles.pins)
  world.has_same_tiles_and_size(old_world)
    and window.has_same_frame(old_window)
    and video.is_later_in_pause(old_video)
    and window.is_sound(world, video.memory)
    and (window.ready == old_window.ready
      or window.ready == way
      or (window.ready == screen.after and is_short))
    and window.tiles.pins.size <= hardware.slots
    and (every pin in window.tiles.pins { appears(old_world, way, pin.tile) })
    and window.holds_slots(old_world, world, old_video.memory, screen.before)
    and keeps_entries(old_world, world, hardware, old_video.memory, video.memory, screen.before)
    and shows(world, hardware, video.memory, screen.before, window.tiles.frame)
}

// Lands the oldest changes, for as long as they have no cell in an area.
fn land_outside(edit backlog: Backlog, edit world: World, area: Rect) {
  proved require backlog.suits(world), area.is_small(), world.bounds().contains(area)
  claim never panics
  claim terminates
  claim backlog.suits(world) and backlog.has_landed(old backlog, old world, world)
  claim world.has_same_tiles_and_size(old world) and has_same_cells(old world, world, area)

  while backlog.waiting.first() is some(change) and not touches(change, area) {
    decreases backlog.waiting.size

    backlog.land_oldest(edit world)
  }
}

// What's off screen gives up its slots, and is fetched again from the map as it then stands.
fn land_inside(
  edit backlog: Backlog,
  edit world: World,
  edit window: Window,
  edit video: Video,
  screen: Screen,
  way: Rect,
) -> Stuck? {
  proved require is_ready_to_land(backlog, world, window, video, screen, way)
  claim never panics
  claim terminates
  claim backlog.suits(world) and backlog.has_landed(old backlog, old world, world)
  claim has_left_sound(old world, world, old window, window, old video, video, screen, way)

  window.shrink_to(proof_only(world), video, way)
  gaps = way.places().filter(place => not screen.includes(place))
  window.open(proof_only(world), video, gaps)
  stuck = land_on_screen(edit backlog, edit world, edit window, edit video, screen)
  proof pins_keep_entries(window, old world, world, old video.memory, video.memory, screen.before)
  window.close(world, edit video, gaps, screen.after)
  stuck
}

// A change that would be stuck for time may fit after all, if not all of its water is due.
fn is_worth_trying(patch: Patch, stuck: Stuck?, window: Window, video: Video) -> Bool {
  proved require 0 <= patch.cost <= 1 << 47, patch.tiles.size <= 1 << 30
  proved require every tile in patch.tiles { tile < window.tiles.slots.tile_count() }
  claim never panics

  match stuck {
    none => true
    some(:room) => false
    some(:time) => {
      missing = patch.tiles.count(tile => not window.tiles.is_loaded(tile))
      patch.cost_with(window.hardware, missing) <= video.bytes_left()
    }
  }
}

// Whether the cells on screen, and no others, hold references.
spec fn is_open(world: World, window: Window, video: Video, screen: Screen) -> Bool {
  window.is_sound_but_for_gaps(world, video.memory)
    and video.setup_cost == window.hardware.setup_cost
    and window.tiles.pins.size <= window.hardware.slots
    and every place: Place { window.tiles.holders.has(place) == screen.has(place) }
}

fn land_on_screen(
  edit backlog: Backlog,
  edit world: World,
  edit window: Window,
  edit video: Video,
  screen: Screen,
) -> Stuck? {
  proved require backlog.suits(world), is_open(world, window, video, screen), screen.is_in(world)
  claim never panics
  claim terminates
  claim backlog.suits(world) and backlog.has_landed(old backlog, old world, world)
  claim is_open(world, window, video, screen) and window.ready == old window.ready
  claim world.has_same_tiles_and_size(old world)
    and window.has_same_frame_and_pins(old window)
    and video.is_later_in_pause(old video)

  while backlog.waiting.first() is some(change) {
    invariant backlog.suits(world) and backlog.has_landed(old backlog, old world, world)
    invariant is_open(world, window, video, screen) and window.ready == old window.ready
    decreases backlog.waiting.size

    patch = Patch.of(world, window.hardware, change, screen)
    stuck = patch.obstacle(world, window.hardware, screen, video.allowance)
    if not is_worth_trying(patch, stuck, window, video) { return stuck }

    spec middle = backlog
    spec between = world
    if not try_oldest(
      edit backlog,
      edit world,
      edit window,
      edit video,
      patch,
      proof_only(screen),
    ) {
      return stuck
    }

    proof landings_add_up(old backlog, middle, backlog, old world, between, world)
  }

  none
}

// Returns whether the oldest change has landed. If not, no entry has been written, and the tiles
// that did arrive are left as spares for the next pause to find.
fn try_oldest(
  edit backlog: Backlog,
  edit world: World,
  edit window: Window,
  edit video: Video,
  patch: Patch,
  screen: ProofOnly<Screen>,
) -> Bool {
  proved require backlog.suits(world), not backlog.is_empty(), is_open(world, window, video, screen)
  proved require patch.is_in_range(world)
  proved require patch.is_for(world, window.hardware, backlog.waiting.items()[0], screen)
  claim never panics
  claim is_open(world, window, video, screen) and window.ready == old window.ready
  claim world.has_same_tiles_and_size(old world)
    and window.has_same_frame_and_pins(old window)
    and video.is_later_in_pause(old video)
  claim if result {
    backlog.suits(world)
      and backlog.has_landed(old backlog, old world, world)
      and backlog.waiting.size < old backlog.waiting.size
  } else {
    identical(backlog, old backlog) and identical(world, old world)
  }

  screen_pins = window.tiles.pins.size
  has_tiles = window.pin_all(world, edit video, patch.tiles)
  can_land = has_tiles and patch.cost <= video.bytes_left()
  if can_land {
    window.let_go(proof_only(world), video, patch.places)
    backlog.land_oldest(edit world)
    window.repaint(world, edit video, patch.places)
  }

  window.unpin(screen_pins)
  can_land
}
