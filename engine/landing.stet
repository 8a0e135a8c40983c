// Lands waiting changes on a lit screen, with the time that the water and the camera have left.

import ./backlog { Backlog }
import ./geometry { Rect }
import ./patch { Patch, Screen, Stuck }
import ./video { Video }
import ./window { Window }
import ./world { World, touches }

// Lands as many changes as it can, and returns why the next is stuck, if it is. `way` is the
// rectangle that the camera's move crossed.
pub fn land(
  edit backlog: Backlog,
  edit world: World,
  edit window: Window,
  edit video: Video,
  screen: Screen,
  way: Rect,
) -> Stuck? {
  // Neither a change that's far away nor one that's stuck disturbs the window.
  while backlog.waiting.first() is some(change) and not touches(change, window.ready) {
    backlog.land_oldest(edit world)
  }

  patch = Patch.of(world, window.hardware, try backlog.waiting.first(), screen)
  stuck = patch.obstacle(world, window.hardware, screen, video.allowance)
  if not is_worth_trying(patch, stuck, window, video) { return stuck }

  // What's off screen gives up its slots, and is fetched again from the map as it then stands.
  window.shrink_to(proof_only(world), video, way)
  gaps = way.places().filter(place => not screen.includes(place))
  window.open(proof_only(world), video, gaps)
  next_stuck = land_on_screen(edit backlog, edit world, edit window, edit video, screen)
  window.close(world, edit video, gaps, screen.after)
  next_stuck
}

// A change that would be stuck for time may fit after all, if not all of its water is due.
fn is_worth_trying(patch: Patch, stuck: Stuck?, window: Window, video: Video) -> Bool {
  match stuck {
    none => true
    some(:room) => false
    some(:time) => {
      missing = patch.tiles.count(tile => not window.tiles.is_loaded(tile))
      patch.cost_with(window.hardware, missing) <= video.allowance - video.spent
    }
  }
}

// Does the rest of `land`, in a window where only the cells on screen hold references.
fn land_on_screen(
  edit backlog: Backlog,
  edit world: World,
  edit window: Window,
  edit video: Video,
  screen: Screen,
) -> Stuck? {
  while backlog.waiting.first() is some(change) {
    patch = Patch.of(world, window.hardware, change, screen)
    stuck = patch.obstacle(world, window.hardware, screen, video.allowance)
    if not is_worth_trying(patch, stuck, window, video) { return stuck }
    if not try_oldest(edit backlog, edit world, edit window, edit video, patch) { return stuck }
  }

  none
}

// Returns whether the oldest change has landed. If not, no entry has been written, and the tiles
// that did arrive are left as spares for the next pause to find.
fn try_oldest(
  edit backlog: Backlog,
  edit world: World,
  edit window: Window,
  edit video: Video,
  patch: Patch,
) -> Bool {
  screen_pins = window.tiles.pins.size
  has_tiles = window.pin_all(world, edit video, patch.tiles)
  can_land = has_tiles and patch.cost <= video.allowance - video.spent
  if can_land {
    window.let_go(proof_only(world), video, patch.places)
    backlog.land_oldest(edit world)
    window.repaint(world, edit video, patch.places)
  }

  window.unpin(screen_pins)
  can_land
}
