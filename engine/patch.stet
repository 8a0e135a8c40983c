// The part of a change that's on screen, and what it takes to show. Nothing here changes any state.

import ./geometry { Place, Rect }
import ./hardware { Hardware }
import ./runs { cost_of_runs, in_map_order }
import ./world { Change, World, picture_bytes, places_in }

pub type Stuck =
  | room  // The old and new tiles on screen are too varied together.
  | time  // The entries won't fit in the pause, beside a redraw of each of those that's animated.

// The views before a pause and after it. If the one before was dark, both are the one after.
pub data Screen { before: Rect, after: Rect }

pub fn Screen.includes(self, place: Place) -> Bool {
  @before.includes(place) or @after.includes(place)
}

pub fn Screen.bounds(self) -> Rect { @before.union(@after) }

// The places whose entries have to be written, the bytes that takes, and their new tiles, once
// each.
pub data Patch { places: List<Place>, cost: Int, tiles: List<u32> }

pub fn Patch.of(world: World, hardware: Hardware, change: Change, screen: Screen) -> Patch {
  on_screen = places_in(change, screen.bounds()).filter(place => screen.includes(place))
  listed = in_map_order(hardware, on_screen)

  // A cell that the map already has needn't be written, but to leave it out may split a run.
  different = listed.filter(place => change[place] != world.cell(place.column, place.row))
  is_cheaper = cost_of_runs(hardware, different) < cost_of_runs(hardware, listed)
  places = if is_cheaper { different } else { listed }

  var tiles = places.map(place => change[place].tile)
  tiles.sort()
  tiles.dedup()
  Patch { cost: cost_of_runs(hardware, places), places, tiles }
}

// Why pauses of `allowance` bytes might never land it, however many there were.
pub fn Patch.obstacle(
  self,
  world: World,
  hardware: Hardware,
  screen: Screen,
  allowance: Int,
) -> Stuck? {
  if @places.is_empty() { return none }

  on_screen = screen.bounds().places().filter(place => screen.includes(place))
  tiles = Set.of(on_screen.map(place => world.cell(place.column, place.row).tile) + @tiles)
  animated = tiles.count(tile => world.tiles[tile].is_animated())
  if tiles.size > hardware.slots or animated > hardware.max_animated() {
    :room
  } else if @cost_with(hardware, animated) > allowance {
    :time
  } else {
    none
  }
}

// The bytes that it takes to send the entries and some tiles' pictures.
pub fn Patch.cost_with(self, hardware: Hardware, pictures: Int) -> Int {
  @cost + pictures * (Int(hardware.setup_cost) + picture_bytes)
}
