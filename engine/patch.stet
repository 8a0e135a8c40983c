// The part of a change that's on screen, and what it takes to show. Nothing here changes any state.

import ./geometry { Place, Rect }
import ./hardware { Hardware }
import ./runs { cost_from, cost_of_runs, in_map_order }
import ./world { Change, World, places_in }

pub type Stuck =
  | room  // The old and new tiles on screen are too varied together.
  | time  // The entries won't fit beside a redraw of the animated ones, or sprites starve it.

// The views before a pause and after it. If the one before was dark, both are the one after.
pub data Screen { before: Rect, after: Rect }

pub spec fn Screen.has(self, place: Place) -> Bool { @before.has(place) or @after.has(place) }

pub spec fn Screen.is_in(self, world: World) -> Bool {
  world.bounds().contains(@bounds()) and @bounds().is_small()
}

pub fn Screen.includes(self, place: Place) -> Bool {
  claim result == @has(place)

  @before.includes(place) or @after.includes(place)
}

pub fn Screen.bounds(self) -> Rect { @before.union(@after) }

// The places whose entries have to be written, the bytes that takes, and their new tiles, once
// each.
pub data Patch { places: List<Place>, cost: Int, tiles: List<u32> }

pub spec fn Patch.is_in_range(self, world: World) -> Bool {
  0 <= @cost <= 1 << 47
    and @tiles.size <= @places.size <= 1 << 30
    and every tile in @tiles { tile < world.tiles.size }
}

// Whether it has all that a change needs, for the screen to show it.
pub spec fn Patch.is_for(
  self,
  world: World,
  hardware: Hardware,
  change: Change,
  screen: Screen,
) -> Bool {
  @cost == cost_from(hardware, @places, 0)
    and @places.all_distinct(place => place)
    and (every place in @places {
      screen.has(place) and @tiles.has(world.cell_after(change, place).tile)
    })
    and every place: Place {
      if screen.has(place) and not @places.has(place) {
        world.cell_after(change, place) == world.cell_at(place)
      }
    }
}

pub fn Patch.of(world: World, hardware: Hardware, change: Change, screen: Screen) -> Patch {
  proved require world.allows(change), screen.is_in(world)
  claim never panics
  claim result.is_in_range(world) and result.is_for(world, hardware, change, screen)

  places = places_to_write(world, hardware, change, screen)
  var tiles = places.map(place => world.cell_with(change, place).tile)
  prove every place in places { tiles.has(world.cell_after(change, place).tile) }
  tiles.sort()
  tiles.dedup()
  Patch { cost: cost_of_runs(hardware, places), places, tiles }
}

fn places_to_write(
  world: World,
  hardware: Hardware,
  change: Change,
  screen: Screen,
) -> List<Place> {
  proved require screen.is_in(world)
  claim never panics
  claim result.size <= 1 << 30 and result.all_distinct(place => place)
  claim every place in result { screen.has(place) }
  claim every place: Place {
    if screen.has(place) and not result.has(place) {
      world.cell_after(change, place) == world.cell_at(place)
    }
  }

  on_screen = places_in(change, screen.bounds()).filter(place => screen.includes(place))
  listed = in_map_order(hardware, on_screen)
  prove listed.all_distinct(place => place)
  prove every place: Place {
    listed.has(place) == (screen.has(place) and change.has(place))
  }

  // A cell that the map already has needn't be written, but to leave it out may split a run.
  different = listed.filter(place => change[place] != world.cell(place.column, place.row))
  is_cheaper = cost_of_runs(hardware, different) < cost_of_runs(hardware, listed)
  if is_cheaper { different } else { listed }
}

// Why pauses of `allowance` bytes might never land it, however many there were.
pub fn Patch.obstacle(
  self,
  world: World,
  hardware: Hardware,
  screen: Screen,
  allowance: Int,
) -> Stuck? {
  proved require @is_in_range(world), screen.is_in(world)
  claim never panics

  if @places.is_empty() { return none }

  on_screen = screen.bounds().places().filter(place => screen.includes(place))
  tiles = Set.of(on_screen.map(place => world.cell(place.column, place.row).tile) + @tiles)
  animated = tiles.count(tile => world.tiles[tile].is_animated())
  if not hardware.has_room_for(tiles.size, animated) {
    :room
  } else if @cost_with(hardware, animated) > allowance {
    :time
  } else {
    none
  }
}

// The bytes that it takes to send the entries and some tiles' pictures.
pub fn Patch.cost_with(self, hardware: Hardware, pictures: Int) -> Int {
  @cost + pictures * hardware.tile_cost()
}
