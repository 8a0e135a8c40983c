// Keeps the tiles that cells refer to in tile memory, each with the picture for the current frame.
//
// All copies of an animated tile refer to one slot, so a single transfer changes them together.

part proofs/tile_cache

import ./display { Slot, picture_in }
import ./geometry { Place, Rect }
import ./hardware { Hardware }
import ./promises { are_due, is_owed_to_water }
import ./slots { Slots }
import ./variety {
  all_appear, appears, are_too_many, are_too_varied, is_animated, is_too_varied, shown_by,
}
import ./video { Video, same_bytes, word_address }
import ./world { Tile, World, picture_bytes }

// A later pause cures a shortage of time. Only letting go of cells cures a shortage of room.
pub type Shortage = time | room

const never_stale = Int.max_value()

// A reference that no cell holds. It keeps a tile in its slot while a change lands.
pub data Pin { slot: Slot, tile: u32 }

pub type TileCache {
  pub readonly slots: Slots,
  pub readonly frame: Size = 0,

  // For each slot, the first frame on which its picture is out of date.
  stale_at: List<Int>,

  // The slots with references that hold animated tiles. Spares are left to go stale.
  animated: List<Slot> = [],
  pub readonly max_animated: Int,

  // Each cell that holds a reference, and its slot.
  pub readonly holders: ProofOnly<SpecMap<Place, Slot>> = proof_only(SpecMap<Place, Slot>()),
  pub readonly pins: List<Pin> = [],
}
  claim @stale_at.size == @slots.count()

  // A slot has one reference for each cell that holds it, and one for each pin.
  claim every _, slot in @holders { slot < @slots.count() }
  claim @pins.size <= 1 << 31
  claim every pin in @pins {
    pin.slot < @slots.count() and @slots.tile_in(pin.slot) == pin.tile
  }
  claim every slot: Slot {
    if slot < @slots.count() {
      @slots.references(slot) == holder_count(@holders, slot) + @pins.count(pin => pin.slot == slot)
    }
  }

  // A slot that's in use has a tile, whose picture isn't out of date.
  claim every slot: Slot {
    if slot < @slots.count() and @slots.references(slot) > 0 {
      @slots.tile_in(slot) is not none and @stale_at[slot] > @frame
    }
  }

  claim @animated.size <= @max_animated and @animated.all_distinct(slot => slot)
  claim every slot: Slot {
    @animated.has(slot)
      == (slot < @slots.count() and @slots.references(slot) > 0 and @stale_at[slot] != never_stale)
  }

spec fn holder_count(holders: SpecMap<Place, Slot>, slot: Slot) -> Int {
  holders.entry_list().count(entry => entry.value == slot)
}

// Whether each holder's slot has the tile that the map has there, and video memory has the pictures
// that the cache takes it to have.
pub spec fn TileCache.matches(self, world: World, memory: [u8]) -> Bool {
  has_pictures(@slots, @stale_at, @frame, world, memory)
    and every place, slot in @holders { @slots.tile_in(slot) == world.cell_at(place).tile }
}

spec fn has_pictures(
  slots: Slots,
  stale_at: [Int],
  frame: Int,
  world: World,
  memory: [u8],
) -> Bool {
  slots.tile_count() == world.tiles.size
    and slots.count() == stale_at.size
    and slots.count() * picture_bytes <= memory.size
    and every slot: Slot {
      if slot < slots.count() and slots.tile_in(slot) is some(tile) {
        lasts(world.tiles[tile], picture_in(memory, slot), frame, stale_at[slot])
      }
    }
}

// Whether a picture is a tile's right one on each frame from `from` to just before `until`.
spec fn lasts(tile: Tile, picture: [u8], from: Int, until: Int) -> Bool {
  tile.is_animated() == (until != never_stale)
    and (until == never_stale or tile.is_due(until))
    and every frame in from..until { picture == tile.picture_at(frame) }
}

pub spec fn TileCache.has_limits(self, hardware: Hardware) -> Bool {
  @slots.count() == hardware.slots and @max_animated == hardware.max_animated()
}

// Whether it has the same limits, and is on the same frame.
pub spec fn TileCache.has_same_frame(self, earlier: TileCache) -> Bool {
  @slots.count() == earlier.slots.count()
    and @max_animated == earlier.max_animated
    and @frame == earlier.frame
}

// Whether it has the same pins too.
pub spec fn TileCache.has_same_frame_and_pins(self, earlier: TileCache) -> Bool {
  @has_same_frame(earlier) and @pins == earlier.pins
}

pub spec fn is_pinned(pins: [Pin], tile: u32) -> Bool {
  any pin in pins { pin.tile == tile }
}

// Whether an area's tiles and the pinned ones are too varied together.
pub spec fn is_crowded(world: World, hardware: Hardware, area: Rect, pins: [Pin]) -> Bool {
  opaque

  any tiles: List<u32> {
    are_too_many(world, hardware, tiles)
      and every tile in tiles { appears(world, area, tile) or is_pinned(pins, tile) }
  }
}

// Whether a pause has gone on, and has written to nothing but the slots.
pub spec fn TileCache.wrote_only_slots(self, before: Video, after: Video) -> Bool {
  after.is_later_in_pause(before)
    and same_bytes(before.memory, after.memory, @slots.count() * picture_bytes, after.memory.size)
}

// Whether a tile isn't in use, and would be one too many.
pub spec fn TileCache.has_no_room_for(self, world: World, tile: u32) -> Bool {
  tile < world.tiles.size
    and (every slot: Slot {
      if slot < @slots.count() and @slots.references(slot) > 0 { @slots.tile_in(slot) != tile }
    })
    and ((world.tiles[tile].is_animated() and @animated.size >= @max_animated) or every slot: Slot {
      if slot < @slots.count() { @slots.references(slot) > 0 }
    })
}

pub fn TileCache.new(hardware: Hardware, world: World) -> TileCache {
  claim result.has_limits(hardware) and result.frame == 0 and result.holders.is_empty()
  claim every memory: List<u8> {
    if memory.size >= hardware.slots * picture_bytes { result.matches(world, memory) }
  }

  TileCache {
    slots: Slots.new(hardware.slots, world.tiles.size),
    stale_at: List.filled(hardware.slots, never_stale),
    max_animated: hardware.max_animated(),
  }
}

// How many of the animated tiles that are in use have to be redrawn for a frame.
pub fn TileCache.due_count(self, frame: Size) -> Int {
  claim never panics
  claim 0 <= result <= @max_animated
  claim if @holders.is_empty() and @pins.is_empty() { result == 0 }

  @animated.count(slot => @stale_at[slot] <= frame)
}

// Brings each animated tile that's in use up to date. It has to come first in the frame's pause.
pub fn TileCache.begin_frame(edit self, world: World, edit video: Video, frame: Size) {
  proved require @matches(world, video.memory), frame >= @frame
  proved require video.spent == 0
  proved require @due_count(frame) * (video.setup_cost + picture_bytes) <= video.allowance
  claim never panics
  claim @matches(world, video.memory) and @wrote_only_slots(old video, video)
  claim @frame == frame and identical(@slots, old @slots) and identical(@holders, old @holders)
  claim @max_animated == old @max_animated

  @frame = frame
  for _done, slot in @animated {
    invariant has_pictures(@slots, @stale_at, frame, world, video.memory)
    invariant video.is_later_in_pause(old video)
    invariant @animated[_done..].count(each => (old @stale_at)[each] <= frame)
        * (video.setup_cost + picture_bytes)
      <= video.bytes_left()
    invariant every at in 0..@stale_at.size { @stale_at[at] >= (old @stale_at)[at] }
    invariant same_bytes(
      old video.memory,
      video.memory,
      @slots.count() * picture_bytes,
      video.memory.size,
    )
    invariant every at in 0.._done { @stale_at[@animated[at]] > frame }
    invariant every at in 0..@stale_at.size {
      (@stale_at[at] == never_stale) == ((old @stale_at)[at] == never_stale)
    }

    prove @animated.has(slot)
    if @stale_at[slot] > frame { continue }

    tile = @slots.tile_in(slot) else panic("a slot with references has a tile")
    @stale_at[slot] = upload(edit video, slot, world.tiles[tile], frame)
      else panic("the pause has time for the tiles that are due")
  }
}

// Whether an area's tiles would fit along with those in use. Unlike `acquire`, it finds that out
// without spending time or evicting a spare.
pub fn TileCache.has_room_for(self, world: World, area: Rect) -> Bool {
  proved require @slots.tile_count() == world.tiles.size, world.bounds().contains(area)
  proved require 0 <= area.right - area.left <= 1 << 16, 0 <= area.bottom - area.top <= 1 << 16
  claim never panics
  claim result or any tiles: List<u32> { @are_too_many_more(world, area, tiles) }

  var missing = List<u32>()
  missing.reserve(area.width() * area.height())
  for row in area.top..area.bottom {
    invariant @are_missing(world, area, missing) and missing.size <= (row - area.top) * 65_536

    for column in area.left..area.right {
      invariant @are_missing(world, area, missing)
      invariant missing.size <= (row - area.top) * 65_536 + column - area.left

      tile = world.cell(column, row).tile
      if not @is_in_use(tile) { missing.push(tile) }
    }
  }

  // There's usually room even if a tile is counted once for each of its cells.
  if @can_add(world, missing) { return true }

  missing.sort()
  missing.dedup()
  prove @can_add(world, missing) or @are_too_many_more(world, area, missing)
  @can_add(world, missing)
}

// Whether each tile is in an area, and isn't in use.
spec fn TileCache.are_missing(self, world: World, area: Rect, tiles: [u32]) -> Bool {
  @slots.tile_count() == world.tiles.size and every tile in tiles {
    tile < world.tiles.size and appears(world, area, tile) and not @is_in_use(tile)
  }
}

pub spec fn TileCache.are_too_many_more(self, world: World, area: Rect, tiles: [u32]) -> Bool {
  @are_missing(world, area, tiles)
    and tiles.size <= 1 << 32
    and tiles.all_distinct(tile => tile)
    and (@slots.in_use + tiles.size > @slots.count()
      or @animated.size + tiles.count(tile => is_animated(world, tile)) > @max_animated)
}

fn TileCache.can_add(self, world: World, tiles: [u32]) -> Bool {
  proved require every tile in tiles { tile < world.tiles.size }
  claim never panics

  @slots.in_use + tiles.size <= @slots.count()
    and @animated.size + tiles.count(tile => world.tiles[tile].is_animated()) <= @max_animated
}

fn TileCache.is_in_use(self, tile: u32) -> Bool { @slot_in_use(tile) is not none }

// A tile's slot, if that has any references.
inline fn TileCache.slot_in_use(self, tile: u32) -> Slot? {
  if @slots.find(tile) is some(slot) and @slots.references(slot) > 0 { slot } else { none }
}

// Adds a reference to a tile's slot for the cell at `holder`, and first loads the tile if it has
// to.
pub inline fn TileCache.acquire(
  edit self,
  world: World,
  edit video: Video,
  tile: u32,
  holder: ProofOnly<Place>,
) -> Slot fails Shortage {
  proved require @matches(world, video.memory), tile < world.tiles.size
  proved require tile == world.cell_at(holder).tile
  proved require not @holders.has(holder), @holders.size() <= 1 << 30
  claim never panics
  claim @matches(world, video.memory)
    and @has_same_frame_and_pins(old self)
    and @wrote_only_slots(old video, video)
  claim if succeeds {
    identical(@holders, (old @holders).with_entry(holder, result))
  }

  claim if fails { identical(self, old self) }
  claim if fails :time { not video.has_time_for_a_tile() }
  claim if fails :room { @has_no_room_for(world, tile) }

  // No slot that's in use is given to another tile.
  claim every other: Slot {
    if other < (old @slots).count() and (old @slots).references(other) > 0 {
      @slots.tile_in(other) == (old @slots).tile_in(other)
    }
  }

  slot = @slot_in_use(tile) else return @acquire_spare(world, edit video, tile, holder)
  @slots.retain(slot)
  @holders = proof_only(@holders.with_entry(holder, slot))
  slot
}

// The rest of `acquire`, for a tile that isn't in use. It's kept out of the loop over a strip's
// cells, where it would make a frame a tenth slower.
fn TileCache.acquire_spare(
  edit self,
  world: World,
  edit video: Video,
  tile: u32,
  holder: ProofOnly<Place>,
) -> Slot fails Shortage {
  proved require @matches(world, video.memory), tile < world.tiles.size
  proved require tile == world.cell_at(holder).tile, not @holders.has(holder)
  proved require if @slots.find(tile) is some(slot) { @slots.references(slot) == 0 }

  slot = @load_spare(world, edit video, tile)
  add_reference(edit @slots, edit @animated, @stale_at, slot)
  @holders = proof_only(@holders.with_entry(holder, slot))
  slot
}

// Returns a spare slot with the current picture of a tile that isn't in use, but has room to be.
inline fn TileCache.load_spare(edit self, world: World, edit video: Video, tile: u32) -> Slot
    fails Shortage {
  proved require @matches(world, video.memory), tile < world.tiles.size
  proved require if @slots.find(tile) is some(slot) { @slots.references(slot) == 0 }
  claim never panics
  claim @matches(world, video.memory)
    and @has_same_frame_and_pins(old self)
    and @wrote_only_slots(old video, video)
  claim identical(@holders, old @holders) and @animated == old @animated
  claim if succeeds {
    result < @slots.count()
      and @slots.references(result) == 0
      and @slots.tile_in(result) == tile
      and @stale_at[result] > @frame
      and world.tiles[tile].is_animated() == (@stale_at[result] != never_stale)
      and (@stale_at[result] == never_stale or @animated.size < @max_animated)
  }

  claim if fails { identical(self, old self) }
  claim if fails :time { not video.has_time_for_a_tile() }
  claim if fails :room { @has_no_room_for(world, tile) }
  claim every other: Slot {
    if other < (old @slots).count() and (old @slots).references(other) > 0 {
      @slots.tile_in(other) == (old @slots).tile_in(other)
    }
  }

  art = world.tiles[tile]
  if art.is_animated() and @animated.size >= @max_animated { fail :room }

  found = @slots.find(tile)
  slot = found else @slots.oldest_spare() else fail :room
  if found is none or @stale_at[slot] <= @frame {
    @stale_at[slot] = upload(edit video, slot, art, @frame) else fail :time
  }

  if found is none { @slots.assign(slot, tile) }
  slot
}

// Whether a slot has the tile's picture for this frame, so that it takes no time to load.
pub fn TileCache.is_loaded(self, tile: u32) -> Bool {
  @slots.find(tile) is some(slot) and @stale_at[slot] > @frame
}

// Loads and pins some tiles, or as many as it can. Those that are here go first, so that the others
// don't evict them. Animated ones go last, since they may be stale by the next pause. Tiles of
// the same rank go in the order given, which `longest_lasting_first` relies on.
pub fn TileCache.pin_all(edit self, world: World, edit video: Video, tiles: [u32]) fails Shortage {
  proved require @matches(world, video.memory), every tile in tiles { tile < world.tiles.size }
  proved require @holders.size() <= 1 << 30, @pins.size + tiles.size <= 1 << 31
  claim never panics
  claim @matches(world, video.memory) and @wrote_only_slots(old video, video)
  claim @only_pinned(old self)
  claim if succeeds {
    every tile in tiles { is_pinned(@pins, tile) }
  }

  // The ranks are made before the sort. A key that indexes by its tile is safe only if the sort
  // gives it nothing but the list's items, and std only assumes that.
  var ranked = tiles.map(tile => ((not @is_loaded(tile), world.tiles[tile].is_animated()), tile))

  // Ties keep the caller's order only because this sort is stable, and its key leaves the tile out.
  ranked.sort_by(((rank, _)) => rank)
  for _done, (_, tile) in ranked {
    invariant @only_pinned(old self) and @pins.size == old @pins.size + _done
    invariant every at in 0.._done { is_pinned(@pins, ranked[at].1) }

    @pin(world, edit video, tile)
  }
}

// Orders some tiles for `pin_all`, when they may take many pauses. The sooner a tile goes stale the
// later it's sent, or it could take the time of every pause. This isn't part of `pin_all`'s own
// ranking, since only a change that's stuck for time is sent in this order.
pub fn TileCache.longest_lasting_first(self, world: World, tiles: [u32]) -> List<u32> {
  proved require every tile in tiles { tile < world.tiles.size }
  claim never panics
  claim result.size == tiles.size and every tile in result { tile < world.tiles.size }

  var ranked = tiles.map(tile => (-stale_from(world.tiles[tile], @frame), tile))
  ranked.sort()
  ranked.map(((_, tile)) => tile)
}

// Whether it has the references that it had, and perhaps more pins.
pub spec fn TileCache.only_pinned(self, earlier: TileCache) -> Bool {
  @has_same_frame(earlier)
    and identical(@holders, earlier.holders)
    and earlier.pins.is_prefix_of(@pins)
}

fn TileCache.pin(edit self, world: World, edit video: Video, tile: u32) fails Shortage {
  proved require @matches(world, video.memory), tile < world.tiles.size
  proved require @holders.size() <= 1 << 30, @pins.size < 1 << 31
  claim never panics
  claim @matches(world, video.memory) and @wrote_only_slots(old video, video)
  claim @only_pinned(old self)
  claim if succeeds {
    @pins.size == old @pins.size + 1 and @pins[old @pins.size].tile == tile
  }

  slot = @slot_in_use(tile) else @load_spare(world, edit video, tile)
  add_reference(edit @slots, edit @animated, @stale_at, slot)
  @pins.push(Pin { slot, tile })
}

pub fn TileCache.pin_those_in_use(edit self) {
  proved require @pins.is_empty(), @holders.size() <= 1 << 30
  claim never panics
  claim @only_pinned(old self) and @has_same_contents(old self) and @pins.size <= @slots.count()
  claim every pin: Pin { @pins.has(pin) == (old self).is_in_use_as(pin) }

  for at in 0..@slots.count() {
    invariant every pin: Pin {
      @pins.has(pin) == (pin.slot < at and (old self).is_in_use_as(pin))
    }

    invariant every other: Slot {
      if at <= other < @slots.count() { @slots.references(other) == (old @slots).references(other) }
    }

    slot = u16(at)
    if @slots.references(slot) == 0 { continue }

    tile = @slots.tile_in(slot) else panic("a slot with references has a tile")
    @slots.retain(slot)
    @pins.push(Pin { slot, tile })
  }
}

pub spec fn TileCache.is_in_use_as(self, pin: Pin) -> Bool {
  pin.slot < @slots.count()
    and @slots.references(pin.slot) > 0
    and @slots.tile_in(pin.slot) == pin.tile
}

// Does what `acquire` does, for a tile that's pinned.
pub fn TileCache.share(edit self, tile: u32, holder: ProofOnly<Place>) -> Slot {
  proved require is_pinned(@pins, tile), not @holders.has(holder), @holders.size() <= 1 << 30
  claim never panics
  claim @has_same_contents_and_pins(old self)
    and result < @slots.count()
    and @slots.tile_in(result) == tile
  claim identical(@holders, (old @holders).with_entry(holder, result))

  slot = @slots.find(tile) else panic("a pinned tile has a slot")
  @slots.retain(slot)
  @holders = proof_only(@holders.with_entry(holder, slot))
  slot
}

// Takes out all but the first `count` pins.
pub fn TileCache.unpin(edit self, count: Size) {
  proved require count <= @pins.size
  claim never panics
  claim terminates
  claim @has_same_contents(old self) and identical(@holders, old @holders)
  claim @pins == (old @pins)[..count]

  while @pins.size > count {
    decreases @pins.size

    pin = @pins.pop() else panic("there's one too many")
    drop_reference(edit @slots, edit @animated, @stale_at, pin.slot)
  }
}

pub inline fn TileCache.release(edit self, slot: Slot, holder: ProofOnly<Place>) {
  proved require @holders.get(holder) == slot
  claim never panics
  claim @has_same_frame_and_pins(old self) and identical(@holders, (old @holders).without(holder))
  claim @has_same_contents_and_pins(old self)

  drop_reference(edit @slots, edit @animated, @stale_at, slot)
  @holders = proof_only(@holders.without(holder))
}

// A slot with an animated tile is listed from its first reference until its last has gone. These
// two take the cache's fields, since its claims don't hold until the caller has noted whose
// reference it is.
inline fn add_reference(edit slots: Slots, edit animated: List<Slot>, stale_at: [Int], slot: Slot) {
  if slots.references(slot) == 0 and stale_at[slot] != never_stale { animated.push(slot) }
  slots.retain(slot)
}

inline fn drop_reference(
  edit slots: Slots,
  edit animated: List<Slot>,
  stale_at: [Int],
  slot: Slot,
) {
  slots.release(slot)
  if slots.references(slot) == 0 and stale_at[slot] != never_stale {
    _ = animated.swap_remove(animated.find(slot) else panic("it was listed while in use"))
  }
}

// Whether each slot has the tile and the picture that it had.
pub spec fn TileCache.has_same_contents(self, earlier: TileCache) -> Bool {
  @has_same_frame(earlier)
    and @stale_at == earlier.stale_at
    and @slots.tile_count() == earlier.slots.tile_count()
    and every slot: Slot {
      if slot < @slots.count() { @slots.tile_in(slot) == earlier.slots.tile_in(slot) }
    }
}

// Whether the same ones are pinned too.
pub spec fn TileCache.has_same_contents_and_pins(self, earlier: TileCache) -> Bool {
  @has_same_contents(earlier) and @pins == earlier.pins
}

// Sends a tile's picture for one frame, and returns the frame on which that goes out of date.
// Returns none if the pause has no time for it.
fn upload(edit video: Video, slot: Slot, tile: Tile, frame: Size) -> Int? {
  spec start = slot * picture_bytes
  proved require start + picture_bytes <= video.memory.size, tile.pictures.size > 0
  claim never panics
  claim video.is_later_in_pause(old video)
    and video.spent <= old video.spent + video.setup_cost + picture_bytes
  claim if result is some(until) {
    until > frame and lasts(tile, picture_in(video.memory, slot), frame, until)
  } else {
    identical(video, old video) and not video.has_time_for_a_tile()
  }

  claim same_bytes(old video.memory, video.memory, start + picture_bytes, video.memory.size)
  claim every other: Slot {
    other == slot or picture_in(video.memory, other) == picture_in(old video.memory, other)
  }

  turn = frame / tile.period
  if not video.send(Int(slot) * picture_bytes, 2, tile.pictures[turn % tile.pictures.size]) {
    return none
  }

  prove every at in 0..picture_bytes {
    video.memory[start + at] == tile.pictures[turn % tile.pictures.size][at]
  } by {
    prove word_address(start, 2, at / 2) + at % 2 == start + at
  }

  prove every later in frame..(turn + 1) * tile.period { later / tile.period == turn }
  stale_from(tile, frame)
}

// The first frame on which a tile's picture for `frame` is out of date.
fn stale_from(tile: Tile, frame: Size) -> Int {
  if tile.is_animated() { (frame / tile.period + 1) * tile.period } else { never_stale }
}
