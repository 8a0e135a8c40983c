// The rectangle of the world that's ready to be shown. Each of its cells has an entry in the screen
// map, at its own position wrapped around the map's size, and holds one reference to its slot.

part repainting, proofs/window

import ./display { entry_at, entry_for, names_only_slots, slot_in }
import ./geometry { Place, Rect, Side }
import ./hardware { Hardware, entries_are_apart, entry_bytes, video_memory_bytes, wrap_on }
import ./promises { keeps_entries, keeps_slots, shows, shows_cell }
import ./runs { cost_from, send_runs }
import ./tile_cache {
  Pin, Shortage, TileCache, holder_has_picture, is_crowded, is_pinned, map_is_ignored,
  no_room_is_too_varied, too_many_more_is_too_varied,
}
import ./variety { appears, is_too_varied }
import ./video { Video, is_inside, misses, same_bytes, word_address }
import ./world { World, picture_bytes }

pub type Window {
  pub readonly ready: Rect,
  pub readonly hardware: Hardware,
  pub readonly tiles: TileCache,
  entries: List<u8>,  // Scratch space, for the longest strip.
}
  claim @tiles.has_limits(@hardware)
  claim @entries.size == max(@hardware.map_columns, @hardware.map_rows) * entry_bytes
  claim 0 <= @ready.left <= @ready.right and 0 <= @ready.top < @ready.bottom
  claim @hardware.map_fits(@ready)

// The rule at the top of this file: the ready cells, and no others, hold references, and video
// memory has each one's entry and picture.
pub spec fn Window.is_sound(self, world: World, memory: [u8]) -> Bool {
  memory.size == @hardware.memory_bytes()
    and world.bounds().contains(@ready)
    and @tiles.matches(world, memory)
    and names_only_slots(@hardware, memory)
    and (every place: Place { @tiles.holders.has(place) == @ready.has(place) })
    and every place: Place {
      if @ready.has(place) {
        entry_at(@hardware, memory, place) == entry_for(world.cell_at(place), @tiles.holders[place])
      }
    }
}

// Whether it's on the same hardware and the same frame.
pub spec fn Window.has_same_frame(self, earlier: Window) -> Bool {
  @hardware == earlier.hardware and @tiles.frame == earlier.tiles.frame
}

// Whether it has the same pins too.
pub spec fn Window.has_same_frame_and_pins(self, earlier: Window) -> Bool {
  @has_same_frame(earlier) and @tiles.pins == earlier.tiles.pins
}

pub spec fn has_same_entries(hardware: Hardware, before: [u8], after: [u8], area: Rect) -> Bool {
  every place: Place {
    if area.has(place) {
      entry_at(hardware, after, place) == entry_at(hardware, before, place)
    }
  }
}

// Whether the window could be made to cover just this area.
pub spec fn can_cover(hardware: Hardware, world: World, area: Rect) -> Bool {
  area.left < area.right
    and area.top < area.bottom
    and world.bounds().contains(area)
    and hardware.map_fits(area)
}

// Makes a window that has no columns yet, and will cover `view` once it has grown to the right.
pub fn Window.new(hardware: Hardware, world: World, view: Rect) -> Window {
  proved require can_cover(hardware, world, view)
  claim result.ready == Rect { ..view, right: view.left }
  claim result.hardware == hardware and result.tiles.frame == 0
  claim every memory: List<u8> {
    if memory.size == hardware.memory_bytes() and memory.all(byte => byte == 0) {
      result.is_sound(world, memory)
    }
  }

  Window {
    ready: Rect { ..view, right: view.left },
    hardware,
    tiles: TileCache.new(hardware, world),
    entries: List.filled(max(hardware.map_columns, hardware.map_rows) * entry_bytes, u8(0)),
  }
}

// Lets go of every cell, and starts again as `new` does. The tiles stay in their slots as spares.
pub fn Window.restart(edit self, world: ProofOnly<World>, video: Video, view: Rect) {
  proved require @is_sound(world, video.memory), can_cover(@hardware, world, view)
  claim never panics
  claim @is_sound(world, video.memory) and @has_same_frame_and_pins(old self)
  claim @ready == Rect { ..view, right: view.left }

  @release(video, @ready)
  @ready = Rect { ..view, right: view.left }
}

// The bytes that `begin_frame` takes.
pub fn Window.redraw_cost(self, frame: Size) -> Int {
  @tiles.due_count(frame) * @hardware.tile_cost()
}

// Brings the animated tiles up to date. It has to come first in the frame's pause.
pub fn Window.begin_frame(edit self, world: World, edit video: Video, frame: Size) {
  proved require @is_sound(world, video.memory), frame >= @tiles.frame
  proved require video.spent == 0, video.allowance >= @redraw_cost(frame)
  proved require video.setup_cost == @hardware.setup_cost
  claim never panics
  claim @is_sound(world, video.memory) and video.is_later_in_pause(old video)
  claim @tiles.frame == frame and @ready == old @ready and @hardware == old @hardware
  claim has_same_entries(@hardware, old video.memory, video.memory, @ready)
  claim @tiles.pins == old @tiles.pins

  @tiles.begin_frame(world, edit video, frame)
}

// Whether `grow` would succeed, given enough time.
pub fn Window.has_room(self, world: World, video: ProofOnly<Video>, side: Side) -> Bool {
  spec larger = @ready.union(@ready.strip_beyond(side))
  proved require @is_sound(world, video.memory), world.bounds().contains(larger)
  proved require @tiles.pins.is_empty()
  claim never panics
  claim result or is_too_varied(world, @hardware, larger)

  strip = @ready.strip_beyond(side)
  prove every more: List<u32> {
    if @tiles.are_too_many_more(world, strip, more) { is_too_varied(world, @hardware, larger) }
  } by {
    too_many_more_is_too_varied(@tiles, world, @hardware, video.memory, strip, larger, more)
  }

  @tiles.has_room_for(world, strip)
}

// Adds the next column or row on one side. A strip that can't be finished gives its references
// back, so there's never half of one to track. If the same strip is tried next, it finds the tiles
// still in their slots and the entries still in the screen map.
pub fn Window.grow(edit self, world: World, edit video: Video, side: Side) fails Shortage {
  spec larger = (old @ready).union((old @ready).strip_beyond(side))
  proved require @is_sound(world, video.memory), world.bounds().contains(larger)
  proved require @hardware.map_fits(larger), @ready.left < @ready.right or side is :right
  claim never panics
  claim @ready == if succeeds { larger } else { old @ready }
  claim @is_sound(world, video.memory)
    and @has_same_frame_and_pins(old self)
    and video.is_later_in_pause(old video)
  claim has_same_entries(@hardware, old video.memory, video.memory, old @ready)

  // It gives up only if it has to.
  claim if fails :time { not video.has_time_for_a_tile() }
  claim if fails :room { is_crowded(world, @hardware, larger, @tiles.pins) }
  claim if fails :room and @tiles.pins.is_empty() { is_too_varied(world, @hardware, larger) }

  strip = @ready.strip_beyond(side)
  grown = @ready.union(strip)
  if grown.width() > @hardware.map_columns or grown.height() > @hardware.map_rows {
    panic("the window would wrap around onto itself")
  }

  is_column = side is :left | :right
  length = if is_column { strip.height() } else { strip.width() }
  for at in 0..length {
    invariant @tiles.matches(world, video.memory) and @tiles.has_same_frame_and_pins(old @tiles)
    invariant @tiles.wrote_only_slots(old video, video)
    invariant @entries.size == old @entries.size
    invariant every place: Place {
      if strip.has(place) and strip.number_of(place) < at {
        @tiles.holders.has(place)
          and @entries.load_le16(strip.number_of(place) * entry_bytes)
            == entry_for(world.cell_at(place), @tiles.holders[place])
      } else {
        @tiles.holders.get(place) == (old @tiles).holders.get(place)
      }
    }

    column = if is_column { strip.left } else { strip.left + at }
    row = if is_column { strip.top + at } else { strip.top }
    cell = world.cell(column, row)
    spec here = Place { column, row }
    prove every holder, _ in @tiles.holders { grown.has(holder) }
    proof few_holders(@tiles, @hardware, grown)
    slot = @tiles.acquire(world, edit video, cell.tile, proof_only(here)) catch shortage {
      proof if shortage is :room {
        no_room_is_too_varied(@tiles, world, @hardware, video.memory, here, grown)
      }

      prove has_same_entries(@hardware, old video.memory, video.memory, @ready)
      @abandon_strip(proof_only(strip), at)
      fail shortage
    }

    @entries.store_le16(at * entry_bytes, entry_for(cell, slot))
  }

  spec loaded = video.memory
  prove has_same_entries(@hardware, old video.memory, loaded, @ready)
  entries = @entries[..length * entry_bytes]
  prove every at in 0..length {
    @tiles.holders.get(strip.place_number(at)) == slot_in(entries.load_le16(at * entry_bytes))
  }

  is_sent = send_strip(@hardware, edit video, strip, is_column, entries, proof_only(grown))
  proof map_is_ignored(@tiles, world, loaded, video.memory)
  if not is_sent {
    @abandon_strip(proof_only(strip), length)
    fail :time
  }

  @ready = grown
}

// Gives back the references of a strip's first `length` cells.
fn Window.abandon_strip(edit self, strip: ProofOnly<Rect>, length: Int) {
  proved require strip.right == strip.left + 1 or strip.bottom == strip.top + 1
  proved require strip.left < strip.right, strip.top < strip.bottom
  proved require 0 <= length <= max(strip.right - strip.left, strip.bottom - strip.top)
  proved require length * entry_bytes <= @entries.size
  proved require every place: Place {
    if strip.has(place) and strip.number_of(place) < length {
      @tiles.holders.get(place) == slot_in(@entries.load_le16(strip.number_of(place) * entry_bytes))
    }
  }

  claim never panics
  claim @only_let_go(old self)
  claim every place: Place {
    @tiles.holders.get(place)
      == if strip.has(place) and strip.number_of(place) < length {
        none
      } else {
        (old @tiles).holders.get(place)
      }
  }

  for at in 0..length {
    invariant every place: Place {
      @tiles.holders.get(place)
        == if strip.has(place) and strip.number_of(place) < at {
          none
        } else {
          (old @tiles).holders.get(place)
        }
    }

    slot = slot_in(@entries.load_le16(at * entry_bytes))
    @tiles.release(slot, proof_only(strip.place_number(at)))
  }
}

// Whether nothing has changed but the references.
spec fn Window.only_let_go(self, earlier: Window) -> Bool {
  @ready == earlier.ready
    and @hardware == earlier.hardware
    and @tiles.has_same_contents_and_pins(earlier.tiles)
}

// Lets go of the cells outside `keep`, which has to overlap the window. It moves no bytes.
pub fn Window.shrink_to(edit self, world: ProofOnly<World>, video: Video, keep: Rect) {
  spec overlap = (old @ready).intersection(keep)
  proved require @is_sound(world, video.memory)
  proved require overlap.left < overlap.right, overlap.top < overlap.bottom
  claim never panics
  claim @ready == overlap
  claim @is_sound(world, video.memory) and @has_same_frame_and_pins(old self)

  if keep.contains(@ready) { return }

  kept = @ready.intersection(keep)
  @release(video, Rect { ..@ready, bottom: kept.top })
  @release(video, Rect { ..@ready, top: kept.bottom })
  @release(video, Rect { ..kept, left: @ready.left, right: kept.left })
  @release(video, Rect { ..kept, left: kept.right, right: @ready.right })
  @ready = kept
}

// Gives back the references of an area's cells, whose entries say which slots they hold.
fn Window.release(edit self, video: Video, area: Rect) {
  proved require video.memory.size == @hardware.memory_bytes()
  proved require @ready.contains(area), area.left <= area.right, area.top <= area.bottom
  proved require every place: Place {
    if area.has(place) {
      @tiles.holders.get(place) == slot_in(entry_at(@hardware, video.memory, place))
    }
  }

  claim never panics
  claim @only_let_go(old self)
  claim every place: Place {
    @tiles.holders.get(place)
      == if area.has(place) { none } else { (old @tiles).holders.get(place) }
  }

  if area.width() == 0 { return }

  first_column = area.left % @hardware.map_columns
  var map_row = area.top % @hardware.map_rows
  for _row in area.top..area.bottom {
    invariant map_row == _row % @hardware.map_rows and @tiles.has_same_contents_and_pins(old @tiles)
    invariant every place: Place {
      @tiles.holders.get(place)
        == if area.has(place) and place.row < _row { none } else { (old @tiles).holders.get(place) }
    }

    var map_column = first_column
    for _column in area.left..area.right {
      invariant map_column == _column % @hardware.map_columns
        and @tiles.has_same_contents_and_pins(old @tiles)
      invariant every place: Place {
        @tiles.holders.get(place)
          == if area.has(place)
              and (place.row < _row or (place.row == _row and place.column < _column)) {
                none
              } else {
                (old @tiles).holders.get(place)
              }
      }

      spec here = Place { column: _column, row: _row }
      prove @hardware.entry_address(map_column, map_row) == @hardware.address_of(here)
      entry = video.memory.load_le16(@hardware.entry_address(map_column, map_row))
      @tiles.release(slot_in(entry), proof_only(here))
      map_column = if map_column + 1 == @hardware.map_columns { 0 } else { map_column + 1 }
    }

    map_row = if map_row + 1 == @hardware.map_rows { 0 } else { map_row + 1 }
  }
}

// Writes a strip's entries, in two parts if it crosses the screen map's edge. Returns whether
// they're all in place. The strip is part of `area`, whose other entries are left alone.
fn send_strip(
  hardware: Hardware,
  edit video: Video,
  strip: Rect,
  is_column: Bool,
  entries: [u8],
  area: ProofOnly<Rect>,
) -> Bool {
  spec length = entries.size / entry_bytes
  proved require video.memory.size == hardware.memory_bytes()
  proved require strip.left >= 0, strip.top >= 0, area.contains(strip), hardware.map_fits(area)
  proved require is_strip(strip, length), entries.size == length * entry_bytes
  proved require if is_column {
    strip.right == strip.left + 1
  } else {
    strip.bottom == strip.top + 1
  }

  proved require names_only_slots(hardware, video.memory)
  proved require every at in 0..length {
    slot_in(entries.load_le16(at * entry_bytes)) < hardware.slots
  }

  claim never panics
  claim video.is_later_in_pause(old video) and names_only_slots(hardware, video.memory)
  claim same_bytes(old video.memory, video.memory, 0, hardware.slots * picture_bytes)
  claim result or video.largest_transfer() < entry_bytes
  claim every place: Place {
    if result and strip.has(place) {
      entry_at(hardware, video.memory, place)
        == entries.load_le16(strip.number_of(place) * entry_bytes)
    }
  }

  claim every place: Place {
    if area.has(place) and not strip.has(place) {
      entry_at(hardware, video.memory, place) == entry_at(hardware, old video.memory, place)
    }
  }

  map_column = strip.left % hardware.map_columns
  map_row = strip.top % hardware.map_rows
  (step, to_edge, wrapped) = if is_column {
    (hardware.map_columns, hardware.map_rows - map_row, hardware.entry_address(map_column, 0))
  } else {
    (1, hardware.map_columns - map_column, hardware.entry_address(0, map_row))
  }

  start = hardware.entry_address(map_column, map_row)
  stride = step * entry_bytes
  split = min(to_edge, entries.size / entry_bytes)
  prove runs_along(hardware, strip, 0, split, start, stride)
  prove every at in split..length {
    hardware.address_of(strip.place_number(at)) == word_address(wrapped, stride, at - split)
  } by {
    if is_column {
      wrap_on(strip.top, at, hardware.map_rows)
    } else {
      wrap_on(strip.left, at, hardware.map_columns)
    }
  }

  proof part_of_strip(hardware, area, strip, length, 0, split, start, stride)
  proof part_of_strip(hardware, area, strip, length, split, length, wrapped, stride)
  is_sent = send_changes(edit video, start, stride, entries[..split * entry_bytes])
  proof still_names_slots(
    hardware,
    old video.memory,
    video.memory,
    start,
    stride,
    entries[..split * entry_bytes],
  )
  if not is_sent { return false }

  spec halfway = video.memory
  is_whole = send_changes(edit video, wrapped, stride, entries[split * entry_bytes..])
  proof still_names_slots(
    hardware,
    halfway,
    video.memory,
    wrapped,
    stride,
    entries[split * entry_bytes..],
  )
  is_whole
}

spec fn is_old_or_new(before: [u8], after: [u8], at: Int, entry: u16) -> Bool {
  0 <= at <= after.size - 2
    and before.size == after.size
    and (after.load_le16(at) == before.load_le16(at) or after.load_le16(at) == entry)
}

// Whether a rectangle is a single column or row of `length` cells.
spec fn is_strip(strip: Rect, length: Int) -> Bool {
  length >= 1
    and ((strip.right == strip.left + 1 and strip.bottom == strip.top + length)
      or (strip.bottom == strip.top + 1 and strip.right == strip.left + length))
}

// Sends the entries from the first that's wrong in video memory to the last, or as many of those as
// fit in this pause. Returns whether none is left wrong.
fn send_changes(edit video: Video, address: Int, stride: Int, entries: [u8]) -> Bool {
  spec words = entries.size / entry_bytes
  proved require is_inside(video.memory.size, address, stride, words)
  proved require stride < video_memory_bytes, entries.size < video_memory_bytes
  claim never panics
  claim video.is_later_in_pause(old video)
  claim result or video.largest_transfer() < entry_bytes
  claim if result {
    are_in_place(video.memory, address, stride, entries, 0, words)
  }

  claim every word in 0..words {
    is_old_or_new(
      old video.memory,
      video.memory,
      word_address(address, stride, word),
      entries.load_le16(word * entry_bytes),
    )
  }

  claim every at in 0..video.memory.size {
    if misses(address, stride, words, at) { video.memory[at] == (old video.memory)[at] }
  }

  var first = 0, end = entries.size / entry_bytes
  while first < end and is_in_place(video, address, stride, entries, first) { first += 1 }

  while first < end and is_in_place(video, address, stride, entries, end - 1) { end -= 1 }

  if first == end { return true }

  stop = min(end, first + video.largest_transfer() / entry_bytes)
  if stop == first { return false }

  changes = entries[first * entry_bytes..stop * entry_bytes]
  proof part_of_transfer(address, stride, words, first, stop)
  video.send(address + first * stride, stride, changes) and stop == end
}

spec fn are_in_place(
  memory: [u8],
  address: Int,
  stride: Int,
  entries: [u8],
  from: Int,
  to: Int,
) -> Bool {
  0 <= from and to * entry_bytes <= entries.size and every word in from..to {
    0 <= word_address(address, stride, word) <= memory.size - entry_bytes
      and memory.load_le16(word_address(address, stride, word))
        == entries.load_le16(word * entry_bytes)
  }
}

fn is_in_place(video: Video, address: Int, stride: Int, entries: [u8], at: Int) -> Bool {
  video.memory.load_le16(address + at * stride) == entries.load_le16(at * entry_bytes)
}
