// The rectangle of the world that's ready to be shown. Each of its cells has an entry in the screen
// map, at its own position wrapped around the map's size, and holds one reference to its slot.

import ./display { entry_at, entry_for, slot_in }
import ./geometry { Place, Rect, Side }
import ./hardware { Hardware, entries_are_apart, entry_bytes, video_memory_bytes, wrap_on }
import ./tile_cache { Shortage, TileCache }
import ./video { Video, is_inside, misses, same_bytes, word_address }
import ./world { World, picture_bytes }

pub type Window {
  pub readonly ready: Rect,
  hardware: Hardware,
  tiles: TileCache,
  entries: List<u8>,  // Scratch space, for the longest strip.
}

// Makes a window that has no columns yet, and will cover `view` once it has grown to the right.
pub fn Window.new(hardware: Hardware, world: World, view: Rect) -> Window {
  Window {
    ready: Rect { ..view, right: view.left },
    hardware,
    tiles: TileCache.new(hardware, world),
    entries: List.filled(max(hardware.map_columns, hardware.map_rows) * entry_bytes, u8(0)),
  }
}

// Lets go of every cell, and starts again as `new` does. The tiles stay in their slots as spares.
pub fn Window.restart(edit self, video: Video, view: Rect) {
  @release(video, @ready)
  @ready = Rect { ..view, right: view.left }
}

// Brings the animated tiles up to date. It has to come first in the frame's pause.
pub fn Window.begin_frame(edit self, world: World, edit video: Video, frame: Size) {
  @tiles.begin_frame(world, edit video, frame)
}

// Adds the next column or row on one side. A strip that can't be finished gives its references
// back, so there's never half of one to track. No transfer is wasted by that: the next try finds
// the tiles still in their slots and the entries still in the screen map.
pub fn Window.grow(edit self, world: World, edit video: Video, side: Side) fails Shortage {
  claim @ready
    == if succeeds { (old @ready).union((old @ready).strip_beyond(side)) } else { old @ready }

  strip = @ready.strip_beyond(side)
  grown = @ready.union(strip)
  if grown.width() > @hardware.map_columns or grown.height() > @hardware.map_rows {
    panic("the window would wrap around onto itself")
  }

  is_column = side is :left | :right
  length = if is_column { strip.height() } else { strip.width() }
  for at in 0..length {
    column = if is_column { strip.left } else { strip.left + at }
    row = if is_column { strip.top + at } else { strip.top }
    cell = world.cell(column, row)
    holder: ProofOnly<Place> = proof_only(Place { column, row })
    slot = @tiles.acquire(world, edit video, cell.tile, holder) catch shortage {
      @abandon_strip(proof_only(strip), at)
      fail shortage
    }

    @entries.store_le16(at * entry_bytes, entry_for(cell, slot))
  }

  entries = @entries[..length * entry_bytes]
  if not send_strip(@hardware, edit video, strip, is_column, entries, proof_only(grown)) {
    @abandon_strip(proof_only(strip), length)
    fail :time
  }

  @ready = grown
}

fn Window.abandon_strip(edit self, strip: ProofOnly<Rect>, length: Int) {
  for at in 0..length {
    slot = slot_in(@entries.load_le16(at * entry_bytes))
    @tiles.release(slot, proof_only(strip.place_number(at)))
  }
}

// Lets go of the cells outside `keep`, which has to overlap the window. It moves no bytes.
pub fn Window.shrink_to(edit self, video: Video, keep: Rect) {
  claim @ready == (old @ready).intersection(keep)

  if keep.contains(@ready) { return }

  kept = @ready.intersection(keep)
  @release(video, Rect { ..@ready, bottom: kept.top })
  @release(video, Rect { ..@ready, top: kept.bottom })
  @release(video, Rect { ..kept, left: @ready.left, right: kept.left })
  @release(video, Rect { ..kept, left: kept.right, right: @ready.right })
  @ready = kept
}

fn Window.release(edit self, video: Video, area: Rect) {
  if area.width() == 0 { return }

  first_column = area.left % @hardware.map_columns
  var map_row = area.top % @hardware.map_rows
  for _row in area.top..area.bottom {
    var map_column = first_column
    for _column in area.left..area.right {
      entry = video.memory.load_le16(@hardware.entry_address(map_column, map_row))
      @tiles.release(slot_in(entry), proof_only(Place { column: _column, row: _row }))
      map_column = if map_column + 1 == @hardware.map_columns { 0 } else { map_column + 1 }
    }

    map_row = if map_row + 1 == @hardware.map_rows { 0 } else { map_row + 1 }
  }
}

// Writes a strip's entries, in two parts if it crosses the screen map's edge. Returns whether
// they're all in place. The strip is part of `area`, whose other entries are left alone.
fn send_strip(
  hardware: Hardware,
  edit video: Video,
  strip: Rect,
  is_column: Bool,
  entries: [u8],
  area: ProofOnly<Rect>,
) -> Bool {
  spec length = entries.size / entry_bytes
  proved require video.memory.size == hardware.memory_bytes()
  proved require strip.left >= 0, strip.top >= 0, area.contains(strip), hardware.map_fits(area)
  proved require is_strip(strip, length), entries.size == length * entry_bytes
  proved require if is_column {
    strip.right == strip.left + 1
  } else {
    strip.bottom == strip.top + 1
  }

  claim never panics
  claim video.follows(old video)
  claim same_bytes(old video.memory, video.memory, 0, hardware.slots * picture_bytes)
  claim result or video.room() < entry_bytes
  claim every place: Place {
    if result and strip.has(place) {
      entry_at(hardware, video.memory, place)
        == entries.load_le16(strip.number_of(place) * entry_bytes)
    }
  }

  claim every place: Place {
    if area.has(place) and not strip.has(place) {
      entry_at(hardware, video.memory, place) == entry_at(hardware, old video.memory, place)
    }
  }

  map_column = strip.left % hardware.map_columns
  map_row = strip.top % hardware.map_rows
  (step, to_edge, wrapped) = if is_column {
    (hardware.map_columns, hardware.map_rows - map_row, hardware.entry_address(map_column, 0))
  } else {
    (1, hardware.map_columns - map_column, hardware.entry_address(0, map_row))
  }

  start = hardware.entry_address(map_column, map_row)
  stride = step * entry_bytes
  split = min(to_edge, entries.size / entry_bytes)
  prove runs_along(hardware, strip, 0, split, start, stride) by {
    prove every at in 0..split {
      hardware.address_of(strip.place_number(at)) == word_address(start, stride, at)
    } by {
      if is_column {
        wrap_on(strip.top, at, hardware.map_rows)
      } else {
        wrap_on(strip.left, at, hardware.map_columns)
      }

      unfold hardware.address_of(strip.place_number(at))
    }
  }

  prove runs_along(hardware, strip, split, length, wrapped, stride) by {
    prove every at in split..length {
      hardware.address_of(strip.place_number(at)) == word_address(wrapped, stride, at - split)
    } by {
      if is_column {
        wrap_on(strip.top, at, hardware.map_rows)
      } else {
        wrap_on(strip.left, at, hardware.map_columns)
      }

      unfold hardware.address_of(strip.place_number(at))
    }
  }

  proof part_of_strip(hardware, area, strip, length, 0, split, start, stride)
  proof part_of_strip(hardware, area, strip, length, split, length, wrapped, stride)
  send_changes(edit video, start, stride, entries[..split * entry_bytes])
    and send_changes(edit video, wrapped, stride, entries[split * entry_bytes..])
}

// Whether a rectangle is a single column or row of `length` cells.
spec fn is_strip(strip: Rect, length: Int) -> Bool {
  length >= 1
    and ((strip.right == strip.left + 1 and strip.bottom == strip.top + length)
      or (strip.bottom == strip.top + 1 and strip.right == strip.left + length))
}

// Whether the words of a transfer are the entries of a strip's cells from `from` to `to`.
spec fn runs_along(
  hardware: Hardware,
  strip: Rect,
  from: Int,
  to: Int,
  address: Int,
  stride: Int,
) -> Bool {
  every at in from..to {
    hardware.address_of(strip.place_number(at)) == word_address(address, stride, at - from)
  }
}

// Such a transfer writes to those entries, and to no other part of the area and no slot.
proof fn part_of_strip(
  hardware: Hardware,
  area: Rect,
  strip: Rect,
  length: Int,
  from: Int,
  to: Int,
  address: Int,
  stride: Int,
) {
  require is_strip(strip, length), area.contains(strip), hardware.map_fits(area)
  require 0 <= from <= to <= length, stride >= 2
  require runs_along(hardware, strip, from, to, address, stride)
  claim is_inside(hardware.memory_bytes(), address, stride, to - from)
  claim every at in 0..hardware.slots * picture_bytes { misses(address, stride, to - from, at) }
  claim every place: Place {
    if strip.has(place) and from <= strip.number_of(place) < to {
      hardware.address_of(place) == word_address(address, stride, strip.number_of(place) - from)
    } else if area.has(place) {
      misses(address, stride, to - from, hardware.address_of(place))
        and misses(address, stride, to - from, hardware.address_of(place) + 1)
    }
  }

  prove every word in 0..to - from {
    word_address(address, stride, word) == hardware.address_of(strip.place_number(from + word))
  }

  prove every place: Place {
    if strip.has(place) { strip.place_number(strip.number_of(place)) == place }
  }

  prove every place: Place {
    if area.has(place) and not (strip.has(place) and from <= strip.number_of(place) < to) {
      every word in 0..to - from {
        (hardware.address_of(place) - word_address(address, stride, word)).abs() >= entry_bytes
      }
    }
  } by {
    prove every word in 0..to - from {
      (hardware.address_of(place) - word_address(address, stride, word)).abs() >= entry_bytes
    } by {
      entries_are_apart(hardware, area, place, strip.place_number(from + word))
    }
  }
}

// Sends the entries from the first that's wrong in video memory to the last, or as many of those as
// fit in this pause. Returns whether none is left wrong.
fn send_changes(edit video: Video, address: Int, stride: Int, entries: [u8]) -> Bool {
  spec words = entries.size / entry_bytes
  proved require is_inside(video.memory.size, address, stride, words)
  proved require stride < video_memory_bytes, entries.size < video_memory_bytes
  claim never panics
  claim video.follows(old video)
  claim result or video.room() < entry_bytes
  claim if result {
    are_in_place(video.memory, address, stride, entries, 0, words)
  }

  claim every at in 0..video.memory.size {
    if misses(address, stride, words, at) { video.memory[at] == (old video.memory)[at] }
  }

  var first = 0, end = entries.size / entry_bytes
  while first < end and is_in_place(video, address, stride, entries, first) {
    invariant are_in_place(video.memory, address, stride, entries, 0, first)

    first += 1
  }

  while first < end and is_in_place(video, address, stride, entries, end - 1) {
    invariant are_in_place(video.memory, address, stride, entries, end, words)

    end -= 1
  }

  if first == end { return true }

  stop = min(end, first + video.room() / entry_bytes)
  if stop == first { return false }

  changes = entries[first * entry_bytes..stop * entry_bytes]
  proof part_of_transfer(address, stride, words, first, stop)
  video.send(address + first * stride, stride, changes) and stop == end
}

proof fn part_of_transfer(address: Int, stride: Int, words: Int, first: Int, stop: Int) {
  require stride >= 2, 0 <= first <= stop <= words

  spec start = word_address(address, stride, first)
  claim every word in 0..stop - first {
    word_address(start, stride, word) == word_address(address, stride, first + word)
  }

  claim every word in 0..words {
    if first <= word < stop {
      word_address(address, stride, word) == word_address(start, stride, word - first)
    } else {
      misses(start, stride, stop - first, word_address(address, stride, word))
        and misses(start, stride, stop - first, word_address(address, stride, word) + 1)
    }
  }
}

spec fn are_in_place(
  memory: [u8],
  address: Int,
  stride: Int,
  entries: [u8],
  from: Int,
  to: Int,
) -> Bool {
  0 <= from and to * entry_bytes <= entries.size and every word in from..to {
    0 <= word_address(address, stride, word) <= memory.size - entry_bytes
      and memory.load_le16(word_address(address, stride, word))
        == entries.load_le16(word * entry_bytes)
  }
}

fn is_in_place(video: Video, address: Int, stride: Int, entries: [u8], at: Int) -> Bool {
  video.memory.load_le16(address + at * stride) == entries.load_le16(at * entry_bytes)
}
