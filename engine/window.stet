// The rectangle of the world that's ready to be shown. Each of its cells has an entry in the screen
// map, at its own position wrapped around the map's size, and holds one reference to its slot.

import ./display { entry_for, slot_in }
import ./geometry { Place, Rect, Side }
import ./hardware { Hardware, entry_bytes }
import ./tile_cache { Shortage, TileCache }
import ./video { Video }
import ./world { World }

pub type Window {
  pub readonly ready: Rect,
  hardware: Hardware,
  tiles: TileCache,
  entries: List<u8>,  // Scratch space, for the longest strip.
}

// Makes a window that has no columns yet, and will cover `view` once it has grown to the right.
pub fn Window.new(hardware: Hardware, world: World, view: Rect) -> Window {
  Window {
    ready: Rect { ..view, right: view.left },
    hardware,
    tiles: TileCache.new(hardware, world),
    entries: List.filled(max(hardware.map_columns, hardware.map_rows) * entry_bytes, u8(0)),
  }
}

// Lets go of every cell, and starts again as `new` does. The tiles stay in their slots as spares.
pub fn Window.restart(edit self, video: Video, view: Rect) {
  @release(video, @ready)
  @ready = Rect { ..view, right: view.left }
}

// Brings the animated tiles up to date. It has to come first in the frame's pause.
pub fn Window.begin_frame(edit self, world: World, edit video: Video, frame: Size) {
  @tiles.begin_frame(world, edit video, frame)
}

// Adds the next column or row on one side. A strip that can't be finished gives its references
// back, so there's never half of one to track. No transfer is wasted by that: the next try finds
// the tiles still in their slots and the entries still in the screen map.
pub fn Window.grow(edit self, world: World, edit video: Video, side: Side) fails Shortage {
  claim @ready
    == if succeeds { (old @ready).union((old @ready).strip_beyond(side)) } else { old @ready }

  strip = @ready.strip_beyond(side)
  grown = @ready.union(strip)
  if grown.width() > @hardware.map_columns or grown.height() > @hardware.map_rows {
    panic("the window would wrap around onto itself")
  }

  is_column = side is :left | :right
  length = if is_column { strip.height() } else { strip.width() }
  for at in 0..length {
    column = if is_column { strip.left } else { strip.left + at }
    row = if is_column { strip.top + at } else { strip.top }
    cell = world.cell(column, row)
    holder: ProofOnly<Place> = proof_only(Place { column, row })
    slot = @tiles.acquire(world, edit video, cell.tile, holder) catch shortage {
      @abandon_strip(proof_only(strip), at)
      fail shortage
    }

    @entries.store_le16(at * entry_bytes, entry_for(cell, slot))
  }

  if not send_strip(@hardware, edit video, strip, is_column, @entries[..length * entry_bytes]) {
    @abandon_strip(proof_only(strip), length)
    fail :time
  }

  @ready = grown
}

fn Window.abandon_strip(edit self, strip: ProofOnly<Rect>, length: Int) {
  for at in 0..length {
    slot = slot_in(@entries.load_le16(at * entry_bytes))
    @tiles.release(slot, proof_only(strip.place_number(at)))
  }
}

// Lets go of the cells outside `keep`, which has to overlap the window. It moves no bytes.
pub fn Window.shrink_to(edit self, video: Video, keep: Rect) {
  claim @ready == (old @ready).intersection(keep)

  if keep.contains(@ready) { return }

  kept = @ready.intersection(keep)
  @release(video, Rect { ..@ready, bottom: kept.top })
  @release(video, Rect { ..@ready, top: kept.bottom })
  @release(video, Rect { ..kept, left: @ready.left, right: kept.left })
  @release(video, Rect { ..kept, left: kept.right, right: @ready.right })
  @ready = kept
}

fn Window.release(edit self, video: Video, area: Rect) {
  if area.width() == 0 { return }

  first_column = area.left % @hardware.map_columns
  var map_row = area.top % @hardware.map_rows
  for _row in area.top..area.bottom {
    var map_column = first_column
    for _column in area.left..area.right {
      entry = video.memory.load_le16(@hardware.entry_address(map_column, map_row))
      @tiles.release(slot_in(entry), proof_only(Place { column: _column, row: _row }))
      map_column = if map_column + 1 == @hardware.map_columns { 0 } else { map_column + 1 }
    }

    map_row = if map_row + 1 == @hardware.map_rows { 0 } else { map_row + 1 }
  }
}

// Writes a strip's entries, in two parts if it crosses the screen map's edge. Returns whether
// they're all in place.
fn send_strip(
  hardware: Hardware,
  edit video: Video,
  strip: Rect,
  is_column: Bool,
  entries: [u8],
) -> Bool {
  map_column = strip.left % hardware.map_columns
  map_row = strip.top % hardware.map_rows
  (step, to_edge, wrapped) = if is_column {
    (hardware.map_columns, hardware.map_rows - map_row, hardware.entry_address(map_column, 0))
  } else {
    (1, hardware.map_columns - map_column, hardware.entry_address(0, map_row))
  }

  stride = step * entry_bytes
  split = min(to_edge * entry_bytes, entries.size)
  send_changes(edit video, hardware.entry_address(map_column, map_row), stride, entries[..split])
    and send_changes(edit video, wrapped, stride, entries[split..])
}

// Sends the entries from the first that's wrong in video memory to the last, or as many of those as
// fit in this pause. Returns whether none is left wrong.
fn send_changes(edit video: Video, address: Int, stride: Int, entries: [u8]) -> Bool {
  var first = 0, end = entries.size / entry_bytes
  while first < end and is_in_place(video, address, stride, entries, first) { first += 1 }
  while first < end and is_in_place(video, address, stride, entries, end - 1) { end -= 1 }
  if first == end { return true }

  stop = min(end, first + video.room() / entry_bytes)
  if stop == first { return false }

  changes = entries[first * entry_bytes..stop * entry_bytes]
  video.send(address + first * stride, stride, changes) and stop == end
}

fn is_in_place(video: Video, address: Int, stride: Int, entries: [u8], at: Int) -> Bool {
  video.memory.load_le16(address + at * stride) == entries.load_le16(at * entry_bytes)
}
