// Lemmas about the window, and about where the transfers of a strip land.

part of window

pub proof fn ready_cells_are_right(window: Window, world: World, memory: [u8]) {
  require window.is_sound(world, memory)
  claim shows(world, window.hardware, memory, window.ready, window.tiles.frame)

  prove every place: Place {
    if window.ready.has(place) {
      shows_cell(world, window.hardware, memory, place, window.tiles.frame)
    }
  } by {
    holder_has_picture(window.tiles, world, memory, place)
  }
}

proof fn holders_are_right(window: Window, world: World, memory: [u8]) {
  require window.is_sound_but_for_gaps(world, memory)
  claim every place: Place {
    if window.tiles.holders.has(place) {
      shows_cell(world, window.hardware, memory, place, window.tiles.frame)
    }
  } by {
    holder_has_picture(window.tiles, world, memory, place)
  }
}

// A cell that's as it was has the same entry, since its tile is pinned, and is in only one slot.
pub proof fn pins_keep_entries(
  window: Window,
  old_world: World,
  world: World,
  before: [u8],
  memory: [u8],
  area: Rect,
) {
  require window.is_sound_but_for_gaps(world, memory), window.has_pinned(old_world, before, area)
  require every place: Place {
    if area.has(place) { window.tiles.holders.has(place) }
  }

  claim keeps_entries(old_world, world, window.hardware, before, memory, area)
}

pub proof fn held_slots_are_kept(
  window: Window,
  old_world: World,
  world: World,
  before: [u8],
  memory: [u8],
  area: Rect,
) {
  require window.is_sound(world, memory), world.has_same_tiles_and_size(old_world)
  require window.holds_slots(old_world, world, before, area)
  require keeps_entries(old_world, world, window.hardware, before, memory, area)
  claim keeps_slots(old_world, window.hardware, before, memory, area, window.tiles.frame)

  prove every place: Place {
    if area.has(place) {
      window.tiles.is_in_use_as(pin_for(old_world, window.hardware, before, place))
    }
  }

  prove every entry: u16 { slot_in(entry) == entry % 1024 }
}

// The screen map is too small for a count of references to overflow.
proof fn few_holders(tiles: TileCache, hardware: Hardware, area: Rect) {
  require hardware.map_fits(area), every holder, _ in tiles.holders { area.has(holder) }
  claim tiles.holders.size() <= 1 << 30

  pigeonhole_in_range(
    tiles.holders.keys(),
    place => ((place.row - area.top) * 32_768) + (place.column - area.left),
    0,
    1 << 30,
  )
}

// Whether the words of a transfer are the entries of a strip's cells from `from` to `to`.
spec fn runs_along(
  hardware: Hardware,
  strip: Rect,
  from: Int,
  to: Int,
  address: Int,
  stride: Int,
) -> Bool {
  every at in from..to {
    hardware.address_of(strip.place_number(at)) == word_address(address, stride, at - from)
  }
}

// Such a transfer writes to those entries, and to no other part of the area and no slot.
proof fn part_of_strip(
  hardware: Hardware,
  area: Rect,
  strip: Rect,
  length: Int,
  from: Int,
  to: Int,
  address: Int,
  stride: Int,
) {
  require is_strip(strip, length), area.contains(strip), hardware.map_fits(area)
  require 0 <= from <= to <= length, stride >= 2
  require runs_along(hardware, strip, from, to, address, stride)
  claim is_inside(hardware.memory_bytes(), address, stride, to - from)
  claim every at in 0..hardware.slots * picture_bytes { misses(address, stride, to - from, at) }
  claim every place: Place {
    if strip.has(place) and from <= strip.number_of(place) < to {
      hardware.address_of(place) == word_address(address, stride, strip.number_of(place) - from)
    } else if area.has(place) {
      misses(address, stride, to - from, hardware.address_of(place))
        and misses(address, stride, to - from, hardware.address_of(place) + 1)
    }
  }

  prove every place: Place {
    if area.has(place) and not (strip.has(place) and from <= strip.number_of(place) < to) {
      every word in 0..to - from {
        (hardware.address_of(place) - word_address(address, stride, word)).abs() >= entry_bytes
      }
    }
  } by {
    prove every word in 0..to - from {
      (hardware.address_of(place) - word_address(address, stride, word)).abs() >= entry_bytes
    } by {
      entries_are_apart(hardware, area, place, strip.place_number(from + word))
    }
  }
}

proof fn part_of_transfer(address: Int, stride: Int, words: Int, first: Int, stop: Int) {
  require stride >= 2, 0 <= first <= stop <= words

  spec start = word_address(address, stride, first)
  claim every word in 0..stop - first {
    word_address(start, stride, word) == word_address(address, stride, first + word)
  }

  claim every word in 0..words {
    if first <= word < stop {
      word_address(address, stride, word) == word_address(start, stride, word - first)
    } else {
      misses(start, stride, stop - first, word_address(address, stride, word))
        and misses(start, stride, stop - first, word_address(address, stride, word) + 1)
    }
  }
}

proof fn still_names_slots(
  hardware: Hardware,
  before: [u8],
  after: [u8],
  address: Int,
  stride: Int,
  entries: [u8],
) {
  spec words = entries.size / entry_bytes

  require names_only_slots(hardware, before), before.size == after.size
  require address % 2 == 0, stride % 2 == 0
  require every word in 0..words {
    slot_in(entries.load_le16(word * entry_bytes)) < hardware.slots
  }

  require every word in 0..words {
    is_old_or_new(
      before,
      after,
      word_address(address, stride, word),
      entries.load_le16(word * entry_bytes),
    )
  }

  require every at in 0..after.size {
    if misses(address, stride, words, at) { after[at] == before[at] }
  }

  claim names_only_slots(hardware, after)
}
