// Writes scattered entries of the screen map, with one transfer for each run of them in a row.

import ./display { entry_at, names_only_slots, slot_in }
import ./geometry { Place, Rect }
import ./hardware { Hardware, entries_are_apart, entry_bytes }
import ./video { Video, same_bytes }
import ./world { picture_bytes }

// Puts places in the order that gives the fewest runs. It isn't the world's, as the map wraps.
pub fn in_map_order(hardware: Hardware, places: [Place]) -> List<Place> {
  claim never panics
  claim is_permutation(result, places)

  places.sorted_by(place => hardware.address_for(place))
}

fn ends_run(hardware: Hardware, places: [Place], at: Int) -> Bool {
  proved require 0 <= at < places.size
  claim never panics
  claim result == is_last_of_run(hardware, places, at)

  next = places.get(at + 1) else return true
  next.column % hardware.map_columns == 0
    or hardware.address_for(next) != hardware.address_for(places[at]) + entry_bytes
}

spec fn is_last_of_run(hardware: Hardware, places: [Place], at: Int) -> Bool {
  not (0 <= at < places.size - 1
    and places[at + 1].column % hardware.map_columns != 0
    and hardware.address_of(places[at + 1]) == hardware.address_of(places[at]) + 2)
}

// The bytes for the entries from `at` on, and for each run that ends among them.
pub spec fn cost_from(hardware: Hardware, places: [Place], at: Int) -> Int {
  claim result >= 0
  decreases places.size - at

  if at >= places.size { return 0 }
  setup = if is_last_of_run(hardware, places, at) { hardware.setup_cost } else { 0 }
  2 + setup + cost_from(hardware, places, at + 1)
}

// How many bytes of a pause `send_runs` takes.
pub fn cost_of_runs(hardware: Hardware, places: [Place]) -> Int {
  proved require places.size <= 1 << 30
  claim never panics
  claim result == cost_from(hardware, places, 0) and result <= 1 << 47

  var cost = 0
  for at in 0..places.size {
    cost += entry_bytes
    if ends_run(hardware, places, at) { cost += hardware.setup_cost }
  }

  cost
}

// Writes an entry for each place. They're all in `area`, whose other entries are left alone.
pub fn send_runs(
  hardware: Hardware,
  edit video: Video,
  places: [Place],
  entries: [u8],
  area: ProofOnly<Rect>,
) {
  proved require video.memory.size == hardware.memory_bytes(),
    video.setup_cost == hardware.setup_cost
  proved require hardware.map_fits(area), every place in places { area.has(place) }
  proved require places.all_distinct(place => place), entries.size == places.size * entry_bytes
  proved require video.spent + cost_from(hardware, places, 0) <= video.allowance
  proved require names_only_slots(hardware, video.memory)
  proved require every at in 0..places.size {
    slot_in(entries.load_le16(at * entry_bytes)) < hardware.slots
  }

  claim never panics
  claim video.is_later_in_pause(old video) and names_only_slots(hardware, video.memory)
  claim same_bytes(old video.memory, video.memory, 0, hardware.slots * picture_bytes)
  claim every at in 0..places.size {
    entry_at(hardware, video.memory, places[at]) == entries.load_le16(at * entry_bytes)
  }

  claim every place: Place {
    if area.has(place) and not places.has(place) {
      entry_at(hardware, video.memory, place) == entry_at(hardware, old video.memory, place)
    }
  }

  // The area fits in the screen map, so no two of its places share an entry.
  prove every a: Place {
    every b: Place {
      if area.has(a) and area.has(b) and a != b { hardware.address_of(a) != hardware.address_of(b) }
    }
  } by {
    entries_are_apart(hardware, area, a, b)  // They wrap to different rows or columns.
  }

  var start = 0
  for at in 0..places.size {
    invariant video.is_later_in_pause(old video) and names_only_slots(hardware, video.memory)
    invariant 0 <= start <= at and (at < places.size or start == at)
    invariant video.spent + (at - start) * 2 + cost_from(hardware, places, at) <= video.allowance
    invariant at == places.size or is_run(hardware, places, start, at + 1)
    invariant every sent in 0..start {
      entry_at(hardware, video.memory, places[sent]) == entries.load_le16(sent * entry_bytes)
    }

    if not ends_run(hardware, places, at) { continue }

    send_run(hardware, edit video, places, entries, start, at + 1)
    start = at + 1
  }
}

spec fn is_run(hardware: Hardware, places: [Place], start: Int, end: Int) -> Bool {
  0 <= start < end <= places.size and every at in start..end {
    hardware.address_of(places[at]) == hardware.address_of(places[start]) + (at - start) * 2
  }
}

fn send_run(
  hardware: Hardware,
  edit video: Video,
  places: [Place],
  entries: [u8],
  start: Int,
  end: Int,
) {
  proved require video.memory.size == hardware.memory_bytes()
  proved require is_run(hardware, places, start, end), entries.size == places.size * entry_bytes
  proved require video.spent + video.setup_cost + (end - start) * 2 <= video.allowance
  claim never panics
  claim video.is_later_in_pause(old video)
  claim video.spent == old video.spent + video.setup_cost + (end - start) * 2
  claim same_bytes(old video.memory, video.memory, 0, hardware.slots * picture_bytes)
  claim every at in start..end {
    entry_at(hardware, video.memory, places[at]) == entries.load_le16(at * entry_bytes)
  }

  claim every place: Place {
    entry_at(hardware, video.memory, place) == entry_at(hardware, old video.memory, place)
      or any at in start..end {
        hardware.address_of(places[at]) == hardware.address_of(place)
      }
  }

  address = hardware.address_for(places[start])
  spec beyond = address + (end - start) * 2
  if not video.send(address, entry_bytes, entries[start * entry_bytes..end * entry_bytes]) {
    panic("the pause has time for every run")
  }

  prove same_bytes(old video.memory, video.memory, 0, address)
  prove same_bytes(old video.memory, video.memory, beyond, video.memory.size)  // And after the run.

  prove every place: Place {
    if address <= hardware.address_of(place) < beyond {
      hardware.address_of(places[start + (hardware.address_of(place) - address) / 2])
        == hardware.address_of(place)
    }
  }
}
