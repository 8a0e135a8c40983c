// Changes cells inside the window. Meanwhile it has gaps, which are ready cells with no reference.

part of window

// The same as `is_sound`, except that a ready cell needn't hold a reference.
pub spec fn Window.is_sound_but_for_gaps(self, world: World, memory: [u8]) -> Bool {
  memory.size == @hardware.memory_bytes()
    and world.bounds().contains(@ready)
    and @tiles.matches(world, memory)
    and names_only_slots(@hardware, memory)
    and every place: Place {
      if @tiles.holders.has(place) {
        @ready.has(place)
          and entry_at(@hardware, memory, place)
            == entry_for(world.cell_at(place), @tiles.holders[place])
      }
    }
}

// Whether `memory` had an area's entries for `world`, and the slots that they named are pinned.
pub spec fn Window.has_pinned(self, world: World, memory: [u8], area: Rect) -> Bool {
  every place: Place {
    if area.has(place) { is_pinned_at(@tiles.pins, world, @hardware, memory, place) }
  }
}

pub spec fn is_pinned_at(
  pins: [Pin],
  world: World,
  hardware: Hardware,
  memory: [u8],
  place: Place,
) -> Bool {
  pin = pin_for(world, hardware, memory, place)
  pins.has(pin) and entry_at(hardware, memory, place) == entry_for(world.cell_at(place), pin.slot)
}

pub spec fn pin_for(world: World, hardware: Hardware, memory: [u8], place: Place) -> Pin {
  Pin { slot: slot_in(entry_at(hardware, memory, place)), tile: world.cell_at(place).tile }
}

// Whether the slots that an area had are pinned, or else its cells are all ready and unchanged.
pub spec fn Window.holds_slots(
  self,
  old_world: World,
  world: World,
  before: [u8],
  area: Rect,
) -> Bool {
  @has_pinned(old_world, before, area)
    or (@ready.contains(area) and has_same_cells(old_world, world, area))
}

pub spec fn has_same_cells(before: World, after: World, area: Rect) -> Bool {
  every place: Place {
    if area.has(place) { after.cell_at(place) == before.cell_at(place) }
  }
}

// Makes gaps of the places that aren't on screen. The tiles of the others are pinned, so that they
// keep their slots for the rest of the pause, whatever becomes of their cells.
pub fn Window.open(edit self, world: ProofOnly<World>, video: Video, gaps: [Place]) {
  proved require @is_sound(world, video.memory), @tiles.pins.is_empty()
  proved require gaps.all_distinct(gap => gap), every gap in gaps { @ready.has(gap) }
  claim never panics
  claim @is_sound_but_for_gaps(world, video.memory)
    and @has_same_frame(old self)
    and @ready == old @ready
  claim @has_gaps(gaps)
  claim every place: Place {
    if @tiles.holders.has(place) {
      is_pinned_at(@tiles.pins, world, @hardware, video.memory, place)
    }
  }

  claim @tiles.pins.size <= @hardware.slots
  claim every pin in @tiles.pins { appears(world, @ready, pin.tile) }

  @let_go(world, video, gaps)
  proof few_holders(@tiles, @hardware, @ready)
  prove every place: Place {
    if @tiles.holders.has(place) {
      @tiles.is_in_use_as(pin_for(world, @hardware, video.memory, place))
    }
  }

  prove every pin: Pin {
    if @tiles.is_in_use_as(pin) { appears(world, @ready, pin.tile) }
  }

  @tiles.pin_those_in_use()
}

pub fn Window.let_go(edit self, world: ProofOnly<World>, video: Video, places: [Place]) {
  proved require @is_sound_but_for_gaps(world, video.memory)
  proved require places.all_distinct(place => place),
    every place in places { @tiles.holders.has(place) }
  claim never panics
  claim @is_sound_but_for_gaps(world, video.memory)
    and @has_same_frame_and_pins(old self)
    and @ready == old @ready
  claim every place: Place {
    @tiles.holders.has(place) == ((old @tiles).holders.has(place) and not places.has(place))
  }

  for _done, place in places {
    invariant @only_let_go(old self)
    invariant every other: Place {
      @tiles.holders.get(other)
        == if places[.._done].has(other) { none } else { (old @tiles).holders.get(other) }
    }

    @release(video, place.rect())
  }
}

// Loads and pins some tiles. Returns whether they're all there.
pub fn Window.pin_all(edit self, world: World, edit video: Video, tiles: [u32]) -> Bool {
  proved require @is_sound_but_for_gaps(world, video.memory),
    @tiles.pins.size + tiles.size <= 1 << 31
  proved require every tile in tiles { tile < world.tiles.size }
  claim never panics
  claim @is_sound_but_for_gaps(world, video.memory) and video.is_later_in_pause(old video)
  claim @has_same_frame(old self) and @ready == old @ready and @tiles.only_pinned(old @tiles)
  claim if result {
    every tile in tiles { is_pinned(@tiles.pins, tile) }
  }

  proof few_holders(@tiles, @hardware, @ready)
  @tiles.pin_all(world, edit video, tiles) catch _ { return false }
  true
}

pub fn Window.unpin(edit self, count: Size) {
  proved require count <= @tiles.pins.size

  @tiles.unpin(count)
}

// Fills some gaps all at once. Their tiles have to be pinned, and their entries to fit in the
// pause.
pub fn Window.repaint(edit self, world: World, edit video: Video, places: [Place]) {
  proved require @is_sound_but_for_gaps(world, video.memory),
    video.setup_cost == @hardware.setup_cost
  proved require video.spent + cost_from(@hardware, places, 0) <= video.allowance
  proved require places.size <= 1 << 30, places.all_distinct(place => place)
  proved require every place in places {
    @ready.has(place)
      and not @tiles.holders.has(place)
      and is_pinned(@tiles.pins, world.cell_at(place).tile)
  }

  claim never panics
  claim @is_sound_but_for_gaps(world, video.memory) and video.is_later_in_pause(old video)
  claim @has_same_frame_and_pins(old self) and @ready == old @ready
  claim every place: Place {
    @tiles.holders.has(place) == ((old @tiles).holders.has(place) or places.has(place))
  }

  var entries = List.filled(places.size * entry_bytes, u8(0))
  for at, place in places {
    invariant @tiles.matches(world, video.memory) and @tiles.has_same_frame_and_pins(old @tiles)
    invariant entries.size == places.size * entry_bytes
    invariant every done in 0..at {
      @tiles.holders.has(places[done])
        and entries.load_le16(done * entry_bytes)
          == entry_for(world.cell_at(places[done]), @tiles.holders[places[done]])
    }

    invariant every other: Place {
      places[..at].has(other) or @tiles.holders.get(other) == (old @tiles).holders.get(other)
    }

    cell = world.cell(place.column, place.row)
    prove every holder, _ in @tiles.holders { @ready.has(holder) }
    proof few_holders(@tiles, @hardware, @ready)
    slot = @tiles.share(cell.tile, proof_only(place))
    entries.store_le16(at * entry_bytes, entry_for(cell, slot))
  }

  send_runs(@hardware, edit video, places, entries, proof_only(@ready))
  proof map_is_ignored(@tiles, world, old video.memory, video.memory)
}

// Fills the gaps that `open` made. If it can't, the window shrinks to `view`, which has none.
pub fn Window.close(edit self, world: World, edit video: Video, gaps: [Place], view: Rect) {
  proved require @is_sound_but_for_gaps(world, video.memory),
    @ready.contains(view),
    can_cover(@hardware, world, view)
  proved require gaps.size <= 1 << 30, gaps.all_distinct(gap => gap)
  proved require every gap in gaps { @ready.has(gap) and not view.has(gap) }
  proved require @has_gaps(gaps)
  claim never panics
  claim @is_sound(world, video.memory)
    and @has_same_frame_and_pins(old self)
    and video.is_later_in_pause(old video)
  claim every place: Place {
    if (old @tiles).holders.has(place) {
      entry_at(@hardware, video.memory, place) == entry_at(@hardware, old video.memory, place)
        and shows_cell(world, @hardware, video.memory, place, @tiles.frame)
    }
  }

  claim @ready == old @ready
    or (@ready == view
      and (not video.has_time_for_a_tile()
        or is_crowded(world, @hardware, old @ready, @tiles.pins)))

  for at, gap in gaps {
    invariant @ready == old @ready and @has_gaps(gaps[at..])
    invariant every place: Place {
      if (old @tiles).holders.has(place) {
        @tiles.holders.has(place)
          and entry_at(@hardware, video.memory, place)
            == entry_at(@hardware, old video.memory, place)
      }
    }

    if not @fill(world, edit video, gap) {
      proof holders_are_right(self, world, video.memory)
      @retreat(proof_only(world), video, gaps[at..], view)
      return
    }
  }

  proof holders_are_right(self, world, video.memory)
}

pub spec fn Window.has_gaps(self, gaps: [Place]) -> Bool {
  every place: Place {
    @tiles.holders.has(place) == (@ready.has(place) and not gaps.has(place))
  }
}

// Returns whether there was time and room to.
fn Window.fill(edit self, world: World, edit video: Video, gap: Place) -> Bool {
  proved require @is_sound_but_for_gaps(world, video.memory),
    @ready.has(gap),
    not @tiles.holders.has(gap)
  claim never panics
  claim @is_sound_but_for_gaps(world, video.memory)
    and @has_same_frame_and_pins(old self)
    and video.is_later_in_pause(old video)
  claim @ready == old @ready and @tiles.holders.has(gap) == result
  claim every place: Place {
    if @ready.has(place) and place != gap {
      @tiles.holders.get(place) == (old @tiles).holders.get(place)
        and entry_at(@hardware, video.memory, place) == entry_at(@hardware, old video.memory, place)
    }
  }

  claim result
    or not video.has_time_for_a_tile()
    or is_crowded(world, @hardware, @ready, @tiles.pins)

  cell = world.cell(gap.column, gap.row)
  proof few_holders(@tiles, @hardware, @ready)
  slot = @tiles.acquire(world, edit video, cell.tile, proof_only(gap)) catch _shortage {
    proof if _shortage is :room {
      no_room_is_too_varied(@tiles, world, @hardware, video.memory, gap, @ready)
    }

    prove has_same_entries(@hardware, old video.memory, video.memory, @ready)
    return false
  }

  spec loaded = video.memory
  prove has_same_entries(@hardware, old video.memory, loaded, @ready)
  var entry = [u8(0); entry_bytes]
  entry.store_le16(0, entry_for(cell, slot))
  is_sent = send_strip(@hardware, edit video, gap.rect(), false, entry, proof_only(@ready))
  proof map_is_ignored(@tiles, world, loaded, video.memory)
  if not is_sent { @tiles.release(slot, proof_only(gap)) }
  is_sent
}

// Does what `shrink_to` does, for a window that has gaps.
fn Window.retreat(edit self, world: ProofOnly<World>, video: Video, gaps: [Place], view: Rect) {
  proved require @is_sound_but_for_gaps(world, video.memory),
    @ready.contains(view),
    can_cover(@hardware, world, view)
  proved require @has_gaps(gaps), gaps.size <= 1 << 30, every gap in gaps { not view.has(gap) }
  claim never panics
  claim @is_sound(world, video.memory) and @has_same_frame_and_pins(old self) and @ready == view

  unfilled = Set.of(gaps)
  outside = @ready.places().filter(place => not view.includes(place) and not unfilled.has(place))
  @let_go(world, video, outside)
  @ready = view
}
