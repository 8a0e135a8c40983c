// Changes cells inside the window. Meanwhile it has gaps, which are ready cells with no reference.

part of window

// Makes gaps of the places that aren't on screen. The tiles of the others are pinned, so that they
// keep their slots for the rest of the pause, whatever becomes of their cells.
pub fn Window.open(edit self, world: ProofOnly<World>, video: Video, gaps: [Place]) {
  @let_go(world, video, gaps)
  @tiles.pin_those_in_use()
}

pub fn Window.let_go(edit self, world: ProofOnly<World>, video: Video, places: [Place]) {
  for place in places { @release(video, place.rect()) }
}

// Loads and pins some tiles. Returns whether they're all there.
pub fn Window.pin_all(edit self, world: World, edit video: Video, tiles: [u32]) -> Bool {
  @tiles.pin_all(world, edit video, tiles) catch _ { return false }
  true
}

pub fn Window.unpin(edit self, count: Size) { @tiles.unpin(count) }

// Fills some gaps all at once. Their tiles have to be pinned, and their entries to fit in the
// pause.
pub fn Window.repaint(edit self, world: World, edit video: Video, places: [Place]) {
  var entries = List.filled(places.size * entry_bytes, u8(0))
  for at, place in places {
    cell = world.cell(place.column, place.row)
    slot = @tiles.share(cell.tile, proof_only(place))
    entries.store_le16(at * entry_bytes, entry_for(cell, slot))
  }

  send_runs(@hardware, edit video, places, entries)
}

// Fills the gaps that `open` made. If it can't, the window shrinks to `view`, which has none.
pub fn Window.close(edit self, world: World, edit video: Video, gaps: [Place], view: Rect) {
  for at, gap in gaps {
    @fill(world, edit video, gap) catch _ {
      left_open = Set.of(gaps[at..])
      outside =
        @ready.places().filter(place => not view.includes(place) and not left_open.has(place))
      @let_go(proof_only(world), video, outside)
      @ready = view
      return
    }
  }
}

fn Window.fill(edit self, world: World, edit video: Video, gap: Place) fails Shortage {
  cell = world.cell(gap.column, gap.row)
  slot = @tiles.acquire(world, edit video, cell.tile, proof_only(gap))
  entry = entry_for(cell, slot).le_bytes()
  if not send_strip(@hardware, edit video, gap.rect(), false, entry, proof_only(@ready)) {
    @tiles.release(slot, proof_only(gap))
    fail :time
  }
}
