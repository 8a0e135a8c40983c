// Takes changes to the map between frames, and lands them in a pause.

part of streamer

// Why a change is refused.
pub type BadChange =
  | outside_world(column: Int, row: Int)
  | unknown_tile(column: Int, row: Int)
  | too_varied(Hotspot)

BadChange is Shown {
  fn text(self) -> Text {
    match self {
      :outside_world(column, row) => "the cell at column {column}, row {row} is outside the world"
      :unknown_tile(column, row) =>
        "the cell at column {column}, row {row} uses a tile that doesn't exist"
      :too_varied(hotspot) => "{hotspot}"
    }
  }
}

// Asks for some cells to change, all on one frame. Returns the change's number, which counts from
// 1, and it has landed once a frame's `landed` reaches that. If a place is listed twice, its last
// cell wins.
pub fn Streamer.change(edit self, cells: [NewCell]) -> Int fails BadChange {
  // Asking changes nothing but the backlog, whose newest change has each place's last cell.
  claim identical(self, Streamer { ..old self, backlog: @backlog })
  claim if succeeds {
    result == old @backlog.landed + old @backlog.waiting.size + 1
      and @backlog.landed == old @backlog.landed
      and @backlog.waiting.items().last() is some(newest)
      and identical(@backlog.waiting.items(), old @backlog.waiting.items() + [newest])
      and every place: Place { newest.get(place) == last_for(cells, place) }
  } else {
    identical(self, old self)
  }

  // The first cell whose place or tile doesn't exist is the one that's blamed.
  claim match cells.first_where(new => fault_in(old @world, new) is not none) {
    some(new) => fails reason and reason == fault_in(old @world, new)
    none => succeeds or fails :too_varied(_)
  }

  for new in cells {
    NewCell { column, row, cell } = new
    if not @world.bounds().includes(Place { column, row }) { fail :outside_world(column, row) }

    if cell.tile >= @world.tiles.size { fail :unknown_tile(column, row) }
  }

  change = change_of(cells)
  if new_hotspot(@world, @hardware, @backlog.planned, change) is some(hotspot) {
    fail :too_varied(hotspot)
  }

  // A view that's loading has to go on fitting. The proof that it loads rests on this count of it,
  // since `new_hotspot` is only tested.
  coming = if @is_lit() { Map() } else { @view_after(change) }
  if not @is_lit() and hotspot_at(@world, coming, @hardware, @camera) is some(hotspot) {
    fail :too_varied(hotspot)
  }

  spec view = @view()
  number = @backlog.accept(@world, change)
  proof if not @window.ready.contains(view) {
    only_its_cells_count(@world, coming, @backlog.planned, @hardware, view)
  }

  number
}

spec fn fault_in(world: World, new: NewCell) -> BadChange? {
  if not (0 <= new.column < world.chunks_across * 16 and 0 <= new.row < world.chunks_down * 16) {
    BadChange.outside_world(new.column, new.row)
  } else if new.cell.tile >= world.tiles.size {
    BadChange.unknown_tile(new.column, new.row)
  } else {
    none
  }
}

// The view's cells, with the waiting changes made and then one more.
fn Streamer.view_after(self, change: Change) -> Change {
  proved require @world.allows(change)
  claim @world.allows(result)
  claim every place: Place {
    if @view().has(place) {
      result.get(place) == (change.get(place) else @world.cell_after(@backlog.planned, place))
    }
  }

  var cells = Map<Place, Cell>()
  for place in @view().places() {
    cells[place] = change.get(place) else @world.cell_with(@backlog.planned, place)
  }

  cells
}

// No cell is on a dark screen, so every change lands. If one alters what has arrived of the view,
// that's gone over again, which costs no bytes for the cells that are still in place.
fn Streamer.land_in_the_dark(edit self) {
  proved require not @is_lit()
  claim never panics
  claim terminates
  claim @is_later_in_pause(old self) and @camera == old @camera and not @is_lit()

  if @backlog.is_empty() or @waits.changes_give_way() { return }

  view = @view()
  if touches(@backlog.planned, @window.ready) { @window.restart(proof_only(@world), @video, view) }

  @backlog.land_all(edit @world)
  proof as_it_would_be(@world, old @world, old @backlog.planned, @hardware, view)
  proof as_it_would_be(@world, @world, @backlog.planned, @hardware, view)
}

// While the target is at the camera, even a change that's stuck for time gets its tiles.
fn gets_tiles_meanwhile(course: Course, stuck: Stuck?) -> Bool {
  course.move == no_move and stuck == :time
}

// Whether the coming pause will have a change to spend time on, going by the cells that are ready.
fn Streamer.has_change_to_serve(self, course: Course, allowance: Int) -> Bool {
  proved require @is_lit(), @is_on(course)
  claim never panics

  for change in @backlog.waiting {
    after = @hardware.view_at(@camera.plus(course.safe_move(@window.ready)))
    screen = Screen { before: @view(), after }
    patch = Patch.of(@world, @hardware, change, screen)
    if patch.places.is_empty() { continue }

    stuck = patch.obstacle(@world, @hardware, screen, allowance)
    return stuck is none or gets_tiles_meanwhile(course, stuck)
  }

  false
}

// Lands what it can, once the camera has made its move across `way`.
fn Streamer.land_changes(edit self, screen: Screen, way: Rect) -> Stuck? {
  proved require @window.tiles.pins.is_empty(), screen.after == @view()
  proved require @window.ready.contains(way), way.contains(screen.bounds())
  claim never panics
  claim terminates
  claim @is_later_in_pause(old self) and @camera == old @camera and @is_lit()
  claim has_left_sound(old @world, @world, old @window, @window, old @video, @video, screen, way)

  proof ready_cells_are_right(@window, @world, @video.memory)
  if @backlog.is_empty() or @waits.changes_give_way() { return none }

  stuck = land(edit @backlog, edit @world, edit @window, edit @video, screen, way)
  if stuck is none and not @backlog.is_empty() and @waits.is_starved() { :time } else { stuck }
}

// Loads what it can of the oldest change's tiles. They're pinned, so the border can't evict them.
fn Streamer.stock_tiles(edit self) {
  proved require @is_lit(), @window.tiles.pins.size <= @hardware.slots
  claim never panics
  claim terminates
  claim identical(self, Streamer { ..old self, window: @window, video: @video })
  claim @video.is_later_in_pause(old @video) and @window.ready == old @window.ready
  claim @window.tiles.only_pinned(old @window.tiles)
  claim has_same_entries(@hardware, old @video.memory, @video.memory, @window.ready)

  change = @backlog.waiting.first() else return
  patch = Patch.of(@world, @hardware, change, Screen { before: @view(), after: @view() })
  _ = @window.pin_all(@world, edit @video, @window.tiles.longest_lasting_first(@world, patch.tiles))
}
