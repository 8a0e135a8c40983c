// Takes changes to the map between frames, and lands them in a pause.

part of streamer

// Why a change is refused.
pub type BadChange =
  | outside_world(column: Int, row: Int)
  | unknown_tile(column: Int, row: Int)
  | too_varied(Hotspot)

BadChange is Shown {
  fn text(self) -> Text {
    match self {
      :outside_world(column, row) => "the cell at column {column}, row {row} is outside the world"
      :unknown_tile(column, row) =>
        "the cell at column {column}, row {row} uses a tile that doesn't exist"
      :too_varied(hotspot) => "{hotspot}"
    }
  }
}

// Asks for some cells to change, all on one frame. Returns the change's number, which counts from
// 1, and it has landed once a frame's `landed` reaches that. If a place is listed twice, its last
// cell wins.
pub fn Streamer.change(edit self, cells: [NewCell]) -> Int fails BadChange {
  for new in cells {
    NewCell { column, row, cell } = new
    if not @world.bounds().includes(Place { column, row }) { fail :outside_world(column, row) }

    if cell.tile >= @world.tiles.size { fail :unknown_tile(column, row) }
  }

  change = change_of(cells)
  if new_hotspot(@world, @hardware, @backlog.planned, change) is some(hotspot) {
    fail :too_varied(hotspot)
  }

  @backlog.accept(change)
}

// Cells that change on every frame while the camera waits for them might never all arrive. So once
// it has waited a pause for each tile and entry of a view, no change lands until it has got on.
fn Streamer.is_overdue(self) -> Bool {
  @frames - @waiting_since > 2 * (@hardware.screen_columns + 1) * (@hardware.screen_rows + 1)
}

// No cell is on a dark screen, so every change lands. If one alters what has arrived of the view,
// that's gone over again, which costs no bytes for the cells that are still in place.
fn Streamer.land_in_the_dark(edit self) {
  if @backlog.is_empty() or @is_overdue() { return }

  if touches(@backlog.planned, @window.ready) {
    @window.restart(proof_only(@world), @video, @view())
  }

  @backlog.land_all(edit @world)
}

// Whether the coming pause will have a change to spend time on, going by the cells that are ready.
fn Streamer.has_change_to_serve(self, course: Course, allowance: Int) -> Bool {
  for change in @backlog.waiting {
    after = @hardware.view_at(@camera.plus(course.safe_move(@window.ready)))
    screen = Screen { before: @view(), after }
    patch = Patch.of(@world, @hardware, change, screen)
    if patch.places.is_empty() { continue }

    return patch.obstacle(@world, @hardware, screen, allowance) is none
  }

  false
}

// Lands what it can, once the camera has made its move from the view `from`.
fn Streamer.land_changes(edit self, from: Rect, was_lit: Bool) -> Stuck? {
  if @backlog.is_empty() or @is_overdue() { return none }

  screen = Screen { before: if was_lit { from } else { @view() }, after: @view() }
  way = from.union(@view())
  land(edit @backlog, edit @world, edit @window, edit @video, screen, way)
}
