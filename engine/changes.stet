// Takes changes to the map between frames, and lands them in a pause.

part of streamer

// Why a change is refused.
pub type BadChange =
  | outside_world(column: Int, row: Int)
  | unknown_tile(column: Int, row: Int)
  | too_varied(Hotspot)

BadChange is Shown {
  fn text(self) -> Text {
    match self {
      :outside_world(column, row) => "the cell at column {column}, row {row} is outside the world"
      :unknown_tile(column, row) =>
        "the cell at column {column}, row {row} uses a tile that doesn't exist"
      :too_varied(hotspot) => "{hotspot}"
    }
  }
}

// Asks for some cells to change, all on one frame. Returns the change's number, which counts from
// 1, and it has landed once a frame's `landed` reaches that. If a place is listed twice, its last
// cell wins.
pub fn Streamer.change(edit self, cells: [NewCell]) -> Int fails BadChange {
  for new in cells {
    NewCell { column, row, cell } = new
    if not @world.bounds().includes(Place { column, row }) { fail :outside_world(column, row) }

    if cell.tile >= @world.tiles.size { fail :unknown_tile(column, row) }
  }

  change = change_of(cells)
  if new_hotspot(@world, @hardware, @backlog.planned, change) is some(hotspot) {
    fail :too_varied(hotspot)
  }

  @backlog.accept(change)
}

// No cell is on a dark screen, so every change lands. If one alters what has arrived of the view,
// that's gone over again, which costs no bytes for the cells that are still in place.
fn Streamer.land_in_the_dark(edit self) {
  if touches(@backlog.planned, @window.ready) {
    @window.restart(proof_only(@world), @video, @view())
  }

  @backlog.land_all(edit @world)
}

// Lands the changes that have no cell in the window.
fn Streamer.land_changes(edit self) {
  while @backlog.waiting.first() is some(change) and not touches(change, @window.ready) {
    @backlog.land_oldest(edit @world)
  }
}
