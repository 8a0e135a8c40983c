// Shares each pause between the caller's sprites and the streamer. Only the water on screen comes
// before the sprites, until they give way. waits.stet says when that is.

part of streamer

// `whole` is the budget and any extra bytes, and `wanted` is what the sprites want of that.
data Share { whole: Size, wanted: u32, gives_way: Bool }

fn Streamer.share_of_pause(self, course: Course, extra_bytes: u32, wanted: u32) -> Share {
  proved require course.is_in_range()

  whole = Int(@hardware.budget) + extra_bytes
  Share { whole, wanted, gives_way: @waits.sprites_give_way(course) }
}

// The bytes that the streamer can count on.
fn Share.for_streamer(self) -> Size {
  if @gives_way { @whole } else { @whole - min(@wanted, @whole) }
}

// The bytes that the sprites get, once the streamer has spent its part of the pause.
fn Share.for_sprites(self, video: Video) -> Int {
  if @gives_way { min(@wanted, @whole - video.spent) } else { @whole - video.allowance }
}

// Starts the next frame's pause, and redraws the water that's due. The streamer is allowed its
// share, or more if the water on screen needs it.
fn Streamer.begin_pause(edit self, share: Share) {
  bytes = share.for_streamer()
  allowance = max(bytes, @shed_water(bytes))
  number = @frames
  @frames = Size.of(number + 1) else out_of_frame_numbers()
  @video.begin_pause(allowance)
  @window.begin_frame(@world, edit @video, number)
  @waits.begin_pause(@is_time_left_for_a_tile(number))
}

// Returns the bytes that the coming pause needs for water. If that would be more than is `left`, it
// first lets go of every cell that's off screen. Taking back those that aren't stale costs no
// bytes.
fn Streamer.shed_water(edit self, left: Size) -> Int {
  claim never panics
  claim identical(self, Streamer { ..old self, window: @window }) and @window.tiles.pins.is_empty()
  claim @is_lit() == (old self).is_lit()
  claim if @is_lit() {
    @window.ready == old @window.ready or @window.ready == @view()
  }

  claim result == @window.redraw_cost(@frames) and result <= @hardware.budget
  claim result <= left or @owes_water(result)

  @window.unpin(0)
  if @window.redraw_cost(@frames) > left {
    view = @view()
    if @is_lit() {
      @window.shrink_to(proof_only(@world), @video, view)
      proof stale_slots_are_due(@window.tiles, @world, @hardware, @video.memory, view, @frames)
    } else {
      @window.restart(proof_only(@world), @video, view)
      prove @window.tiles.holders.is_empty()
    }
  }

  @window.redraw_cost(@frames)
}

// Whether the water on screen needs some bytes of the coming pause.
spec fn Streamer.owes_water(self, bytes: Int) -> Bool {
  @is_lit() and is_owed_to_water(@world, @hardware, @view(), @frames, bytes)
}

// Whether the sprites and the water on screen have left time for a tile, once a frame's water has
// been redrawn. They have if some of that was off screen.
fn Streamer.is_time_left_for_a_tile(self, frame: Size) -> Bool {
  claim never panics
  claim terminates

  if @video.has_time_for_a_tile() { return true }
  if @video.spent == 0 { return false }

  var due = Set<u32>()
  if @is_lit() {
    for place in @view().places() {
      tile = @world.cell(place.column, place.row).tile
      if @world.tiles[tile].is_animated() and frame % @world.tiles[tile].period == 0 {
        due.add(tile)
      }
    }
  }

  @video.transfers.size > due.size
}
