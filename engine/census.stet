// Clears most of a map for a change without counting any view, by the shortcut in nearby.stet.
// Unlike the survey, it reads only the chunks that it's asked about, so its time doesn't depend on
// the map's size.

import ./geometry { Rect }
import ./hardware { Hardware }
import ./nearby { TileSet, tiles_in }
import ./world { Change, World, chunk_size }

// Returns the areas that may have a view that's too varied once both changes are made, in order.
pub fn in_doubt(
  world: World,
  hardware: Hardware,
  earlier: Change,
  change: Change,
  areas: [Rect],
) -> List<Rect> {
  var census = Census { world, hardware, nearby: TileSet.new(world), in_chunk: TileSet.new(world) }
  census.add(earlier)
  census.add(change)

  // In the map's order, most of what an area needs was looked up a moment ago.
  var doubts = Set<Rect>()
  for area in areas.sorted_by(area => (area.top / chunk_size, area.left)) {
    if not census.clears(area) { doubts.add(area) }
  }

  areas.filter(area => doubts.has(area))
}

// A position is a chunk's place in the map, counting row by row.
type Census {
  world: read World,
  hardware: Hardware,

  // The tiles that changes bring to each position. Those that they replace are still counted.
  added: Map<Int, List<u32>> = Map(),

  // What's known so far: each stored chunk's tiles, and whether each position's views surely fit.
  stored: Map<u32, List<u32>> = Map(),
  verdicts: Map<Int, Bool> = Map(),

  // Scratch space.
  nearby: TileSet,
  in_chunk: TileSet,
}

fn Census.add(edit self, change: Change) {
  for place, cell in change {
    position = place.row / chunk_size * @world.chunks_across + place.column / chunk_size
    @added.get_or_insert(position, []).push_unique(cell.tile)
  }
}

// Whether every view inside an area surely fits.
fn Census.clears(edit self, area: Rect) -> Bool {
  for top in area.top / chunk_size..=(area.bottom - @hardware.screen_rows) / chunk_size {
    for left in area.left / chunk_size..=(area.right - @hardware.screen_columns) / chunk_size {
      if not @clears_chunk(left, top) { return false }
    }
  }

  true
}

// The same, for the views that start in one chunk, whose column and row are in chunks.
fn Census.clears_chunk(edit self, left: Int, top: Int) -> Bool {
  across = @world.chunks_across
  if @verdicts.get(top * across + left) is some(verdict) { return verdict }

  @nearby.gather_nearby(@world, @hardware, left, top, (edit nearby, position) => {
    chunk = @world.map[position]
    nearby.extend(
      @stored.get_or_insert_by(chunk, () => tiles_in(@world, @world.chunks[chunk], edit @in_chunk))
    )
    if @added.get(position) is some(tiles) { nearby.extend(tiles) }
  })

  verdict = @nearby.fits_at_once(@world, @hardware)
  @verdicts[top * across + left] = verdict
  verdict
}
