// Lemmas about where a cell is stored, and what else may use it.

part of world

spec fn World.has_path(self, path: CellPath) -> Bool {
  0 <= path.in_map < @map.size and 0 <= path.in_chunk < 64 and 0 <= path.in_block < 4
}

spec fn World.cell_by(self, path: CellPath) -> Cell {
  require @has_path(path)

  @blocks[@chunks[@map[path.in_map]][path.in_chunk]][path.in_block]
}

spec fn World.path_to(self, place: Place) -> CellPath {
  CellPath {
    in_map: Int.of(place.row / 16 * @chunks_across + place.column / 16) else 0,
    in_chunk: place.row % 16 / 2 * 8 + place.column % 16 / 2,
    in_block: place.row % 2 * 2 + place.column % 2,
  }
}

proof fn path_leads_there(world: World, place: Place) {
  require world.bounds().has(place)
  claim world.has_path(world.path_to(place))
  claim world.cell_by(world.path_to(place)) == world.cell_at(place)
}

proof fn used_twice_in_all(chunks: [Chunk], a: Int, in_a: Int, b: Int, in_b: Int) {
  require 0 <= a < chunks.size, 0 <= b < chunks.size, 0 <= in_a < 64, 0 <= in_b < 64
  claim if (a != b or in_a != in_b) and chunks[a][in_a] == chunks[b][in_b] {
    uses_in_all(chunks, chunks[b][in_b]) >= 2
  }
}
