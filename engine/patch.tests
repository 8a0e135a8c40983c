import ./world { Cell, Tile }

// Tiles 2 and 3 are animated, and (0, 3) has tile 3.
fn pool() -> World {
  tiles = [1, 1, 2, 2].map(count => Tile { pictures: List.filled(count, [u8(0); 32]) })
  World.from_cells(tiles, 1, 1, (x, y) => Cell { tile: if (x, y) == (0, 3) { 3 } else { 0 } })
}

// The corners (8, 0) and (0, 3) are in neither view.
const diagonal = Screen {
  before: Rect { left: 0, top: 0, right: 8, bottom: 3 },
  after: Rect { left: 1, top: 1, right: 9, bottom: 4 },
}

fn top_row(tiles: [u32]) -> Patch {
  var change = Map<Place, Cell>()
  for column, tile in tiles { change[Place { column, row: 0 }] = Cell { tile } }
  Patch.of(pool(), Hardware {}, change, diagonal)
}

test "cells that the map already has are written only if that's cheaper" {
  expect top_row([0, 0, 0]).cost == 0
  expect top_row([0, 1, 0]).cost == 8 + 2
  expect top_row([1, 0, 1]).cost == 8 + 6
}

test "the corners of a diagonal move take no time or room" {
  patch = top_row([0, 0, 0, 0, 0, 0, 0, 1, 2])
  expect patch.cost == 10 and patch.tiles == [1]
  expect patch.obstacle(pool(), Hardware { slots: 2, budget: 40 }, diagonal, 10) is none
}

test "room comes before time, which includes the water" {
  patch = top_row([1, 2])
  expect patch.obstacle(pool(), Hardware { slots: 2 }, diagonal, 0) == :room
  expect patch.obstacle(pool(), Hardware { budget: 79 }, diagonal, 999) == :room
  expect patch.obstacle(pool(), Hardware { slots: 3 }, diagonal, 51) == :time
  expect patch.obstacle(pool(), Hardware { slots: 3 }, diagonal, 52) is none
}
