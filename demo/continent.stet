// Makes up a continent for the demo: a lapping sea, beaches, woods and mountains, and a mosaic that
// has too many tiles.

import overworld { Cell, Picture, Tile, World }

// The continent's side, in chunks and in cells.
const chunks = 48
const size = chunks * 16

// The mosaic is a square of cells that are all different.
pub const mosaic_left = 560
pub const mosaic_top = 372
const mosaic_size = 18

// As 0xRRGGBB. Each kind of ground has two, from the sea up, and the rest are for details.
pub const colors: [u32; 16] = [
  0x2858b0, 0x4884d8, 0xe8d498, 0xd4bc78, 0x68b448, 0x58a040, 0x3c8038, 0x347030,
  0x988468, 0x847054, 0xf0f8ff, 0x184828, 0x78c858, 0x584430, 0xc04038, 0xf0c040,
]

const grounds = 5
const sea = 0
const woods = 3
const rock = 4
const white: u8 = 10

// The tiles are 16 for each ground, one for each set of corners that rises to the next, and then
// the four of a tree, the four of a peak, and the mosaic's.
const first_tree = grounds * 16
const first_peak = first_tree + 4
const first_mosaic = first_peak + 4

pub fn build() -> World {
  var tiles = List.filled_by(grounds * 16, at => ground_tile(at / 16, at % 16))
  tiles.append(cut_up(2, tree_color))
  tiles.append(cut_up(2, peak_color))
  tiles.append(cut_up(mosaic_size, mosaic_color))

  corners =
    List.filled_by((size + 1) * (size + 1), at => ground_at(at % (size + 1), at / (size + 1)))
  World.from_cells(tiles, chunks, chunks, (x, y) => cell_at(corners, x, y))
}

fn cell_at(corners: [Int], x: Int, y: Int) -> Cell {
  if 0 <= x - mosaic_left < mosaic_size and 0 <= y - mosaic_top < mosaic_size {
    return Cell { tile: u32(first_mosaic + (y - mosaic_top) * mosaic_size + x - mosaic_left) }
  }

  // A tree or a peak fills a block, if that's all on one ground.
  under = around(corners, x / 2 * 2, y / 2 * 2, 2)
  if hash(x / 2, y / 2) < 0.75 {
    quarter = y % 2 * 2 + x % 2
    if under == [woods; 4] { return Cell { tile: u32(first_tree + quarter) } }
    if under == [rock; 4] { return Cell { tile: u32(first_peak + quarter) } }
  }

  // Edges that mirror each other share a tile, which keeps down the animated ones along a shore.
  [a, b, c, d] = around(corners, x, y, 1)
  ground = min(min(a, b), min(c, d))
  shapes = [[a, b, c, d], [b, a, d, c], [c, d, a, b], [d, c, b, a]].map(order => {
    Int(order[0] > ground)
      + Int(order[1] > ground) * 2
      + Int(order[2] > ground) * 4
      + Int(order[3] > ground) * 8
  })

  flips = shapes.find_min_by(shape => shape) else panic("there are four")
  Cell { tile: u32(ground * 16 + shapes[flips]), flip_x: flips % 2 == 1, flip_y: flips >= 2 }
}

// The ground at the four corners of a square of cells.
fn around(corners: [Int], x: Int, y: Int, side: Int) -> [Int; 4] {
  top = y * (size + 1) + x
  bottom = top + side * (size + 1)
  [corners[top], corners[top + side], corners[bottom], corners[bottom + side]]
}

fn ground_at(x: Int, y: Int) -> Int {
  inland = 1.0 - F64((x - size / 2).pow(2) + (y - size / 2).pow(2)) / F64(size * size / 4)
  height = min(inland, 0.5) + noise(x, y, 47) * 0.6 + noise(x, y, 13) * 0.3
  [0.76, 0.82, 0.95, 1.1].count(level => height > level)
}

// Varies smoothly between 0 and 1, in bumps that are about `scale` cells across.
fn noise(x: Int, y: Int, scale: Int) -> F64 {
  (left, top) = (x / scale, y / scale)
  heights = [hash(left, top), hash(left + 1, top), hash(left, top + 1), hash(left + 1, top + 1)]
  blend(heights, F64(x % scale) / F64(scale), F64(y % scale) / F64(scale))
}

fn blend(corners: [F64; 4], across: F64, down: F64) -> F64 {
  top = corners[0] + (corners[1] - corners[0]) * across
  bottom = corners[2] + (corners[3] - corners[2]) * across
  top + (bottom - top) * down
}

fn hash(x: Int, y: Int) -> F64 {
  mixed = u32.wrap(x * 374_761_393 + y * 668_265_263)
  F64(((mixed ^ (mixed >> 13)) *% 1_274_126_177) >> 16) / 65536.0
}

fn paint(color_at: fn(Int, Int) -> u8) -> Picture {
  var picture = [u8(0); 32]
  for at in 0..32 {
    picture[at] = color_at(at % 4 * 2, at / 4) | (color_at(at % 4 * 2 + 1, at / 4) << 4)
  }

  picture
}

// Cuts a square drawing, which is `side` tiles across, into its tiles.
fn cut_up(side: Size, color_at: fn(Int, Int) -> u8) -> List<Tile> {
  List.filled_by(side * side, at => Tile {
    pictures: [paint((x, y) => color_at(at % side * 8 + x, at / side * 8 + y))],
  })
}

fn ground_tile(ground: Int, shape: Int) -> Tile {
  corners = [F64(shape % 2), F64(shape / 2 % 2), F64(shape / 4 % 2), F64(shape / 8)]
  pictures = List.filled_by(if ground == sea { 4 } else { 1 }, turn => paint((x, y) => {
    height = blend(corners, (F64(x) + 0.5) / 8.0, (F64(y) + 0.5) / 8.0)
    if height > 0.5 {
      speckled(ground + 1, x, y)
    } else if ground != sea {
      speckled(ground, x, y)
    } else if height > [0.38, 0.3, 0.2, 0.3][turn] {
      white
    } else {
      u8(y % 4 == 1 and (x + y + turn * 2) % 8 < 3)
    }
  }))

  Tile { pictures, period: 12 }
}

fn speckled(ground: Int, x: Int, y: Int) -> u8 { u8(ground * 2 + Int(hash(x + ground, y) < 0.15)) }

fn tree_color(x: Int, y: Int) -> u8 {
  from_center = (2 * x - 15).pow(2) + (2 * y - 13).pow(2)
  if from_center < 110 and x + y < 15 and hash(x, y) < 0.7 { return 12 }
  if from_center < 130 { return 5 }
  if from_center < 190 { return 11 }
  if 6 <= x < 10 and y > 12 { 13 } else { speckled(woods, x % 8, y % 8) }
}

fn peak_color(x: Int, y: Int) -> u8 {
  depth = y - (2 * x - 15).abs()
  if depth < 0 { return speckled(rock, x % 8, y % 8) }
  if y < 6 + x % 2 { white } else if x >= 8 or depth < 2 { 13 } else { 3 }
}

// A spiral.
fn mosaic_color(x: Int, y: Int) -> u8 {
  (across, down) = (F64(x - mosaic_size * 4), F64(y - mosaic_size * 4))
  band = (across * across + down * down).sqrt() / 6.0 + down.atan2(across) * 1.91 + 12.0
  [u8(14), 15, white, 0][band.to_int_clamped(0, 99) % 4]
}
