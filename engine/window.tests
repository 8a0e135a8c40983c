import ./world { Cell, Tile }

const small = Hardware {
  screen_columns: 3,
  screen_rows: 3,
  map_columns: 5,
  map_rows: 4,
  slots: 12,
  setup_cost: 0,
}

// Each tile's picture is filled with its number.
fn striped_world() -> World {
  tiles = List.filled_by(17, tile => Tile { pictures: [[u8(tile); 32]] })
  World.from_cells(tiles, 1, 1, (x, y) => Cell { tile: u32((x * 3 + y * 5) % 17) })
}

fn Window.expect_sound(self, world: World, video: Video) {
  var uses = List.filled(small.slots, 0)
  for row in @ready.top..@ready.bottom {
    for column in @ready.left..@ready.right {
      slot = video.memory.load_le16(12 * 32 + (row % 4 * 5 + column % 5) * 2)
      expect video.memory[Int(slot) * 32] == world.cell(column, row).tile
      uses[slot] += 1
    }
  }

  for slot, count in uses { expect @tiles.slots.references(u16(slot)) == count }
}

type Step = grow(Side, u8) | shrink(Side)

test "each ready cell has its tile, and holds exactly one reference" (steps: List<Step>) {
  world = striped_world()
  var video = Video.new(small)
  var window = Window.new(small, world, Rect { left: 7, top: 6, right: 8, bottom: 8 })
  for step in [Step.grow(:right, 255)] + steps {
    ready = window.ready
    match step {
      :grow(side, allowance) => {
        grown = ready.union(ready.strip_beyond(side))
        is_inside = Rect { left: 0, top: 0, right: 16, bottom: 16 }.contains(grown)
        if not is_inside or grown.width() > 5 or grown.height() > 4 { continue }
        video.begin_pause(allowance)
        has_room = window.has_room(world, proof_only(video), side)
        window.grow(world, edit video, side) catch shortage {
          expect shortage is :time or not has_room
        }

        expect has_room or window.ready == ready
      }
      :shrink(side) => {
        keep = match side {
          :left => Rect { ..ready, left: ready.left + 1 }
          :right => Rect { ..ready, right: ready.right - 1 }
          :top => Rect { ..ready, top: ready.top + 1 }
          :bottom => Rect { ..ready, bottom: ready.bottom - 1 }
        }

        if keep.width() > 0 and keep.height() > 0 {
          window.shrink_to(proof_only(world), video, keep)
        }
      }
    }

    window.expect_sound(world, video)
  }
}

test "a strip that takes several pauses sends nothing twice" {
  world = striped_world()
  var video = Video.new(small), spent = List<Int>()
  var window = Window.new(small, world, Rect { left: 0, top: 2, right: 1, bottom: 5 })
  while window.ready.width() == 0 {
    video.begin_pause(34)
    window.grow(world, edit video, :right) catch :time {}
    spent.push(video.spent)
  }

  // There are three tiles and three entries, but the entry for slot 0 is already in place.
  expect spent == [32, 32, 34, 2]
}

test "a strip is refused when every slot is in use" {
  world = striped_world()
  var video = Video.new(small)
  var window = Window.new(small, world, Rect { left: 0, top: 0, right: 4, bottom: 4 })
  video.begin_pause(9999)
  for _ in 0..3 { window.grow(world, edit video, :right) }
  expect not window.has_room(world, proof_only(video), :right)
  expect window.grow(world, edit video, :right) fails :room
  window.expect_sound(world, video)
}

test "a gap whose cell has changed is filled if there's time, and otherwise left outside" {
  var world = striped_world(), video = Video.new(small)
  whole = Rect { left: 0, top: 0, right: 3, bottom: 3 }
  var window = Window.new(small, world, whole)
  video.begin_pause(9999)
  for _ in 0..3 { window.grow(world, edit video, :right) }

  // Each of the two cells takes a tile and an entry.
  allowance = each(34, 66, 68)
  video.begin_pause(allowance)
  door = Place { column: 1, row: 1 }
  gaps = [Place { column: 2, row: 0 }, Place { column: 0, row: 2 }]
  window.open(proof_only(world), video, gaps)
  expect window.pin_all(world, edit video, [1])
  window.let_go(proof_only(world), video, [door])
  world.apply(Map.of_pairs([(door, Cell { tile: 1 }), (gaps[1], Cell { tile: 2 })]))
  window.repaint(world, edit video, [door])

  view = Rect { ..whole, left: 1, top: 1 }
  window.close(world, edit video, gaps, view)
  window.unpin(0)
  expect window.ready == if allowance == 68 { whole } else { view }
  window.expect_sound(world, video)
}
