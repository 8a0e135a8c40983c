// Plays the console's part. It applies a streamer's transfers to a memory of its own, and checks
// the rules in NOTES.md on every frame.

import overworld { BadChange, BadView, Frame, Hardware, NewCell, Point, Scrolling, Streamer, Stuck }
import ./counts { Counts }
import ./scenes { Scene, Span, cells_in, crossed, straight_steps }

pub type Referee {
  pub readonly scene: Scene,  // It has the changes that have landed.
  pub readonly streamer: Streamer,
  scrolling: Scrolling,
  memory: List<u8>,
  frames: Int = 0,
  pub readonly waiting: List<List<NewCell>> = [],
  landed: Int = 0,
  counts: Counts = Counts.new(),

  // The frame for which each slot was last given a picture.
  sent_for: Map<Int, Int> = Map(),

  // The tile in each slot that the last frame showed, and the entries that it showed them by.
  slots_on_screen: Map<Int, u32> = Map(),
  entries_on_screen: Set<Int> = Set(),
  places_on_screen: List<(Int, Int)> = [],
}

pub fn Referee.new(
  take scene: Scene,
  camera: Point,
  scrolling: Scrolling = Scrolling {},
) -> Referee {
  hardware = scene.hardware
  streamer = Streamer.new(scene.world(), hardware, camera, scrolling)
  size = hardware.slots * 32 + hardware.map_columns * hardware.map_rows * 2
  Referee { scene, streamer, scrolling, memory: List.filled(size, u8(0)) }
}

pub fn Referee.advance(
  edit self,
  target: Point,
  extra_bytes: u32 = 0,
  sprite_bytes: u32 = 0,
) -> Frame {
  before = @streamer.camera
  asked = @asked_for(before, target)
  gives_way = @counts.sprites_give_way(before, asked)
  frame = if gives_way and sprite_bytes > 0 {
    @advance_as_if_unwanted(target, extra_bytes, sprite_bytes)
  } else {
    @streamer.advance(target, extra_bytes, sprite_bytes)
  }

  allowance = @check_sprites(frame, extra_bytes, sprite_bytes, gives_way)
  pause = @pause_of(frame, before, asked, allowance)

  // The camera's move comes before the changes, so it's judged on the map that the pause began
  // with.
  if frame.status is :loading or frame.camera != pause.asked { @check_spending(pause, frame) }
  if pause.has_time and frame.status is not :loading { @check_wait(pause, frame) }

  @catch_up(pause, frame)
  @counts.add_frame(@scene, before, pause.asked, frame, pause.has_time, pause.bytes_after_water)
  if frame.status is :loading {
    @check_dark(pause, frame)
  } else {
    @check_move(pause, frame)
    @check_screen(frame)
    if pause.has_time { @check_lookahead(pause, frame) }
    @check_oldest_change(pause, frame)
  }

  frame
}

// What the checks need to know of a pause. It's noted before its changes and transfers are made.
data Pause {
  before: Point,
  asked: Point,
  was_lit: Bool,
  is_still: Bool,

  // What the sprites left for the streamer, and how much of that the water on screen didn't need.
  allowance: Int,
  bytes_after_water: Int,

  // A pause that could have carried one more tile has no excuse for work that it left undone.
  has_time: Bool,

  has_landed_a_change: Bool,
  old_tiles_ahead: Set<u32>,

  // With the camera still, how many tiles the oldest change lacked.
  lacked: Int,
}

fn Referee.pause_of(
  self,
  frame: Frame,
  before: Point,
  asked_if_lit: Point,
  allowance: Int,
) -> Pause {
  asked = if frame.status is :loading { before } else { asked_if_lit }
  was_lit = not @slots_on_screen.is_empty()
  is_still = was_lit and asked == before
  Pause {
    before,
    asked,
    was_lit,
    is_still,
    allowance,
    bytes_after_water: allowance - @water_cost(frame.number),
    has_time: frame.spent + @scene.tile_cost() <= allowance,
    has_landed_a_change: frame.landed != @landed,
    old_tiles_ahead: @scene.tiles_at(@cells_ahead(before, asked)),
    lacked: if is_still { @tiles_lacking(frame) } else { 0 },
  }
}

// Unless the sprites give way, only the water on screen comes before them. Returns the bytes that
// the streamer could use.
fn Referee.check_sprites(
  self,
  frame: Frame,
  extra_bytes: u32,
  wanted: u32,
  gives_way: Bool,
) -> Int {
  whole = Int(@scene.hardware.budget) + extra_bytes
  ahead_of_sprites = if gives_way { frame.spent } else { @water_cost(frame.number) }
  expect frame.sprite_bytes == min(wanted, whole - ahead_of_sprites)
  if gives_way { whole } else { whole - frame.sprite_bytes }
}

// Makes a frame's changes on the referee's own map, and its transfers on its own memory.
fn Referee.catch_up(edit self, pause: Pause, frame: Frame) {
  expect frame.number == @frames
  @frames += 1

  while @landed < frame.landed { @land_oldest() }
  expect frame.landed == @landed
  expect frame.spent == @apply_transfers(frame.number)
  expect frame.spent <= pause.allowance
}

fn Referee.check_dark(self, pause: Pause, frame: Frame) {
  expect frame.camera == pause.before and not pause.was_lit and not pause.has_time
  expect (@waiting.is_empty() or @counts.changes_give_way(@scene)) and frame.stuck is none
}

fn Referee.check_oldest_change(self, pause: Pause, frame: Frame) {
  if @counts.changes_give_way(@scene) and frame.stuck is none { return }

  // With the camera still, the whole pause is for the water on screen and the oldest change.
  if pause.is_still and not pause.has_landed_a_change {
    @check_progress(frame, pause.lacked, pause.bytes_after_water)
  }

  offered = if pause.is_still { pause.allowance } else { pause.allowance - frame.spent }
  on_screen = @scene.visible(if pause.was_lit { pause.before } else { frame.camera })
    + @scene.visible(frame.camera)
  @check_waiting(
    on_screen,
    frame,
    pause.allowance,
    if pause.has_landed_a_change { 0 } else { offered },
  )
}

// Expects a pause to be spent just as a copy of the streamer spends it with no sprites.
fn Referee.advance_as_if_unwanted(
  edit self,
  target: Point,
  extra_bytes: u32,
  sprite_bytes: u32,
) -> Frame {
  var twin = copy @streamer
  frame = @streamer.advance(target, extra_bytes, sprite_bytes)
  expect Frame { ..frame, sprite_bytes: 0 } == twin.advance(target, extra_bytes)
  expect transfers_of(@streamer) == transfers_of(twin)
  frame
}

// One transfer for each tile of the last frame that moves on to its next picture in this one.
fn Referee.water_cost(self, frame: Int) -> Int {
  due = @slots_on_screen.values().filter(tile => frame % @scene.tiles[tile].period == 0)
  @scene.count_animated(Set.of(due)) * @scene.tile_cost()
}

// The oldest waiting change has to have a reason to wait, if it was `offered` some bytes.
fn Referee.check_waiting(
  self,
  on_screen: [(Int, Int)],
  frame: Frame,
  allowance: Int,
  offered: Int,
) {
  cells = @waiting.first() else {
    expect frame.stuck is none
    return
  }

  after = @scene.changed(cells)
  entries = @cost_of_change(cells, on_screen)
  expect entries > 0

  old_tiles = @scene.tiles_at(on_screen)
  tiles = after.tiles_at(on_screen).union(old_tiles)
  if not @scene.has_room_for(tiles) {
    expect frame.stuck == :room
    return
  }

  per_tile = @scene.tile_cost()
  last_pause = entries + @scene.count_animated(tiles) * per_tile
  expect frame.stuck
    == if last_pause > allowance or @counts.is_starved() { Stuck.time } else { none }

  arrivals = tiles.difference(old_tiles)
  expect last_pause + (arrivals.size - @scene.count_animated(arrivals)) * per_tile > offered
}

// The oldest change is still waiting, after a pause that had `bytes` for it. Unless it's stuck for
// room, those were too few to finish it, and it has got all the tiles that they could, and lost
// none.
fn Referee.check_progress(self, frame: Frame, lacked: Int, bytes: Int) {
  cells = @waiting.first() else return
  if frame.stuck == :room { return }

  per_tile = @scene.tile_cost()
  expect @cost_of_change(cells, @places_on_screen) + lacked * per_tile > bytes
  expect @tiles_lacking(frame) == max(lacked - bytes / per_tile, 0)
}

// How many of the tiles that the oldest change brings on screen aren't in memory.
fn Referee.tiles_lacking(self, frame: Frame) -> Int {
  cells = @waiting.first() else return 0
  old_tiles = @scene.tiles_at(@places_on_screen)
  arrivals = @scene.changed(cells).tiles_at(@places_on_screen).difference(old_tiles)
  arrivals.count(tile => not @has_tile(tile, frame.number))
}

// An animated tile counts only if it hasn't been due since it was sent.
fn Referee.has_tile(self, tile: u32, frame: Int) -> Bool {
  art = @scene.tiles[tile]
  @sent_for.any((slot, sent) => {
    @memory[slot * 32..][..32] == @scene.picture(tile, frame)
      and (art.pictures.size == 1 or sent / art.period == frame / art.period)
  })
}

// The bytes for a change's entries on screen, with or without those that the map already has.
fn Referee.cost_of_change(self, cells: [NewCell], on_screen: [(Int, Int)]) -> Int {
  after = @scene.changed(cells)
  listed = cells.map(new => (new.column, new.row)).filter(place => on_screen.has(place))
  different = listed.filter(((column, row)) => after.cell(column, row) != @scene.cell(column, row))
  min(@entry_cost(listed), @entry_cost(different))
}

// One transfer for each run in a row of the screen map.
fn Referee.entry_cost(self, places: [(Int, Int)]) -> Int {
  Hardware { map_columns, setup_cost, .. } = @scene.hardware
  entries = Set.of(places.map(((column, row)) => (column % map_columns, row)))
  entries.size * 2
    + entries.count(((column, row)) => not entries.has((column - 1, row))) * setup_cost
}

// The map with every accepted change made.
fn Referee.planned(self) -> Scene { @scene.changed(@waiting.flat_map(cells => cells)) }

pub fn Referee.change(edit self, cells: [NewCell]) -> Int fails BadChange {
  number = @streamer.change(cells)
  @waiting.push(copy cells)
  expect number == @landed + @waiting.size
  number
}

// Expects a change of real places and tiles to be refused exactly if it spoils a view.
pub fn Referee.try_change(edit self, cells: [NewCell]) -> BadChange? {
  before = @planned()
  _ = @change(cells) catch reason {
    expect reason is :too_varied(hotspot)
      and before.can_show(hotspot.camera)
      and hotspot.needed > hotspot.allowed
      and hotspot == before.changed(cells).hotspot_at(hotspot.camera)
    return reason
  }

  expect not before.is_spoiled_by(cells)
  none
}

fn Referee.land_oldest(edit self) {
  cells = @waiting.remove(0)
  for new in cells {
    if @places_on_screen.has((new.column, new.row)) {
      @entries_on_screen.swap_remove(@entry_address(new.column, new.row))
    }
  }

  @scene = @scene.changed(cells)
  @landed += 1
}

// Expects the jump to be refused exactly if the view is outside the world or can't be shown.
pub fn Referee.try_jump(edit self, camera: Point) {
  last = @scene.last_camera()
  if not (0 <= camera.x <= last.x and 0 <= camera.y <= last.y) {
    expect @streamer.jump_to(camera) fails :outside_world
  } else if not @planned().can_show(camera) {
    var refusal: BadView? = none
    @streamer.jump_to(camera) catch reason { refusal = reason }
    expect refusal == BadView.too_varied(@planned().hotspot_at(camera))
  } else {
    @streamer.jump_to(camera)
    expect @streamer.camera == camera
    while not @waiting.is_empty() { @land_oldest() }
    @slots_on_screen.clear()
    @entries_on_screen.clear()
    @counts.add_jump()
  }
}

pub fn transfers_of(streamer: Streamer) -> List<(Int, Int, List<u8>)> {
  var transfers = List<(Int, Int, List<u8>)>()
  streamer.each_transfer((address, stride, bytes) => transfers.push((address, stride, copy bytes)))
  transfers
}

// Returns what they cost.
fn Referee.apply_transfers(edit self, frame: Int) -> Int {
  var cost = 0
  @streamer.each_transfer((address, stride, bytes) => {
    cost += @scene.hardware.setup_cost + bytes.size
    if address < @scene.hardware.slots * 32 { @sent_for[address / 32] = frame }

    // A slot that's on screen may only be given its own tile's next picture.
    if @slots_on_screen.get(address / 32) is some(tile) {
      expect address % 32 == 0 and bytes == @scene.picture(tile, frame)
      expect bytes != @scene.picture(tile, frame - 1)
    }

    for at, byte in bytes {
      to = address + at / 2 * stride + at % 2
      expect not @entries_on_screen.has(to)
      expect to / 32 == address / 32 or not @slots_on_screen.has(to / 32)
      @memory[to] = byte
    }
  })

  cost
}

// Where one frame at top speed would take the camera.
fn Referee.asked_for(self, before: Point, target: Point) -> Point {
  last = @scene.last_camera()
  speed = Int(@scrolling.top_speed)
  Point {
    x: target.x.clamp(0, last.x).clamp(before.x - speed, before.x + speed),
    y: target.y.clamp(0, last.y).clamp(before.y - speed, before.y + speed),
  }
}

fn Referee.check_move(self, pause: Pause, frame: Frame) {
  Pause { before, asked, .. } = pause
  expect (frame.status is :on_time) == (frame.camera == asked)
  expect min(before.x, asked.x) <= frame.camera.x <= max(before.x, asked.x)
  expect min(before.y, asked.y) <= frame.camera.y <= max(before.y, asked.y)
  if frame.status is :too_varied {
    expect frame.camera == before
    for next in straight_steps(before, asked) { expect not @scene.can_show(next) }
  }

  // With time to spare, a camera that stood is told to wait only if a change has just freed it.
  if pause.has_time and frame.camera == before and frame.status is :waiting {
    expect pause.has_landed_a_change
      and straight_steps(before, asked).any(next => @scene.can_show(next))
  }
}

// A pause that the camera had to wait for carries nothing but the cells that its move crosses,
// and changes to those, unless it's the screen map that's too small for the move.
fn Referee.check_spending(self, pause: Pause, frame: Frame) {
  Pause { before, asked, .. } = pause
  hardware = @scene.hardware
  columns = crossed(before.x, asked.x, hardware.screen_columns)
  rows = crossed(before.y, asked.y, hardware.screen_rows)
  if columns.size() > hardware.map_columns or rows.size() > hardware.map_rows { return }

  way = cells_in(columns, rows)
  var tiles = @scene.tiles_at(way)
  for new in @waiting.flat_map(cells => cells) {
    if way.has((new.column, new.row)) { tiles.add(new.cell.tile) }
  }

  entries = Set.of(way.map(((column, row)) => @entry_address(column, row)))
  @streamer.each_transfer((address, stride, bytes) => {
    if address < hardware.slots * 32 {
      expect tiles.any(tile => bytes == @scene.picture(tile, frame.number))
    } else {
      for word in 0..bytes.size / 2 { expect entries.has(address + word * stride) }
    }
  })
}

// With time to spare, an axis stops only where the way to its next pixel doesn't fit the console.
fn Referee.check_wait(self, pause: Pause, frame: Frame) {
  Pause { before, asked, .. } = pause
  if frame.camera == asked { return }

  hardware = @scene.hardware
  for next in straight_steps(frame.camera, asked) {
    columns = crossed(before.x, next.x, hardware.screen_columns)
    rows = crossed(before.y, next.y, hardware.screen_rows)
    expect columns.size() > hardware.map_columns
      or rows.size() > hardware.map_rows
      or not @scene.can_hold(cells_in(columns, rows))
  }
}

// With time to spare, the strips ahead are in video memory, unless their art is too varied. If they
// changed in this pause, that counts the tiles that they had too.
fn Referee.check_lookahead(self, pause: Pause, frame: Frame) {
  cells = @cells_ahead(pause.before, pause.asked)
  if not @scene.has_room_for(@scene.tiles_at(cells).union(pause.old_tiles_ahead)) { return }

  for (column, row) in cells { _ = @check_cell(column, row, frame.number) }
}

fn Referee.cells_ahead(self, before: Point, asked: Point) -> List<(Int, Int)> {
  Hardware { screen_columns, screen_rows, map_columns, map_rows, .. } = @scene.hardware
  columns = @ahead(before.x, asked.x, screen_columns, map_columns, @scene.columns)
  rows = @ahead(before.y, asked.y, screen_rows, map_rows, @scene.rows)
  cells_in(columns, rows)
}

// Along one axis: the view, the move and the lookahead, as far as the screen map and the world go.
fn Referee.ahead(self, from: Int, to: Int, screen: Int, map: Int, world: Int) -> Span {
  Span { first, last } = crossed(from, to, screen)
  if to > from {
    Span { first, last: min(last + @scrolling.lookahead, min(first + map, world) - 1) }
  } else if to < from {
    Span { first: max(first - @scrolling.lookahead, max(last + 1 - map, 0)), last }
  } else {
    Span { first, last }
  }
}

fn Referee.check_screen(edit self, frame: Frame) {
  hardware = @scene.hardware
  expect frame.scroll.x == frame.camera.x % (hardware.map_columns * 8)
  expect frame.scroll.y == frame.camera.y % (hardware.map_rows * 8)

  @slots_on_screen.clear()
  @entries_on_screen.clear()
  @places_on_screen = @scene.visible(frame.camera)
  for (column, row) in @places_on_screen {
    (address, slot) = @check_cell(column, row, frame.number)
    @slots_on_screen[slot] = @scene.cell(column, row).tile
    @entries_on_screen.add(address)
  }
}

// Expects a cell's entry and picture to be in memory, and returns the entry's address and its slot.
fn Referee.check_cell(self, column: Int, row: Int, frame: Int) -> (Int, Int) {
  hardware = @scene.hardware
  cell = @scene.cell(column, row)
  address = @entry_address(column, row)
  entry = Int(@memory.load_le16(address))
  slot = entry % 1024
  expect entry / 1024 == Int(cell.flip_x) + Int(cell.flip_y) * 2 + Int(cell.palette) * 4
  expect slot < hardware.slots and @memory[slot * 32..][..32] == @scene.picture(cell.tile, frame)
  (address, slot)
}

fn Referee.entry_address(self, column: Int, row: Int) -> Int {
  Hardware { slots, map_columns, map_rows, .. } = @scene.hardware
  slots * 32 + (row % map_rows * map_columns + column % map_columns) * 2
}

// Even the slowest console has to manage a pixel in the frames that a whole view would take.
pub fn Referee.max_idle_frames(self) -> Int {
  2 * (@scene.hardware.map_columns + 1) * (@scene.hardware.map_rows + 1)
}

// Heads for a camera position until it gets there or is told that it can't, and returns the last
// frame.
pub fn Referee.travel(edit self, target: Point) -> Frame {
  var idle = 0
  loop {
    before = @streamer.camera
    frame = @advance(target)
    if frame.status is :too_varied or (frame.status is :on_time and frame.camera == target) {
      return frame
    }

    idle = if frame.camera == before { idle + 1 } else { 0 }
    expect idle <= @max_idle_frames()
  }
}
