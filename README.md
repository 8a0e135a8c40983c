# overworld
This is a Stet package for games in which a hero crosses a huge map with no loading screen, on a
console whose video memory holds only a few of the map's tiles. Once a frame, you tell it where the
camera should go. It works out which bytes to send to the console, and never sends more than there's
time for. If the next part of the map isn't ready, the camera waits, and no wrong tile is shown.

It can also change the map in play, as when a door opens, and find the places where a map has more
art than the console can hold. Much of what it promises is proved, and
[the last section](#whats-proved-and-whats-tested) says which parts are only tested.

## The words that this page uses
**The map**
- A *tile* is a piece of art, 8 pixels square. Its picture takes 32 bytes.
- *Water* is any animated tile. It has several pictures, and shows each for a number of frames that
  is called its *period*. It's *due* for its next picture on each frame whose number is a multiple
  of its period.
- The map, or *world*, is a grid of *cells*. Each names a tile, a palette and two flips. It's stored
  in *blocks* of 2 by 2 cells and *chunks* of 8 by 8 blocks, so what repeats is stored once.
- A *change* is a list of new cells. It *lands* on the frame that first has them all.

**The console**
- A *slot* is a place in video memory for one tile's picture. All copies of a tile share one.
- The *screen map* is a grid in video memory that's a little larger than the screen, and wraps
  around at its edges. It has an *entry* for each cell, which says what slot to draw there.
- A *pause* is the short time between two frames, and the only time when video memory can be
  written. Its length is measured in bytes, and the *budget* is how many an ordinary one has.
- A *transfer* is one write to video memory. It takes its own bytes from the pause, and a *setup
  cost* too.
- *Sprites* are your game's moving figures. You send their art yourself, in the same pauses.
- *Time* always means the bytes of a pause, and *room* means space in video memory.

**The camera**
- The *camera* is the position of the screen's top left corner, in pixels, and its *target* is where
  you want it to be. Its *view* is the cells that show on the screen, even in part.
- A *strip* is a column or a row of cells. The *streamer*, which is what you call on each frame,
  fetches the strips ahead of the camera before they come into view.
- The screen is *dark* after a start or a jump, until the whole view has arrived. Then it's *lit*.
- An area is *too varied* if it has more different tiles than there are slots, or more different
  animated ones than `Hardware.max_animated()`, which is 11 by default. A view that's too varied is
  a *hotspot*, and acts as a *wall* to the camera. The *survey* looks for them.

## Running an example
In an empty folder, make a program and add the package to it. PATH is the folder that this file is
in.

    stet new . tool empty
    stet add PATH games/overworld

Replace src/main.stet with this program. It scrolls east for 600 frames, and then opens a door.

```stet
import games/overworld { Cell, Hardware, NewCell, Point, Streamer, Tile, World, survey }

fn main() {
  // A picture is 8 by 8 pixels of four bits. Water has two, and shows each for 15 frames.
  grass = Tile { pictures: [[0x44; 32]] }
  water = Tile { pictures: [[0x11; 32], [0x12; 32]], period: 15 }
  doorway = Tile { pictures: [[0xdd; 32]] }

  // The map is 32 by 8 chunks, each 16 cells square, with a river every 40 columns.
  world = World.from_cells([grass, water, doorway], 32, 8, (x, _) => Cell { tile: u32(x % 40 < 6) })
  hardware = Hardware { slots: 64, budget: 256 }
  for hotspot in survey(world, hardware) { Console.print("Too varied: {hotspot}") }

  var streamer = Streamer.new(world, hardware, Point { x: 0, y: 0 })
  var pixels = List.filled(hardware.screen_pixels(), u8(0))
  for _ in 0..600 {
    // The sprites want 64 bytes of each pause. Send only as many as the frame says that they got.
    frame = streamer.advance(Point { x: 2000, y: 300 }, sprite_bytes: 64)
    streamer.draw(edit pixels)  // Each byte is 16 times a palette, plus a color.
    if frame.number % 200 == 0 {
      Console.print("{frame.status} at x = {frame.camera.x}, after {frame.spent} bytes")
      Console.print("  and {frame.sprite_bytes} for sprites")
    }
  }

  // A door opens. Its two cells change on the same frame, which may take a few to come.
  door = streamer.change([
    NewCell { column: 260, row: 50, cell: Cell { tile: 2 } },
    NewCell { column: 260, row: 51, cell: Cell { tile: 2, flip_y: true } },
  ])

  var latest = streamer.advance(streamer.camera)
  while latest.landed < door and latest.stuck is none { latest = streamer.advance(streamer.camera) }
  match latest.stuck {
    none => Console.print("The door opened on frame {latest.number}")
    some(reason) => Console.print("The door is stuck for {reason}")
  }
}
```

Run it with `stet run src/main.stet`. The survey finds nothing, so it prints this:

```text
loading at x = 0, after 192 bytes
  and 64 for sprites
on_time at x = 768, after 0 bytes
  and 64 for sprites
on_time at x = 1568, after 0 bytes
  and 64 for sprites
The door opened on frame 600
```

The first frame is dark, since its pause had time for only part of the view. The two later ones
needed no bytes, as the strips ahead of them had already been fetched.

The package also has a demo. It makes up a continent, surveys it, and crosses it until a mosaic with
too many tiles stops the camera. This command, in the package's folder, runs it and saves six
screens from the trip as a picture:

    stet build demo/main.stet -o tmp/demo && tmp/demo tmp/trip.bmp

## The calls
| Call | What it does |
|-|-|
| `World.new(tiles, blocks, chunks, map, chunks_across)` | It checks a map that's already in blocks and chunks, and makes a world of it. |
| `World.from_cells(tiles, chunks_across, chunks_down, cell_at)` | It makes a world by asking you for each cell. A tile that doesn't exist is refused with `:unknown_tile_at(column, row)`, for the topmost such cell, and of those the leftmost. An empty map, and then a tile with no pictures, are reported first. |
| `survey(world, hardware)` | It lists the hotspots. For each chunk, and each of the two limits, it gives the worst view that starts there. |
| `Streamer.new(world, hardware, camera, scrolling)` | It starts a game with the camera there. You can leave `scrolling` out. |
| `advance(target, extra_bytes, sprite_bytes)` | It runs one pause, moves the camera toward `target`, and returns the `Frame`. `extra_bytes` adds to this pause's budget, and `sprite_bytes` is how much of this pause your sprites want. Each is 0 if it's left out. |
| `change(cells)` | It asks for some cells to change on one frame, and returns the change's number, which counts from 1. |
| `jump_to(camera)` | It moves the camera at once, and lands every waiting change. The screen is dark until the view has arrived. |
| `draw(edit pixels)`, `pixels()` | They draw the latest frame from video memory. |
| `each_transfer(visit)` | It gives you the latest pause's transfers, for a console of your own. |

A start or a jump is refused if its view is too varied, or isn't all inside the world.

## The camera
Each frame has a `status`, which says how the camera got on.

| A frame's `status` | Meaning |
|-|-|
| `:on_time` | The camera went as far as it was asked, along both axes. |
| `:waiting` | It stopped short along an axis. It may have slid along the other. |
| `:too_varied` | It didn't move, and a straight step of one pixel is too varied along each axis that it was asked to move on. |
| `:loading` | The screen is dark. |

The camera slides along one axis while the other waits. A pause serves the move a pixel along each
axis in turn, and where there's time or room for either pixel but not both, they take turns:
- An axis goes first if it was asked to move in the last frame, and stood still. If both did, the
  one that went first then goes first again.
- The other axis goes first instead, if that one is no longer asked to go the same way.
- Otherwise, x goes first.

Once the pause runs out of time, each axis goes only as far as is ready.

## Settings
| Setting | Default | Meaning |
|-|-|-|
| `Hardware.screen_columns`, `screen_rows` | 32, 28 | The screen, in tiles |
| `Hardware.map_columns`, `map_rows` | 64, 32 | The wraparound screen map, at least one more than the screen each way |
| `Hardware.slots` | 256 | Tiles that fit in video memory, up to 1,024 |
| `Hardware.budget` | 512 | Bytes in each pause, at least enough for one tile's transfer |
| `Hardware.setup_cost` | 8 | Bytes of the budget that it takes to start a transfer |
| `Scrolling.top_speed` | 4 | Pixels a frame, along each axis |
| `Scrolling.lookahead` | 4 | Columns or rows to fetch ahead |

A tile is still on screen in the pause before it scrolls off, so the screen map has to hold a
frame's move along with the view that it starts from. If it's never to make the camera wait, it
needs `(top_speed + 14) / 8` spare columns, rounded down, and as many spare rows:

| `top_speed` | 1 | 2 to 9 | 10 to 17 | 18 to 25 |
|-|-|-|-|-|
| `map_columns - screen_columns`, and `map_rows - screen_rows` | 1 | 2 | 3 | 4 |

The slots and the screen map have to fit in 64 KB together, at 32 bytes a slot and 2 an entry. A
`Hardware` that breaks one of its limits panics where it's made.

## A console of your own
Its video memory has to start as zeros. After each `advance`, make the transfers that
`each_transfer` gives you, in order. Blank the screen on `:loading` frames, since video memory then
has only part of a view, and on the others put the screen at the frame's `scroll`.

Video memory has the slots first, and then the screen map, row by row. An entry is 16 bits,
little-endian. From the lowest, it has 10 bits for the slot, a flip of x, a flip of y, and 4 bits
for the palette.

## Sprites
A pause has the budget plus any extra bytes. Your sprites get what they want, or the whole pause if
they want more, with no setup cost added. Each frame's `sprite_bytes`, dark or lit, says what they
got. You send those bytes yourself, so they aren't in its transfers or its `spent`.

**The water on screen comes before them,** so go by what they got, and not by what they wanted. Each
different animated tile that was on screen and is due keeps `setup_cost + 32` bytes. So with the
default settings and two such tiles, sprites that want all 512 bytes get 432 on that frame. Water
that's off screen, or on a dark screen, doesn't come before them.

The streamer works with what's left. So the camera may wait, a dark screen may last longer, and a
change may land later. The survey, and what's refused, go by the whole budget.

**The sprites give way before the game can hang.** That happens in two cases:
- The screen has been dark on 30 frames in a row. They then give way until it's lit. A jump starts
  the count again.
- The camera has stood waiting for one strip on 30 frames in a row. They then give way until it gets
  on along that axis, or no longer waits for time there. Sliding along the other axis doesn't start
  the count again.

Such a pause is spent as if they wanted nothing, and they get what's left of it, up to what they
want. They don't give way to changes.

## Changing the map
A change is a list of `NewCell`s, and may be empty. If a place is listed twice, its last cell wins.
`change` refuses it whole, with a `BadChange`:

| Reason | When |
|-|-|
| `:outside_world(column, row)`, `:unknown_tile(column, row)` | A cell has one of these faults. The first such cell in the list is named, and if it has both, it's outside. |
| `:too_varied(hotspot)` | No cell has, but the change would make a view too varied that could be shown without it. That's judged with all earlier accepted changes made. |

Changes land in order, each on one frame, and a frame's `landed` says how many have so far.
`streamer.world` has just those, so you can survey it or save it.

A pause serves the water, then the sprites, the camera's move, changes, and last the strips ahead. A
change's tiles may arrive over several pauses, and it lands in the first that has time and room to
finish it. A cell is *on screen* if it's in the lit view before the pause or after it, and a change
with no such cell needs no time or room. NOTES.md has the one exception, for a camera that has
waited very long.

While the target stays at the camera, only the sprites and the water on screen come before the
oldest change. Unless it's stuck for room, it gets its tiles in whatever time they leave, even while
it's stuck for time, and keeps them. A new animated tile may need sending again.

A change that might never land as things stand is called *stuck*, and each frame says why.

| A frame's `stuck` | Meaning |
|-|-|
| `none` | The oldest waiting change isn't stuck, or none is waiting. |
| `:room` | The old and new tiles on screen are too varied together. This is given first. |
| `:time` | Its entries on screen won't fit in what the sprites left of this pause, beside a redraw of each animated tile among those. Each run of changed cells in a row of the screen map is one transfer. Or else it can't land, and the sprites and the water on screen have left no time for a tile in 31 or more pauses in a row. |

A stuck change holds up later ones, but not the camera or the strips ahead. It lands once it can, as
when you give `extra_bytes`, walk away or jump. A jump is judged with every waiting change made, and
one that's refused lands none.

## Known limits
- **A camera that slides fast along a wall for very long can hold back every change,** even one far
  off screen. If each pause runs out of time, the camera counts as waiting for the strip with the
  wall in it. After 1,914 such frames, with the default screen, no change lands until that ends.
- **When the slots are full, a shaking target can hold back a large change without its being called
  stuck.** The strips ahead keep evicting the tiles that it has got. It lands once the target holds
  still.
- **When the slots are full, changes to the next column on every frame can stop the camera for about
  32 seconds,** at 60 frames a second with the default screen. The changes then wait until the
  camera has got on.

## Speed
bench/main.stet times worlds of 16,384 by 16,384 cells. These times are from one core of a server.

| World | `advance` | `draw` | `survey` |
|-|-|-|-|
| The demo's continent, repeated | 0.8 µs | 22 µs | 0.08 s |
| Random cells of 4,096 tiles, where no chunk can be skipped | 1.5 µs | 24 µs | 39 s |

Asking for a door on screen and landing it takes about 0.1 ms in the first, and 1.6 ms in the
second, where each view around it has to be counted. That doesn't depend on the world's size.

**What a scattered change costs** depends on the art around its cells. Where the chunks that a view
reaches (3 by 3 by default) would all fit at once, with their old tiles and their new, no view is
counted. A million cells spread over such a world take 1 to 4 s to ask for (bench/scattered.stet).
Where the art is nearer the limits than that, each screenful with a changed tile costs about as much
as a door. So in the second world 10,000 scattered cells take 12 s, and a cell in every screenful
would take about 6 minutes.

## Working on the package
The streamer keeps a rectangle of *ready* cells around the view. Each has its entry in the screen
map and holds a reference to its tile's slot. It wants the cells that this frame's move crosses,
then any change on screen, then the strips ahead, and then a border of one cell in case the camera
turns. While one of those is missing, a pause begins by letting go of the ones after it.

The pause redraws the animated tiles that are due, each in the one slot that all its copies share.
It then adds columns and rows, starting with the one that the camera will reach first. A strip that
a diagonal move needs has its tiles counted first, so one that can't fit takes no time from the
other axis. Last, the camera moves as far as is ready along each axis. A slot with no references
keeps its tile until it's needed for another, so taking a cell back costs few bytes or none.

To land a change, the streamer lets go of the cells that are off screen, and *pins* the tiles of the
rest, so that they keep their slots for the pause. It loads the new tiles, and writes the entries
only if they all fit. With the camera still, a change that's stuck for time has its tiles loaded and
pinned too, so the border gets only the time and the slots that it leaves. In the map, a block or a
chunk that's shared is copied the first time that it changes, and after that is changed where it is.

The package's public names are all in overworld.stet. To read the rest, start at `advance`, in
engine/streamer.stet. NOTES.md has the rules that a change to the code has to keep.

| To learn about | Read these files in engine/ |
|-|-|
| The streamer's state, and the order in which a pause is spent | streamer.stet |
| The camera's move, and which strips are fetched | camera.stet, fetching.stet, schedule.stet |
| The sprites' share of a pause | sprites.stet |
| When each kind of wait begins and ends, and when it's too long | waits.stet |
| Accepting a change | changes.stet, impact.stet, census.stet, backlog.stet |
| Landing a change | landing.stet, patch.stet, repainting.stet, runs.stet |
| The ready cells, and their tiles' slots | window.stet, tile_cache.stet, slots.stet |
| The console's limits, its memory and its picture | hardware.stet, video.stet, display.stet, drawing.stet |
| The map | world.stet, editing.stet, geometry.stet |
| The survey, and the shortcut that it shares with the census | survey.stet, nearby.stet |

A module's own tests are beside it, and tests/ has those of the whole package, with a file for each
subject. The claims' words, the tests' referee and their plain maps look like copies of the code
that they check. They're kept apart from it on purpose, so that one slip can't change both.

Before you commit, run `stet prove --thorough` and `stet test --thorough --scripts`.

## What's proved, and what's tested
These are proved for every world, every `Hardware` and any order of calls. The claims are on the
streamer's methods in engine/streamer.stet, engine/changes.stet and engine/drawing.stet. Most of
their words are defined in engine/promises.stet, engine/variety.stet, engine/backlog.stet and
engine/waits.stet.

- **Every visible tile is the right one.** After each frame that isn't dark, video memory has the
  map's flips, palette and picture for every cell on screen. `draw` and `pixels` give exactly the
  map's pixels, or all zeros on a dark screen, whatever the buffer held.
- **No frame shows part of a change.** A frame's map is the one that you started with, plus exactly
  the changes that it says have landed, whole and in order. A change touches only the places that it
  lists. A jump lands every waiting change. A refused change or jump alters nothing.
- **A change with a cell outside the world, or a tile that doesn't exist, is refused,** and the
  reason names the first such cell.
- **All copies of an animated tile change together.** Each shows the picture for the frame's number,
  however long the game has run.
- **A tile on screen is never replaced.** After a pause, the slot of each cell that was on screen
  still has its tile, and the cell has the same entry unless a change gave it another. This compares
  memory before and after. That nothing is overwritten and put back within one pause is only tested.
- **No frame moves more bytes than it allows.** The transfers that `each_transfer` hands over, each
  with the hardware's `setup_cost`, add up to the frame's `spent`. That and the frame's
  `sprite_bytes` together are within the budget and the extra bytes. A console that makes the
  transfers after each frame has the streamer's video memory (engine/console.stet).
- **Only the water on screen comes before the sprites, until they give way.** They get what they
  want, up to the whole pause, less any bytes that are needed to redraw the due tiles on a lit
  screen. They never get more than they want.
- **The sprites give way to a screen that has been dark for 30 frames in a row** since the last
  jump. Otherwise they give way only to a camera that has stood `:waiting` on 30 in a row, and is
  still asked to go that way. They then get what's left of the pause, up to what they want.
- **The camera never overshoots or goes the wrong way.** Along each axis, it ends between where it
  was and where it was asked to go. A lit frame is `:on_time` exactly when it went all that way, and
  `:too_varied` only if it didn't move and each straight step toward its target is too varied.
- **The spare columns and rows above are enough** for the screen map to hold any one frame's move.
- **A start or a jump is refused** exactly when its view is outside the world, or is too varied with
  the waiting changes made.
- **`World.new` refuses a map** only for a fault that it has. An item that it names is at fault.
- **Nothing panics or hangs** in `Streamer.new`, `advance`, `jump_to`, `draw` or `pixels`, short of
  running out of memory. Two things are checked at run time: that `draw`'s buffer has the screen's
  size, and that a game stays under 2^56 frames. The other guards and calls of `panic` that these
  reach are still in the code, and are proved never to fire.

Two more are proved only for a pause that **ends with time for one more tile**, after the streamer's
bytes, and the sprites' unless they gave way. Of other pauses, these two promise nothing.
- **The camera waits only when it has to.** The screen is lit, and an axis stops short only if one
  more pixel along it won't fit. That is, the rectangle around that view and the frame's first is
  too large for the screen map, or was too varied before the pause's changes. A camera that couldn't
  move at all is told `:too_varied`, unless those changes freed it.
- **Strips are fetched ahead.** The `lookahead` columns and rows ahead are in video memory, as far
  as the screen map and the world go, unless they and the view are too varied together. In a pause
  that changes them, that counts their old tiles too. The function that picks the next of them is
  proved to pick the earliest deadline, but no claim covers the order of the transfers.

The proofs rest on the claims of Stet's standard library that are proved, and on none that it only
assumes. `stet prove` still lists one assumption, which is about this package's own code: a few
claims call `Slots.tile_in`, `Slots.references`, `Course.swept` or `Course.pixel_on`, and suppose
that those calls return. An importer's run lists the same for each claim that it proves again.

These are only tested:
- **That the camera gets there in the end, and that a dark screen ends.** The proofs are about one
  pause, and don't say that a full pause was well spent, or whose turn it was. Tests check that the
  camera reaches a target that holds still, unless it's told `:too_varied`, and that with a clean
  survey it arrives along one axis while the target shakes along the other. They also count the
  bytes on a few known trips. The random ones run with no sprites, and with sprites that may take
  all of every pause.
- **That the sprites do give way to a standing camera,** but not to one that slides along a wall,
  and that a pause in which they give way is spent just as it would be with no sprites.
- **That sprites which want nothing leave the frames and transfers as they were,** against a
  checksum of random games from before there were sprites.
- **That a pause which the camera waited for carried only the cells on its way,** and changes to
  them, where the move fits in the screen map.
- **When a change lands, and when it's called stuck.** The proofs would allow one to wait for good.
  With the camera still, the tests count the tiles that it has got after each pause.
- **That a change is refused exactly if it makes a view too varied,** against a plain count of each.
  test/scattered.sh checks that a million scattered cells are asked for within ten seconds.
- **That the stored map doesn't keep growing.**
- **`survey`,** against a plain version that counts each view.
- **`World.from_cells`.** The proofs start from the nested map.
- **The reason that's given** when a start or a jump is refused.

The indexes and arithmetic in `survey`, `change` and `World.from_cells` are checked at run time, as
are the limits of a `Hardware`, and that a changed map's blocks can be numbered in 32 bits.

The tests also check the proved rules, with none of the claims' words. A referee replays the
transfers on a memory of its own, over random maps, tight hardware, a wandering camera, and random
changes and sprites. On every frame it checks the screen, the budget, what the sprites got, each
wait, what that pause was spent on, the strips ahead, and why the oldest change is still waiting.

test/import.sh runs the example above in a project of its own, and checks that it prints what this
page shows. A program that imports the package proves some of its claims again, which adds about a
minute to that program's first `stet prove`. slow/import.sh checks that those pass.
