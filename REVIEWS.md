# Reviews

## 2027-01-08, at 847305c
Two bugs. Both need sprites, and both are waits that never end. I saw no wrong tile, overrun pause
or panic.

Below, settings are the defaults unless given, the world is 8 by 4 chunks, and a cell that isn't
mentioned has tile 0, which isn't animated. Cells are (column, row). Each survey finds nothing.

### Bug 1. With sprites, water ahead can stop the camera, or keep the screen dark, for good
**Input.** Cells (40, 0) to (40, 8) have tiles 1 to 9, each with two pictures and a period of 8.
Start at (0, 0), and run 20 frames. Then the target is (400, 0), and the sprites want 448 bytes on
every frame, as in the ticket's case 6.

**Right answer.** The camera gets there, if late. No water is on screen, so none comes before the
sprites, and they leave 64 bytes of each pause, where a tile takes 40. NOTES.md's rule 2 says that
the camera then never waits for good, and the ticket says only that it "may wait", and that a dark
screen "may last longer".

**What it did.** It stopped at (64, 0). After 100,000 frames it was still `:waiting` there, and
still spending 40 bytes. Started at (200, 0) with the same sprites, it was still `:loading` after
100,000 frames. Yet if that view is lit first, the same sprites let it go on to (400, 0).

The same happens with 2 tiles of period 1 and sprites that want 448, with 4 of period 4 and 472, and
with 7 of period 2 and 384. With 4 of period 8 and 448 it arrives.

Rule 2's "time for its water" might be meant to count water that's still off screen. I found no
stall when the sprites left time for that too. But README.md's water that comes before the sprites
is the water on screen, and nothing tells a caller to leave more.

### Bug 2. A change never lands if the sprites want a few bytes on every other frame
**Input.** There are 3 slots, (5, 5) has tile 3 and (32, 5) has tile 2. No tile is animated. Start
at (0, 0), keep the target there, and run 20 frames. Change columns 0 to 31 of rows 0 to 6 to tile
1, as in the ticket's case 4. The sprites then want 0 and 9 bytes by turns.

**Right answer.** It lands on the third frame. The first sends its one tile, and the third has time
for its 504 bytes of entries. That's what happens if the sprites want 0 and *512* by turns, and
wanting less shouldn't make it later. README.md says that changes come before the strips ahead, and
that a stuck one "lands once it can". NOTES.md lets a change lose its tiles only "until the camera
stops", and this camera never moves.

**What it did.** After 100,000 frames, none had landed. The frames said `none` and stuck for `:time`
by turns, and spent 40 bytes each, though nothing on screen changed. Wanting 64 or 472 in place of 9
does the same, and with 473 it lands. It also happens with the default 256 slots, if the view has
255 different tiles.

### For the owner to decide
README.md or NOTES.md names each of these gaps. I tried them, and each could hurt a game.
- **Should the water take the sprites' bytes?** The ticket says that they get what they want. With
  11 animated tiles of period 15 on screen, sprites that wanted 200 of 512 bytes got 72 on frame 30.
- **Should a change that the sprites hold back for good be called stuck?** Let them take every pause
  of a dark screen for 2,000 frames, and then change (100, 50), far off screen. With the target at
  the camera, it had neither landed nor been called stuck after 100,000 more. Rule 2 allows that,
  though rule 7's first point says otherwise, and a loop like the one in README.md's example would
  never end. The same goes for a lit camera that they hold up. There, with a new change on each
  frame, `advance` had slowed to 1.6 ms after 20,000 frames.
- **Is 32 seconds too long to learn that a change is stuck?** With sprites that want 482 bytes, a
  change of one cell to a new tile is first called stuck on its 1,915th frame.

### What else I tried
- 400,000 random games, looking for a camera that waits for good. Half had just enough slots and
  time for their worst view, and a target that shook along one axis. Most had changes, and half had
  sprites that left time only for one tile and the due water on the camera's way. None stalled. When
  the sprites went by just the water on screen, 748 of 5,000 did, which led to bug 1.
- 10,000 such tight games under the tests' referee, with jumps, many changes, and sprites that leave
  about 0 to 3 tiles' time. It found nothing.
- 10,000 tight games without sprites, on this engine and the one from before the ticket. The
  checksums of their frames and transfers are the same.
- Screens of 1 by 1,000, 1,000 by 8 and 120 by 120, the largest speed, lookahead, budget, setup
  cost, extra bytes and want, and the largest and smallest Ints as places. Nothing panicked.
- A change of a million cells took 0.4 s, and 20,000 queued ones 0.06 s. A small one took about the
  same time in worlds of 4 and 256 chunks square.

## 2027-01-08, at 3a44477
A second look at the same code, mostly at changes in games without sprites. Three more bugs: two
changes that never land, and one that's slow to ask for. I saw no wrong tile, overrun pause or
panic. The defaults are as above, and the bugs' numbers go on from there.

### Bug 3. Water that's off screen can keep a change from ever landing
**Input.** No sprites. (5, 20) has tile 2, with two pictures and a period of 15. (32, 5), just off
screen, has tile 3, with two pictures and a period of 1. (6, 20) has tile 1, which isn't animated.
Start at (0, 0), keep the target there, and run 20 frames. Change columns 0 to 31 of rows 0 to 6 to
tile 1, and then (100, 50) to tile 1.

**Right answer.** Both land on the first frame. No water on screen is due, tile 1 is in its slot,
and the entries take 504 of the 512 bytes. Rule 7 says that a change lands "in the first pause that
has time and room to finish it", and README.md puts changes before the strips ahead. It does land
then if (32, 5) has tile 0, if (5, 20) has tile 0, or if the lookahead is 0. The tests have each
half: a change that's stuck for time lands in a pause whose water isn't due, and water beside the
screen doesn't take a change's time.

**What it did.** After 100,000 frames, neither had landed. The frames said stuck for `:time`, and
those with no water due on screen still spent 40 bytes each.

### Bug 4. A change never lands if it gets its extra bytes on every other frame
This looks like bug 2, but needs no sprites.

**Input.** As in bug 2, there are 3 slots, (5, 5) has tile 3 and (32, 5) has tile 2. Start at
(0, 0), keep the target there, and run 20 frames. Change columns 0 to 31 of rows 0 to 7 to tile 1.
The frames then have 64 and 0 extra bytes by turns.

**Right answer.** It lands on the third frame. The first sends its tile, and the third has just the
576 bytes that its entries take. README.md says that a stuck change "lands once it can, as when you
give `extra_bytes`". It does land on the third if the lookahead is 0, and on the second if every
frame has 64 extra bytes.

**What it did.** After 100,000 frames, it hadn't landed. The frames said `none` and stuck for
`:time` by turns, and spent 40 bytes each.

### Bug 5. A change that's spread over a huge map takes minutes to ask for
**Input.** The world is 1,024 by 1,024 chunks, and has five tiles, none of them animated. One change
gives tile 1 to each chunk's top left cell, as when flowers come out all over the continent.

**Right answer.** It's accepted in a few seconds at most. Five tiles can't be too varied for 256
slots. The same number of cells in one square takes 0.4 s. Landing this change takes 0.4 s, and a
survey of the whole changed world takes 3 s.

**What it did.** `change` took 76 s. With cells at random places, a million took 79 s on the bench's
continent, and 100,000 took 129 s in its world of random cells. The answers were right. README.md
gives a door's time, but doesn't say that a scattered change pays about that for each screenful.

### For the owner to decide
README.md or NOTES.md allows each of these. I tried them, and each could hurt a game.
- **Should a change that's stuck for time get its tiles meanwhile?** With three animated tiles of
  period 15 on screen and sprites that want 400 bytes, the ticket's door was still stuck after
  100,000 frames. Yet 14 pauses in 15 left 112 bytes unspent, and its entries take 24. With two such
  tiles it opens on the second frame.
- **Should a camera that slides along a wall hold back every change?** The world is 4 by 256 chunks,
  the budget is 320 and the top speed is 9. Column 32 has 12 animated tiles by turns, and each row
  brings new tiles in columns 0 to 7. After 2,000 frames toward (200, 100000), a change of (60, 0),
  far off screen, took 2,577 frames to land, while the camera went 18,328 pixels down. It counts as
  having waited very long, though no wait would get it through the wall. At a top speed of 8, the
  change lands at once.
- **Should a shaking screen hold back a change without its being called stuck?** There are 3 slots,
  (5, 12) has tile 3, and (5, 9) and (5, 39) have tile 2. The camera is at (0, 81), and columns 0 to
  31 of rows 10 to 16 change to tile 1. With the target's y at 82 and 81 by turns, it had neither
  landed nor been called stuck after 100,000 frames. With a still target it lands on the second.
- **Is 32 seconds too long for changes off screen to stop the camera?** There are 29 slots, the
  lookahead is 0, and column 32 has 28 different tiles. If 12 of its cells swap between two other
  sets of tiles on every frame, the camera stands for 1,916 frames. With 256 slots it stands for 4.

### What else I tried
- 1,500 games under the tests' referee, on consoles unlike the tests' own: screens of up to 17 by
  16, setup costs of up to 60,000, and the largest speed, lookahead and period. They had jumps,
  changes, extra bytes and sprites, and each ended with a trip to a still target. It found nothing.
- 40,000 random games without sprites, in which the camera always arrived or was told `:too_varied`.
  In the 30,740 that then had a small change accepted, two thirds of them at a wall, it always
  landed or was called stuck.
- A cell that changes on every frame of a dark screen, with up to 255 tiles in the view. It cost at
  most three more dark frames.
- A change of a million cells that's stuck, or waits for a tile. `advance` stayed under 0.3 ms.
- A copy of a streamer in play, as for a saved state, and a changed world made again from its parts.
  The worlds were equal. In one with a million chunks stored, the copy's first change took 4 ms
  where the original's took 0.1 ms.
- The demo, which runs and writes its BMP. I read `survey`, `World.from_cells` and the check that
  refuses a change, and found no fault at their edges.
