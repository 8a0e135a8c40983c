# Reviews

## 2027-01-08, at 847305c
Two bugs. Both need sprites, and both are waits that never end. I saw no wrong tile, overrun pause
or panic.

Below, settings are the defaults unless given, the world is 8 by 4 chunks, and a cell that isn't
mentioned has tile 0, which isn't animated. Cells are (column, row). Each survey finds nothing.

### Bug 1. With sprites, water ahead can stop the camera, or keep the screen dark, for good
**Input.** Cells (40, 0) to (40, 8) have tiles 1 to 9, each with two pictures and a period of 8.
Start at (0, 0), and run 20 frames. Then the target is (400, 0), and the sprites want 448 bytes on
every frame, as in the ticket's case 6.

**Right answer.** The camera gets there, if late. No water is on screen, so none comes before the
sprites, and they leave 64 bytes of each pause, where a tile takes 40. NOTES.md's rule 2 says that
the camera then never waits for good, and the ticket says only that it "may wait", and that a dark
screen "may last longer".

**What it did.** It stopped at (64, 0). After 100,000 frames it was still `:waiting` there, and
still spending 40 bytes. Started at (200, 0) with the same sprites, it was still `:loading` after
100,000 frames. Yet if that view is lit first, the same sprites let it go on to (400, 0).

The same happens with 2 tiles of period 1 and sprites that want 448, with 4 of period 4 and 472, and
with 7 of period 2 and 384. With 4 of period 8 and 448 it arrives.

Rule 2's "time for its water" might be meant to count water that's still off screen. I found no
stall when the sprites left time for that too. But README.md's water that comes before the sprites
is the water on screen, and nothing tells a caller to leave more.

### Bug 2. A change never lands if the sprites want a few bytes on every other frame
**Input.** There are 3 slots, (5, 5) has tile 3 and (32, 5) has tile 2. No tile is animated. Start
at (0, 0), keep the target there, and run 20 frames. Change columns 0 to 31 of rows 0 to 6 to tile
1, as in the ticket's case 4. The sprites then want 0 and 9 bytes by turns.

**Right answer.** It lands on the third frame. The first sends its one tile, and the third has time
for its 504 bytes of entries. That's what happens if the sprites want 0 and *512* by turns, and
wanting less shouldn't make it later. README.md says that changes come before the strips ahead, and
that a stuck one "lands once it can". NOTES.md lets a change lose its tiles only "until the camera
stops", and this camera never moves.

**What it did.** After 100,000 frames, none had landed. The frames said `none` and stuck for `:time`
by turns, and spent 40 bytes each, though nothing on screen changed. Wanting 64 or 472 in place of 9
does the same, and with 473 it lands. It also happens with the default 256 slots, if the view has
255 different tiles.

### For the owner to decide
README.md or NOTES.md names each of these gaps. I tried them, and each could hurt a game.
- **Should the water take the sprites' bytes?** The ticket says that they get what they want. With
  11 animated tiles of period 15 on screen, sprites that wanted 200 of 512 bytes got 72 on frame 30.
- **Should a change that the sprites hold back for good be called stuck?** Let them take every pause
  of a dark screen for 2,000 frames, and then change (100, 50), far off screen. With the target at
  the camera, it had neither landed nor been called stuck after 100,000 more. Rule 2 allows that,
  though rule 7's first point says otherwise, and a loop like the one in README.md's example would
  never end. The same goes for a lit camera that they hold up. There, with a new change on each
  frame, `advance` had slowed to 1.6 ms after 20,000 frames.
- **Is 32 seconds too long to learn that a change is stuck?** With sprites that want 482 bytes, a
  change of one cell to a new tile is first called stuck on its 1,915th frame.

### What else I tried
- 400,000 random games, looking for a camera that waits for good. Half had just enough slots and
  time for their worst view, and a target that shook along one axis. Most had changes, and half had
  sprites that left time only for one tile and the due water on the camera's way. None stalled. When
  the sprites went by just the water on screen, 748 of 5,000 did, which led to bug 1.
- 10,000 such tight games under the tests' referee, with jumps, many changes, and sprites that leave
  about 0 to 3 tiles' time. It found nothing.
- 10,000 tight games without sprites, on this engine and the one from before the ticket. The
  checksums of their frames and transfers are the same.
- Screens of 1 by 1,000, 1,000 by 8 and 120 by 120, the largest speed, lookahead, budget, setup
  cost, extra bytes and want, and the largest and smallest Ints as places. Nothing panicked.
- A change of a million cells took 0.4 s, and 20,000 queued ones 0.06 s. A small one took about the
  same time in worlds of 4 and 256 chunks square.
