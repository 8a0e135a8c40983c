# Notes

## Open questions
- **Do pauses from before a change was asked for count toward its 31?** The ticket says only "the
  31st pause in a row with no time for a tile", and they did count toward the 1,915, so they still
  do. A change that needs a tile is therefore stuck on its first frame if the sprites have already
  left no time for one for 30 pauses.

## Rules that always hold
1. Every tile that I see is the one that the map has there, with the changes that have landed, and
   has the picture for its frame.
2. The camera waits if its next column or row isn't ready, and slides along the other axis
   meanwhile. Whatever the sprites want:
   - A dark screen ends.
   - If the survey finds nothing, and the target stays on one side of the camera along an axis, the
     camera never waits for good along that axis, whatever the target does along the other.
   - On any map, a camera whose target holds still ends by arriving, or by being told `:too_varied`.
   - Where there's time or room for either axis but not both, neither is kept waiting for good.
   - While a pause has time for another tile and the console has room, neither axis waits, and the
     strips ahead are fetched.
   - The camera never waits for time that went to cells that its move doesn't cross.
   - Changes off screen can't keep it waiting for good. Once it has waited for one strip, or the
     screen has been dark, for a very long time, no change lands until it gets on. Those changes
     aren't called stuck. *A very long time* is two pauses for each cell of a view, or 1,914 by
     default, whoever had their bytes.
3. A tile that's still on screen is never replaced, even in the pause before it scrolls off, or the
   one in which its last cell changes.
4. All copies of an animated tile change on the same frame, including those that a change brings.
5. The bytes that the sprites got and those that the streamer spent never add up to more than the
   pause has, which is the budget plus any extra bytes.
6. If the survey finds nothing, the camera can go everywhere. Each place that it reports is one that
   really can't be shown.
7. No frame shows part of a change. Changes land in order, each in the first pause that has time and
   room to finish it. One with no cell on screen needs neither. Rule 2 comes first.
   - While the target stays at the camera, only the sprites and the water on screen come before the
     oldest change. Unless it's stuck for room, it gets its tiles in whatever time they leave, and
     keeps them. A new animated tile may need sending again.
   - If the target stays at the camera, the oldest waiting change lands or is called stuck. So from
     the 31st pause in a row in which the sprites and the water on screen leave no time for a tile,
     a change that can't land is stuck for time.
   - A change is called stuck only for room or for time, as README.md defines them. It holds up
     later changes, but not the camera or the strips ahead.
8. A change touches only the places that it lists, and a refused one touches nothing. No accepted
   change makes a view too varied that could be shown without it.
9. A small change takes no longer in a huge world than in a small one, and changing the same places
   again and again doesn't make the stored map keep growing.
10. The sprites get what they want, up to the whole pause less the water on screen that's due,
    except when they give way. If they want nothing, the frames and transfers are those of a
    streamer that has no sprites.
    - They give way once the screen has been dark, or the camera has stood waiting for time for one
      strip, on 30 frames in a row, and until that wait ends. They never give way to a change.
    - Such a pause is spent as if they wanted nothing, and they get what's left of it.

## Other rules
- Water that's off screen, or on a dark screen, takes the sprites' bytes only when they give way.
- A wait for a strip begins in a pause that runs out of time. It ends when the camera gets on along
  that axis, is no longer asked to go that way, is told `:too_varied`, or jumps.
- A camera that slides along varied art isn't waiting for time there. One that pushes straight at it
  may be, since it has to load some of it to find out. So the sprites may give way to that.
- An animated tile is due on each frame whose number is a multiple of its period, even if its next
  picture looks the same.
- The budget holds from the first frame, so the screen is dark until the first view has arrived.
- The camera stops short of art that's too varied. No wrong tile is shown to get it through.
- An animated tile's picture depends only on the frame's number, which counts from 0 and includes
  dark frames. So tiles with the same period stay in step, on screen or off.
- Water never runs late. So a view may have one fewer different animated tiles than a pause has time
  for, whatever their periods, and is too varied with more. The time that's left over is what keeps
  the camera moving. Extra bytes don't raise this, and sprites don't lower it.
- A target outside the world takes the camera to the world's edge. The world doesn't wrap.
- A start or a jump is refused if its view is too varied, or isn't all inside the world. A jump is
  judged with every waiting change made, and lands them all unless it's refused.
- A change is refused for its first cell that's outside the world or has a bad tile, whichever fault
  that is. A cell with both is outside the world.
- A change's entries are counted with all the listed cells that the map already has, and with none,
  and it's sent the cheaper way. So its entries don't fit only if they don't on both counts.
- The camera moves before a change lands. So in the frame that takes down the art that blocked it,
  it's `:waiting`, and it moves in the next.
- While the target is away from the camera, a change that's stuck for time gets no tiles until a
  pause can finish it, and time that a change can't use goes to the strips ahead. Where the slots
  can't hold both, those may evict the tiles that it has got. So it may have to wait until the
  camera stops.
- While a change is stuck for time, the tiles that will stay right for longest are sent first.
- A camera that slides along varied art doesn't fetch ahead. It gets each strip as it needs it.
- A world that's smaller than the screen is refused.
