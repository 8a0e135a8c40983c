# Notes
README.md explains the words that are used here.

## Rules that always hold
1. Every tile on screen is the one that the map has there, with the changes that have landed. It has
   the picture for its frame, so all copies of an animated tile change together, including those
   that a change brings. The camera stops short of art that's too varied for that.
2. The camera waits if its next column or row isn't ready, and slides along the other axis
   meanwhile. Whatever the sprites want, nothing waits for good:
   - A dark screen ends.
   - On any map, a camera whose target holds still ends by arriving, or by being told `:too_varied`.
   - If the survey finds nothing, the camera can go everywhere. While the target stays on one side
     of it along an axis, it gets on along that axis, whatever the target does along the other.
   - Where there's time or room for either axis but not both, each gets its turn.
   - While a pause has time for another tile and the console has room, neither axis waits, and the
     strips ahead are fetched. The camera never waits for time that went to cells that its move
     doesn't cross.
   - Once the camera has waited for one strip, or the screen has been dark, for a very long time, no
     change lands until it gets on. Those changes aren't called stuck. *A very long time* is two
     pauses for each cell of a view, or 1,914 by default, whoever had their bytes.
3. A tile that's still on screen is never replaced, even in the pause before it scrolls off, or the
   one in which its last cell changes.
4. The bytes that the sprites got and those that the streamer spent never add up to more than the
   pause has, which is the budget plus any extra bytes.
5. The sprites get what they want, up to the whole pause less the water on screen that's due. The
   exception is that they give way once the screen has been dark, or the camera has stood waiting
   for time for one strip, on 30 frames in a row, and until that wait ends. Such a pause is spent as
   if they wanted nothing, and they get what's left of it. They never give way to a change.
6. Each place that the survey reports is one that really can't be shown.
7. No frame shows part of a change. Changes land in order, each in the first pause that has time and
   room to finish it. One with no cell on screen needs neither. Rule 2 comes first.
   - While the target stays at the camera, the oldest change lands or is called stuck, and only the
     sprites and the water on screen come before it. Unless it's stuck for room, it gets its tiles
     in whatever time they leave, and keeps them. A new animated tile may need sending again.
   - A change is called stuck only for room or for time, as README.md defines them. It holds up
     later changes, but not the camera or the strips ahead.
8. A change touches only the places that it lists, and a refused one touches nothing. No accepted
   change makes a view too varied that could be shown without it.
9. A small change takes no longer in a huge world than in a small one, and changing the same places
   again and again doesn't make the stored map keep growing.

## Other rules
### The camera
- A world that's smaller than the screen is refused.
- A target outside the world takes the camera to the world's edge. The world doesn't wrap.
- A wait for a strip, of the kind that the sprites give way to, begins in a pause that runs out of
  time. It ends when the camera gets on along that axis, is no longer asked to go that way, is told
  `:too_varied`, or jumps.
- A camera that slides along varied art isn't waiting for time there, and doesn't fetch ahead: it
  gets each strip as it needs it. One that pushes straight at such art may be waiting for time,
  since it has to load some of it to find out.

### Water
- An animated tile's picture depends only on the frame's number, which counts from 0 and includes
  dark frames. So tiles with the same period stay in step, on screen or off. A tile that's due is
  redrawn even if its next picture looks the same.
- A view may have one fewer different animated tiles than the budget has time for, whatever their
  periods. That way water never runs late, and the time that's left over keeps the camera moving.
  Extra bytes don't raise this limit, and sprites don't lower it.

### Changes
- The camera moves before a change lands. So in the frame that takes down the art that blocked it,
  it's `:waiting`, and it moves in the next.
- A change's entries are counted with all the listed cells that the map already has, and with none,
  and it's sent the cheaper way. So its entries don't fit only if they don't on both counts.
- The 31 pauses with no time for a tile, after which a change is stuck, include those from before it
  was asked for. So a change that needs a tile can be stuck on its first frame.
- While a change is stuck for time and the target is at the camera, the tiles that will stay right
  for longest are sent first. While the target is away, it gets no tiles until a pause can finish
  it.
- While the target is away from the camera, time that a change can't use goes to the strips ahead.
  Where the slots can't hold both, those may evict the tiles that the change has got. So it may have
  to wait until the camera stops.
