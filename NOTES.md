# Notes

## Open questions
- **Should a camera that slides along varied art fetch ahead along its free axis?** It doesn't. The
  strips ahead are too varied together, and a pause in which the camera stops short carries only the
  cells of its move. So until it's past, it gets each strip as it needs it, and may wait for one.

## Rules that always hold
1. Every tile that I see is the one that the map has there.
2. The camera waits if its next column or row isn't ready, and slides along the other axis meanwhile.
   - If the survey finds nothing, and the target stays on one side of the camera along an axis, the
     camera never waits for good along that axis, whatever the target does along the other.
   - On any map, a camera whose target holds still ends by arriving, or by being told `:too_varied`.
   - Where there's time or room for either axis but not both, neither is kept waiting for good.
   - While a pause has time for another tile and the console has room, neither axis waits, and the
     strips ahead are fetched.
   - The camera never waits for time that went to cells that its move doesn't cross.
3. A tile that's still on screen is never replaced, even in the pause before it scrolls off.
4. All copies of an animated tile change on the same frame.
5. No frame moves more bytes than it allows.
6. If the survey finds nothing, the camera can go everywhere. Each place that it reports is one that
   really can't be shown.

## Other rules
- The budget holds from the first frame, so the screen is dark until the first view has arrived.
- The camera stops short of art that's too varied. No wrong tile is shown to get it through.
- An animated tile's picture depends only on the frame's number, which counts from 0 and includes
  dark frames. So tiles with the same period stay in step, on screen or off.
- Water never runs late. So a view may have one fewer different animated tiles than a pause has time
  for, whatever their periods, and is too varied with more. The time that's left over is what keeps
  the camera moving. Extra bytes don't raise this.
- A target outside the world takes the camera to the world's edge. The world doesn't wrap.
- A start or a jump is refused if its view is too varied, or isn't all inside the world.
- A world that's smaller than the screen is refused.
