# Notes

## Open questions
SPEC.md is a brief, so these were decided here.
- **Which console?** None is named. Tiles and screen map entries are laid out as on a Game Boy
  Advance, in 64 KB of video memory. The screen, the slots and the budget are the caller's to set.
- **What's shown before the first view has arrived?** The budget holds from the first frame, so the
  screen is dark until then.
- **What happens where the art is too varied?** The camera stops short of it, and says why. No wrong
  tile is shown to get it through.
- **May water run late when the pause is short?** No. It keeps exact time, so a view with more
  animated tiles than one pause can redraw counts as too varied.

## Rules that always hold
1. Every tile that I see is the one that the map has there.
2. The camera waits if its next column or row isn't ready, and never waits for good unless the art
   ahead is too varied. While a pause has time for another tile and the console has room, the camera
   doesn't wait, and the strips ahead of it are fetched.
3. A tile that's still on screen is never replaced.
4. All copies of an animated tile change on the same frame.
5. No frame moves more bytes than it allows.
6. If the survey finds nothing, the camera can go everywhere. Each place that it reports is one that
   really can't be shown.

## Other rules
- An animated tile's picture depends only on the frame's number, which counts from 0 and includes
  dark frames. So tiles with the same period stay in step, on screen or off.
- A view may have one fewer different animated tiles than a pause has time for, whatever their
  periods. The time that's left over is what keeps the camera moving. Extra bytes don't raise this.
- A target outside the world takes the camera to the world's edge. The world doesn't wrap.
- One frame's move has to fit in the screen map along with the view that it starts from. A faster
  camera goes as far as fits, and is `:waiting` even if the pause had time.
- When the camera waits, both axes stop together. It doesn't slide along art that's too varied.
- A diagonal step needs the rectangle around both views, so it can be refused at the very corner of
  a hotspot, where two straight steps would get by.
- A start or a jump is refused if its view is too varied, or isn't all inside the world.
- A world that's smaller than the screen is refused.
