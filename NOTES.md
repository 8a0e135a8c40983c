# Notes

## Open questions
SPEC.md is a brief, so these were decided here.
- **May the camera slide along one axis while the other waits?** No, both stop together, so it keeps
  to the path that it was asked for. Sliding would bend that path, but could end two ways of getting
  stuck:
  - A diagonal step needs the rectangle around both views. So it can be `:too_varied` at the very
    corner of a hotspot, though each view on its way can be shown and two straight steps get by.
  - A target that wobbles above and below the camera can keep it `:waiting` for as long as it does
    so, though the survey finds nothing. That takes a row that's slower to fetch than the wobble,
    and a screen map or slots with no room for both rows. The same goes for left and right.
- **Is a tile still on screen in the pause before it scrolls off?** Yes. So one frame's move has to
  fit in the screen map and the slots along with the view that it starts from. A faster camera goes
  as far as fits, and is `:waiting` even if the pause had time. With only one spare column, a camera
  at 3 pixels a frame waits on every third. Reusing what's about to scroll off would avoid that, but
  a console whose pause ran late would then show a wrong tile.
- **Which console?** None is named. A tile's bytes and an entry's bits are a Game Boy Advance's, in
  64 KB of video memory, but the screen map is plain rows at any width. The screen, the slots and
  the budget are the caller's to set.
- **What's shown before the first view has arrived?** The budget holds from the first frame, so the
  screen is dark until then.
- **What happens where the art is too varied?** The camera stops short of it, and says why. No wrong
  tile is shown to get it through.
- **May water run late when the pause is short?** No. It keeps exact time, so a view with more
  animated tiles than one pause can redraw counts as too varied.

## Rules that always hold
1. Every tile that I see is the one that the map has there.
2. The camera waits if its next column or row isn't ready. While its target holds still, it never
   waits for good unless the art ahead is too varied. While a pause has time for another tile and
   the console has room, the camera doesn't wait, and the strips ahead of it are fetched. It never
   waits for time that went to cells that its move doesn't cross.
3. A tile that's still on screen is never replaced.
4. All copies of an animated tile change on the same frame.
5. No frame moves more bytes than it allows.
6. If the survey finds nothing, the camera can go everywhere. Each place that it reports is one that
   really can't be shown.

## Other rules
- An animated tile's picture depends only on the frame's number, which counts from 0 and includes
  dark frames. So tiles with the same period stay in step, on screen or off.
- A view may have one fewer different animated tiles than a pause has time for, whatever their
  periods. The time that's left over is what keeps the camera moving. Extra bytes don't raise this.
- A target outside the world takes the camera to the world's edge. The world doesn't wrap.
- A start or a jump is refused if its view is too varied, or isn't all inside the world.
- A world that's smaller than the screen is refused.
