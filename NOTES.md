# Notes

## Open questions
SPEC.md is a brief, so these were decided here.
- **Which console?** None is named. Tiles and screen map entries are laid out as on a Game Boy
  Advance, in 64 KB of video memory. The screen, the slots and the budget are the caller's to set.
- **What's shown before the first view has arrived?** The budget holds from the first frame, so the
  screen is dark until then.
- **What happens where the art is too varied?** The camera stops short of it, and says why. No wrong
  tile is shown to get it through.
- **May water run late when the pause is short?** No. It keeps exact time, so a view with more
  animated tiles than one pause can redraw counts as too varied.

## Rules that always hold
1. Every tile that I see is the one that the map has there.
2. The camera waits if its next column or row isn't ready, and never waits for good unless the art
   ahead is too varied.
3. A tile that's still on screen is never replaced.
4. All copies of an animated tile change on the same frame.
5. No frame moves more bytes than it allows.
6. If the survey finds nothing, the camera can go everywhere. Each place that it reports is one that
   really can't be shown.
