// Positions and rectangles. The origin is the world's top left corner, and y grows downward.

// A tile's side, in pixels.
pub const tile_size = 8

// A position or a movement, in pixels.
pub data Point { x: Int, y: Int }
