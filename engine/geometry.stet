// Positions and rectangles. The origin is the world's top left corner, and y grows downward.

// A tile's side, in pixels.
pub const tile_size = 8

// A position or a movement, in pixels.
pub data Point { x: Int, y: Int }

pub const no_move = Point { x: 0, y: 0 }

internal fn Point.plus(self, move: Point) -> Point { Point { x: @x + move.x, y: @y + move.y } }

// Cuts a movement to at most `pixels` along each axis.
internal fn Point.limited_to(self, pixels: Int) -> Point {
  require pixels >= 0

  Point { x: @x.clamp(-pixels, pixels), y: @y.clamp(-pixels, pixels) }
}

pub type Axis = x | y

pub fn Axis.other(self) -> Axis {
  if self is :x { :y } else { :x }
}

internal fn Point.along(self, axis: Axis) -> Int {
  if axis is :x { @x } else { @y }
}

internal fn Point.replacing(self, axis: Axis, pixels: Int) -> Point {
  if axis is :x { Point { ..self, x: pixels } } else { Point { ..self, y: pixels } }
}

pub type Side = left | right | top | bottom

pub fn Side.axis(self) -> Axis {
  if self is :left | :right { :x } else { :y }
}

// A rectangle of cells. `right` and `bottom` are just outside it.
pub data Rect { left: Int, top: Int, right: Int, bottom: Int }

pub fn Rect.width(self) -> Int { @right - @left }
pub fn Rect.height(self) -> Int { @bottom - @top }

pub fn Rect.contains(self, other: Rect) -> Bool {
  @left <= other.left and @top <= other.top and other.right <= @right and other.bottom <= @bottom
}

// A cell's column and row.
pub data Place { column: Int, row: Int }

pub spec fn Rect.has(self, place: Place) -> Bool {
  @left <= place.column < @right and @top <= place.row < @bottom
}

pub fn Rect.includes(self, place: Place) -> Bool {
  claim result == @has(place)

  @left <= place.column < @right and @top <= place.row < @bottom
}

pub fn Place.rect(self) -> Rect {
  Rect { left: @column, top: @row, right: @column + 1, bottom: @row + 1 }
}

// Whether neither side is longer than a screen map's can be.
pub spec fn Rect.is_small(self) -> Bool {
  0 <= @right - @left <= 32_768 and 0 <= @bottom - @top <= 32_768
}

// Each place in the rectangle, row by row.
pub fn Rect.places(self) -> List<Place> {
  proved require @is_small()
  claim never panics
  claim result.size <= 1 << 30 and result.all_distinct(place => place)
  claim every place: Place { result.has(place) == @has(place) }

  var places = List<Place>()
  places.reserve(@width() * @height())
  for row in @top..@bottom {
    invariant places.size <= (row - @top) * 32_768 and places.all_distinct(place => place)

    for column in @left..@right {
      invariant every place: Place {
        places.has(place)
          == (@has(place) and (place.row < row or (place.row == row and place.column < column)))
      }

      places.push(Place { column, row })
    }
  }

  places
}

// The cells of a single column or row are numbered from 0.
pub spec fn Rect.number_of(self, place: Place) -> Int { place.column - @left + place.row - @top }

pub spec fn Rect.place_number(self, at: Int) -> Place {
  if @right - @left == 1 {
    Place { column: @left, row: Int.of(@top + at) else 0 }
  } else {
    Place { column: Int.of(@left + at) else 0, row: @top }
  }
}

pub fn Rect.intersection(self, other: Rect) -> Rect {
  Rect {
    left: max(@left, other.left),
    top: max(@top, other.top),
    right: min(@right, other.right),
    bottom: min(@bottom, other.bottom),
  }
}

// The smallest rectangle that contains both.
pub fn Rect.union(self, other: Rect) -> Rect {
  Rect {
    left: min(@left, other.left),
    top: min(@top, other.top),
    right: max(@right, other.right),
    bottom: max(@bottom, other.bottom),
  }
}

// Other claims use `contains` and `union`, so this says what those mean.
pub proof fn what_rectangles_hold(a: Rect, b: Rect, outer: Rect, place: Place) {
  claim if outer.contains(a) and a.has(place) { outer.has(place) }
  claim a.union(b).contains(a) and a.union(b).contains(b)
  claim if outer.contains(a) and outer.contains(b) { outer.contains(a.union(b)) }
}

// The column or row that lies just outside one side.
pub fn Rect.strip_beyond(self, side: Side) -> Rect {
  match side {
    :left => Rect { ..self, left: @left - 1, right: @left }
    :right => Rect { ..self, left: @right, right: @right + 1 }
    :top => Rect { ..self, top: @top - 1, bottom: @top }
    :bottom => Rect { ..self, top: @bottom, bottom: @bottom + 1 }
  }
}
