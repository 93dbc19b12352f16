// Points and rectangles, in whole units of the caller's choice. x grows to the right and y
// downward.
//
// Whole numbers keep every comparison exact, so rounding can't tip the gap one way and then the
// other.

// The largest number that comes in. It leaves room to add and multiply lengths in an Int.
pub const max_length = 1_000_000_000

pub type Length = Int where 0 <= it <= max_length
pub type Coordinate = Int where -max_length <= it <= max_length

pub data Point { x: Int, y: Int }
pub data Rect { x: Int, y: Int, width: Int, height: Int }

// A point that the caller gives.
pub type Position = Point
  where -max_length <= it.x <= max_length and -max_length <= it.y <= max_length

// A rectangle that the caller gives.
pub type Frame = Rect
  where -max_length <= it.x <= max_length
    and -max_length <= it.y <= max_length
    and 0 <= it.width <= max_length - it.x
    and 0 <= it.height <= max_length - it.y

pub data Extent { width: Length, height: Length }

pub fn Point.minus(self, other: Point) -> Point { Point { x: @x - other.x, y: @y - other.y } }

// Distances here are the steps across plus the steps down.
internal fn Point.distance_to(self, other: Point) -> Int {
  (@x - other.x).abs() + (@y - other.y).abs()
}

// The top left corner.
pub fn Rect.corner(self) -> Point { Point { x: @x, y: @y } }

// The direction in which a lane's items follow one another.
pub type Axis = vertical | horizontal

internal fn Axis.other(self) -> Axis {
  match self {
    :vertical => :horizontal
    :horizontal => :vertical
  }
}

// A stretch of one axis, which includes `start` and stops short of `end`.
internal data Span { start: Int, length: Int }

internal fn Span.end(self) -> Int { @start + @length }

internal fn Span.overlaps(self, other: Span) -> Bool {
  @start < other.end() and other.start < @end()
}

internal fn Span.distance_to(self, position: Int) -> Int {
  max(0, max(@start - position, position - (@end() - 1)))
}

internal fn Point.along(self, axis: Axis) -> Int {
  match axis {
    :vertical => @y
    :horizontal => @x
  }
}

// This is 0 for a point that's inside.
internal fn Rect.distance_to(self, point: Point) -> Int {
  @span(:horizontal).distance_to(point.x) + @span(:vertical).distance_to(point.y)
}

internal fn Rect.span(self, axis: Axis) -> Span {
  match axis {
    :vertical => Span { start: @y, length: @height }
    :horizontal => Span { start: @x, length: @width }
  }
}

// The point inside that's nearest to this one. An empty rectangle gives its corner.
internal fn Rect.nearest_point(self, point: Point) -> Point {
  Point { x: max(@x, min(point.x, @x + @width - 1)), y: max(@y, min(point.y, @y + @height - 1)) }
}

// The point that's at `along` on this axis, and `across` on the other.
internal fn Axis.point(self, along: Int, across: Int) -> Point {
  match self {
    :vertical => Point { x: across, y: along }
    :horizontal => Point { x: along, y: across }
  }
}

// The rectangle that covers `along` on this axis, and `across` on the other.
internal fn Axis.rect(self, along: Span, across: Span) -> Rect {
  match self {
    :vertical => Rect {
      x: across.start,
      y: along.start,
      width: across.length,
      height: along.length,
    }
    :horizontal => Rect {
      x: along.start,
      y: across.start,
      width: along.length,
      height: across.length,
    }
  }
}

pub spec fn is_inside(inner: Rect, outer: Rect) -> Bool {
  outer.x <= inner.x
    and inner.x + inner.width <= outer.x + outer.width
    and outer.y <= inner.y
    and inner.y + inner.height <= outer.y + outer.height
}

// Along the axis, `first` ends no later than `second` starts.
pub spec fn is_wholly_before(first: Rect, second: Rect, axis: Axis) -> Bool {
  match axis {
    :vertical => first.y + first.height <= second.y
    :horizontal => first.x + first.width <= second.x
  }
}

pub spec fn are_equally_long(one: Rect, other: Rect, axis: Axis) -> Bool {
  match axis {
    :vertical => one.height == other.height
    :horizontal => one.width == other.width
  }
}

// Where a rectangle starts and ends, along the axis.
pub spec fn ends_of(rect: Rect, axis: Axis) -> (Int, Int) {
  match axis {
    :vertical => (rect.y, rect.y + rect.height)
    :horizontal => (rect.x, rect.x + rect.width)
  }
}

// They don't overlap across the axis.
pub spec fn are_side_by_side(one: Rect, other: Rect, axis: Axis) -> Bool {
  is_wholly_before(one, other, axis.other()) or is_wholly_before(other, one, axis.other())
}
