// Where the lanes are on the screen. Nothing here depends on a drag.
import ./geometry { Axis, Coordinate, Frame, Point, Position, Rect, Span }
import ./options { Options }

// An offset can be out of its usual range, as it is while a touch screen bounces at an end.
pub type Scroll =
  // How far a lane is scrolled along its axis.
  | lane(lane: Size, offset: Coordinate)
  // The point of the board that's at the window's corner.
  | window(Position)

pub type Layout {
  pub readonly options: Options,
  pub readonly frames: List<Frame>,
  lane_scrolls: List<Coordinate>,
  pub readonly window_scroll: Position = Point { x: 0, y: 0 },
} where lane_scrolls.size == frames.size

pub fn Layout.new(take frames: List<Frame>, options: Options) -> Layout {
  Layout { options, lane_scrolls: List.filled(frames.size, Coordinate(0)), frames }
}

// The layout of other frames, each of which is scrolled as far as the one that had its position.
pub fn Layout.with_frames(self, take frames: List<Frame>, options: Options) -> Layout {
  lane_scrolls = List.filled_by(frames.size, lane => @lane_scrolls.get(lane) else Coordinate(0))
  Layout { options, frames, lane_scrolls, window_scroll: @window_scroll }
}

pub fn Layout.lane_scroll(self, lane: Size) -> Coordinate { @lane_scrolls[lane] }

pub fn Layout.set_scroll(edit self, scroll: Scroll) {
  match scroll {
    // A report can arrive after its lane has gone.
    :lane(lane, offset) => if lane < @frames.size { @lane_scrolls[lane] = offset }
    :window(corner) => @window_scroll = corner
  }
}

// A lane's frame, measured from the window's corner.
pub fn Layout.frame(self, lane: Size) -> Rect {
  frame = @frames[lane]
  corner = frame.corner().minus(@window_scroll)
  Rect { x: corner.x, y: corner.y, width: frame.width, height: frame.height }
}

pub fn Layout.window(self) -> Rect? {
  size = try @options.window
  Rect { x: 0, y: 0, width: size.width, height: size.height }
}

// The least and the greatest scroll that a window of this length needs, to show every frame.
pub fn Layout.window_limits(self, axis: Axis, length: Int) -> (Int, Int) {
  var low = 0, high = 0
  for frame in @frames {
    low = min(low, frame.span(axis).start)
    high = max(high, frame.span(axis).end() - length)
  }

  (low, high)
}

// Where a lane's first item starts, along the axis.
pub fn Layout.origin(self, lane: Size) -> Int {
  @frame(lane).span(@options.axis).start + @options.padding - @lane_scrolls[lane]
}

// The rectangle of something that's as wide as a lane, and starts this far from the lane's origin.
pub fn Layout.rect(self, lane: Size, start: Int, length: Int) -> Rect {
  claim @is_rect(result, lane, start, length)

  axis = @options.axis
  axis.rect(Span { start: @origin(lane) + start, length }, @frame(lane).span(axis.other()))
}

// The point that a pointer stands for. Outside the window, that's the nearest point inside, since
// the user can't see what's under it. It's none if the window is out of reach.
pub fn Layout.in_window(self, point: Point) -> Point? {
  window = @window() else return point
  if window.distance_to(point) <= @options.reach { window.nearest_point(point) } else { none }
}

// The lane whose frame is nearest to a point, if it's within reach. Of two that are equally near,
// it's the later, which would be drawn on top.
pub fn Layout.lane_near(self, point: Point) -> Size? {
  claim if result is some(lane) {
    @is_nearest(lane, point.x, point.y)
  } else {
    every lane in 0..@frames.size { @distance(lane, point.x, point.y) > @options.reach }
  }

  var nearest: Size? = none, limit: Int = @options.reach
  for lane in 0..@frames.size {
    invariant if nearest is some(best) {
      best < lane and limit == @distance(best, point.x, point.y)
    } else {
      limit == @options.reach
    }

    distance = @frame(lane).distance_to(point)
    if distance <= limit { (nearest, limit) = (lane, distance) }
  }

  nearest
}

// The claims are written in terms of these definitions, which are never compiled.

// The window is scrolled as it was in `before`, and so is each lane. A new lane isn't scrolled.
pub spec fn Layout.is_scrolled_as(self, before: Layout) -> Bool {
  @window_scroll == before.window_scroll
    and every lane, offset in @lane_scrolls { offset == (before.lane_scrolls.get(lane) else 0) }
}

// This point is on the lane's near side, and is `start` further along than the place for its first
// item. That moves with the lane's scroll and the window's.
pub spec fn Layout.is_corner(self, x: Int, y: Int, lane: Int, start: Int) -> Bool {
  frame = @frames.get(lane) else return false
  (left, top) = (frame.x - @window_scroll.x, frame.y - @window_scroll.y)
  inset = @options.padding + start - @lane_scrolls[lane]
  match @options.axis {
    :vertical => x == left and y == top + inset
    :horizontal => x == left + inset and y == top
  }
}

// `rect` starts at such a point, has this length, and is as wide as the lane.
pub spec fn Layout.is_rect(self, rect: Rect, lane: Int, start: Int, length: Int) -> Bool {
  @is_corner(rect.x, rect.y, lane, start) and @is_sized(rect, lane, length)
}

pub spec fn Layout.is_sized(self, rect: Rect, lane: Int, length: Int) -> Bool {
  frame = @frames.get(lane) else return false
  match @options.axis {
    :vertical => rect.width == frame.width and rect.height == length
    :horizontal => rect.width == length and rect.height == frame.height
  }
}

// Along the lane, the point is within a stretch that starts at such a corner and has this length.
pub spec fn Layout.is_within(self, point: Point, lane: Int, start: Int, length: Int) -> Bool {
  0 <= lane < @frames.size and start <= @position_in(lane, point) < start + length
}

// How far a point is along a lane, from the place for its first item.
pub spec fn Layout.position_in(self, lane: Int, point: Point) -> Int {
  frame = @frames.get(lane) else return 0
  inset = match @options.axis {
    :vertical => point.y + @window_scroll.y - frame.y
    :horizontal => point.x + @window_scroll.x - frame.x
  }

  inset + @lane_scrolls[lane] - @options.padding
}

// The point is in the window and in this lane's frame, and no later frame covers it.
pub spec fn Layout.is_on_top(self, lane: Int, point: Point) -> Bool {
  if @options.window is some(size)
      and not (0 <= point.x < size.width and 0 <= point.y < size.height) {
    return false
  }

  @is_nearest(lane, point.x, point.y) and @distance(lane, point.x, point.y) == 0
}

// A pointer here asks for this lane. Just outside the window, it stands for the nearest point
// inside.
pub spec fn Layout.is_pointed_at(self, lane: Int, point: Point) -> Bool {
  size = @options.window else return @is_nearest(lane, point.x, point.y)
  steps_outside(point.x, size.width) + steps_outside(point.y, size.height) <= @options.reach
    and @is_nearest(
      lane,
      max(0, min(point.x, size.width - 1)),
      max(0, min(point.y, size.height - 1)),
    )
}

// The lane is within reach, no other is nearer, and no later one is as near.
spec fn Layout.is_nearest(self, lane: Int, x: Int, y: Int) -> Bool {
  own = @distance(lane, x, y)
  0 <= lane < @frames.size and own <= @options.reach and every other in 0..@frames.size {
    if other > lane { @distance(other, x, y) > own } else { @distance(other, x, y) >= own }
  }
}

spec fn Layout.distance(self, lane: Int, x: Int, y: Int) -> Int {
  frame = @frames.get(lane) else return 0
  steps_outside(x + @window_scroll.x - frame.x, frame.width)
    + steps_outside(y + @window_scroll.y - frame.y, frame.height)
}

// How far a position is from the first or the last unit of a stretch that starts at 0.
spec fn steps_outside(position: Int, length: Int) -> Int {
  if position < 0 { -position } else if position >= length { position - length + 1 } else { 0 }
}
