// Where the lanes are on the screen. Nothing here depends on a drag.
import ./geometry { Coordinate, Frame, Point, Rect, Span }
import ./options { Options }

// How far a lane is scrolled along its axis. It's negative while a touch screen bounces at the
// start.
pub type Scroll = lane(lane: Size, offset: Coordinate)

pub type Layout {
  pub readonly options: Options,
  frames: List<Frame>,
  lane_scrolls: List<Coordinate>,
} where lane_scrolls.size == frames.size

pub fn Layout.new(take frames: List<Frame>, options: Options) -> Layout {
  Layout { options, lane_scrolls: List.filled(frames.size, Coordinate(0)), frames }
}

pub fn Layout.lane_scroll(self, lane: Size) -> Coordinate { @lane_scrolls[lane] }

pub fn Layout.set_scroll(edit self, scroll: Scroll) {
  match scroll {
    // A report can arrive after its lane has gone.
    :lane(lane, offset) => if lane < @frames.size { @lane_scrolls[lane] = offset }
  }
}

pub fn Layout.frame(self, lane: Size) -> Rect { @frames[lane] }

// Where a lane's first item starts, along the axis.
pub fn Layout.origin(self, lane: Size) -> Int {
  @frame(lane).span(@options.axis).start + @options.padding - @lane_scrolls[lane]
}

// The rectangle of something that's as wide as a lane, and starts this far from the lane's origin.
pub fn Layout.rect(self, lane: Size, start: Int, length: Int) -> Rect {
  axis = @options.axis
  axis.rect(Span { start: @origin(lane) + start, length }, @frame(lane).span(axis.other()))
}

// The lane whose frame is nearest to a point, if it's within reach. Of two that are equally near,
// it's the later, which would be drawn on top.
pub fn Layout.lane_near(self, point: Point) -> Size? {
  var nearest: Size? = none, limit: Int = @options.reach
  for lane in 0..@frames.size {
    distance = @frame(lane).distance_to(point)
    if distance <= limit { (nearest, limit) = (lane, distance) }
  }

  nearest
}
