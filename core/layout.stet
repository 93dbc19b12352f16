// Where the lanes are on the screen. Nothing here depends on a drag.
import ./geometry { Frame, Point, Rect, Span }
import ./options { Options }

pub type Layout { pub readonly options: Options, frames: List<Frame> }

pub fn Layout.new(take frames: List<Frame>, options: Options) -> Layout {
  Layout { options, frames }
}

pub fn Layout.frame(self, lane: Size) -> Rect { @frames[lane] }

// Where a lane's first item starts, along the axis.
pub fn Layout.origin(self, lane: Size) -> Int {
  @frame(lane).span(@options.axis).start + @options.padding
}

// The rectangle of something that's as wide as a lane, and starts this far from the lane's origin.
pub fn Layout.rect(self, lane: Size, start: Int, length: Int) -> Rect {
  axis = @options.axis
  axis.rect(Span { start: @origin(lane) + start, length }, @frame(lane).span(axis.other()))
}

// The lane whose frame is nearest to a point, if it's within reach. Of two that are equally near,
// it's the later, which would be drawn on top.
pub fn Layout.lane_near(self, point: Point) -> Size? {
  var nearest: Size? = none, limit: Int = @options.reach
  for lane in 0..@frames.size {
    distance = @frame(lane).distance_to(point)
    if distance <= limit { (nearest, limit) = (lane, distance) }
  }

  nearest
}
