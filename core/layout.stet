// Where the lanes are on the screen. Nothing here depends on a drag.
import ./geometry { Frame, Rect, Span }
import ./options { Options }

pub type Layout { pub readonly options: Options, frames: List<Frame> }

pub fn Layout.new(take frames: List<Frame>, options: Options) -> Layout {
  Layout { options, frames }
}

pub fn Layout.frame(self, lane: Size) -> Rect { @frames[lane] }

// Where a lane's first item starts, along the axis.
pub fn Layout.origin(self, lane: Size) -> Int {
  @frame(lane).span(@options.axis).start + @options.padding
}

// The rectangle of something that's as wide as a lane, and starts this far from the lane's origin.
pub fn Layout.rect(self, lane: Size, start: Int, length: Int) -> Rect {
  axis = @options.axis
  axis.rect(Span { start: @origin(lane) + start, length }, @frame(lane).span(axis.other()))
}
