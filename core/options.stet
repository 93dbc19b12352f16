// The settings of a board. The defaults suit lengths in pixels.
import ./geometry { Axis, Extent, Length }

pub data Options {
  // The direction in which every lane runs.
  axis: Axis = :vertical,
  // The space between two items.
  spacing: Length = 0,
  // The space before a lane's first item, and after its last.
  padding: Length = 0,
  // If the whole board scrolls, the size of the part that shows. The pointer and all drawing are
  // then measured from that window's corner, and the lanes' frames from the board's.
  window: Extent? = none,
  // The pointer has to move further than this to start a drag, or to move the gap again.
  slack: Length = 4,
  // How far outside a lane's frame the pointer can be, and still drop there.
  reach: Length = 64,
  // Scrolling starts this near to an edge, or a third of the way in if that's less. 0 turns it off.
  scroll_edge: Length = 48,
  // Units a second, at the edge itself. It falls off evenly from there.
  scroll_speed: Length = 900,
  // Two or more items are carried as a pile if, lined up, they'd be longer than this.
  pile_limit: Length? = none,
}
