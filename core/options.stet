// The settings of a board.
import ./geometry { Axis, Length }

pub data Options {
  // The direction in which every lane runs.
  axis: Axis = :vertical,
  // The space between two items.
  spacing: Length = 0,
  // The space before a lane's first item, and after its last.
  padding: Length = 0,
}
