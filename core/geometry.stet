// Points and rectangles, in whole units of the caller's choice. x grows to the right and y
// downward.
//
// Whole numbers keep every comparison exact, so rounding can't tip the gap one way and then the
// other.

// The largest number that comes in. It leaves room to add and multiply lengths in an Int.
pub const max_length = 1_000_000_000

pub type Length = Int where 0 <= it <= max_length

pub data Point { x: Int, y: Int }
pub data Rect { x: Int, y: Int, width: Int, height: Int }

// A rectangle that the caller gives.
pub type Frame = Rect
  where -max_length <= it.x <= max_length
    and -max_length <= it.y <= max_length
    and 0 <= it.width <= max_length
    and 0 <= it.height <= max_length
