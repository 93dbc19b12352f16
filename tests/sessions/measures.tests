// What the random sessions work out from a board's answers. This repeats some of the package's
// geometry on purpose, so that a slip there can't hide here.
import draglists { Axis, Board, Options, Placement, Point, Rect, Slot }
import ../helpers { arrangement }

pub fn start_of(rect: Rect, axis: Axis) -> Int {
  if axis == :vertical { rect.y } else { rect.x }
}

pub fn end_of(rect: Rect, axis: Axis) -> Int {
  if axis == :vertical { rect.y + rect.height } else { rect.x + rect.width }
}

pub fn other_axis(axis: Axis) -> Axis {
  if axis == :vertical { :horizontal } else { :vertical }
}

pub fn point_on(axis: Axis, along: Int, across: Int) -> Point {
  if axis == :vertical { Point { x: across, y: along } } else { Point { x: along, y: across } }
}

pub fn window_of(board: Board<Text>) -> Rect {
  size = board.options().window else panic("the board has a window")
  Rect { x: 0, y: 0, width: size.width, height: size.height }
}

pub fn dragged_keys(board: Board<Text>) -> List<Text> {
  board.placements().filter(each => each.is_dragged).map(each => each.key)
}

pub fn staying_in(board: Board<Text>, lane: Size) -> List<Placement<Text>> {
  board.placements().filter(each => each.lane == lane and not each.is_dragged)
}

// The model of a drop, which moves one key at a time.
pub fn after_drop(board: Board<Text>, slot: Slot) -> List<List<Text>> {
  var lists = arrangement(board)
  for key in dragged_keys(board) {
    for edit list in lists {
      if list.find(key) is some(at) { list.remove(at) }
    }
  }

  for n, key in dragged_keys(board) { lists[slot.lane].insert(slot.index + n, key) }
  lists
}

// The offsets at which what's drawn in the gap's lane would start, and end, at the padding.
pub fn offsets_for_ends(board: Board<Text>, lane: Size) -> (Int, Int) {
  Options { axis, padding, .. } = board.options()
  gap = board.gap() else panic("the lane has the gap")
  rects = staying_in(board, lane).map(each => each.rect)
  first = min(start_of(rects.first() else gap, axis), start_of(gap, axis))
  last = max(end_of(rects.last() else gap, axis), end_of(gap, axis))
  (frame, now) = (board.frame(lane), board.lane_scroll(lane))
  (now + first - padding - start_of(frame, axis), now + last + padding - end_of(frame, axis))
}
