// How far a pointer scrolls the window, and what that does to the gap.
import draglists { Board, Options, Point, Rect }
import random { Rng }
import ../helpers { returns_in, scroll_until_still }
import ./generators { one_of, random_lanes, random_options, start_drag }
import ./measures { end_of, offsets_for_ends, other_axis, point_on, start_of, window_of }

// Lanes of unequal length and width in a small window, which a pointer is dragging over unless no
// press found an item. They stand side by side, unless they may be stacked or overlap.
fn random_drag_in_window(edit rng: Rng, may_overlap: Bool) -> Board<Text> {
  options = Options { ..random_options(edit rng, 4, true), reach: one_of(edit rng, [20, 64, 200]) }

  var lanes = random_lanes(edit rng, options.axis), across = 0
  for edit lane in lanes {
    along = one_of(edit rng, [0, 0, -30, 150, 200, 420])
    length = one_of(edit rng, [0, 50, 200, 400, 900])
    width = one_of(edit rng, [10, 50, 50, 100])
    if may_overlap { across = one_of(edit rng, [0, 40, 50, 100]) }
    lane.frame = match options.axis {
      :vertical => Rect { x: across, y: along, width, height: length }
      :horizontal => Rect { x: along, y: across, width: length, height: width }
    }

    across += width + one_of(edit rng, [0, 10])
  }

  var board = Board.new(lanes, options)
  start_drag(edit rng, edit board, may_scroll: true)
  board
}

fn scroll_anywhere(edit rng: Rng, edit board: Board<Text>) {
  corner = point_on(board.options().axis, rng.below(600) - 50, rng.below(120) - 40)
  _ = board.handle(:scrolled(:window(corner)))
  for lane in 0..board.lanes.size {
    _ = board.handle(:scrolled(:lane(lane, rng.below(board.max_scroll(lane) + 1))))
  }
}

// Comes from both sides, so that any edge there scrolls.
fn take_to(edit board: Board<Text>, spot: Point) {
  for far in [-1000, 1000] { _ = board.handle(:move(Point { x: far, y: far })) }
  _ = board.handle(:move(spot))
}

// The first and the last position along the lanes that the window may scroll to show, measured from
// its corner.
fn worth_showing(board: Board<Text>) -> (Int, Int) {
  axis = board.options().axis
  frames = List.filled_by(board.lanes.size, lane => board.frame(lane))
  var ends = List<Int>()
  if board.slot() is some(slot) {
    own = frames[slot.lane]
    (start, end, now) = (start_of(own, axis), end_of(own, axis), board.lane_scroll(slot.lane))
    (back, forward) = offsets_for_ends(board, slot.lane)
    ends = [(start + back - now).clamp(start, end), (end + forward - now).clamp(start, end)]
    across = other_axis(axis)
    for lane, frame in frames {
      is_beside = end_of(frame, across) <= start_of(own, across)
        or end_of(own, across) <= start_of(frame, across)
      if lane != slot.lane and not is_beside {
        ends += [start_of(frame, axis), end_of(frame, axis)]
      }
    }
  } else {
    Point { x, y } = board.window_scroll()
    unscrolled = Rect { ..window_of(board), x: -x, y: -y }
    for rect in frames + [unscrolled] { ends += [start_of(rect, axis), end_of(rect, axis)] }
  }

  ends.sort()
  (ends[0], ends[ends.size - 1])
}

test "a pointer scrolls the window just until its lane's end shows, or a lane in line with it" (
  seed: u64,
  may_overlap: Bool,
) {
  var rng = random.new(seed)
  var board = random_drag_in_window(edit rng, may_overlap)
  if not board.is_dragging() { return }
  axis = board.options().axis
  length = end_of(window_of(board), axis)
  for _ in 0..60 {
    scroll_anywhere(edit rng, edit board)
    is_forward = rng.below(2) == 0
    take_to(edit board, point_on(axis, if is_forward { length - 5 } else { 5 }, 50 + rng.below(30)))
    (first, last) = worth_showing(board)
    distance = if is_forward { max(0, last - length) } else { min(0, first) }

    // In an hour, the window would get as far as it may go.
    now = board.window_scroll()
    stop = if board.scroll_requests(1h) is [:window(corner)] { corner } else { now }
    expect stop.minus(now) == point_on(axis, distance, 0)
  }
}

// A position near one end of a window that's this long, or just outside it.
fn near_an_edge(edit rng: Rng, length: Int) -> Int {
  inset = rng.below(60) - 10
  if rng.below(2) == 0 { inset } else { length - inset }
}

test "holding still never brings the gap back to a slot that it has left" (
  seed: u64,
  may_overlap: Bool,
) {
  var rng = random.new(seed)
  var board = random_drag_in_window(edit rng, may_overlap)
  if not board.is_dragging() { return }
  (axis, window) = (board.options().axis, window_of(board))
  for _ in 0..40 {
    scroll_anywhere(edit rng, edit board)

    // Where lanes overlap, the rule is only for scrolling along them.
    spot = if may_overlap or rng.below(2) == 0 {
      point_on(axis, near_an_edge(edit rng, end_of(window, axis)), 50 + rng.below(30))
    } else {
      Point { x: near_an_edge(edit rng, window.width), y: near_an_edge(edit rng, window.height) }
    }

    take_to(edit board, spot)
    first = board.slot()
    frame_time = Duration.from_ms(one_of(edit rng, [16, 50, 100]))
    expect returns_in([first] + scroll_until_still(edit board, frame_time)) == []

    // A corner still gets the window across to the last lane, if the pointer is within reach.
    across = other_axis(axis)
    outside = max(0, max(-spot.x, spot.x + 1 - window.width))
      + max(0, max(-spot.y, spot.y + 1 - window.height))
    is_at_far_side = (if axis == :vertical { spot.x } else { spot.y }) > end_of(window, across) - 40
    if is_at_far_side and outside <= board.options().reach {
      expect end_of(board.frame(board.lanes.size - 1), across) <= end_of(window, across)
    }
  }
}
