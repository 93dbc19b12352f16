// How far a pointer and the keyboard scroll a lane.
import draglists { Board, Extent, Options, Point }
import random
import ../helpers { scroll_until_still }
import ./checks { check_scrolling }
import ./generators { random_board, random_key_event, random_lanes, random_options, start_drag }
import ./measures { end_of, offsets_for_ends, start_of }

// Comes from far away to a frame's first or last corner. Returns true if the frame has an area, and
// now has the gap.
fn take_to_edge(edit board: Board<Text>, lane: Size, is_forward: Bool) -> Bool {
  frame = board.frame(lane)
  (from, to) = if is_forward {
    (-1000, Point { x: frame.x + frame.width - 1, y: frame.y + frame.height - 1 })
  } else {
    (1000, frame.corner())
  }

  _ = board.handle(:move(Point { x: from, y: from }))
  _ = board.handle(:move(to))
  board.slot()?.lane == lane and frame.width * frame.height > 0
}

// Where a pointer should leave the gap's lane, once it has scrolled it as far as it can.
fn stop_of(board: Board<Text>, lane: Size, is_forward: Bool) -> Int {
  if board.pile_size() is none {
    return if is_forward { board.max_scroll(lane) } else { 0 }
  }

  (back, forward) = offsets_for_ends(board, lane)
  now = board.lane_scroll(lane)
  if is_forward { max(now, forward) } else { min(now, back) }
}

test "taking items to the edge of a lane that has more beyond it always scrolls something" (
  seed: u64,
) {
  var rng = random.new(seed)
  options = Options {
    ..random_options(edit rng, 4, false),
    window: Extent { width: 1 + rng.below(250), height: 1 + rng.below(250) },
    scroll_edge: 1 + rng.below(100),
  }

  var board = Board.new(random_lanes(edit rng, options.axis), options)
  start_drag(edit rng, edit board)
  for _ in 0..40 {
    lane = rng.below(board.lanes.size)
    _ = board.handle(:scrolled(:lane(lane, rng.below(board.max_scroll(lane) + 1))))

    is_forward = rng.below(2) == 0
    if take_to_edge(edit board, lane, is_forward)
        and board.lane_scroll(lane) != stop_of(board, lane, is_forward) {
      expect board.scroll_requests(16ms) != []
    }

    check_scrolling(edit board)
  }
}

test "holding items at the edge of a lane scrolls it to its stop, and no further" (seed: u64) {
  var rng = random.new(seed)
  var board = random_board(edit rng, 4, false)
  start_drag(edit rng, edit board)
  for _ in 0..20 {
    lane = rng.below(board.lanes.size)
    _ = board.handle(:scrolled(:lane(lane, rng.below(board.max_scroll(lane) + 1))))
    is_forward = rng.below(2) == 0
    if not take_to_edge(edit board, lane, is_forward) { continue }
    stop = stop_of(board, lane, is_forward)
    scroll_until_still(edit board)
    expect board.lane_scroll(lane) == stop
  }
}

test "the keyboard brings its gap into its frame, wherever the lane was scrolled" (seed: u64) {
  var rng = random.new(seed)
  var board = random_board(edit rng, 4, false)
  axis = board.options().axis
  for _ in 0..40 {
    _ = board.handle(random_key_event(edit rng, board))
    lane = board.slot()?.lane else continue
    _ = board.handle(:scrolled(:lane(lane, rng.below(board.max_scroll(lane) + 1))))
    scroll_until_still(edit board)
    (gap, frame) = (board.gap() else panic("a slot has a gap"), board.frame(lane))

    // A gap that doesn't fit is shown from its start.
    expect start_of(gap, axis) >= start_of(frame, axis)
    expect end_of(gap, axis) <= end_of(frame, axis) or start_of(gap, axis) == start_of(frame, axis)
  }
}
