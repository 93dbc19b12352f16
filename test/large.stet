// Drags half of a million items, which fill nearly all of the length that a board may have, and
// prints how long the calls take.
import draglists { Board, Extent, Item, Lane, Options, Point, Rect, Slot }

const lane_count = 10
const lane_size = 100_000
const moves = 100_000

data WrongAnswer { about: Text }

fn main() {
  evens = List.filled_by(lane_count * lane_size / 2, at => 2 * at)
  var board = Board.new(full_lanes(), Options { slack: 0 })
  drag_to_the_last_lane(edit board, evens)
  update_under_the_keyboard(edit board)
  carry_a_pile(evens)
  join_a_queue(evens)
  hold_in_a_corner()
}

// Every other item is taken by pointer to the end of the last lane.
fn drag_to_the_last_lane(edit board: Board<Int>, evens: [Int]) {
  timed("press", 1, () => { _ = board.handle(:press(Point { x: 50, y: 0 }, evens)) })
  timed("pick up", 1, () => { _ = board.handle(:move(Point { x: 50, y: 10 })) })
  time_moves("move", edit board, 950)

  var drawn = 0
  timed("placements", 3, () => { drawn = board.placements().count(each => each.is_dragged) })
  check(drawn == evens.size, "the items that are dragged")

  _ = board.handle(:move(Point { x: 950, y: 999 }))
  time_scrolling("scroll", edit board, 10, 1000h)
  check(board.slot() == Slot { lane: 9, index: lane_size / 2 }, "the slot")
  timed("drop", 1, () => { _ = board.handle(:release) })
  check(board.lanes[9].items[lane_size / 2..].map(item => item.key) == evens, "the order")
  check(board.lanes.sum(each => each.items.size) == lane_count * lane_size, "the count")
}

// The last lane now has 550,000 items. An update replaces all but the last of those after the gap.
fn update_under_the_keyboard(edit board: Board<Int>) {
  _ = board.handle(:pick_up(board.lanes[9].items[0].key, []))
  _ = board.handle(:step(:down))
  var lanes = copy board.lanes
  timed("update with no change", 1, () => { _ = board.update(lanes) })
  check(board.slot() == Slot { lane: 9, index: 1 }, "the slot after no change")

  last = lanes[9].items.size - 1
  for at in 2..last { lanes[9].items[at].key = -at }
  timed("update", 1, () => { _ = board.update(lanes) })
  check(board.slot() == Slot { lane: 9, index: last - 1 }, "the slot after an update")
}

// The same items are held by the last of them in the first lane, and taken to the start of that
// lane.
fn carry_a_pile(evens: [Int]) {
  lanes = full_lanes()
  var board = Board.new(lanes, Options { slack: 0, pile_limit: 1000 })
  grabbed = lanes[0].items[lane_size - 2]
  ahead = lanes[0].items[..lane_size - 2]
  _ = board.handle(:scrolled(:lane(0, ahead.sum(item => item.size) - 500)))
  _ = board.handle(:press(Point { x: 50, y: 500 }, evens))
  timed("pick up a pile", 1, () => { _ = board.handle(:move(Point { x: 60, y: 500 })) })
  check(board.pile_size() == evens.size, "the size of the pile")
  check(board.gap() == Rect { x: 0, y: 500, width: 100, height: grabbed.size }, "the pile's gap")
  time_moves("move a pile", edit board, 50)

  var drawn = 0
  timed("placements of a pile", 3, () => {
    drawn = board.placements().count(each => each.depth is not none)
  })

  check(drawn == evens.size, "the items in the pile")

  _ = board.handle(:move(Point { x: 50, y: 0 }))
  time_scrolling("scroll a pile", edit board, 10, 1000h)
  empty_room = ahead.filter(item => item.key % 2 == 0).sum(item => item.size)
  check(board.lane_scroll(0) == empty_room, "where the scrolling stops")
  timed("drop a pile", 1, () => { _ = board.handle(:release) })
  check(board.lanes[0].items[..evens.size].map(item => item.key) == evens, "the pile's order")
}

// The same items are taken to the second lane, which is a queue, by pointer and then by keyboard.
fn join_a_queue(evens: [Int]) {
  var lanes = full_lanes()
  lanes[1].is_queue = true
  var board = Board.new(lanes, Options { slack: 0 })
  end = Slot { lane: 1, index: lane_size / 2 }
  _ = board.handle(:press(Point { x: 50, y: 0 }, evens))
  _ = board.handle(:move(Point { x: 50, y: 10 }))
  time_moves("move in a queue", edit board, 150)
  check(board.slot() == end, "the pointer's slot in a queue")

  _ = board.handle(:cancel)
  _ = board.handle(:pick_up(0, evens))
  _ = board.handle(:step(:right))
  timed("step in a queue", moves, () => { _ = board.handle(:step(:up)) })
  check(board.slot() == end, "the keyboard's slot in a queue")

  lanes[1].items.push(Item { key: -1, size: 1 })
  timed("update a queue", 1, () => { _ = board.update(lanes) })
  timed("drop in a queue", 1, () => { _ = board.handle(:drop) })
  check(board.lanes[1].items[end.index + 1..].map(item => item.key) == evens, "the queue's order")

  timed("pick up in a queue", 1, () => { _ = board.handle(:pick_up(0, [0, 2])) })
  check(board.slot()?.index == board.lanes[1].items.size - 2, "a selection's slot in its queue")
}

// The frames fit their items, so the window goes across to the last lane and then past every slot
// in it.
fn hold_in_a_corner() {
  var lanes = full_lanes()
  for edit lane in lanes {
    lane.frame = Rect { ..lane.frame, height: lane.items.sum(item => item.size) + 1 }
  }

  var board = Board.new(lanes, Options { window: Extent { width: 300, height: 1000 } })
  _ = board.handle(:press(Point { x: 50, y: 0 }, []))
  _ = board.handle(:move(Point { x: 299, y: 999 }))
  time_scrolling("scroll the window", edit board, 2 * lane_size, 1s)
  check(board.slot() == Slot { lane: 9, index: lane_size }, "the slot in the window's corner")
  check(board.gap()?.y == 999, "where the window stops")
}

fn full_lanes() -> List<Lane<Int>> {
  List.filled_by(lane_count, position => Lane<Int> {
    items: List.filled_by(lane_size, at => Item<Int> {
      key: position * lane_size + at,
      size: 1 + at % 1999,
    }),
    frame: Rect { x: 100 * position, y: 0, width: 100, height: 1000 },
  })
}

// Sweeps the pointer down the frames at this x, again and again.
fn time_moves(name: Str, edit board: Board<Int>, x: Int) {
  var y = 0
  timed(name, moves, () => {
    y = (y + 7) % 1000
    _ = board.handle(:move(Point { x, y }))
  })
}

fn time_scrolling(name: Str, edit board: Board<Int>, frames: Int, frame_time: Duration) {
  timed(name, frames, () => {
    for request in board.scroll_requests(frame_time) { _ = board.handle(:scrolled(request)) }
  })
}

fn check(is_right: Bool, about: Str) {
  if not is_right { fail WrongAnswer { about } }
}

fn timed<E>(name: Str, calls: Int, work: fn() fails E) {
  start = Clock.monotonic()
  for _ in 0..calls { work() }
  Console.print("{name}: {calls.with_noun("call", "calls")} in {Clock.monotonic() - start}")
}
