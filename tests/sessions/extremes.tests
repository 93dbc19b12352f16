// Numbers at the ends of their ranges.
import draglists { Axis, Board, Event, Extent, Item, Lane, Options, Point, Rect }
import random { Rng }
import ../helpers { keys }
import ./generators { one_of, random_step }

// Here Stet chooses the numbers, which lean toward the ends of their ranges.
test "no numbers that the types allow make it panic" (
  lanes: List<Lane<u8>>,
  options: Options,
  events: List<Event<u8>>,
  elapsed: Duration,
) {
  var board = Board.new(lanes, options) catch _ { return }
  for event in events {
    _ = board.handle(event)
    for request in board.scroll_requests(elapsed) { _ = board.handle(:scrolled(request)) }
    expect board.placements().size == lanes.sum(lane => lane.items.size)
    expect (board.gap() is none) == (board.slot() is none)
  }
}

const billion = 1_000_000_000

fn extreme_length(edit rng: Rng) -> Int {
  one_of(edit rng, [0, 0, 1, 3, 100, billion / 8, billion / 2, billion])
}

fn extreme_point(edit rng: Rng) -> Point {
  ends = [-billion, -1, 0, 1, billion / 2, billion]
  Point { x: one_of(edit rng, ends), y: one_of(edit rng, ends) }
}

fn extreme_options(edit rng: Rng) -> Options {
  window = Extent { width: extreme_length(edit rng), height: extreme_length(edit rng) }
  Options {
    axis: Axis.all[rng.below(2)],
    spacing: extreme_length(edit rng),
    padding: extreme_length(edit rng),
    window: if rng.below(2) == 0 { window } else { none },
    slack: extreme_length(edit rng),
    reach: extreme_length(edit rng),
    scroll_edge: extreme_length(edit rng),
    scroll_speed: extreme_length(edit rng),
    pile_limit: if rng.below(2) == 0 { extreme_length(edit rng) } else { none },
  }
}

fn extreme_lane(edit rng: Rng, letters: Str) -> Lane<Text> {
  Point { x, y } = extreme_point(edit rng)
  width = min(2 * extreme_length(edit rng), billion - x)
  height = min(2 * extreme_length(edit rng), billion - y)
  items = keys(letters)
    .first_items(rng.below(3))
    .map(key => Item<Text> { key, size: max(1, extreme_length(edit rng)) })
  Lane { items, frame: Rect { x, y, width, height }, is_queue: rng.below(4) == 0 }
}

// Unlike the events that Stet chooses, these often hit an item, and the board changes under them.
test "a board that's accepted can be dragged and scrolled to its limits" (seed: u64) {
  var rng = random.new(seed), board = Board<Text>.new([])
  for _ in 0..200 {
    match rng.below(8) {
      0..=1 => {
        lanes = ["ab", "cd", "ef"].first_items(rng.below(4))
          .map(letters => extreme_lane(edit rng, letters))
        _ = board.update(lanes, extreme_options(edit rng)) catch :too_long { continue }
      }
      2 => _ = board.handle(:press(extreme_point(edit rng), keys("ace")))
      3..=4 => _ = board.handle(:move(extreme_point(edit rng)))
      5 => _ = board.handle(:scrolled(:window(extreme_point(edit rng))))
      else => {
        events: List<Event<Text>> = [
          :pick_up("a", keys("ac")),
          :step(random_step(edit rng)),
          :release,
          :drop,
        ]
        _ = board.handle(events[rng.below(events.size)])
      }
    }

    for request in board.scroll_requests(Duration.from_ms(extreme_length(edit rng))) {
      _ = board.handle(:scrolled(request))
    }

    expect board.placements().size == board.lanes.sum(lane => lane.items.size)
    for lane in 0..board.lanes.size {
      expect 0 <= board.max_scroll(lane) <= billion
      offset = one_of(edit rng, [0, 0, -billion, board.max_scroll(lane), billion])
      _ = board.handle(:scrolled(:lane(lane, offset)))
    }
  }
}
