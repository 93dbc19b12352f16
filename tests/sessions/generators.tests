// Draws boards, events and updates for the random sessions in this folder. Each session comes from
// a seed, so that it's long and most of its events hit something.
import draglists { Axis, Board, Event, Extent, Item, Lane, Options, Point, Rect, Step }
import random { Rng }
import ../helpers { keys, move_to, press }

// The keys come from a small pool, so that an update keeps some of the items.
pub const key_pool = "abcdefghijkl"

pub fn one_of(edit rng: Rng, numbers: [Int]) -> Int { numbers[rng.below(numbers.size)] }

pub fn random_capacity(edit rng: Rng) -> Size? {
  if rng.below(2) == 0 { rng.below(7) } else { none }
}

pub fn random_step(edit rng: Rng) -> Step { Step.all[rng.below(Step.all.size)] }

pub fn random_point(edit rng: Rng) -> Point {
  Point { x: rng.below(280) - 30, y: rng.below(280) - 30 }
}

// Boards.

// Over half of the boards have no queue.
pub fn random_lanes(edit rng: Rng, axis: Axis) -> List<Lane<Text>> {
  has_queues = rng.below(2) == 0
  var lanes = List<Lane<Text>>()
  for position in 0..1 + rng.below(4) {
    (along, across) = (one_of(edit rng, [0, 0, 40, -30]), position * 60)
    length = one_of(edit rng, [0, 50, 200, 200, 400])
    frame = match axis {
      :vertical => Rect { x: across, y: along, width: 50, height: length }
      :horizontal => Rect { x: along, y: across, width: length, height: 50 }
    }

    capacity = random_capacity(edit rng)
    lanes.push(Lane { items: [], frame, capacity, is_queue: has_queues and rng.below(2) == 0 })
  }

  for key in key_pool.chars {
    if rng.below(5) == 0 { continue }
    item = Item<Text> { key: "{key}", size: one_of(edit rng, [1, 2, 15, 20, 45, 300]) }
    edit lane = lanes[rng.below(lanes.size)]
    lane.items.insert(rng.below(lane.items.size + 1), item)
  }

  lanes
}

pub fn random_options(edit rng: Rng, slack: u8, has_window: Bool) -> Options {
  Options {
    axis: Axis.all[rng.below(2)],
    spacing: one_of(edit rng, [0, 1, 8]),
    padding: one_of(edit rng, [0, 6]),
    window: if has_window { Extent { width: 130, height: 170 } } else { none },
    slack,
    reach: 20,
    pile_limit: if rng.below(2) == 0 { one_of(edit rng, [0, 40, 100, 350]) } else { none },
  }
}

pub fn random_board(edit rng: Rng, slack: u8, has_window: Bool) -> Board<Text> {
  options = random_options(edit rng, slack, has_window)
  Board.new(random_lanes(edit rng, options.axis), options)
}

// Events.

pub fn random_event(edit rng: Rng, board: Board<Text>) -> Event<Text> {
  placements = board.placements()
  item = rng.choice(placements) else return :cancel
  selection = placements.filter(_ => rng.below(3) == 0).map(each => each.key).reversed()
  match rng.below(20) {
    0..=2 => :press(
      Point {
        x: item.rect.x + rng.below(max(1, item.rect.width)),
        y: item.rect.y + rng.below(max(1, item.rect.height)),
      },
      selection,
    )
    3..=9 => :move(random_point(edit rng))
    10 => :release
    11 => :pick_up(item.key, selection)
    12..=15 => :step(random_step(edit rng))
    16 => :drop
    17 => :cancel
    else => :scrolled(:lane(item.lane, rng.below(board.max_scroll(item.lane) + 10) - 5))
  }
}

// As well as the usual events, these have scrolled windows, small moves, presses that miss, and
// keys or lanes that aren't on the board.
pub fn any_event(edit rng: Rng, board: Board<Text>, pointer: Point) -> Event<Text> {
  strangers = keys("a{key_pool}").filter(_ => rng.below(2) == 0)
  match rng.below(16) {
    0 => :scrolled(:window(Point { x: rng.below(60) - 10, y: rng.below(60) - 10 }))
    1 => :scrolled(:lane(rng.below(5), rng.below(60) - 10))
    2..=3 => :move(Point { x: pointer.x + rng.below(9) - 4, y: pointer.y + rng.below(9) - 4 })
    4 => :press(random_point(edit rng), strangers)
    5 => :pick_up(rng.choice(strangers) else "z", strangers)
    else => random_event(edit rng, board)
  }
}

// Unless a drag is under way, picks up a random item by keyboard, with a random selection.
pub fn random_key_event(edit rng: Rng, board: Board<Text>) -> Event<Text> {
  if board.is_dragging() { return :step(random_step(edit rng)) }
  selection = keys(key_pool).filter(_ => rng.below(5) == 0)
  :pick_up(rng.choice(selection) else "a", selection)
}

// Presses the corners of random items, with random selections, until one is showing and a drag
// starts. Returns false if none was. With `may_scroll`, each try first takes the window to a lane.
pub fn start_drag(
  edit rng: Rng,
  edit board: Board<Text>,
  may_scroll: Bool = false,
) -> ignorable Bool {
  for _ in 0..20 {
    if may_scroll {
      corner = board.lanes[rng.below(board.lanes.size)].frame.corner()
      _ = board.handle(:scrolled(:window(corner)))
    }

    placements = board.placements()
    item = rng.choice(placements) else return false
    selection = placements.filter(_ => rng.below(2) == 0).map(each => each.key)
    press(edit board, item.rect.x, item.rect.y, selection)
    if move_to(edit board, -500, -500) == :picked_up { return true }
  }

  false
}

// Lanes for an update.

// Most of these edits are small, so that a drag survives them.
pub fn edited_lanes(edit rng: Rng, take lanes: List<Lane<Text>>, axis: Axis) -> List<Lane<Text>> {
  at = rng.below(lanes.size)
  match rng.below(7) {
    0 => return random_lanes(edit rng, axis)
    1 => lanes[at].capacity = random_capacity(edit rng)
    2 => _ = lanes[at].items.pop()
    3 => lanes.swap(0, at)
    4 => lanes[at].frame = Rect { ..lanes[0].frame, y: one_of(edit rng, [0, 40, 100]) }
    5 => lanes[at].is_queue = not lanes[at].is_queue
    else => {}
  }

  lanes
}

// Other people add, remove and move a few items, change capacities, and mark or unmark queues. The
// lanes themselves stay.
pub fn shared_edits(edit rng: Rng, take lanes: List<Lane<Text>>) -> List<Lane<Text>> {
  for _ in 0..rng.below(4) {
    key = keys(key_pool)[rng.below(key_pool.size)]
    for edit lane in lanes { lane.items.retain(item => item.key != key) }
    edit lane = lanes[rng.below(lanes.size)]
    if rng.below(4) == 0 {
      lane.capacity = random_capacity(edit rng)
    } else {
      lane.items.insert(rng.below(lane.items.size + 1), Item { key, size: 20 })
    }
  }

  if rng.below(8) == 0 { lanes[rng.below(lanes.size)].is_queue = rng.below(3) == 0 }
  lanes
}
