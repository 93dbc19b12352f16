// Plays random sessions on random boards, and checks the rules in NOTES.md after every event. Each
// session comes from a seed, so that it's long and most of its events hit something.
import draglists {
  Axis, Board, Event, Extent, Item, Lane, Options, Outcome, Placement, Point, Rect, Slot, Step,
}
import random { Rng }
import ./helpers { arrangement, keys, move_to, placement_of, press, returns_in, scroll_until_still }
import ./model { Model }

fn one_of(edit rng: Rng, numbers: [Int]) -> Int { numbers[rng.below(numbers.size)] }

// The keys come from a small pool, so that an update keeps some of the items.
const key_pool = "abcdefghijkl"

fn random_capacity(edit rng: Rng) -> Size? {
  if rng.below(2) == 0 { rng.below(7) } else { none }
}

fn random_step(edit rng: Rng) -> Step { Step.all[rng.below(Step.all.size)] }

// Over half of the boards have no queue.
fn random_lanes(edit rng: Rng, axis: Axis) -> List<Lane<Text>> {
  has_queues = rng.below(2) == 0
  var lanes = List<Lane<Text>>()
  for position in 0..1 + rng.below(4) {
    (along, across) = (one_of(edit rng, [0, 0, 40, -30]), position * 60)
    length = one_of(edit rng, [0, 50, 200, 200, 400])
    frame = match axis {
      :vertical => Rect { x: across, y: along, width: 50, height: length }
      :horizontal => Rect { x: along, y: across, width: length, height: 50 }
    }

    capacity = random_capacity(edit rng)
    lanes.push(Lane { items: [], frame, capacity, is_queue: has_queues and rng.below(2) == 0 })
  }

  for key in key_pool.chars {
    if rng.below(5) == 0 { continue }
    item = Item<Text> { key: "{key}", size: one_of(edit rng, [1, 2, 15, 20, 45, 300]) }
    edit lane = lanes[rng.below(lanes.size)]
    lane.items.insert(rng.below(lane.items.size + 1), item)
  }

  lanes
}

fn random_options(edit rng: Rng, slack: u8, has_window: Bool) -> Options {
  Options {
    axis: Axis.all[rng.below(2)],
    spacing: one_of(edit rng, [0, 1, 8]),
    padding: one_of(edit rng, [0, 6]),
    window: if has_window { Extent { width: 130, height: 170 } } else { none },
    slack,
    reach: 20,
    pile_limit: if rng.below(2) == 0 { one_of(edit rng, [0, 40, 100, 350]) } else { none },
  }
}

fn random_board(edit rng: Rng, slack: u8, has_window: Bool) -> Board<Text> {
  options = random_options(edit rng, slack, has_window)
  Board.new(random_lanes(edit rng, options.axis), options)
}

fn random_point(edit rng: Rng) -> Point { Point { x: rng.below(280) - 30, y: rng.below(280) - 30 } }

fn random_event(edit rng: Rng, board: Board<Text>) -> Event<Text> {
  placements = board.placements()
  item = rng.choice(placements) else return :cancel
  selection = placements.filter(_ => rng.below(3) == 0).map(each => each.key).reversed()
  match rng.below(20) {
    0..=2 => :press(
      Point {
        x: item.rect.x + rng.below(max(1, item.rect.width)),
        y: item.rect.y + rng.below(max(1, item.rect.height)),
      },
      selection,
    )
    3..=9 => :move(random_point(edit rng))
    10 => :release
    11 => :pick_up(item.key, selection)
    12..=15 => :step(random_step(edit rng))
    16 => :drop
    17 => :cancel
    else => :scrolled(:lane(item.lane, rng.below(board.max_scroll(item.lane) + 10) - 5))
  }
}

fn dragged_keys(board: Board<Text>) -> List<Text> {
  board.placements().filter(each => each.is_dragged).map(each => each.key)
}

// The model of a drop, which moves one key at a time.
fn after_drop(board: Board<Text>, slot: Slot) -> List<List<Text>> {
  var lists = arrangement(board)
  for key in dragged_keys(board) {
    for edit list in lists {
      if list.find(key) is some(at) { list.remove(at) }
    }
  }

  for n, key in dragged_keys(board) { lists[slot.lane].insert(slot.index + n, key) }
  lists
}

fn start_of(rect: Rect, axis: Axis) -> Int {
  if axis == :vertical { rect.y } else { rect.x }
}

fn end_of(rect: Rect, axis: Axis) -> Int {
  if axis == :vertical { rect.y + rect.height } else { rect.x + rect.width }
}

fn staying_in(board: Board<Text>, lane: Size) -> List<Placement<Text>> {
  board.placements().filter(each => each.lane == lane and not each.is_dragged)
}

// The gap is as long as the top item, and the pile lands between the items on either side of it.
fn check_pile(board: Board<Text>, slot: Slot, dropped: Board<Text>) {
  axis = board.options().axis
  gap = board.gap() else panic("a slot has a gap")
  top = board.placements().first_where(each => each.depth == 0) else panic("a pile has a top")
  index = arrangement(board)[top.lane].find(top.key) else panic("an item is in its lane")
  expect end_of(gap, axis) - start_of(gap, axis) == board.lanes[top.lane].items[index].size

  others = staying_in(board, slot.lane)
  ahead = others.filter(each => end_of(each.rect, axis) <= start_of(gap, axis))
  behind = others.filter(each => start_of(each.rect, axis) >= end_of(gap, axis))
  expect arrangement(dropped)[slot.lane]
    == ahead.map(each => each.key) + dragged_keys(board) + behind.map(each => each.key)

  // At the top item's own place, the gap is where that item rests.
  passed = arrangement(board)[top.lane][..index].count(key => not dragged_keys(board).has(key))
  if slot == (Slot { lane: top.lane, index: passed }) {
    var canceled = board
    _ = canceled.handle(:cancel)
    expect gap == placement_of(canceled, top.key).rect
  }
}

// The gap has room. Unless there's a pile, everything is drawn where a drop would leave it.
fn check_offer(board: Board<Text>) {
  axis = board.options().axis
  slot = board.slot() else return
  lane = board.lanes[slot.lane]
  count = after_drop(board, slot)[slot.lane].size
  expect count == lane.items.size or count <= (lane.capacity else count)

  var dropped = board
  _ = dropped.handle(:release)
  _ = dropped.handle(:drop)
  expect arrangement(dropped) == after_drop(board, slot)
  if board.pile_size() is not none {
    check_pile(board, slot, dropped)
    return
  }

  for each in board.placements() {
    if not each.is_dragged { expect each.rect == placement_of(dropped, each.key).rect }
  }

  landed = dragged_keys(board).map(key => placement_of(dropped, key).rect)
  gap = board.gap() else panic("a slot has a gap")
  last = landed[landed.size - 1]
  expect start_of(gap, axis) == start_of(landed[0], axis)
  expect (gap.x + gap.width, gap.y + gap.height) == (last.x + last.width, last.y + last.height)
}

fn check_outcome(before: Board<Text>, outcome: Outcome<Text>, after: Board<Text>) {
  if outcome is :dropped(move) {
    expect before.slot() == move.to and move.keys == dragged_keys(before)
    expect arrangement(after) == after_drop(before, move.to)
    expect move.before == arrangement(after)[move.to.lane].get(move.to.index + move.keys.size)
  } else {
    expect after.lanes == before.lanes
  }

  expect after.is_dragging() == match outcome {
    :picked_up | :gap_moved => true
    :dropped(_) | :canceled | :clicked(_) => false
    :nothing => before.is_dragging()
  }

  if not after.is_dragging() {
    expect after.placements()
      .all(each => not each.is_dragged and each.offset == Point { x: 0, y: 0 })
  }
}

// Scrolling comes to an end, and meanwhile the gap only goes one way in each lane.
fn check_scrolling(edit board: Board<Text>) {
  first = board.slot()
  slots = ([first] + scroll_until_still(edit board)).filter_map(slot => slot)
  for lane in 0..board.lanes.size {
    indexes = slots.filter(slot => slot.lane == lane).map(slot => slot.index)
    expect indexes.is_sorted() or indexes.reversed().is_sorted()
  }
}

// Some apps report their lanes and offsets again in every frame, which mustn't shake the gap.
fn check_redraw(board: Board<Text>) {
  var redrawn = board
  expect redrawn.update(board.lanes, board.options()) == :nothing
  expect redrawn.handle(:scrolled(:window(board.window_scroll()))) == :nothing
  for lane in 0..board.lanes.size {
    expect redrawn.handle(:scrolled(:lane(lane, board.lane_scroll(lane)))) == :nothing
  }

  expect redrawn.gap() == board.gap() and redrawn.placements() == board.placements()
  expect redrawn.scroll_requests(16ms) == board.scroll_requests(16ms)
}

test "the rules hold through a random session" (seed: u64, has_window: Bool) {
  var rng = random.new(seed)
  var board = random_board(edit rng, 4, has_window)
  for _ in 0..80 {
    before = board
    match rng.below(20) {
      0 => _ = board.update(random_lanes(edit rng, board.options().axis))
      1..=3 => check_scrolling(edit board)
      else => check_outcome(before, board.handle(random_event(edit rng, before)), board)
    }

    check_offer(board)
    check_redraw(board)
  }
}

fn check_against(model: Model, board: Board<Text>) {
  expect board.lanes == model.lanes and board.options() == model.options
  expect board.is_dragging() == model.is_dragging()
  expect board.slot() == model.slot()
  expect board.gap() == model.gap() and board.pile_size() == model.pile_size()
  expect board.placements() == model.placements()
  expect board.window_scroll() == model.window_scroll
  for lane in 0..board.lanes.size {
    expect board.frame(lane) == model.frame(lane)
    expect board.lane_scroll(lane) == (model.lane_scrolls.get(lane) else 0)
    expect board.max_scroll(lane) == model.max_scroll(lane)
  }
}

// As well as the usual events, these have scrolled windows, small moves, presses that miss, and
// keys or lanes that aren't on the board.
fn any_event(edit rng: Rng, board: Board<Text>, pointer: Point) -> Event<Text> {
  strangers = keys("a{key_pool}").filter(_ => rng.below(2) == 0)
  match rng.below(16) {
    0 => :scrolled(:window(Point { x: rng.below(60) - 10, y: rng.below(60) - 10 }))
    1 => :scrolled(:lane(rng.below(5), rng.below(60) - 10))
    2..=3 => :move(Point { x: pointer.x + rng.below(9) - 4, y: pointer.y + rng.below(9) - 4 })
    4 => :press(random_point(edit rng), strangers)
    5 => :pick_up(rng.choice(strangers) else "z", strangers)
    else => random_event(edit rng, board)
  }
}

// Most of these edits are small, so that a drag survives them.
fn edited_lanes(edit rng: Rng, take lanes: List<Lane<Text>>, axis: Axis) -> List<Lane<Text>> {
  at = rng.below(lanes.size)
  match rng.below(7) {
    0 => return random_lanes(edit rng, axis)
    1 => lanes[at].capacity = random_capacity(edit rng)
    2 => _ = lanes[at].items.pop()
    3 => lanes.swap(0, at)
    4 => lanes[at].frame = Rect { ..lanes[0].frame, y: one_of(edit rng, [0, 40, 100]) }
    5 => lanes[at].is_queue = not lanes[at].is_queue
    else => {}
  }

  lanes
}

test "the board agrees with a plain model through a random session" (seed: u64, has_window: Bool) {
  var rng = random.new(seed)
  var board = random_board(edit rng, 4, has_window)
  var model = Model.new(board.lanes, board.options()), pointer = Point { x: 0, y: 0 }
  for _ in 0..120 {
    if rng.below(6) == 0 {
      new_options: Options? = if rng.below(3) == 0 {
        random_options(edit rng, u8(rng.below(9)), rng.below(2) == 0)
      } else {
        none
      }

      lanes = edited_lanes(edit rng, model.lanes, (new_options else model.options).axis)
      expect board.update(lanes, new_options) == model.update(lanes, new_options)
    } else {
      event = any_event(edit rng, board, pointer)
      if event is :press(at, _) | :move(at) { pointer = at }
      expect board.handle(event) == model.handle(event)
    }

    check_against(model, board)
  }
}

// Other people add, remove and move a few items, change capacities, and mark or unmark queues. The
// lanes themselves stay.
fn shared_edits(edit rng: Rng, take lanes: List<Lane<Text>>) -> List<Lane<Text>> {
  for _ in 0..rng.below(4) {
    key = keys(key_pool)[rng.below(key_pool.size)]
    for edit lane in lanes { lane.items.retain(item => item.key != key) }
    edit lane = lanes[rng.below(lanes.size)]
    if rng.below(4) == 0 {
      lane.capacity = random_capacity(edit rng)
    } else {
      lane.items.insert(rng.below(lane.items.size + 1), Item { key, size: 20 })
    }
  }

  if rng.below(8) == 0 { lanes[rng.below(lanes.size)].is_queue = rng.below(3) == 0 }
  lanes
}

// Unless a drag is under way, picks up a random item by keyboard, with a random selection.
fn random_key_event(edit rng: Rng, board: Board<Text>) -> Event<Text> {
  if board.is_dragging() { return :step(random_step(edit rng)) }
  selection = keys(key_pool).filter(_ => rng.below(5) == 0)
  :pick_up(rng.choice(selection) else "a", selection)
}

test "a drag by keyboard agrees with the plain model through many edits" (seed: u64) {
  var rng = random.new(seed)
  var board = random_board(edit rng, 4, false)
  var model = Model.new(board.lanes, board.options())
  for _ in 0..60 {
    if rng.below(2) == 0 {
      lanes = shared_edits(edit rng, model.lanes)
      expect board.update(lanes) == model.update(lanes, none)
    } else {
      event = random_key_event(edit rng, board)
      expect board.handle(event) == model.handle(event)
    }

    check_against(model, board)
  }
}

test "an item that's picked up and put straight down leaves the lanes as last given" (seed: u64) {
  var rng = random.new(seed)
  var board = random_board(edit rng, 4, false)
  var lanes = board.lanes
  for key in keys(key_pool) {
    _ = board.handle(:pick_up(key, []))
    for _ in 0..rng.below(5) {
      lanes = shared_edits(edit rng, edited_lanes(edit rng, lanes, board.options().axis))
      _ = board.update(lanes)
    }

    _ = board.handle(:drop)
    expect board.lanes == lanes
  }
}

test "a selection that's picked up in a queue and put straight down lands last" (seed: u64) {
  var rng = random.new(seed)
  start = random_board(edit rng, 4, false)
  axis = start.options().axis
  for key in keys(key_pool) {
    var board = copy start
    lane = queue_with(board, key) else continue
    _ = board.handle(:pick_up(key, [key] + keys(key_pool).filter(_ => rng.below(4) == 0)))
    while dragged_keys(board).size >= 2 and queue_with(board, key) == lane {
      if board.slot() is some(slot) { expect slot.lane == lane and key_after_gap(board) is none }
      _ = board.update(shared_edits(edit rng, edited_lanes(edit rng, board.lanes, axis)))
    }
  }
}

fn queue_with(board: Board<Text>, key: Str) -> Size? {
  board.lanes.find_where(lane => lane.is_queue and lane.items.any(item => item.key == key))
}

// The item that would follow the carried ones, if they were dropped now.
fn key_after_gap(take board: Board<Text>) -> Text? {
  if board.handle(:drop) is :dropped(move) { move.before } else { none }
}

test "a gap that was stepped to just ahead of an item stays ahead of it" (seed: u64) {
  var rng = random.new(seed)
  start = random_board(edit rng, 4, false)
  for key in keys(key_pool) {
    var board = copy start
    _ = board.handle(:pick_up(key, []))
    for _ in 0..3 { _ = board.handle(:step(random_step(edit rng))) }
    slot = board.slot() else continue
    chosen = key_after_gap(board) else continue
    if after_drop(board, slot) == arrangement(board) { continue }

    _ = board.update(shared_edits(edit rng, board.lanes))
    left = arrangement(board)[slot.lane]
    is_full = board.lanes[slot.lane].capacity is some(limit) and left.size >= limit
    if arrangement(board).any(list => list.has(key))
        and left.has(chosen)
        and (left.has(key) or not is_full) {
      expect key_after_gap(board) == chosen
    }
  }
}

// Presses the corners of random items, with random selections, until one is showing and a drag
// starts. Returns false if none was. With `may_scroll`, each try first takes the window to a lane.
fn start_drag(edit rng: Rng, edit board: Board<Text>, may_scroll: Bool = false) -> ignorable Bool {
  for _ in 0..20 {
    if may_scroll {
      corner = board.lanes[rng.below(board.lanes.size)].frame.corner()
      _ = board.handle(:scrolled(:window(corner)))
    }

    placements = board.placements()
    item = rng.choice(placements) else return false
    selection = placements.filter(_ => rng.below(2) == 0).map(each => each.key)
    press(edit board, item.rect.x, item.rect.y, selection)
    if move_to(edit board, -500, -500) == :picked_up { return true }
  }

  false
}

// The offsets at which what's drawn in the gap's lane would start, and end, at the padding.
fn offsets_for_ends(board: Board<Text>, lane: Size) -> (Int, Int) {
  Options { axis, padding, .. } = board.options()
  gap = board.gap() else panic("the lane has the gap")
  rects = staying_in(board, lane).map(each => each.rect)
  first = min(start_of(rects.first() else gap, axis), start_of(gap, axis))
  last = max(end_of(rects.last() else gap, axis), end_of(gap, axis))
  (frame, now) = (board.frame(lane), board.lane_scroll(lane))
  (now + first - padding - start_of(frame, axis), now + last + padding - end_of(frame, axis))
}

test "the gap is the one that's nearest to the carried items, or a queue's last" (seed: u64) {
  var rng = random.new(seed)
  var board = random_board(edit rng, 0, false)
  options = board.options()
  if not start_drag(edit rng, edit board) { return }
  for _ in 0..40 {
    _ = board.handle(:move(random_point(edit rng)))
    slot = board.slot() else continue
    carried = dragged_keys(board)
    held_at = start_of(placement_of(board, carried[0]).rect, options.axis)

    // Walk down the lane, and note how far each gap would be from the items.
    var start = start_of(board.frame(slot.lane), options.axis) + options.padding
    if board.pile_size() is not none { start += offsets_for_ends(board, slot.lane).0 }
    var distances: List<Int> = [(start - held_at).abs()]
    for item in board.lanes[slot.lane].items {
      if carried.has(item.key) { continue }
      start += item.size + options.spacing
      distances.push((start - held_at).abs())
    }

    if board.lanes[slot.lane].is_queue {
      expect slot.index == distances.size - 1
    } else {
      expect distances.find_min_by(distance => distance) == slot.index
    }
  }
}

test "a pointer that trembles within the slack moves the gap at most once" (
  seed: u64,
  has_window: Bool,
) {
  var rng = random.new(seed)
  var board = random_board(edit rng, 4, has_window)
  if not start_drag(edit rng, edit board) { return }
  var spot = random_point(edit rng)
  for _ in 0..100 {
    spot = Point { x: spot.x + rng.below(9) - 4, y: spot.y + rng.below(9) - 4 }
    var changes = 0
    for _ in 0..8 {
      at = Point { x: spot.x + rng.below(3), y: spot.y + rng.below(3) }
      changes += Int(board.handle(:move(at)) == :gap_moved)
    }

    expect changes <= 1
  }
}

// Comes from far away to a frame's first or last corner. Returns true if the frame has an area, and
// now has the gap.
fn take_to_edge(edit board: Board<Text>, lane: Size, is_forward: Bool) -> Bool {
  frame = board.frame(lane)
  (from, to) = if is_forward {
    (-1000, Point { x: frame.x + frame.width - 1, y: frame.y + frame.height - 1 })
  } else {
    (1000, frame.corner())
  }

  _ = board.handle(:move(Point { x: from, y: from }))
  _ = board.handle(:move(to))
  board.slot()?.lane == lane and frame.width * frame.height > 0
}

// Where a pointer should leave the gap's lane, once it has scrolled it as far as it can.
fn stop_of(board: Board<Text>, lane: Size, is_forward: Bool) -> Int {
  if board.pile_size() is none {
    return if is_forward { board.max_scroll(lane) } else { 0 }
  }

  (back, forward) = offsets_for_ends(board, lane)
  now = board.lane_scroll(lane)
  if is_forward { max(now, forward) } else { min(now, back) }
}

test "taking items to the edge of a lane that has more beyond it always scrolls something" (
  seed: u64,
) {
  var rng = random.new(seed)
  options = Options {
    ..random_options(edit rng, 4, false),
    window: Extent { width: 1 + rng.below(250), height: 1 + rng.below(250) },
    scroll_edge: 1 + rng.below(100),
  }

  var board = Board.new(random_lanes(edit rng, options.axis), options)
  start_drag(edit rng, edit board)
  for _ in 0..40 {
    lane = rng.below(board.lanes.size)
    _ = board.handle(:scrolled(:lane(lane, rng.below(board.max_scroll(lane) + 1))))

    is_forward = rng.below(2) == 0
    if take_to_edge(edit board, lane, is_forward)
        and board.lane_scroll(lane) != stop_of(board, lane, is_forward) {
      expect board.scroll_requests(16ms) != []
    }

    check_scrolling(edit board)
  }
}

test "holding items at the edge of a lane scrolls it to its stop, and no further" (seed: u64) {
  var rng = random.new(seed)
  var board = random_board(edit rng, 4, false)
  start_drag(edit rng, edit board)
  for _ in 0..20 {
    lane = rng.below(board.lanes.size)
    _ = board.handle(:scrolled(:lane(lane, rng.below(board.max_scroll(lane) + 1))))
    is_forward = rng.below(2) == 0
    if not take_to_edge(edit board, lane, is_forward) { continue }
    stop = stop_of(board, lane, is_forward)
    scroll_until_still(edit board)
    expect board.lane_scroll(lane) == stop
  }
}

// Lanes of unequal length and width in a small window, which a pointer is dragging over unless no
// press found an item. They stand side by side, unless they may be stacked or overlap.
fn random_drag_in_window(edit rng: Rng, may_overlap: Bool) -> Board<Text> {
  options = Options { ..random_options(edit rng, 4, true), reach: one_of(edit rng, [20, 64, 200]) }

  var lanes = random_lanes(edit rng, options.axis), across = 0
  for edit lane in lanes {
    along = one_of(edit rng, [0, 0, -30, 150, 200, 420])
    length = one_of(edit rng, [0, 50, 200, 400, 900])
    width = one_of(edit rng, [10, 50, 50, 100])
    if may_overlap { across = one_of(edit rng, [0, 40, 50, 100]) }
    lane.frame = match options.axis {
      :vertical => Rect { x: across, y: along, width, height: length }
      :horizontal => Rect { x: along, y: across, width: length, height: width }
    }

    across += width + one_of(edit rng, [0, 10])
  }

  var board = Board.new(lanes, options)
  start_drag(edit rng, edit board, may_scroll: true)
  board
}

fn other_axis(axis: Axis) -> Axis {
  if axis == :vertical { :horizontal } else { :vertical }
}

fn point_on(axis: Axis, along: Int, across: Int) -> Point {
  if axis == :vertical { Point { x: across, y: along } } else { Point { x: along, y: across } }
}

fn scroll_anywhere(edit rng: Rng, edit board: Board<Text>) {
  corner = point_on(board.options().axis, rng.below(600) - 50, rng.below(120) - 40)
  _ = board.handle(:scrolled(:window(corner)))
  for lane in 0..board.lanes.size {
    _ = board.handle(:scrolled(:lane(lane, rng.below(board.max_scroll(lane) + 1))))
  }
}

// Comes from both sides, so that any edge there scrolls.
fn take_to(edit board: Board<Text>, spot: Point) {
  for far in [-1000, 1000] { _ = board.handle(:move(Point { x: far, y: far })) }
  _ = board.handle(:move(spot))
}

// The first and the last position along the lanes that the window may scroll to show, measured from
// its corner.
fn worth_showing(board: Board<Text>) -> (Int, Int) {
  axis = board.options().axis
  frames = List.filled_by(board.lanes.size, lane => board.frame(lane))
  var ends = List<Int>()
  if board.slot() is some(slot) {
    own = frames[slot.lane]
    (start, end, now) = (start_of(own, axis), end_of(own, axis), board.lane_scroll(slot.lane))
    (back, forward) = offsets_for_ends(board, slot.lane)
    ends = [(start + back - now).clamp(start, end), (end + forward - now).clamp(start, end)]
    across = other_axis(axis)
    for lane, frame in frames {
      is_beside = end_of(frame, across) <= start_of(own, across)
        or end_of(own, across) <= start_of(frame, across)
      if lane != slot.lane and not is_beside {
        ends += [start_of(frame, axis), end_of(frame, axis)]
      }
    }
  } else {
    Point { x, y } = board.window_scroll()
    unscrolled = Rect { ..window_of(board), x: -x, y: -y }
    for rect in frames + [unscrolled] { ends += [start_of(rect, axis), end_of(rect, axis)] }
  }

  ends.sort()
  (ends[0], ends[ends.size - 1])
}

fn window_of(board: Board<Text>) -> Rect {
  size = board.options().window else panic("the board has a window")
  Rect { x: 0, y: 0, width: size.width, height: size.height }
}

test "a pointer scrolls the window just until its lane's end shows, or a lane in line with it" (
  seed: u64,
  may_overlap: Bool,
) {
  var rng = random.new(seed)
  var board = random_drag_in_window(edit rng, may_overlap)
  if not board.is_dragging() { return }
  axis = board.options().axis
  length = end_of(window_of(board), axis)
  for _ in 0..60 {
    scroll_anywhere(edit rng, edit board)
    is_forward = rng.below(2) == 0
    take_to(edit board, point_on(axis, if is_forward { length - 5 } else { 5 }, 50 + rng.below(30)))
    (first, last) = worth_showing(board)
    distance = if is_forward { max(0, last - length) } else { min(0, first) }

    // In an hour, the window would get as far as it may go.
    now = board.window_scroll()
    stop = if board.scroll_requests(1h) is [:window(corner)] { corner } else { now }
    expect stop.minus(now) == point_on(axis, distance, 0)
  }
}

// A position near one end of a window that's this long, or just outside it.
fn near_an_edge(edit rng: Rng, length: Int) -> Int {
  inset = rng.below(60) - 10
  if rng.below(2) == 0 { inset } else { length - inset }
}

test "holding still never brings the gap back to a slot that it has left" (
  seed: u64,
  may_overlap: Bool,
) {
  var rng = random.new(seed)
  var board = random_drag_in_window(edit rng, may_overlap)
  if not board.is_dragging() { return }
  (axis, window) = (board.options().axis, window_of(board))
  for _ in 0..40 {
    scroll_anywhere(edit rng, edit board)

    // Where lanes overlap, the rule is only for scrolling along them.
    spot = if may_overlap or rng.below(2) == 0 {
      point_on(axis, near_an_edge(edit rng, end_of(window, axis)), 50 + rng.below(30))
    } else {
      Point { x: near_an_edge(edit rng, window.width), y: near_an_edge(edit rng, window.height) }
    }

    take_to(edit board, spot)
    first = board.slot()
    frame_time = Duration.from_ms(one_of(edit rng, [16, 50, 100]))
    expect returns_in([first] + scroll_until_still(edit board, frame_time)) == []

    // A corner still gets the window across to the last lane, if the pointer is within reach.
    across = other_axis(axis)
    outside = max(0, max(-spot.x, spot.x + 1 - window.width))
      + max(0, max(-spot.y, spot.y + 1 - window.height))
    is_at_far_side = (if axis == :vertical { spot.x } else { spot.y }) > end_of(window, across) - 40
    if is_at_far_side and outside <= board.options().reach {
      expect end_of(board.frame(board.lanes.size - 1), across) <= end_of(window, across)
    }
  }
}

test "the keyboard brings its gap into its frame, wherever the lane was scrolled" (seed: u64) {
  var rng = random.new(seed)
  var board = random_board(edit rng, 4, false)
  axis = board.options().axis
  for _ in 0..40 {
    _ = board.handle(random_key_event(edit rng, board))
    lane = board.slot()?.lane else continue
    _ = board.handle(:scrolled(:lane(lane, rng.below(board.max_scroll(lane) + 1))))
    scroll_until_still(edit board)
    (gap, frame) = (board.gap() else panic("a slot has a gap"), board.frame(lane))

    // A gap that doesn't fit is shown from its start.
    expect start_of(gap, axis) >= start_of(frame, axis)
    expect end_of(gap, axis) <= end_of(frame, axis) or start_of(gap, axis) == start_of(frame, axis)
  }
}

test "a drag that isn't a pile is just as it is with the limit off" (seed: u64, has_window: Bool) {
  var rng = random.new(seed)
  options = Options { ..random_options(edit rng, 4, has_window), pile_limit: none }
  var plain = Board.new(random_lanes(edit rng, options.axis), options)
  limited = Options { ..options, pile_limit: one_of(edit rng, [0, 100, 400, 700]) }
  var board = Board.new(plain.lanes, limited)
  for _ in 0..80 {
    event = random_event(edit rng, plain)
    expect board.handle(event) == plain.handle(event)
    if board.pile_size() is not none { expect board.handle(:cancel) == plain.handle(:cancel) }
    expect board.placements() == plain.placements() and board.gap() == plain.gap()
    expect board.scroll_requests(1s) == plain.scroll_requests(1s)
    for lane in 0..board.lanes.size { expect board.max_scroll(lane) == plain.max_scroll(lane) }
  }
}

// Here Stet chooses the numbers, which lean toward the ends of their ranges.
test "no numbers that the types allow make it panic" (
  lanes: List<Lane<u8>>,
  options: Options,
  events: List<Event<u8>>,
  elapsed: Duration,
) {
  var board = Board.new(lanes, options) catch _ { return }
  for event in events {
    _ = board.handle(event)
    for request in board.scroll_requests(elapsed) { _ = board.handle(:scrolled(request)) }
    expect board.placements().size == lanes.sum(lane => lane.items.size)
    expect (board.gap() is none) == (board.slot() is none)
  }
}

const billion = 1_000_000_000

fn extreme_length(edit rng: Rng) -> Int {
  one_of(edit rng, [0, 0, 1, 3, 100, billion / 8, billion / 2, billion])
}

fn extreme_point(edit rng: Rng) -> Point {
  ends = [-billion, -1, 0, 1, billion / 2, billion]
  Point { x: one_of(edit rng, ends), y: one_of(edit rng, ends) }
}

fn extreme_options(edit rng: Rng) -> Options {
  window = Extent { width: extreme_length(edit rng), height: extreme_length(edit rng) }
  Options {
    axis: Axis.all[rng.below(2)],
    spacing: extreme_length(edit rng),
    padding: extreme_length(edit rng),
    window: if rng.below(2) == 0 { window } else { none },
    slack: extreme_length(edit rng),
    reach: extreme_length(edit rng),
    scroll_edge: extreme_length(edit rng),
    scroll_speed: extreme_length(edit rng),
    pile_limit: if rng.below(2) == 0 { extreme_length(edit rng) } else { none },
  }
}

fn extreme_lane(edit rng: Rng, letters: Str) -> Lane<Text> {
  Point { x, y } = extreme_point(edit rng)
  width = min(2 * extreme_length(edit rng), billion - x)
  height = min(2 * extreme_length(edit rng), billion - y)
  items = keys(letters)
    .first_items(rng.below(3))
    .map(key => Item<Text> { key, size: max(1, extreme_length(edit rng)) })
  Lane { items, frame: Rect { x, y, width, height }, is_queue: rng.below(4) == 0 }
}

// Unlike the events that Stet chooses, these often hit an item, and the board changes under them.
test "a board that's accepted can be dragged and scrolled to its limits" (seed: u64) {
  var rng = random.new(seed), board = Board<Text>.new([])
  for _ in 0..200 {
    match rng.below(8) {
      0..=1 => {
        lanes = ["ab", "cd", "ef"].first_items(rng.below(4))
          .map(letters => extreme_lane(edit rng, letters))
        _ = board.update(lanes, extreme_options(edit rng)) catch :too_long { continue }
      }
      2 => _ = board.handle(:press(extreme_point(edit rng), keys("ace")))
      3..=4 => _ = board.handle(:move(extreme_point(edit rng)))
      5 => _ = board.handle(:scrolled(:window(extreme_point(edit rng))))
      else => {
        events: List<Event<Text>> = [
          :pick_up("a", keys("ac")),
          :step(random_step(edit rng)),
          :release,
          :drop,
        ]
        _ = board.handle(events[rng.below(events.size)])
      }
    }

    for request in board.scroll_requests(Duration.from_ms(extreme_length(edit rng))) {
      _ = board.handle(:scrolled(request))
    }

    expect board.placements().size == board.lanes.sum(lane => lane.items.size)
    for lane in 0..board.lanes.size {
      expect 0 <= board.max_scroll(lane) <= billion
      offset = one_of(edit rng, [0, 0, -billion, board.max_scroll(lane), billion])
      _ = board.handle(:scrolled(:lane(lane, offset)))
    }
  }
}
