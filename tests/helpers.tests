// Builds boards, acts on them and reads them back, for all the other tests.
import draglists {
  Board, Extent, Item, ItemSize, Lane, Options, Outcome, Placement, Point, Rect, Slot, Step,
}

pub fn seen_through(width: u16, height: u16) -> Options {
  Options { window: Extent { width, height } }
}

// Boards of letters, whose items have two sizes.

// A lane that's 100 wide and 300 tall, with 20 between it and the next. Each letter is an item. A
// small one is 20 tall, and a capital is 200.
pub fn column(position: Size, letters: Str, capacity: Size? = none) -> Lane<Text> {
  items = letters.char_list().map(letter => Item<Text> { key: "{letter}", size: size_of(letter) })
  Lane { items, frame: Rect { x: 120 * position, y: 0, width: 100, height: 300 }, capacity }
}

fn size_of(letter: Char) -> ItemSize {
  if letter is 'A'..='Z' { 200 } else { 20 }
}

// A bar separates one lane from the next, as in "abc||de".
pub fn board_of(description: Str, options: Options = Options {}) -> Board<Text> {
  var lanes = List<Lane<Text>>()
  for position, letters in description.split('|').list() { lanes.push(column(position, letters)) }
  Board.new(lanes, options)
}

pub fn described(board: Board<Text>) -> Text {
  arrangement(board).map(letters => letters.join("")).join("|")
}

pub fn keys(letters: Str) -> List<Text> { letters.char_list().map(letter => "{letter}") }

// Boards of numbered cards.

// A lane that's 200 wide, with 20 between it and the next. Its cards are 40 long.
pub fn lane_of(position: Size, cards: [Int], height: Size = 600, y: Int = 0) -> Lane<Int> {
  Lane {
    items: cards.map(key => Item<Int> { key, size: 40 }),
    frame: Rect { x: 220 * position, y, width: 200, height },
  }
}

// Such lanes from left to right. Each has the capacity, and the one at `queue` is a queue.
pub fn lanes_of(
  lists: [List<Int>],
  capacity: Size? = none,
  queue: Size? = none,
) -> List<Lane<Int>> {
  List.filled_by(lists.size, at => Lane {
    ..lane_of(at, lists[at]),
    capacity,
    is_queue: at == queue,
  })
}

pub fn numbers(from: Int, until: Int) -> List<Int> { List.filled_by(until - from, at => from + at) }

// A board on which the keyboard has picked up this card, and taken the steps.
pub fn holding(
  take lanes: List<Lane<Int>>,
  key: Int,
  steps: [Step],
  selection: List<Int> = [],
) -> Board<Int> {
  var board = Board.new(lanes)
  expect board.handle(:pick_up(key, selection)) == :picked_up
  for step in steps { _ = board.handle(:step(step)) }
  board
}

// Acting on any board.

pub fn press<K: Key + Copy + Owned>(edit board: Board<K>, x: Int, y: Int, selection: List<K> = []) {
  expect board.handle(:press(Point { x, y }, selection)) == :nothing
}

pub fn move_to<K: Key + Copy + Owned>(
  edit board: Board<K>,
  x: Int,
  y: Int,
) -> ignorable Outcome<K> {
  board.handle(:move(Point { x, y }))
}

// Moves there and scrolls as asked. Returns the slots that the gap went through.
pub fn hold_at<K: Key + Copy + Owned>(
  edit board: Board<K>,
  x: Int,
  y: Int,
) -> ignorable List<Slot?> {
  move_to(edit board, x, y)
  first = board.slot()
  var slots = [first] + scroll_until_still(edit board, 16ms)
  slots.dedup()
  slots
}

// Carries out the board's requests until it has no more, and returns the slot after each frame.
pub fn scroll_until_still<K: Key + Copy + Owned>(
  edit board: Board<K>,
  frame_time: Duration = 50ms,
) -> ignorable List<Slot?> {
  var slots = List<Slot?>()
  loop {
    requests = board.scroll_requests(frame_time)
    if requests.is_empty() { return slots }
    for request in requests { _ = board.handle(:scrolled(request)) }
    slots.push(board.slot())
    if slots.size > 10_000 { panic("the scrolling never stops") }
  }
}

// Reading any board.

pub fn arrangement<K: Key + Copy + Owned>(board: Board<K>) -> List<List<K>> {
  board.lanes.map(lane => lane.items.map(item => item.key))
}

// The arrangement that a drop by keyboard would leave. The caller's board goes on dragging.
pub fn dropped<K: Key + Copy + Owned>(take board: Board<K>) -> List<List<K>> {
  expect board.handle(:drop) is :dropped(_)
  arrangement(board)
}

pub fn placement_of<K: Key + Copy + Owned>(board: Board<K>, key: K) -> Placement<K> {
  board.placements().first_where(each => each.key == key) else panic("no such item")
}

// The slots that a gap came back to, after it had left them, on its way through these.
pub fn returns_in(take slots: List<Slot?>) -> List<Slot> {
  slots.dedup()
  visits = slots.filter_map(slot => slot)
  visits.filter(slot => visits.count(other => other == slot) > 1)
}
