// Builds boards from short descriptions, and describes them again.
import draglists { Board, Item, ItemSize, Lane, Options, Outcome, Placement, Point, Rect, Slot }

// A lane that's 100 wide and 300 tall, with 20 between it and the next. Each letter is an item. A
// small one is 20 tall, and a capital is 200.
pub fn column(position: Size, letters: Str, capacity: Size? = none) -> Lane<Text> {
  items = letters.char_list().map(letter => Item<Text> { key: "{letter}", size: size_of(letter) })
  Lane { items, frame: Rect { x: 120 * position, y: 0, width: 100, height: 300 }, capacity }
}

fn size_of(letter: Char) -> ItemSize {
  if letter is 'A'..='Z' { 200 } else { 20 }
}

// A bar separates one lane from the next, as in "abc||de".
pub fn board_of(description: Str, options: Options = Options {}) -> Board<Text> {
  var lanes = List<Lane<Text>>()
  for position, letters in description.split('|').list() { lanes.push(column(position, letters)) }
  Board.new(lanes, options)
}

pub fn described(board: Board<Text>) -> Text {
  board.lanes.map(lane => lane.items.map(item => item.key).join("")).join("|")
}

pub fn placement_of(board: Board<Text>, key: Str) -> Placement<Text> {
  board.placements().first_where(each => each.key == key) else panic("no such item")
}

pub fn keys(letters: Str) -> List<Text> { letters.char_list().map(letter => "{letter}") }

pub fn move_to(edit board: Board<Text>, x: Int, y: Int) -> ignorable Outcome<Text> {
  board.handle(:move(Point { x, y }))
}

pub fn press_at(
  edit board: Board<Text>,
  x: Int,
  y: Int,
  selection: Str = "",
) -> ignorable Outcome<Text> {
  board.handle(:press(Point { x, y }, keys(selection)))
}

// Carries out the board's requests until it has no more, and returns the slot after each frame.
pub fn scroll_until_still<K: Key + Copy + Owned>(
  edit board: Board<K>,
  frame_time: Duration = 50ms,
) -> ignorable List<Slot?> {
  var slots = List<Slot?>()
  loop {
    requests = board.scroll_requests(frame_time)
    if requests.is_empty() { return slots }
    for request in requests { _ = board.handle(:scrolled(request)) }
    slots.push(board.slot())
    if slots.size > 10_000 { panic("the scrolling never stops") }
  }
}

// The slots that a gap came back to, after it had left them, on its way through these.
pub fn returns_in(take slots: List<Slot?>) -> List<Slot> {
  slots.dedup()
  visits = slots.filter_map(slot => slot)
  visits.filter(slot => visits.count(other => other == slot) > 1)
}
