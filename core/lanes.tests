import ./geometry { Rect }

// Each letter is an item.
fn lane_of(letters: Str, capacity: Size? = none) -> Lane<Char> {
  items = letters.char_list().map(letter => Item { key: letter, size: 10 })
  Lane { items, frame: Rect { x: 0, y: 0, width: 10, height: 10 }, capacity }
}

// A bar separates one lane from the next.
fn after_move(board: Str, letters: Str, lane: Size, index: Size) -> Text {
  var lanes = board.split('|').map(part => lane_of(part))
  move_items(edit lanes, Set.of(letters.char_list()), Slot { lane, index })
  lanes.map(each => each.items.map(item => "{item.key}").join("")).join("|")
}

test after_move {
  "abc", "a", 0, 2        => "bca"
  "abc", "c", 0, 0        => "cab"
  "abc", "b", 0, 1        => "abc"
  "abc|", "b", 1, 0       => "ac|b"
  "abcde", "db", 0, 3     => "acebd"
  "abc|de|f", "fea", 1, 0 => "bc|aefd|"
}

fn fits(letters: Str, capacity: Size?, count: Int) -> Bool {
  has_room(lane_of(letters, capacity), count)
}

test fits {
  "ab", none, 1000 => true
  "ab", 3, 3       => true
  "ab", 3, 4       => false
  "", 0, 1         => false
  "abc", 2, 3      => true
  "abc", 2, 4      => false
}
