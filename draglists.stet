// Drags items within and between lists, by pointer or keyboard.

pub module

import ./core/drawing
import ./core/geometry { max_length }
import ./core/lanes as lane_rules { are_keys_unique, repeated_key }
import ./core/layout { Layout }
import ./core/options as settings

pub type Axis = geometry.Axis
pub type Frame = geometry.Frame
pub type Length = geometry.Length
pub type Point = geometry.Point
pub type Rect = geometry.Rect
pub type Item<K: Key + Copy + Owned> = lane_rules.Item<K>
pub type ItemSize = lane_rules.ItemSize
pub type Lane<K: Key + Copy + Owned> = lane_rules.Lane<K>
pub type Slot = lane_rules.Slot
pub type Options = settings.Options
pub type Placement<K: Key + Copy + Owned> = drawing.Placement<K>

// Why some lanes can't make a board.
pub type Problem<K: Key + Copy + Owned> = repeated_key(K) | too_long

Problem<K: Key + Copy + Owned> is Shown {
  fn text(self) -> Text {
    match self {
      :repeated_key(_) => "two items have the same key"
      :too_long => "the items would be more than {max_length} units long if they shared a lane"
    }
  }
}

// Some lanes of items. K is the type of an item's key.
pub type Board<K: Key + Copy + Owned> { pub readonly lanes: List<Lane<K>>, layout: Layout }
  // No item is in two places.
  claim are_keys_unique(@lanes)

pub fn Board.new(take lanes: List<Lane<K>>, options: Options = Options {}) -> Board<K>
    fails Problem<K> {
  claim if succeeds { identical(result.lanes, old lanes) }

  check_lanes(lanes, options)
  layout = Layout.new(lanes.map(lane => lane.frame), options)
  Board { lanes, layout }
}

// Where to draw every item, in the order of `lanes`.
pub fn Board.placements(self) -> List<Placement<K>> { drawing.at_rest(@lanes, @layout) }

fn check_lanes<K: Key + Copy + Owned>(lanes: [Lane<K>], options: Options) {
  if repeated_key(lanes) is some(key) { fail Problem<K>.repeated_key(key) }

  // Drops could gather every item in one lane, and its end would have to be in range too.
  var length = 2 * options.padding - options.spacing
  for lane in lanes {
    for item in lane.items {
      length += item.size + options.spacing
      if length > max_length { fail Problem<K>.too_long }
    }
  }
}
