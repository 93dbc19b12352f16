// Where a key sends the gap.
import ./geometry { Axis }
import ./lanes { Slot }
import ./layout { Layout }
import ./load { Target }

// The four arrows, and the keys for the start and the end of a lane.
pub type Step = up | down | left | right | home | end

type Motion = along(Int) | across(Int) | to_start | to_end

table motion(axis: Axis, step: Step) -> Motion {
  _           | :home  => :to_start
  _           | :end   => :to_end
  :vertical   | :up    => :along(-1)
  :vertical   | :down  => :along(1)
  :vertical   | :left  => :across(-1)
  :vertical   | :right => :across(1)
  :horizontal | :left  => :along(-1)
  :horizontal | :right => :along(1)
  :horizontal | :up    => :across(-1)
  :horizontal | :down  => :across(1)
}

// The slot that the user wants after a step. Its index can be past the end of its lane, so that
// crossing a short lane doesn't lose the user's place.
pub fn stepped(wanted: Slot, step: Step, targets: [Target], layout: Layout) -> Slot {
  last = targets[wanted.lane].track.count()
  match motion(layout.options.axis, step) {
    :to_start => Slot { ..wanted, index: 0 }
    :to_end => Slot { ..wanted, index: last }
    :along(sign) => Slot { ..wanted, index: (min(wanted.index, last) + sign).clamp(0, last) }
    :across(sign) => Slot {
      ..wanted,
      lane: next_lane(wanted.lane, sign, targets, layout) else wanted.lane,
    }
  }
}

// The next lane that has room, going forward across the screen if `sign` is 1, or back if it's -1.
// Lanes that are level with each other are visited in turn, so that each can be reached.
fn next_lane(current: Size, sign: Int, targets: [Target], layout: Layout) -> Size? {
  List
    .filled_by(targets.size, lane => Size(lane))
    .filter(
      lane => targets[lane].has_room and rank(lane, sign, layout) > rank(current, sign, layout)
    )
    .min_by(lane => rank(lane, sign, layout))
}

fn rank(lane: Size, sign: Int, layout: Layout) -> (Int, Int, Int) {
  frame = layout.frame(lane)
  axis = layout.options.axis
  (sign * frame.span(axis.other()).start, sign * frame.span(axis).start, sign * lane)
}
