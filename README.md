# draglists
Drags items within and between lists, by pointer or keyboard, as on a task board or in a playlist. You give it lists of keyed items and the user's events. It chooses the landing slot, opens a gap there, respects each list's capacity and asks you to scroll near an edge. It tells you where to draw everything, and returns one move at the drop. It draws nothing itself, and uses no ports.

Add it with `stet add DIR ui/draglists`, where DIR is this folder. A list is called a *lane*.

```stet
import ui/draglists { Board, Item, Lane, Options, Point, Rect }

fn main() {
  to_do = Lane<Text> {
    items: [Item { key: "wash", size: 40 }, Item { key: "dry", size: 90 }],
    frame: Rect { x: 0, y: 0, width: 200, height: 400 },
  }

  doing = Lane<Text> {
    items: [Item { key: "shop", size: 60 }],
    frame: Rect { x: 220, y: 0, width: 200, height: 400 },
    capacity: 2,
  }

  var board = Board.new([to_do, doing], Options { spacing: 8 })

  // Pass on each event. The [] is the selection, which comes along if the pressed item is in it.
  _ = board.handle(:press(Point { x: 100, y: 20 }, []))
  _ = board.handle(:move(Point { x: 310, y: 30 }))

  // In each frame, scroll if you're asked to, and then draw.
  for request in board.scroll_requests(16ms) { _ = board.handle(:scrolled(request)) }
  for item in board.placements() {
    Console.print("{item.key} is shifted by {item.offset.x}, {item.offset.y}")
  }

  if board.handle(:release) is :dropped(move) {
    Console.print("{move.keys.join(", ")} went to lane {move.to.lane}, at {move.to.index}")
  }
}
```
```text
wash is shifted by 210, 10
dry is shifted by 0, -48
shop is shifted by 0, 48
wash went to lane 1, at 0
```

demo/ is a task board for the terminal, with the mouse, the keyboard, selection and scrolling. Build it with `stet build demo/main.stet -o tmp/demo`, and run tmp/demo.

## Events
`board.handle(event)` returns `:nothing`, `:clicked(key)`, `:picked_up`, `:gap_moved`, `:dropped(move)` or `:canceled`.

| Event | Send it when |
|-|-|
| `:press(at, selection)`, `:move(at)`, `:release` | The pointer goes down, moves or comes up. A press that doesn't move is a click |
| `:pick_up(key, selection)`, `:step(step)`, `:drop` | The keyboard is used. A step is `:up`, `:down`, `:left`, `:right`, `:home` or `:end` |
| `:cancel` | Escape is pressed, or you lose the pointer |
| `:scrolled(:lane(lane, offset))`, `:scrolled(:window(corner))` | Anything scrolls, whether or not the board asked for it |

After a drop, `board.lanes` has the new arrangement. To make the move in your own data, remove `move.keys` from their lists, and then insert them at `move.to`, or just ahead of the key `move.before`. If your data or your layout changes, call `board.update(lanes)`, even in the middle of a drag.

## Drawing
| Call | What it returns |
|-|-|
| `placements()` | Each item's `rect`, its `offset` from where it rests, and `is_dragged`. These are end positions, so animate toward them if you like |
| `slot()`, `gap()` | Where the items would land, as a lane and an index or as a rectangle. None means that they'd go back |
| `scroll_requests(elapsed)` | The offsets that you should scroll to now |
| `frame(lane)`, `lane_scroll(lane)`, `max_scroll(lane)`, `window_scroll()` | Where a lane is, and how things are scrolled |

- Lengths are whole numbers up to a billion, in any unit. For fractions of a pixel, use a smaller unit and scale the options.
- A lane's frame is all of the area that accepts drops. Don't resize it to fit the gap, since that would move lanes under the pointer. If the items and the gap overflow it, let it scroll as far as `max_scroll`, and pull it back if that shrinks, as a browser does.

| Option | Default | What it sets |
|-|-|-|
| `axis` | `:vertical` | The direction in which all the lanes run |
| `spacing`, `padding` | 0 | The space between items, and at each end of a lane |
| `window` | none | The size of the part that shows, if the whole board scrolls |
| `slack` | 4 | How far the pointer can tremble without starting a drag or moving the gap |
| `reach` | 64 | How far outside a frame a drop still counts |
| `scroll_edge`, `scroll_speed` | 48, 900 | How near an edge scrolling starts, and its top speed in units a second |

On ten lanes of 100,000 items, a pointer's move takes under a microsecond. A press, a pick-up, a drop and `placements` visit every item, and each takes under 100 ms for that million. `update` visits every item too.

## What's proved
These hold for every call that returns, with Int or Text keys. The laws in proved.stet, on a run of events, are for Text keys.
- No event loses or doubles an item, and no board has a key twice.
- A drop puts the dragged items side by side at `slot()`, in the order they had, and the move that it returns has those keys and that slot. Every other item keeps its lane and its order.
- Letting go drops the items exactly when there's a slot, and nothing else changes the lanes, apart from `update`. So canceling leaves them as they were.
- `slot()` never names a lane that lacks room, and no drop takes a lane over its capacity, or further over.
- A pointer that reports the same place again changes nothing. Once it has gone from one place to another within the slack, going back and forth between them never moves the gap.
- The search within a lane finds the slot nearest to the position that it's given, and a later position never gives an earlier slot.

## What's only tested
Everything to do with the screen: which items get picked up, which lane and position the pointer stands for, where the keys send the gap, the offsets, that the gap is drawn where the items land, and scrolling, including that it stops and never turns the gap back within a lane. So are `move.before`, that a lane with room does get offered, and that valid lanes are accepted. The tests have worked examples, and random sessions that are compared with a plain model.

A number's range and a lane's position are checked as the program runs, and a bad one panics. That nothing else panics is only tested. `Board.new` and `update` fail if a key is repeated, or if all the items together are over a billion units long.
