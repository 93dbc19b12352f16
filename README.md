# draglists
This package lets a user drag items within and between lists, by pointer or keyboard, as on a task board or in a playlist. You give it lists of keyed items and the user's events. It chooses the landing slot, opens a gap there, respects each list's capacity and asks you to scroll near an edge. It tells you where to draw everything, and returns one move at the drop.

It only calculates. It draws nothing and never touches a file, the network or the clock, so it needs no permissions and works with any kind of screen. It calls a list a *lane*.

## Running the example
In an empty folder, make a project and add the package. Replace DIR with the path of the folder that holds this README.
```sh
stet new . tool
stet add DIR ui/draglists
```
Save this program there as example.stet. It drags "wash" from one lane to the top of another.
```stet
import ui/draglists { Board, Item, Lane, Options, Point, Rect }

fn main() {
  to_do = Lane<Text> {
    items: [Item { key: "wash", size: 40 }, Item { key: "dry", size: 90 }],
    frame: Rect { x: 0, y: 0, width: 200, height: 400 },
  }

  doing = Lane<Text> {
    items: [Item { key: "shop", size: 60 }],
    frame: Rect { x: 220, y: 0, width: 200, height: 400 },
    capacity: 2,
  }

  var board = Board.new([to_do, doing], Options { spacing: 8 })

  // Pass on each event. The [] is the selection, which comes along if the pressed item is in it.
  _ = board.handle(:press(Point { x: 100, y: 20 }, []))
  _ = board.handle(:move(Point { x: 310, y: 30 }))

  // In each frame, scroll if you're asked to, and then draw.
  for request in board.scroll_requests(16ms) { _ = board.handle(:scrolled(request)) }
  for item in board.placements() {
    Console.print("{item.key} is shifted by {item.offset.x}, {item.offset.y}")
  }

  if board.handle(:release) is :dropped(move) {
    Console.print("{move.keys.join(", ")} went to lane {move.to.lane}, at {move.to.index}")
  }
}
```
Then run it with `stet run example.stet`, which prints this:
```text
wash is shifted by 210, 10
dry is shifted by 0, -48
shop is shifted by 0, 48
wash went to lane 1, at 0
```

For a larger example, demo/ is a task board for the terminal, with the mouse, the keyboard, selection, piles, a queue and scrolling. It draws a marker at a lane's edge when the gap is wholly beyond it, and scrolls the focused card into view after a drop. In this package's folder, build it with `stet build demo/main.stet -o tmp/demo`, and run tmp/demo.

## Events
Pass each of the user's events to `board.handle(event)`.

| Event | Send it when |
|-|-|
| `:press(at, selection)`, `:move(at)`, `:release` | The pointer goes down, moves or comes up |
| `:pick_up(key, selection)`, `:step(step)`, `:drop` | The keyboard is used. A step is `:up`, `:down`, `:left`, `:right`, `:home` or `:end` |
| `:cancel` | Escape is pressed, or you lose the pointer |
| `:scrolled(:lane(lane, offset))`, `:scrolled(:window(corner))` | Anything scrolls, whether or not the board asked for it |

It returns one of these outcomes, or else `:nothing`.

| Outcome | It's returned exactly when |
|-|-|
| `:clicked(key)` | A pressed item is released without being dragged |
| `:picked_up` | A pointer that pressed an item goes beyond the `slack`, or the keyboard picks up an item between drags |
| `:gap_moved` | A drag goes on, and `slot()` has changed |
| `:dropped(move)` | The items are let go while there's a slot |
| `:canceled` | A drag ends without a drop, as when the items are let go over a full lane, or over none |

- A press between drags takes hold of the item that's showing there, if there is one.
- A drag carries the grabbed item, and the rest of the selection if that item is in it. No event changes what it carries.
- A drop puts those items side by side at `slot()`, in the *board's order*, which is that of the lanes as you gave them and then each lane's own. Every other item keeps its lane and its order, so none is ever lost or doubled.
- No other event changes the lanes, so canceling leaves them as they were.
- After a drop, `board.lanes` has the new arrangement. To make the move in your own data, remove `move.keys` from their lists, and then insert them at `move.to`, or just ahead of the key `move.before`.

## Where the gap opens
- A lane is offered exactly when the user asks for it and it has room. It has room unless the drop would take it over its `capacity`, or further over, so a full lane can still be reordered.
- A pointer asks for the nearest lane within `reach`, measured from where it last moved by more than the `slack`.
- Within that lane, the gap opens at the slot that starts nearest to the start of the carried items. So an item passes a neighbor once it has moved more than half of that neighbor's size and spacing. A tie goes to the earlier slot.
- The keyboard starts at the grabbed item's own place. An arrow along a lane moves the gap by one item, and Home and End move it to the ends.
- An arrow across the lanes moves the gap to the next one on the screen that has room. The arrows remember the gap's index, even across a shorter lane.

Piles and queues change some of this, as their own sections say.

## Changing the lanes
If your data or your layout changes, call `board.update(lanes)`, even in the middle of a drag.
- `Board.new` and `update` fail exactly when a key is repeated, or all the items together, with spacing and padding, are over a billion units long. A failed `update` changes nothing.
- `update` keeps the window's scroll and each lane's, and keeps the options unless it's given new ones.
- A drag carries on exactly when the grabbed item is still there, with the carried items that are left. `update` returns `:canceled` if the drag ended, and otherwise `:gap_moved` exactly when `slot()` has changed.

In a drag by keyboard, an update places the gap by the first of these rules that applies:
1. If the number of lanes has changed, the gap goes back to the grabbed item.
2. If the gap's lane has the same keys in the same order, the gap and the arrows keep their index.
3. A gap that was sent to the end of a queue stays at its end, so long as that lane is a queue, and the arrows keep their index.
4. A gap at the grabbed item's own place goes wherever that item does, even to another lane.
5. Any other gap stays in its lane, just ahead of the first item that came after it and is still there, or else at the end. Carried items don't count. The arrows go on from there.

While that lane lacks room there's no gap, but the place is still kept, and the gap opens there if room comes back. Where rule 1 or 4 would take two or more items to the grabbed item's place in a queue, "Queues" says what happens.

## Drawing
| Call | What it returns |
|-|-|
| `placements()` | Each item once, in the board's order, with its `rect`, its `offset` from where it rests, `is_dragged`, and its `depth` if it's in a pile. These are end positions, so animate toward them if you like |
| `slot()`, `gap()` | Where the items would land, as a lane and an index or as a rectangle. If there's no slot, both are none, which means that they'd go back |
| `pile_size()` | How many items are being carried as a pile, or none if there's no pile |
| `scroll_requests(elapsed)` | The offsets that you should scroll to now |
| `frame(lane)`, `lane_scroll(lane)`, `max_scroll(lane)`, `window_scroll()` | Where a lane is, and how things are scrolled |

- Between drags, every item is drawn at rest. During one, it's drawn where letting go would leave it, unless it's following a pointer or there's a pile.
- A pointer is always on the item that it holds, even after an `update` has resized it. Unless they're a pile, the other carried items line up around that one, in order.
- Unless they're a pile, the gap is just long enough for the carried items, even if that's longer than the frame. The drop puts them in it without making any other item jump.
- A new board isn't scrolled. A `:scrolled` event sets the one offset that it names, and `frame` moves with the window.

Don't resize a frame to fit the gap, since that would move lanes under the pointer. If the items and the gap overflow it, let it scroll as far as `max_scroll`, and pull it back if that shrinks, as a browser does.

## Options
| Option | Default | What it sets |
|-|-|-|
| `axis` | `:vertical` | The direction in which all the lanes run |
| `spacing`, `padding` | 0 | The space between items, and at each end of a lane |
| `window` | none | The size of the part that shows, if the whole board scrolls |
| `slack` | 4 | How far the pointer can tremble without starting a drag or moving the gap |
| `reach` | 64 | How far outside a frame a drop still counts |
| `scroll_edge`, `scroll_speed` | 48, 900 | How near an edge scrolling starts, and its top speed in units a second |
| `pile_limit` | none | How long the carried items can be, lined up, before they're carried as a pile |

Lengths are whole numbers up to a billion, in any unit. For fractions of a pixel, use a smaller unit and scale the options.

## Scrolling the window
A pointer near the window's edge scrolls the window first, and then the lane that has the gap.
- While a lane has the gap, the window goes along it, either way, only until that end of what's drawn in its frame shows. That counts its items, the gap and the padding, but not a pile's empty room or anything outside the frame.
- It goes further only to show the whole frame of another lane that's *in line* with that one, meaning that their frames overlap across the axis.
- Across the lanes, or with no gap, it can go as far as it takes to show every frame.
- A window that's already past its stop isn't pulled back.
- In a corner, it goes across the lanes as far as it can, and only then along them.
- It may stop sooner, so that the gap doesn't flicker. NOTES.md says when.

## Piles
A large selection would fill the view, so set `pile_limit`. Two or more carried items are a pile when, lined up with the spacing between them, they're longer than that. Each `update` decides afresh.
- Every item of a pile has the grabbed item's `rect`. A pointer holds it as it would that item alone. The keyboard puts it in the gap or, if there's none, where the grabbed item rests.
- `depth` is 0 for the grabbed item, and then 1, 2 and so on in the board's order. Use it to fan the pile out, and `pile_size()` for a badge.
- The gap is as long as the grabbed item, and outside a queue, a pointer gets the one that would start nearest to the pile's start.
- While there's a gap anywhere, the grabbed item's lane starts with empty room, as long as the carried items ahead of it there, each with its spacing. That keeps the lane from sliding away. Other lanes close up toward their start.
- A pile at a lane's edge scrolls it back only as far as the length of its empty room, and forward only until the last item or the gap shows, with the padding after it. `max_scroll` is never less than it is at rest.
- A pile counts as all of its items against a capacity. After the drop the lanes are at rest, so its neighbors may shift to make room.

## Queues
Give a lane `is_queue: true` if it's first come, first served. These rules hold for one item, a selection or a pile, along either axis. Capacity, canceling, the move and scrolling are as in any lane.
- Wherever along a queue a pointer is, the gap opens at its end, after the last item that stays. That's also how a user sends one of its own items to the back.
- A step into a queue gives its end, and so do an arrow along it, Home and End. None of these changes the index that the arrows remember, so crossing a queue doesn't lose the user's place.
- If an `update` adds items to the queue, such a gap is after those too, even if the end was the grabbed item's own place.
- One item that the keyboard picks up in a queue starts at its own place, so it keeps its turn if it's put straight down. Two or more start at the queue's end, as if End had been pressed, and go there whenever an `update` would send their gap to that place.
- The keyboard's gap doesn't move just because an `update` marks or unmarks its lane, and no event changes which lanes are queues.

**Under a pointer, a long queue's gap may be out of sight,** since a lane only scrolls while the pointer is at its edge. If `gap()` is outside `frame(lane)`, draw a marker at that edge. A drag by keyboard asks for its gap to be scrolled into view, as usual.

## Speed
On ten lanes of 100,000 items, a pointer's move takes under a microsecond. A pick-up, a drop, `placements` and `update` visit every item, and each takes roughly a tenth or a fifth of a second for that million, depending on the machine. A press and `max_scroll` visit the items in one lane. To time these yourself, build test/large.stet and run it.

## Limits
- **Send only one pointer's events.** The board can't tell two fingers apart. Until a drag has started, a second press replaces the first, so the first finger's next move drags the second one's item.
- **An item's size starts at 1,** and a size of 0 panics. Give a collapsed or unmeasured item a size of 1, or leave it out.
- **Lanes have no keys, and are matched by position.** If an `update` swaps or removes lanes, a scroll offset stays at its position and passes to another list, even one that can't scroll that far. So does a gap that was stepped to, if the number of lanes is the same, and the update may report nothing. Send `:cancel` before you reorder your lanes, and report their offsets afterward.
- **A click that slips beyond the `slack` is a drag.** In a queue, that sends the item to the back, which may be out of sight. Raise the slack if that's too easy.
- **A press keeps its item when an `update` moves that item,** even to another lane. If the click then slips, the item is dropped under the pointer, which undoes that move. To prevent it, send `:cancel` when the pressed item changes lanes.
- **A lane that has just become a queue can be jumped.** Marking it doesn't move the keyboard's gap, so a drop before the next step can put the items ahead of some that were waiting.
- **A pile can leave a scrolled lane looking empty, with its gap out of sight.** If it carries off many of that lane's items, the rest close up, and may all be before the frame's start. The lane only scrolls back once the pointer goes to that edge, so draw a marker there.
- **Items can land in a lane that's wholly outside the window,** if it's the nearest to the pointer and within `reach`.
- **A frame with no area still takes drops,** by keyboard or from within `reach`, so that an empty lane that has shrunk to nothing can be filled. To hide a lane, leave it out of the lanes that you give. Or give it a `capacity` of 0, so that it takes no items from other lanes.
- **The gap may open out of sight** when items are held past the end of a frame or the window. That's how a user drops at the end of a lane whose frame just fits its items. Carry out `scroll_requests`, which scrolls toward it. If `gap()` is still outside `frame(lane)` or the window, draw a marker at that edge. Spare room at the end of a frame lets its last gap show.
- **Where lanes are stacked or overlap, the gap can come back to a slot under a still pointer,** while the window scrolls across them. A wide lane can lose the gap to a narrow one, and then get it back. Over lanes that stand side by side it never does, if you only scroll as you're asked to.
- **Scrolling may be faster than `scroll_speed`,** by less than one unit for each request, since each is rounded up to a whole unit. A speed of 20 gives 125 units a second at 125 frames a second. For slow scrolling, use a smaller unit and scale the options, or call `scroll_requests` less often, with all the time since the last call.

## What's proved
Stet's compiler proves these for every input and every call that returns, with Int or Text keys. Other types of key run the same code, but aren't proved. In a rule about `update`, a lane means a position in the list of lanes, as "Limits" explains.

- The rules under "Events", "Where the gap opens" and "Changing the lanes" are proved, and so is that no board has a key twice.
- The rules under "Drawing", "Piles" and "Queues" are proved, apart from what they say about `max_scroll` and `scroll_requests`.
- Of the rules under "Scrolling the window", it's proved that a pointer never asks for the window to go along the gap's lane further than the first two allow.

These promises, which each span several calls, are proved too:
- A pointer that reports the same place again changes nothing. Once it has gone from one place to another within the slack, going back and forth between them never moves the gap.
- Items that are let go well inside a lane with room land in it, unless the window or a later lane hides that spot.
- An item that the keyboard picks up alone is always offered its own place. If it's put down without a step, it leaves the lanes as they were last accepted, whatever updates came in between.
- If the keyboard's gap is just ahead of an item X, and isn't at the grabbed item's own place, it's still just ahead of X after the next update. That update has to keep the number of lanes and the grabbed item, and leave X in its lane, with room there for the drop.
- The whole of a pile lands, in order, between the items that were drawn on either side of its gap. At the grabbed item's own place, that gap is exactly where the item rests.
- Items that are stepped into a queue, or along it, land after every item that stays there, if it has room. That's still so after any updates that keep the number of lanes and the grabbed item, and leave it a queue.
- Two or more items that the keyboard picks up by one in a queue, and puts down without a step, land after every item that stays there, if it has room. That's still so after any updates that leave the grabbed item in that queue, and two or more to carry.

Those last two don't mean that nothing can jump a queue, since one that has just been marked can be jumped, as "Limits" says.

The claims on each call are in draglists.stet, and the promises are in proved.stet. `stet prove` checks them all.

## What's only tested
- `max_scroll` and the rest of `scroll_requests` are only tested. That includes that scrolling starts at an edge and comes to an end, where a lane stops for a pile, that the window gets as far as it may, and that a corner takes it across to the last lane.
- It's only tested that the requested scrolling never brings the gap back to a slot under a still pointer, over lanes that stand side by side.
- It's only tested that a drag that isn't a pile is the same in every way as with the pile limit off. The proved rules hold for it whatever the limit is.
- It's only tested that giving the board the same lanes or offsets again changes nothing that it reports.
- A number's range and a lane's position are checked as the program runs, and a bad one panics. That nothing else panics is only tested.
- The sample board in demo/ is only tested.

`stet test` runs worked examples, and random sessions of events and updates, some of which change the options. In some of those sessions, the outcome of each step and everything that the board reports, apart from `scroll_requests`, is compared with a plain board (tests/model.tests) that's given only the same input.
