# Notes

The code calls a list a *lane*, since `List` is the language's own type. There are no open questions about the spec.

## Rules that must always hold
1. No card is ever lost or doubled: each is in exactly one list.
2. Only the card that I took hold of comes along, with the rest of my selection if it's part of that.
3. Cards that I drag together land in the gap that I was shown, side by side in the order they had. No other card changes its order, and only a pile's neighbors may shift to make room.
4. If I cancel, everything is where it was.
5. The gap never flickers while I hold the pointer still, however unequal the cards are. Over lists that stand side by side, the requested scrolling never brings it back to a slot that it has left.
6. When I point at a list or step to it, it's offered exactly when it has room for what I'm holding. No drop overfills one.
7. If I pick up one card by keyboard and put it down without a step, the lists are exactly as they were last given, whatever updates came in between.
8. When I've stepped the gap to just ahead of a card, away from my own card's place, it's still just ahead of that card after any update that keeps the number of lists, keeps my card, and leaves that card's list holding it with room for mine.
9. However many cards a pile has, its gap is only as long as the card that I took hold of, and they all land between the cards that were drawn on either side of it. At that card's own place, the gap is exactly where the card rests.
10. In a queue that has room, the gap opens after every card that stays there, whenever I point at it, step into it, or pick up two or more cards in it by keyboard.
11. While a list has the gap, a pointer never scrolls the window along it further than needed to show its end, or another list in line with it.

## Other rules that a user would notice
These are the ones that neither SPEC.md nor README.md gives.

**Events**
- Keys in a selection that aren't on the board are ignored, and so is an event that makes no sense at the time.
- A press cancels a drag by keyboard, and does nothing more. A drag by pointer ignores other presses, and every key but cancel.
- A drop that leaves the items where they were still returns a move.
- A capacity counts items, whatever their sizes.
- The order in which items were selected doesn't count.

**Choosing the slot**
- Of two lanes that are equally near, a pointer chooses the later. If the lane that it chooses is full, no other is offered in its place.
- Distances, including the slack and the reach, are the steps across plus the steps down.
- The arrows stop at the ends, and one that finds no lane to go to changes nothing.

**Scrolling**
- A pointer scrolls toward an edge only once it has moved toward that edge by more than the slack. The only lane that it scrolls is the one that has the gap.
- Once a pointer has scrolled the window one way, it has to move before it scrolls a lane the other way, and the reverse.
- If going further along the lanes would bring the gap back to a slot that it has left under a still pointer, the window waits for the pointer to move. It may wait with no gap, as when it's passing a short lane that's full.
- A pointer doesn't scroll a frame or a window that's less than three units long.
- A lane that's already past a pile's stop isn't pulled back.
- A lane has to be able to scroll as far as it needs at rest or as drawn, whichever is greater.
- A drag by keyboard keeps asking for its gap to be scrolled into view, all at once.
- Canceling doesn't undo scrolling, and nor does an `update` that takes the window away.

**Updates during a drag**
- If `update` shrinks the item that a pointer holds, it's held at its nearest point to where it was pressed.
- No item joins a drag that's under way, even if it was selected, or was carried until an earlier `update` removed it.
- In asking whether an `update` left the gap's lane with the same keys, carried items count, and sizes don't.
- Whenever an `update` sends the gap back to the grabbed item, the arrows take that item's index. That's so when the number of lanes changes, even if a selection's gap was already at the end of that item's queue.
- Once an `update` brings the grabbed item's own place to the keyboard's gap, the gap follows that item, unless it was sent to the end of a queue. With 1 2 3 4, pick up 2 and step to just ahead of 4. If updates give 1 2 4 and then 1 2 9 4, a drop leaves 1 2 9 4.
- If a selection's gap is at the grabbed item's own place in a lane that has become a queue, it goes to the end as soon as an `update` changes that lane's keys.
