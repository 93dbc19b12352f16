# Notes

The code calls a list a *lane*, since `List` is the language's own type.

## Open questions about the spec
- May the window stop early while there's no gap? The ticket leaves those stops alone, but passing a short, full lane can take the gap from a neighbor and then give it back. Where that would be the same slot, rule 17 wins: the window waits, with no gap, until the pointer moves.
- Which index do the arrows remember when an `update` changes the number of lanes, and a selection's gap was already at the end of the grabbed card's queue? One rule sends it there afresh, as if End had been pressed at that card's place, and another leaves the index alone. They take the card's index, since the old position may now mean another lane.

## Rules that must always hold
1. No card is ever lost or doubled: each is in exactly one list.
2. Cards that I drag together land side by side in the order they had, and no other card changes its order.
3. The gap never flickers while I hold the pointer still, however unequal the cards are.
4. I'm never offered a list that has no room for what I'm holding, and no drop overfills one.
5. If I cancel, everything is where it was.
6. The cards land in the gap that I was shown. Only a pile's neighbors may shift to make room.
7. Only the card that I took hold of comes along, with the rest of my selection if it's part of that.
8. A list that has room is offered when I point at it or step to it.
9. If I pick up one card by keyboard and put it down without a step, the lists are exactly as they were last given, whatever updates came in between.
10. When I've stepped the gap to just ahead of a card, away from my own card's place, it's still just ahead of that card after any update that keeps the number of lists, keeps my card, and leaves that card's list holding it with room for mine.
11. However many cards a pile has, its gap is only as long as the card that I took hold of, and they all land, in order, between the cards that were drawn on either side of it.
12. Whenever a pile's gap is at the grabbed card's own place, it's exactly where that card rests.
13. A drag that isn't a pile is exactly as it would be with the pile limit off.
14. Whenever I point at a queue that has room, or step into it, the gap opens after every card that stays there.
15. A board with no queue is exactly as it would be if there were no such thing as a queue.
16. While a list has the gap, a pointer never scrolls the window along it further than needed to show its end, or another list in line with it.
17. Over lists that stand side by side, holding still never brings the gap back to a slot that it has left, if only the requested scrolling happens.
18. Two or more cards that I pick up by keyboard in a queue with room, and put straight down, land after every card that stays there.

## Other rules that a user would notice
- A capacity counts items, whatever their sizes, and a pile counts as all of its items.
- A lane that's at or over its capacity can be reordered. It lacks room only if the drop would bring it items from elsewhere and leave it over its capacity.
- Items that are let go over a full lane, or over none, go back where they were.
- Items from several lanes keep the board's order: that of the lanes as the caller gave them, and then each lane's own. The order in which they were selected doesn't count.
- A lane whose frame has no area takes drops, by keyboard or from within reach.
- The gap may open out of sight when items are held past the end of a frame or the window. That's how they're dropped at the end of a lane whose frame just fits its items.
- Scrolling may be faster than `scroll_speed`, since each request is rounded up to a whole unit.
- Outside a queue, the gap opens at the slot nearest to the carried items, so an item passes a neighbor once it has moved more than half of that neighbor's size and spacing. A tie goes to the earlier slot.
- Unless they're a pile, the gap is as long as all the carried items together, even if that's longer than the frame.
- Two or more carried items are a pile when, lined up with the spacing between them, they're longer than the pile limit, which is off unless it's set. Each `update` decides that afresh.
- Every item of a pile is drawn in the grabbed item's rectangle. A pointer holds it as it would that item alone. The keyboard puts it in the gap or, if there's none, where the grabbed item rests.
- The grabbed item has depth 0 in its pile, and the rest have 1, 2 and so on in the board's order. Other items have no depth.
- Outside a queue, a pointer gives a pile the slot whose gap, as drawn, would start nearest to the pile's start. A tie goes to the earlier slot.
- While a pile has a gap anywhere, the grabbed item's lane starts with empty room, as long as the carried items ahead of it in that lane, each with its spacing. Other lanes close up toward their start.
- A pile at a lane's edge scrolls it back only as far as the length of its empty room, and forward only until the last item or the gap shows, with the padding after it. A lane that's already past such a stop isn't pulled back.
- A lane has to be able to scroll as far as it needs at rest or as drawn, whichever is greater.
- The pointer chooses the nearest lane, and the later of two that are equally near. If that lane is full, no other is offered in its place. Distances, including the slack and the reach, are the steps across plus the steps down.
- While there's no gap, the items that stay are drawn at rest.
- A drop that leaves the items where they were still returns a move.
- Keys in a selection that aren't on the board are ignored, and so is an event that makes no sense at the time.
- A press cancels a drag by keyboard, and does nothing more. A drag by pointer ignores other presses, and every key but cancel.
- The arrows go through the lanes in their order on the screen, skip those that lack room, and stop at the ends. They keep the gap's index, even across a shorter lane.
- A pointer scrolls toward an edge only once it has moved toward that edge by more than the slack. It scrolls the window before a lane, and only the lane that has the gap. Once it has scrolled the window one way, it has to move before it scrolls a lane the other way, and the reverse.
- A drag by keyboard keeps asking for its gap to be scrolled into view, all at once.
- A pointer doesn't scroll a frame or a window that's less than three units long.
- Canceling doesn't undo scrolling, and nor does an `update` that takes the window away.
- `update` matches lanes by position. A drag carries on unless the grabbed item has gone, and the keyboard's gap goes back to that item if the number of lanes has changed.
- Once an `update` brings the grabbed item's own place to the keyboard's gap, the gap follows that item, unless it was sent to the end of a queue. With 1 2 3 4, pick up 2 and step to just ahead of 4. If updates give 1 2 4 and then 1 2 9 4, a drop leaves 1 2 9 4.
- The arrows keep their remembered index over an `update` that leaves the gap's lane with the same keys in the same order. Carried items count in that, and sizes don't. They also keep it over one that keeps the gap at the end of a queue that it was sent to. After any other, they go on from the gap's new index, or from the grabbed item's if the gap was sent back to that item.
- If `update` shrinks the item that a pointer holds, it's held at its nearest point to where it was pressed.
- No item joins a drag that's under way, even if it was selected, or was carried until an earlier `update` removed it.
- A lane is a queue only if it's marked as one. A pointer gets a queue's end wherever along it it points, even with the queue's own items, and nothing scrolls to show that gap unless the pointer is at an edge.
- A step into a queue, an arrow along it, Home and End all give its end, and leave the index that the arrows remember. An arrow across that finds no lane to go to changes nothing.
- The keyboard starts at the grabbed item's own place, even in a queue. But whenever a pick-up or an `update` would send the gap of two or more items to that place in a queue, it goes to the queue's end, as if End had then been pressed.
- Once the gap has been sent to a queue's end, it stays at the end over every `update` that keeps the number of lanes and leaves that lane a queue. That's so even if the end was the grabbed item's own place.
- Marking or unmarking a lane in an `update` doesn't itself move the keyboard's gap (rules 9 and 10). So the gap can be in the middle of a new queue until the next step. A selection's gap that's at the grabbed item's own place there goes to the end as soon as an `update` changes that lane's keys.
