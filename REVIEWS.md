# Reviews

## 2027-01-06, at dc41d16
No bug found.

### What was tried
- The queue ticket's seven cases, and queues with selections, piles, capacities and updates that fill, empty, swap, add or remove lanes.
- 6,000 random boards with lanes side by side and stacked, with queues, piles and small windows. Scrolling always stopped, and never turned the gap back within a lane. The keyboard's gap came into view in one frame. A pointer got the same answers on both axes.
- A program that imports the package: README.md's example, a million items with record keys (half a second for a whole drag), and 100,000 lanes.
- The sample board in a terminal, with a card dragged off the screen, and the terminal shrunk during a drag.
- test/large.stet, six times. A pick-up, a drop and `placements` each took 100 to 175 ms on the review's machine, where README.md says under 100.

### For the owner to decide
Each of these was seen, and follows a written rule, but could hurt a user. As in the ticket, A is 1 2 3, B is a queue, 11 12 13, and C is 21 22 23. Cards are 40 long, and frames 600.

1. **A selection can jump a queue.** Select 2, 11 and 22, pick up 11 by keyboard, and drop. B is 2 11 22 12 13, so two new cards are ahead of those that were waiting. The sample's "Done" does this too. Should a selection start at the queue's end? NOTES.md asks this as well.
2. **Adding a lane takes the gap from a queue's end.** Select 2 and 11, pick up 11 by keyboard, and press End. An update adds an empty fourth lane, and reports that the gap moved. Drop: B is 2 11 12 13, where the user had chosen 12 13 2 11. Should the gap stay at the end?
3. **A slipped click loses a card its turn.** Press 11 at (320, 20), move to (323, 22), and let go. B is 12 13 11. In any other lane that slip changes nothing, and in a long queue the card goes out of sight. Should a queue's own card have to move further?
4. **Lanes are matched by position, without warning.** Pick up 2 by keyboard, and step right, into B. An update swaps B and C, and reports nothing. Drop: 2 lands in C. Likewise, if an update removes a first lane that's scrolled to 3400, the next one gets that offset, though it has three cards and a `max_scroll` of 0. Should lanes have keys?
5. **A lane that has just become a queue can be jumped.** With B unmarked, pick up 1 by keyboard, and step right. An update marks B. Drop: B is 1 11 12 13. Should the queue win over rule 10 in NOTES.md?
6. **A pile can leave a lane looking empty, with its gap out of sight.** B is an ordinary lane, 100 to 199, scrolled to 3400, and the pile limit is 100. Select 2 and 180 to 199, press 2 at (100, 60), and move to (320, 300), the middle of B. None of B's cards shows, the gap is at y -200, and no scrolling is asked for. README.md only warns of a hidden gap in a queue or past a frame's end. Should the lane scroll back?
7. **A busy queue loses the arrows' place.** Pick up 2 by keyboard, and step right. An update adds 14 to B. Step right, and drop: C is 21 22 23 2. Without the update it's 21 2 22 23. NOTES.md asks this as well.

## 2027-01-06, a second review, at f6ce06e
One bug found, which is brief and rare.

### Bug: the gap flickers under a still pointer while the window scrolls diagonally
**Input.** The window is 640 by 600, and the other options are the defaults. Five lanes, 0 to 4, are 200 wide, at y 0 and x 0, 220, 440, 660 and 880. They have 30, 30, 17, 16 and 30 cards, each 40 long, and each frame just fits its cards. Press at (100, 60), move to (615, 591), and hold still. In each frame, send back what `scroll_requests(16ms)` asks for.

**The right answer.** The gap passes from lane 2 to lane 3 once, as the window scrolls right and down. SPEC.md says that "the gap never flickers under a still pointer", and so does rule 3 in NOTES.md.

**What it did.** The gap went back and forth between two lanes in four consecutive frames. Letting go in any of them drops the card in that frame's lane.

| Frame | The window's scroll | `slot()` |
|-|-|-|
| 5 | (40, 60) | lane 2, index 16 |
| 6 | (48, 72) | lane 3, index 16 |
| 7 | (56, 84) | lane 2, index 16 |
| 8 | (64, 96) | lane 3, index 16 |

It can also blink off and on. Take six such lanes, with 18, 20, 15, 19, 3 and 5 cards, and hold at (594, 583). The gap is at index 19 of lane 3 in frames 18 and 19. It's gone in frames 20 to 25, where letting go cancels, and is back in the same slot from frame 26.

Each frame by itself follows the rule that the nearest lane within reach is chosen. The gap came back to a slot that it had left in 18 of 20,000 holds in the window's bottom right corner, on random boards with lanes of unequal height.

### What was tried
- Holding a card in the window's corner, as above, and at the edge of a window over lanes of unequal height.
- 20,000 random boards with selections, piles, and cards longer than their frames. A pointer could always reach the first and the last slot of every lane.
- 500 random sessions in an importing program, with variants, tuples, lists, odd text and the largest Ints as keys. All gave the same answers as small Ints. That program passes `stet release`.
- The same sessions built for JavaScript, also with lengths a million times larger. They matched the native build, and a pile of 100,000 was dragged there in under a second.
- 60,000 random mouse, wheel and key events on the sample board. Nothing panicked, no card was lost, and no lane was overfilled or left scrolled too far.

### For the owner to decide
These go on from the seven above, with the same A, B and C. Each was seen, and breaks no written rule. A window is 640 by 600.

8. **A taller neighbor keeps a lane from scrolling at the window's foot.** A has 100 cards in a frame 600 high, and B's frame is 2000 high, in a window. Hold a card at (100, 590). The window scrolls to 1400 and takes A out of sight, A doesn't scroll at all, and letting go cancels. Should the window wait while the end of the gap's lane already shows?
9. **A pile scrolls the window into empty space.** There's only A, with cards 0 to 199 in a frame 8000 high, in a window, and the pile limit is 120. Select 0 to 29, press 7 at (100, 300), and hold at (100, 599). The window stops at 7400, with no other card showing and the gap at y -320. Should a pile's stops apply to the window too?
10. **A card can land in a lane that's wholly out of sight.** In frame 8 of the bug's second case, the pointer is 46 units from the window's right edge, and letting go drops the card in lane 3, which starts 12 units beyond that edge. Should a pointer only get lanes that show?
11. **A second finger swaps the card until the drag has started.** Press 2 at (100, 60), press 22 at (540, 60), move to (100, 61), and let go. Card 22 lands in A, though neither finger moved beyond the slack. Should a press ignore a second one, as a drag does?
12. **A slipped click undoes someone else's move.** Press 3 at (100, 100). An update moves 3 to C. Move to (103, 102), and let go: 3 is back in A. Should a press end when its card changes lanes?
13. **A card of size 0 panics,** as a collapsed or unmeasured one might be. The type `ItemSize` starts at 1, but README.md only says that lengths are "whole numbers up to a billion". Should 0 be allowed, or README.md say so?
