# Reviews

## 2027-01-06, at dc41d16
No bug found.

### What was tried
- The queue ticket's seven cases, and queues with selections, piles, capacities and updates that fill, empty, swap, add or remove lanes.
- 6,000 random boards with lanes side by side and stacked, with queues, piles and small windows. Scrolling always stopped, and never turned the gap back within a lane. The keyboard's gap came into view in one frame. A pointer got the same answers on both axes.
- A program that imports the package: README.md's example, a million items with record keys (half a second for a whole drag), and 100,000 lanes.
- The sample board in a terminal, with a card dragged off the screen, and the terminal shrunk during a drag.
- test/large.stet, six times. A pick-up, a drop and `placements` each took 100 to 175 ms on the review's machine, where README.md says under 100.

### For the owner to decide
Each of these was seen, and follows a written rule, but could hurt a user. As in the ticket, A is 1 2 3, B is a queue, 11 12 13, and C is 21 22 23. Cards are 40 long, and frames 600.

1. **A selection can jump a queue.** Select 2, 11 and 22, pick up 11 by keyboard, and drop. B is 2 11 22 12 13, so two new cards are ahead of those that were waiting. The sample's "Done" does this too. Should a selection start at the queue's end? NOTES.md asks this as well.
2. **Adding a lane takes the gap from a queue's end.** Select 2 and 11, pick up 11 by keyboard, and press End. An update adds an empty fourth lane, and reports that the gap moved. Drop: B is 2 11 12 13, where the user had chosen 12 13 2 11. Should the gap stay at the end?
3. **A slipped click loses a card its turn.** Press 11 at (320, 20), move to (323, 22), and let go. B is 12 13 11. In any other lane that slip changes nothing, and in a long queue the card goes out of sight. Should a queue's own card have to move further?
4. **Lanes are matched by position, without warning.** Pick up 2 by keyboard, and step right, into B. An update swaps B and C, and reports nothing. Drop: 2 lands in C. Likewise, if an update removes a first lane that's scrolled to 3400, the next one gets that offset, though it has three cards and a `max_scroll` of 0. Should lanes have keys?
5. **A lane that has just become a queue can be jumped.** With B unmarked, pick up 1 by keyboard, and step right. An update marks B. Drop: B is 1 11 12 13. Should the queue win over rule 10 in NOTES.md?
6. **A pile can leave a lane looking empty, with its gap out of sight.** B is an ordinary lane, 100 to 199, scrolled to 3400, and the pile limit is 100. Select 2 and 180 to 199, press 2 at (100, 60), and move to (320, 300), the middle of B. None of B's cards shows, the gap is at y -200, and no scrolling is asked for. README.md only warns of a hidden gap in a queue or past a frame's end. Should the lane scroll back?
7. **A busy queue loses the arrows' place.** Pick up 2 by keyboard, and step right. An update adds 14 to B. Step right, and drop: C is 21 22 23 2. Without the update it's 21 2 22 23. NOTES.md asks this as well.
