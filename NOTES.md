# Notes

The code calls a list a *lane*, since `List` is the language's own type.

## Open questions about the spec
- **Does a capacity count items, or add up their sizes?** It counts items, as a task board's limit on work in progress does.
- **May a list that's already at or over its capacity be reordered?** Yes. A list lacks room only if the drop would bring it items from elsewhere and leave it over its capacity.
- **Where do items go if they're let go over a full list, or over no list?** Back where they were. They don't land in the last list that was offered, since the user is no longer pointing at it.
- **What's the order of items that were picked up from several lists?** The order of the lists as the caller gave them, and then each list's own. The order in which they were selected doesn't count.

## Rules that must always hold
1. No card is ever lost or doubled: each is in exactly one list.
2. Cards that I drag together land side by side in the order they had, and no other card changes its order.
3. The gap never flickers while I hold the pointer still, however unequal the cards are.
4. I'm never offered a list that has no room for what I'm holding, and no drop overfills one.
5. If I cancel, everything is where it was.
6. The cards land in the gap that I was shown.
