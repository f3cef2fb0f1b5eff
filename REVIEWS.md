# Reviews

## 2027-01-09, at 04f5d6b

One small bug, on touch screens. Nothing wrong was found in the day, the three house rules, locks, Undo or saving.

### What was tried

All of the page was tried as built, in Chromium. Touch was emulated, and no real phone was used.

- About 700,000 days, in a search for the slowest trip. There was no jam, nothing left open, and nobody waiting for themselves. The slowest trip took 22 minutes.
- Four days of Elif's chapter, read from the drawing at every minute. No square was drawn twice, and nobody on their feet was shut in.
- About 5,000 random clicks, taps, drags, keys, hints and reloads, against a plain model of Undo and locks. Some 250 Forecast marks and 125 offers each gave the figures that they had promised.
- Ten window sizes, keys behind a dialog, double clicks, two tabs, full storage, a save cut short, and fifteen searches dropped in a row.

### The bug

**Scrolling the furniture list with a finger picks the piece under it, and throws away the running day.** Both of these start on a fresh page, on a 390 × 800 touch screen.

- Tap the futon in the room. Swipe the list to the left, starting on the table's card, and then tap A3. The futon should go to A3, since it was the piece picked, and the swipe only scrolled. In fact the swipe picks the table, and the tap brings the table in from the hall.
- Tap Run the day, wait until about 19:00, and swipe the list in the same way. The day should go on. In fact it's put away, the page says "Choose a square for the table.", and Run the day starts again from 18:00.

The list does scroll each time. On a 768 × 1024 tablet, scrolling the page down from a card also stops the day and picks that piece.

### For the owner to decide

Each of these was seen, and is either what README.md says or something that an owner might accept.

1. **"No move of one or two pieces does better" can be untrue.** Suggest skips a move of two that leaves any piece unusable, and the sentence doesn't say so. In Elif's chapter, take futon C4 back, kitchen E4 back, tub D1 right, mattress B4 right, table A3 right, wall bed B2 back and piano D3 right, for 5 of 7 pieces and 17 of 23 tasks. Suggest says that sentence. Yet the tub on A4, facing back, and the table on D2, facing right, give 6 of 7 and 20 of 23. It was found by taking every offer from a random layout, and two such cases turned up within 25 tries.
2. **With a lock, Hint can take out a piece that it then can't bring back.** In Elif's chapter, take futon E4 back, kitchen A3 right, tub D1 front, mattress B2 right, table D4 back, wall bed C4 back and piano A1 right, and lock the futon. Five hints go from one star and 19 tasks to no star and 11, with the kitchen in the hall and Suggest disabled. Only the sixth says to unlock the futon. Undo gets the layout back, until a reload.
3. **A click or tap on a mark that slips by 3 or 4 px each way counts as a drag.** In that same layout, with Forecast on and the piano picked, such a tap on B3's mark picks the wall bed and leaves the piano. That's what the last ticket complained of, and a finger can easily slip that far.
4. **With Forecast on, a double click on a piece can turn it,** since its own mark appears under the pointer. It's one step of Undo.
5. **Undoing a chapter's only change doesn't make it follow again.** Lock a piece in Cleo's chapter and undo it, and Bo's later moves no longer reach hers.
6. **A save that can't be read starts a fresh game without a word,** and the next move replaces it. The old text stays in storage, as `fold-away-apartment.unread`, but the page doesn't offer it. This was only seen by cutting the save short by hand.
