# Reviews

## 2027-01-09, at 04f5d6b

One small bug, on touch screens. Nothing wrong was found in the day, the three house rules, locks, Undo or saving.

### What was tried

All of the page was tried as built, in Chromium. Touch was emulated, and no real phone was used.

- About 700,000 days, in a search for the slowest trip. There was no jam, nothing left open, and nobody waiting for themselves. The slowest trip took 22 minutes.
- Four days of Elif's chapter, read from the drawing at every minute. No square was drawn twice, and nobody on their feet was shut in.
- About 5,000 random clicks, taps, drags, keys, hints and reloads, against a plain model of Undo and locks. Some 250 Forecast marks and 125 offers each gave the figures that they had promised.
- Ten window sizes, keys behind a dialog, double clicks, two tabs, full storage, a save cut short, and fifteen searches dropped in a row.

### The bug

**Scrolling the furniture list with a finger picks the piece under it, and throws away the running day.** Both of these start on a fresh page, on a 390 × 800 touch screen.

- Tap the futon in the room. Swipe the list to the left, starting on the table's card, and then tap A3. The futon should go to A3, since it was the piece picked, and the swipe only scrolled. In fact the swipe picks the table, and the tap brings the table in from the hall.
- Tap Run the day, wait until about 19:00, and swipe the list in the same way. The day should go on. In fact it's put away, the page says "Choose a square for the table.", and Run the day starts again from 18:00.

The list does scroll each time. On a 768 × 1024 tablet, scrolling the page down from a card also stops the day and picks that piece.

### For the owner to decide

Each of these was seen, and is either what README.md says or something that an owner might accept.

1. **"No move of one or two pieces does better" can be untrue.** Suggest skips a move of two that leaves any piece unusable, and the sentence doesn't say so. In Elif's chapter, take futon C4 back, kitchen E4 back, tub D1 right, mattress B4 right, table A3 right, wall bed B2 back and piano D3 right, for 5 of 7 pieces and 17 of 23 tasks. Suggest says that sentence. Yet the tub on A4, facing back, and the table on D2, facing right, give 6 of 7 and 20 of 23. It was found by taking every offer from a random layout, and two such cases turned up within 25 tries.
2. **With a lock, Hint can take out a piece that it then can't bring back.** In Elif's chapter, take futon E4 back, kitchen A3 right, tub D1 front, mattress B2 right, table D4 back, wall bed C4 back and piano A1 right, and lock the futon. Five hints go from one star and 19 tasks to no star and 11, with the kitchen in the hall and Suggest disabled. Only the sixth says to unlock the futon. Undo gets the layout back, until a reload.
3. **A click or tap on a mark that slips by 3 or 4 px each way counts as a drag.** In that same layout, with Forecast on and the piano picked, such a tap on B3's mark picks the wall bed and leaves the piano. That's what the last ticket complained of, and a finger can easily slip that far.
4. **With Forecast on, a double click on a piece can turn it,** since its own mark appears under the pointer. It's one step of Undo.
5. **Undoing a chapter's only change doesn't make it follow again.** Lock a piece in Cleo's chapter and undo it, and Bo's later moves no longer reach hers.
6. **A save that can't be read starts a fresh game without a word,** and the next move replaces it. The old text stays in storage, as `fold-away-apartment.unread`, but the page doesn't offer it. This was only seen by cutting the save short by hand.

## 2027-01-09, a second look, at e67bb9e

Three small bugs: one changes the layout unasked, one is on touch screens, and one is a false sentence. The first review's bug hasn't been mended yet, and isn't repeated here.

### What was tried

The page was tried as built, in Chromium, where the first review hadn't looked. Touch was emulated, and no real phone was used.

- Where one panel meets another: drags that start or end on the list, swipes on the timeline, a pinch, and the wheel during a drag.
- 12,000 generated days, for reasons that don't match the room, blame that's out of date, people who pace to and fro, and slow replays. The worst of them were then read on the page. Nobody paced for long, and the slowest replay works out at 83 seconds.
- The keys, after the focused button is disabled or goes away, and from the switch, the timeline and the list of squares. Going Back to the page after another tab changed it. Storage that's denied, a worker that's missing or slow, dark mode and forced colors. Nothing was lost or stuck in any of these.

### The bugs

**1. Part of the furniture list acts as square A4, so a click on a card can move its piece.** Both of these start on a fresh page, in a 1280 × 800 window, with Cleo's chapter open.

- Press on the small diagram at the right of the futon's card, at (246, 396), let the mouse slip 3 px right and 3 px down, and let go. The futon should only be picked, as it is by a steady click there, since the pointer never left its card. In fact it jumps from A1 to A4, facing back. That's saved without a word, and Cleo's chapter stops following Bo's. Undo brings the futon back.
- Drag the futon or the tub out of the room, and drop it on the list at (246, 411). It should go to the hall, as it does when it's dropped on the middle of that card. In fact it lands on A4.

The patch is up to about 60 px wide, and which card it's on depends on the window and the chapter. On a fresh page, a tap that slips in the same way on the lower right corner of the futon's card moved it to A4 at 768 × 1024, 820 × 1180 and 844 × 390. By measuring the page, the patch reaches a card at thirteen of fifteen window sizes, all but 1366 × 768 and 1920 × 1080.

**2. Scrolling the page with a finger on the timeline winds the day.** On a fresh page, on a 390 × 800 touch screen, tap the table's card. Swipe straight up from the middle of the timeline's lanes, scroll back, and tap B2. The table should go to B2, as it does if the swipe starts on the names beside the lanes. In fact the page scrolls, but the day is also wound to 06:00 and the table is let go, so the tap places nothing.

The same swipe stops a running day and jumps it from 18:23 to 06:00, and throws away an offer from Suggest. It does so at 768 × 1024 too. On a phone the lanes lie between the room and the goals, so they're where a thumb goes to scroll.

**3. The page says that a piece is open while it's stowed.** In Bo's chapter, take futon A3 front, kitchen C3 front, tub D1 right, mattress D2 left and table B1 front, and click the diary's line for 22:47. The mattress is in its box, and stays there until 22:56. For those nine minutes, the note by the room says both of these at once:

> Bo is waiting to sleep: the mattress can't open until Ada is out of the way.
> Ada is waiting to sleep: Bo has the mattress open across the way.

Ada's wait is right, since the floor is spoken for. But the reason should be true of the room that's shown, and the diary gives it too. About three in ten of the generated days said this of a stowed piece, for up to 13 minutes.

### For the owner to decide

1. **A miss can be put down to someone who got out of the way an hour before.** README.md gives this rule, as "the last try". In Elif's chapter, take futon C4 left, kitchen E4 back, tub C3 left, mattress A4 back, table A3 right, wall bed D1 front and piano A2 back. At 16:45 Dev misses his coffee because "Cleo was in the way". She finished cooking at 15:41, he's been at the piano since, and all his waits that afternoon name Elif.
2. **One cross on the timeline can hide another.** On a fresh page, take out the kitchen and the tub. Bo misses his bath and his cooking at 18:30, and the two crosses are drawn on one spot. The diary has both.
3. **One wait can be told as two, in the same words.** In bug 3's layout, Ada waits 3 min for Bo at 18:56, and 25 min at 18:59, for the same reason and with no break.
4. **Pinching the room to zoom moves the piece that's picked.** With the table picked on B2, at 390 × 800, spreading two fingers from A3 and D3 put it on E3.
5. **Scrolling by the wheel during a drag parts the piece from the pointer.** At 1000 × 600, lift the table from B2, scroll 120 px, and drop it on D3. It stays on B2.
6. **Two tabs can't show different chapters.** Opening Elif's in one also opens it in the other, where a day of Bo's that was running carries on as hers.
