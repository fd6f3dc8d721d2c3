# Reviews

## 2027-01-09, at a3b0f81

**No bug found.** The built page was tried in Chromium, by keys and mouse, against a version of the rules that was written for this review. Touch and other browsers weren't tried.

- **Rules.** 240 random drafts, of every size and with the friends at the edge or one step in, had the right verdict, and Play opened just those that it should. In 142 games with undo and redo, every position was right, and so were some 1,500 hints. So were 500 forecasts.
- **The editor.** 3,450 random steps at five window sizes, with playing, Edit this crowd and reloads among them, left the right draft on the screen and in storage.
- **Addresses.** 30 odd ones, with bad escapes, repeated parameters, wrong sizes and hats, and crowd numbers at their limit, each opened the right thing or showed the notice.
- **Doing things twice.** A double click on a button that changes the screen, or a held Enter on the pad, did one thing.
- **Saved work.** Two tabs, and Back to a page that the browser had kept, showed the newest draft, and Undo didn't erase it. With storage full or blocked, the page says that it couldn't save.
- **Time.** A search for slow crowds got to 4,950 positions, against 4,265 in the slowest of test/painting.mjs. That link opened in 0.5 seconds, and an edit took up to 0.06. The slowest of 300 packed after-parties took 0.9.

### For the owner to decide

README.md allows the first three, and doesn't mention the last.

1. **Edit this crowd can cost a draft for good.** Paint a draft, open `/?own=5x3-eeeee-ePeeF-eeeee` in a second tab, press Edit this crowd there, and close that tab. The first tab now has the link's crowd, and its Undo does nothing. In a single tab, a reload does the same. You've ruled out asking first, but the replaced draft could be kept.
2. **A crowd that standing still wins can't be played or shared,** though the last ticket says that the new starts are played like any other. `/?own=5x3-eeeee-PeeF5l-eeeee` opens the tour with the notice. This is README.md's open question, and it's still open.
3. **One bad entry costs all the solved cities, without a word.** With `{"solved":["auckland",5,null,{"a":1},"sydney"]}` as the saved progress, a win in Sydney leaves `{"solved":["sydney"]}`. The page never writes such a list itself.
4. **Undo moves out from under the pointer after an ending.** At 1280 by 800 or 390 by 800, stand still ten times in Auckland, and click Undo twice without moving the mouse. The pad's return shifts the tools, so the second click hits nothing. No work is lost, and a sideways phone isn't affected.

## 2027-01-09, at a1c844b

**Two small bugs, both in the layout.** Nothing was wrong in the rules or in what's saved. This review tried what the one above didn't, on the built page in Chromium, with animations on. Touch and phones were emulated, and no real phone or other browser was tried.

- **Touch.** 1,700 random taps, turns of the phone, Backs and Forwards, many in the middle of a surge, were checked at 430 pauses against a newly written version of the rules. The guests were drawn on the right spots, and the lit hats, rings, endings and solved cities were right. Only edits changed the draft. A double tap on a button that changes the screen did one thing, and a swipe made no move or edit.
- **After-parties.** 4,530 of them, of all three turnouts, could each be won, and not by standing still. The slowest took 0.5 seconds to open.
- **Other tabs.** An edit reached a tab that was playing and one that was frozen, and their Undo didn't erase it. A win or Mute in another tab left the editor's Undo on.
- **The browser.** A dialog that's open during Back or an ending, Caps Lock, Ctrl and Alt, sound that has to wait for a first press, no sound at all, and Copy link over plain HTTP all worked. Larger text, high contrast and windows down to 280 pixels wide or 260 high were looked at.

### Bugs

1. **With larger text, Edit this crowd lies on top of the countdown, and takes its clicks.**
   - *Input:* Set the browser's font size to 20 pixels, in place of 16, in a window of 1366 by 650. Paint a draft, open `/?party=lively&crowd=1`, and stand still once. Scroll down, and click the middle of the countdown's row for 1.
   - *Right answer:* The row is picked, and the game goes on. How to play says "Pick a number in the countdown to see who it calls", and no button should cover another.
   - *What it did:* Edit this crowd and Copy link are drawn over that row, and the click pressed Edit this crowd. The game was dropped, and the party replaced the saved draft. Undo in the editor brings the draft back, but not the game. At 24 pixels it happens in a city too, on Auckland's row for 2. At 16 pixels, or at 1920 by 950, it didn't happen.
2. **A sideways phone under 320 pixels high doesn't show the whole game.**
   - *Input:* Open `/?city=san_francisco` at 800 by 280, which is about what a phone of 800 by 360 has left under its status and address bars.
   - *Right answer:* The whole square and the tools are on the first screen. README.md promises that for any sideways window under 1000 pixels wide and 500 high, though the ticket that asked for it named only 800 by 390 and 667 by 375.
   - *What it did:* The square's bottom row is at 278 to 312 pixels, and Undo, Redo, Restart and Hint are at 280 to 320, so they need a scroll. The square looks as if it has six rows. They're cut off at 844 by 290 and 740 by 304 too, and in Auckland. At 667 by 331 it all fits.

### For the owner to decide

The four above still stand, since the code hasn't changed.

1. **A tap on the square during a surge is ignored, without a word.** In Auckland, tap the spot to your right, and 0.4 seconds later the next one. Only one step is taken, though You are already drawn beside that spot. A click is the same, while the pad and the keys do work during a surge. README.md says "A tap takes its step at once", but the square's arrows are hidden then, so it may be meant.
2. **On a phone, one tap too many on Stand skips the ending.** At 390 by 664 or 800 by 390, go right, right and down in Auckland, and tap Stand eight times, 0.6 seconds apart. The eighth lands on "On to Sydney". The win is saved. README.md rules this out only for Space.
3. **Z doesn't undo on a Russian keyboard layout,** where that key types я. The Undo button still works.
