# Reviews

## 2027-01-09, at a3b0f81

**No bug found.** The built page was tried in Chromium, by keys and mouse, against a version of the rules that was written for this review. Touch and other browsers weren't tried.

- **Rules.** 240 random drafts, of every size and with the friends at the edge or one step in, had the right verdict, and Play opened just those that it should. In 142 games with undo and redo, every position was right, and so were some 1,500 hints. So were 500 forecasts.
- **The editor.** 3,450 random steps at five window sizes, with playing, Edit this crowd and reloads among them, left the right draft on the screen and in storage.
- **Addresses.** 30 odd ones, with bad escapes, repeated parameters, wrong sizes and hats, and crowd numbers at their limit, each opened the right thing or showed the notice.
- **Doing things twice.** A double click on a button that changes the screen, or a held Enter on the pad, did one thing.
- **Saved work.** Two tabs, and Back to a page that the browser had kept, showed the newest draft, and Undo didn't erase it. With storage full or blocked, the page says that it couldn't save.
- **Time.** A search for slow crowds got to 4,950 positions, against 4,265 in the slowest of test/painting.mjs. That link opened in 0.5 seconds, and an edit took up to 0.06. The slowest of 300 packed after-parties took 0.9.

### For the owner to decide

README.md allows the first three, and doesn't mention the last.

1. **Edit this crowd can cost a draft for good.** Paint a draft, open `/?own=5x3-eeeee-ePeeF-eeeee` in a second tab, press Edit this crowd there, and close that tab. The first tab now has the link's crowd, and its Undo does nothing. In a single tab, a reload does the same. You've ruled out asking first, but the replaced draft could be kept.
2. **A crowd that standing still wins can't be played or shared,** though the last ticket says that the new starts are played like any other. `/?own=5x3-eeeee-PeeF5l-eeeee` opens the tour with the notice. This is README.md's open question, and it's still open.
3. **One bad entry costs all the solved cities, without a word.** With `{"solved":["auckland",5,null,{"a":1},"sydney"]}` as the saved progress, a win in Sydney leaves `{"solved":["sydney"]}`. The page never writes such a list itself.
4. **Undo moves out from under the pointer after an ending.** At 1280 by 800 or 390 by 800, stand still ten times in Auckland, and click Undo twice without moving the mouse. The pad's return shifts the tools, so the second click hits nothing. No work is lost, and a sideways phone isn't affected.
